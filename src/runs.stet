// Stores the execution counts of one test run.

part runs_lcov

import ./lcov { BadReport, Record, records_in }
import ./lcov_paths { Origin }
import ./paths { printable }
import ./points { Count, LineNumber, Measure, Point }

pub type BadCount = no_such_line(path: Text, line: Int) | negative(at: Point, count: Int)

pub BadCount is Shown {
  fn text(self) -> Text {
    match self {
      :no_such_line(path, line) => "{printable(path)} can't have a line {line}"
      :negative(at, count) => "{printable(at.path)}:{at.line} can't have run {count} times"
    }
  }
}

// Whether each line and branch of one file ran.
type FileReport { lines: Map<Int, Bool> = Map(), branches: Map<(Int, Int), Bool> = Map() }
  claim every line, _ in @lines { 1 <= line <= 1 << 56 }
  claim every key, _ in @branches { 1 <= key.0 <= 1 << 56 }

fn FileReport.ran(self, point: Point) -> Bool? {
  branch = point.branch else return try @lines.get(point.line)
  try @branches.get((point.line, branch))
}

fn FileReport.add(edit self, count: Count) {
  if count.branch is some(branch) {
    key = (count.line, branch)
    @branches[key] = count.has_run or @branches.get(key) == true
  } else {
    @lines[count.line] = count.has_run or @lines.get(count.line) == true
  }
}

// The report of one run of the whole test suite. A file that it says nothing of has unknown
// coverage, so an empty Run stands for a run whose report is missing.
pub type Run { files: Map<Text, FileReport> }

pub fn Run.new() -> Run {
  claim every path: Text { not result.has_report(path) }

  Run { files: Map() }
}

// Says that the run reported on a file, even if it found no code there.
pub fn Run.add_file(edit self, path: Str) {
  claim every other: Text {
    @has_report(other) == (other == path or (old self).has_report(other))
  }

  claim every point: Point { @ran(point) == (old self).ran(point) }

  if not @files.has(path) { @files[path] = FileReport {} }
}

// Records how often a line ran. Lines that never ran have to be added too, with a count of 0.
// Counts for the same line add up, so the shards of one run can be added one after another.
pub fn Run.add_line(edit self, path: Str, line: Int, count: Int) fails BadCount {
  claim @has_recorded(Point { path, line }, count, old self, succeeds)

  @add(Point { path, line }, count)
}

// Records how often a branch was taken. Its number only has to tell it from the other branches on
// its line, and has to be the same in every run, before the change and after it.
pub fn Run.add_branch(edit self, path: Str, line: Int, branch: Int, count: Int) fails BadCount {
  claim @has_recorded(Point { path, line, branch }, count, old self, succeeds)

  @add(Point { path, line, branch }, count)
}

fn Run.add(edit self, point: Point, count: Int) fails BadCount {
  claim @has_recorded(point, count, old self, succeeds)

  line = LineNumber.of(point.line) else fail :no_such_line(point.path, point.line)
  if count < 0 { fail :negative(point, count) }
  edit file = @files.get_or_insert(point.path, FileReport {})
  file.add(Count { line, branch: point.branch, has_run: count > 0 })
}

pub fn Run.has_report(self, path: Str) -> Bool { @files.has(path) }

// Returns whether a line or a branch ran, or none if the run doesn't list it.
pub fn Run.ran(self, point: Point) -> Bool? {
  file = try @files.get(point.path)
  file.ran(point)
}

// Whether the run lists at least one line of a file, or at least one branch.
pub fn Run.has_counts(self, path: Str, measure: Measure) -> Bool {
  claim result == any point: Point {
    point.path == path and point.measure() == measure and @ran(point) is not none
  }

  file = @files.get(path) else return false
  prove every line, _ in file.lines { @ran(Point { path, line }) is not none }
  prove every key, _ in file.branches {
    @ran(Point { path, line: key.0, branch: key.1 }) is not none
  }

  if measure is :lines { not file.lines.is_empty() } else { not file.branches.is_empty() }
}

// Returns the files that the run reported on.
internal fn Run.paths(self) -> List<Text> {
  claim every path: Text { result.has(path) == @has_report(path) }

  @files.keys()
}

internal fn Run.is_empty(self) -> Bool {
  claim result == every path: Text { not @has_report(path) }

  @files.is_empty()
}

internal fn Run.without(self, paths: Set<Text>) -> Run {
  claim result.is_rest_of(self, paths)

  Run { files: @files.filter((path, _) => not paths.has(path)) }
}

internal fn Run.add_points_to(self, edit points: Set<Point>, measure: Measure) {
  claim every point: Point {
    points.has(point)
      == ((old points).has(point) or (point.measure() == measure and @ran(point) is not none))
  }

  for path, file in @files {
    invariant every point: Point {
      points.has(point)
        == ((old points).has(point)
          or (point.measure() == measure and @ran(point) is not none and not _rest.has(point.path)))
    }

    add_file_points(edit points, path, file, measure)
  }
}

fn add_file_points(edit points: Set<Point>, path: Str, file: FileReport, measure: Measure) {
  claim every point: Point {
    points.has(point)
      == ((old points).has(point)
        or (point.measure() == measure and point.path == path and file.ran(point) is not none))
  }

  if measure is :lines {
    for line, _ in file.lines { points.add(Point { path, line }) }
  } else {
    for (line, branch), _ in file.branches { points.add(Point { path, line, branch }) }
  }
}

// The claims are written in terms of these definitions.

// A good count is recorded, and changes nothing else. A bad one is refused, and changes nothing.
spec fn Run.has_recorded(self, point: Point, count: Int, earlier: Run, is_accepted: Bool) -> Bool {
  if count < 0 or not 1 <= point.line <= 1 << 56 {
    return not is_accepted and identical(self, earlier)
  }

  is_accepted
    and @ran(point) == some(count > 0 or earlier.ran(point) == true)
    and (every other: Point { other == point or @ran(other) == earlier.ran(other) })
    and every path: Text {
      path == point.path or @has_report(path) == earlier.has_report(path)
    }
}

// The run says nothing of `paths`, and the same as the whole one of every other file.
pub spec fn Run.is_rest_of(self, whole: Run, paths: Set<Text>) -> Bool {
  (every path: Text {
    @has_report(path) == (whole.has_report(path) and not paths.has(path))
  })
    and every point: Point {
      if paths.has(point.path) { @ran(point) is none } else { @ran(point) == whole.ran(point) }
    }
}
