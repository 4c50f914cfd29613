// What several identical runs say together.

import ./lacking { any_run_lacks, omits }
import ./points { Measure, Point }
import ./runs { Run }

// What the runs on one side of a change say of a line or a branch.
pub type Coverage =
  | covered   // Every run covered it.
  | untested  // It's code, and no run covered it.
  | flaky     // Some runs covered it and some didn't.
  | unknown   // There are no runs, or one of them lacks its file, or that file's lines or branches.
  | not_code  // Every run reported on its file, and none lists it.

pub fn coverage_of(point: Point, runs: [Run]) -> Coverage {
  claim (result == :unknown) == not is_known(point, runs)
  claim (result == :covered) == always_ran(point, runs)
  claim (result == :untested) == never_ran(point, runs)
  claim (result == :flaky) == (is_known(point, runs) and varies(point, runs))
  claim (result == :not_code) == (is_known(point, runs) and not is_listed(point, runs))

  if runs.is_empty() or any_run_lacks(point.path, point.measure(), runs) { return :unknown }
  if runs.all(run => run.ran(point) == true) { return :covered }
  if runs.any(run => run.ran(point) == true) { return :flaky }
  if runs.any(run => run.ran(point) == false) { :untested } else { :not_code }
}

// Returns the files that at least one of the runs reported on.
pub fn reported_paths(runs: [Run]) -> Set<Text> {
  claim every path: Text {
    result.has(path) == any run in runs { run.has_report(path) }
  }

  var paths = Set<Text>()
  for run in runs { paths.extend(run.paths()) }

  paths
}

// Returns the runs as though they hadn't reported on some files.
pub fn runs_without(runs: [Run], paths: Set<Text>) -> List<Run> {
  claim result.size == runs.size
  claim every at, run in result { run.is_rest_of(runs[at], paths) }

  runs.map(run => run.without(paths))
}

// Whether none of the runs reported on any file.
pub fn are_empty(runs: [Run]) -> Bool {
  claim result == says_nothing(runs)

  runs.all(run => run.is_empty())
}

// Returns the lines, or the branches, that at least one of the runs lists.
pub fn listed_points(runs: [Run], measure: Measure) -> Set<Point> {
  claim every point: Point {
    result.has(point) == (point.measure() == measure and is_listed(point, runs))
  }

  var points = Set<Point>()
  for run in runs { run.add_points_to(edit points, measure) }
  points
}

// The claims are written in terms of these definitions.

pub spec fn is_reported(path: Str, runs: [Run]) -> Bool {
  runs.size > 0 and every run in runs { run.has_report(path) }
}

pub spec fn is_known(point: Point, runs: [Run]) -> Bool {
  is_reported(point.path, runs)
    and every run in runs { not omits(run, point.path, point.measure(), runs) }
}

pub spec fn says_nothing(runs: [Run]) -> Bool {
  every run in runs {
    every path: Text { not run.has_report(path) }
  }
}

pub spec fn is_listed(point: Point, runs: [Run]) -> Bool {
  any run in runs { run.ran(point) is not none }
}

pub spec fn always_ran(point: Point, runs: [Run]) -> Bool {
  runs.size > 0 and every run in runs { run.ran(point) == true }
}

pub spec fn never_ran(point: Point, runs: [Run]) -> Bool {
  is_known(point, runs) and is_listed(point, runs) and every run in runs { run.ran(point) != true }
}

pub spec fn varies(point: Point, runs: [Run]) -> Bool {
  (any run in runs { run.ran(point) == true }) and any run in runs { run.ran(point) != true }
}
