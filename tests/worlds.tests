// Draws a small project in which every line knows its own history, with the hunks, moves and counts
// that a caller would pass for it.

import coverage { Change, FileChange, Hunk, Measure, Move, Position, Report, Run, Side, compare }

// What the change does to a file. One that `reuses` a path takes one that another file gave up.
// A `nested` one isn't named, and its path is inside another that the change may name.
pub type Fate = untouched | nested | edited | deleted | added(reuses: Bool) | renamed(reuses: Bool)
pub type File = Int where 0 <= it < 4

pub const all_files: List<File> = [0, 1, 2, 3]

pub fn nested_path(file: Int) -> Text { "old_{(file + 1) % 4}.c/src/{file}.c" }

// What the runs on one side say of a line or a branch: all the same, or each for itself.
pub type Count = unlisted | zero | positive
pub type Counts = steady(Count) | steadily_covered | steadily_untested | mixed([Count; 3])

fn Counts.in_run(self, run: Int) -> Count {
  match self {
    :steady(count) => count
    :steadily_covered => :positive
    :steadily_untested => :zero
    :mixed(counts) => counts[run]
  }
}

// What a run may count on one line.
pub table Counter | measure: Measure | branch: Int? {
  line            | :lines           | none
  first_branch    | :branches        | 0
  second_branch   | :branches        | 1
}

// A row of a diff. Each side has the counts of each Counter. The rows that are moved out are paired
// in reverse order, or in order, with those that are moved in.
pub type Edit = kept | removed | added | moved_out | moved_in
pub data Row { file: File, edit_kind: Edit, before: [Counts; 3], after: [Counts; 3] }

pub type UpToThree = Int where 0 <= it <= 3

// A run that has no report on one file, or on any.
pub data Gap { side: Side, run: UpToThree, file: File? }

// A run that lists none of one file's lines, or none of its branches.
pub data Blank { side: Side, run: UpToThree, file: File, measure: Measure }

// What's drawn. Each row comes with a number of repeats, so that neighbors are often alike.
pub data Plan {
  fates: [Fate; 4],
  rows: List<(Row, UpToThree)>,
  reverses_moves: Bool,
  reverses_lists: Bool,
  spare_runs: [[Bool; 3]; 2],
  gaps: [Gap?; 3],
  blanks: [Blank?; 3],
}

pub fn Plan.world(self) -> World {
  var paths = List<(Text?, Text?)>()
  var vacated = all_files.filter(file => @fates[file] is :deleted | :renamed(_))
  for file, fate in @fates {
    old_path = "old_{file}.c"
    var new_path = "new_{file}.c"
    if fate is :added(true) | :renamed(true)
        and vacated.find_where(other => other != file) is some(at) {
      new_path = "old_{vacated.remove(at)}.c"
    }

    paths.push(match fate {
      :untouched | :edited => (old_path, old_path)
      :nested => (nested_path(file), nested_path(file))
      :deleted => (old_path, none)
      :added(_) => (none, new_path)
      :renamed(_) => (old_path, new_path)
    })
  }

  World {
    plan: self,
    paths,
    rows: @rows.flat_map(((row, repeats)) => List.filled(1 + repeats, row)),
  }
}

pub data World { plan: Plan, paths: List<(Text?, Text?)>, rows: List<Row> }

pub fn World.path(self, file: File, side: Side) -> Text? {
  if side is :before { @paths[file].0 } else { @paths[file].1 }
}

pub fn World.is_named(self, file: File) -> Bool { @plan.fates[file] is not :untouched | :nested }

fn World.is_replaced(self, file: File) -> Bool {
  outer = nested_path(file).cut('/').0
  Side.all.all(side => all_files.any(other => @is_named(other) and @path(other, side) == outer))
}

fn World.is_on(self, row: Row, side: Side) -> Bool {
  match @plan.fates[row.file] {
    :untouched => true
    :nested =>
      not @is_replaced(row.file) or (row.edit_kind is :removed | :moved_out) == (side is :before)
    :added(_) => side is :after
    :deleted => side is :before
    :edited | :renamed(_) => match row.edit_kind {
      :kept => true
      :removed | :moved_out => side is :before
      :added | :moved_in => side is :after
    }
  }
}

pub fn World.run_count(self, side: Side) -> Int {
  @plan.spare_runs[Int(side)].count(is_spare => not is_spare)
}

fn World.has_report(self, side: Side, run: Int, file: File) -> Bool {
  not @plan.gaps.any(
    each => each is some(gap)
      and gap.side == side
      and gap.run == run
      and (gap.file else file) == file
  )
}

pub fn World.runs_without(self, side: Side, file: File) -> List<Size> {
  List.filled_by(@run_count(side), run => Size(run)).filter(run => not @has_report(side, run, file))
}

pub fn World.is_reported(self, side: Side, file: File) -> Bool {
  @run_count(side) > 0 and @runs_without(side, file).is_empty()
}

// Returns the runs that report on a file and list none of its lines, or none of its branches, while
// another run on their side lists at least one.
pub fn World.blank_runs(self, side: Side, file: File, measure: Measure) -> List<Size> {
  var listing = Set<Int>()
  for at, row in @rows {
    if row.file != file or not @is_on(row, side) { continue }
    for counter in Counter.all {
      if counter.measure != measure { continue }
      for run, count in @counts(at, side, counter) {
        if count is not :unlisted { listing.add(run) }
      }
    }
  }

  if listing.is_empty() { return [] }
  List
    .filled_by(@run_count(side), run => Size(run))
    .filter(run => @has_report(side, run, file) and not listing.has(run))
}

pub fn World.is_known(self, side: Side, file: File, counter: Counter) -> Bool {
  @is_reported(side, file) and @blank_runs(side, file, counter.measure).is_empty()
}

pub fn World.position(self, at: Int, side: Side) -> Position {
  file = @rows[at].file
  Position {
    path: @path(file, side) else panic("the row is on this side"),
    line: @rows[..at + 1].count(row => row.file == file and @is_on(row, side)),
  }
}

// A move can only be declared in a file that the change names.
fn World.is_declared(self, row: Row, move: Edit) -> Bool {
  row.edit_kind == move and @is_named(row.file)
}

// Returns the row that each line has before the change, and the one that it has after.
pub fn World.histories(self) -> List<(Int?, Int?)> {
  all = List.filled_by(@rows.size, at => at)
  var gone = all.filter(at => not @is_on(@rows[at], :after))
  var fresh = all.filter(at => not @is_on(@rows[at], :before))
  var targets = fresh.filter(at => @is_declared(@rows[at], :moved_in))
  if not @plan.reverses_moves { targets.reverse() }

  var histories = List<(Int?, Int?)>()
  for at in all {
    if not gone.has(at) and not fresh.has(at) { histories.push((at, at)) }
  }

  for at in gone {
    target = if @is_declared(@rows[at], :moved_out) { targets.pop() } else { none }
    fresh.retain(other => other != target)
    histories.push((at, target))
  }

  for at in fresh { histories.push((none, at)) }
  histories
}

// Returns the hunks that git would write.
fn World.hunks(self, file: File) -> List<Hunk> {
  var hunks = List<Hunk>(), old_lines = 0, new_lines = 0
  rows = @rows.filter(row => row.file == file)
  for chunk in rows.chunks_by(row => @is_on(row, :before) and @is_on(row, :after)) {
    old_count = chunk.count(row => @is_on(row, :before))
    new_count = chunk.count(row => @is_on(row, :after))
    if old_count + new_count == chunk.size {
      old_start = old_lines + min(old_count, 1)
      hunks.push(Hunk { old_start, old_count, new_start: new_lines + min(new_count, 1), new_count })
    }

    old_lines += old_count
    new_lines += new_count
  }

  if @plan.reverses_lists { hunks.reverse() }
  hunks
}

pub fn World.moves(self) -> List<Move> {
  var moves = List<Move>()
  for (old_row, new_row) in @histories() {
    if old_row is some(source) and new_row is some(target) and source != target {
      from = @position(source, :before)
      to = @position(target, :after)
      if edit moves.last() is some(last)
          and follows(from, last.from, last.count)
          and follows(to, last.to, last.count) {
        last.count += 1
      } else {
        moves.push(Move { from, to, count: 1 })
      }
    }
  }

  if @plan.reverses_lists { moves.reverse() }
  moves
}

pub fn World.files(self) -> List<FileChange> {
  var files = List<FileChange>()
  for file in all_files {
    if not @is_named(file) { continue }
    files.push(match @paths[file] {
      (some(was), some(now)) if was == now => :edited(now, @hunks(file))
      (some(was), some(now)) => :renamed(was, now, @hunks(file))
      (some(was), none) => :deleted(was)
      (none, now) => :added(now else panic("each file is on some side"))
    })
  }

  if @plan.reverses_lists { files.reverse() }
  files
}

fn follows(position: Position, start: Position, count: Int) -> Bool {
  position.path == start.path and position.line == start.line + count
}

pub fn World.runs(self, side: Side) -> List<Run> {
  List.filled_by(@run_count(side), number => {
    var run = Run.new()
    for file in all_files {
      if @path(file, side) is some(path) and @has_report(side, number, file) { run.add_file(path) }
    }

    for at, row in @rows {
      if not @is_on(row, side) or not @has_report(side, number, row.file) { continue }
      position = @position(at, side)
      for counter in Counter.all {
        count = @counts(at, side, counter)[number]
        if count is :unlisted { continue }
        times = if count is :zero { 0 } else { 1 + number }
        if counter.branch is some(branch) {
          run.add_branch(position.path, position.line, branch, times)
        } else {
          run.add_line(position.path, position.line, times)
        }
      }
    }

    run
  })
}

// Returns what each run on a side says of a row's line or branch. It's empty if there's no row.
pub fn World.counts(self, at: Int?, side: Side, counter: Counter) -> List<Count> {
  row = @rows[at else return []]
  counts = if side is :before { row.before[Int(counter)] } else { row.after[Int(counter)] }
  List.filled_by(@run_count(side), run => {
    is_blank = @plan.blanks.has(Blank { side, run, file: row.file, measure: counter.measure })
    if @has_report(side, run, row.file) and not is_blank { counts.in_run(run) } else { :unlisted }
  })
}

pub fn World.report(self, leave_out: [Text] = []) -> Report {
  compare(Change.new(@files(), @moves()), @runs(:before), @runs(:after), leave_out)
}
