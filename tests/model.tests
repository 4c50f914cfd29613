// Builds a small project in which every line knows its own history, hands the package only the
// hunks and the counts, and checks that it works the same history out.

import coverage {
  Category, Change, Entry, FileChange, Hunk, Move, Point, Position, Run, Side, compare,
}

// One file keeps its name, one is renamed, one is added, one is deleted and one is left alone.
table File  | old_path: Str | new_path: Str {
  edited    | "edited.c"    | "edited.c"
  renamed   | "old_name.c"  | "new_name.c"
  added     | ""            | "added.c"
  deleted   | "deleted.c"   | ""
  untouched | "untouched.c" | "untouched.c"
}

fn File.path(self, side: Side) -> Str {
  if side is :before { @old_path } else { @new_path }
}

// What the runs on one side say of a line or a branch: all the same, or each for itself.
type Count = unlisted | zero | positive
type Counts = steady(Count) | steadily_covered | steadily_untested | mixed([Count; 3])

fn Counts.in_run(self, run: Int) -> Count {
  match self {
    :steady(count) => count
    :steadily_covered => :positive
    :steadily_untested => :zero
    :mixed(counts) => counts[run]
  }
}

// A row of a diff. Each side has counts for the line, and then for two branches. The rows that are
// moved out are paired in reverse order, or in order, with those that are moved in.
type Edit = kept | removed | added | moved_out | moved_in
type Row { file: File, edit_kind: Edit, before: [Counts; 3], after: [Counts; 3] }

const branches: List<Int?> = [none, 0, 1]

fn Row.is_on(self, side: Side) -> Bool {
  match @file {
    :untouched => true
    :added => side is :after
    :deleted => side is :before
    :edited | :renamed => match @edit_kind {
      :kept => true
      :removed | :moved_out => side is :before
      :added | :moved_in => side is :after
    }
  }
}

type RunCount = Int where 0 <= it <= 3
type Gap { side: Side, run: RunCount, file: File }

type World { rows: List<Row>, reverses_moves: Bool, spare_runs: [RunCount; 2], gap: Gap? }

fn World.run_count(self, side: Side) -> Int { 3 - @spare_runs[Int(side)] }

fn World.has_report(self, side: Side, run: Int, file: File) -> Bool {
  not (@gap is some(gap) and gap.side == side and gap.run == run and gap.file == file)
}

fn World.is_known(self, side: Side, file: File) -> Bool {
  runs = List.filled_by(@run_count(side), run => run)
  runs.size > 0 and runs.all(run => @has_report(side, run, file))
}

fn World.position(self, at: Int, side: Side) -> Position {
  file = @rows[at].file
  Position {
    path: file.path(side),
    line: @rows[..at + 1].count(row => row.file == file and row.is_on(side)),
  }
}

// Returns the row that each line has before the change, and the one that it has after.
fn World.histories(self) -> List<(Int?, Int?)> {
  all = List.filled_by(@rows.size, at => at)
  var gone = all.filter(at => not @rows[at].is_on(:after))
  var fresh = all.filter(at => not @rows[at].is_on(:before))
  var targets = fresh.filter(at => @rows[at].edit_kind is :moved_in)
  if not @reverses_moves { targets.reverse() }

  var histories = List<(Int?, Int?)>()
  for at in all {
    if not gone.has(at) and not fresh.has(at) { histories.push((at, at)) }
  }

  for at in gone {
    target = if @rows[at].edit_kind is :moved_out { targets.pop() } else { none }
    fresh.retain(other => other != target)
    histories.push((at, target))
  }

  for at in fresh { histories.push((none, at)) }
  histories
}

// Returns the hunks that git would write.
fn World.hunks(self, file: File) -> List<Hunk> {
  var hunks = List<Hunk>(), old_lines = 0, new_lines = 0
  rows = @rows.filter(row => row.file == file)
  for chunk in rows.chunks_by(row => row.is_on(:before) and row.is_on(:after)) {
    old_count = chunk.count(row => row.is_on(:before))
    new_count = chunk.count(row => row.is_on(:after))
    if old_count + new_count == chunk.size {
      old_start = old_lines + min(old_count, 1)
      hunks.push(Hunk { old_start, old_count, new_start: new_lines + min(new_count, 1), new_count })
    }

    old_lines += old_count
    new_lines += new_count
  }

  hunks
}

fn World.change(self) -> Change {
  var moves = List<Move>()
  for (old_row, new_row) in @histories() {
    if old_row is some(source) and new_row is some(target) and source != target {
      from = @position(source, :before)
      to = @position(target, :after)
      if edit moves.last() is some(last)
          and follows(from, last.from, last.count)
          and follows(to, last.to, last.count) {
        last.count += 1
      } else {
        moves.push(Move { from, to, count: 1 })
      }
    }
  }

  files: List<FileChange> = [
    :edited("edited.c", @hunks(:edited)),
    :renamed("old_name.c", "new_name.c", @hunks(:renamed)),
    :added("added.c"),
    :deleted("deleted.c"),
  ]

  Change.new(files, moves)
}

fn follows(position: Position, start: Position, count: Int) -> Bool {
  position.path == start.path and position.line == start.line + count
}

fn World.runs(self, side: Side) -> List<Run> {
  List.filled_by(@run_count(side), number => {
    var run = Run.new()
    for file in File.all {
      if file.path(side) != "" and @has_report(side, number, file) { run.add_file(file.path(side)) }
    }

    for at, row in @rows {
      if not row.is_on(side) or not @has_report(side, number, row.file) { continue }
      position = @position(at, side)
      for part, branch in branches {
        count = @counts(at, side, part)[number]
        if count is :unlisted { continue }
        times = if count is :zero { 0 } else { 1 + number }
        if branch is some(id) {
          run.add_branch(position.path, position.line, id, times)
        } else {
          run.add_line(position.path, position.line, times)
        }
      }
    }

    run
  })
}

// Returns what each run on a side says of a row's line or branch. It's empty if there's no row.
fn World.counts(self, at: Int?, side: Side, part: Int) -> List<Count> {
  row = @rows[at else return []]
  counts = if side is :before { row.before[part] } else { row.after[part] }
  List.filled_by(@run_count(side), run => if @has_report(side, run, row.file) {
    counts.in_run(run)
  } else {
    :unlisted
  })
}

fn all_ran(counts: [Count]) -> Bool { counts.size > 0 and counts.all(count => count is :positive) }
fn is_code(counts: [Count]) -> Bool { counts.any(count => count is not :unlisted) }
fn is_flaky(counts: [Count]) -> Bool { counts.has(:positive) and not all_ran(counts) }

fn World.category(self, old_row: Int?, new_row: Int?, part: Int) -> Category? {
  was = @counts(old_row, :before, part)
  now = @counts(new_row, :after, part)
  if not is_code(was) and not is_code(now) { return none }

  if (old_row is some(at) and not @is_known(:before, @rows[at].file))
      or (new_row is some(at) and not @is_known(:after, @rows[at].file)) {
    return if all_ran(was) {
      :covered_to_unknown
    } else if all_ran(now) {
      :unknown_to_covered
    } else {
      :unknown
    }
  }

  if is_flaky(was) or is_flaky(now) {
    return if all_ran(was) {
      :covered_to_flaky
    } else if all_ran(now) {
      :flaky_to_covered
    } else {
      :flaky
    }
  }

  if old_row is none {
    return if all_ran(now) { :added_covered } else { :added_untested }
  }

  if new_row is none {
    return if all_ran(was) { :removed_covered } else { :removed_untested }
  }

  if not is_code(was) {
    return if all_ran(now) { :included_covered } else { :included_untested }
  }

  if not is_code(now) {
    return if all_ran(was) { :excluded_covered } else { :excluded_untested }
  }

  if all_ran(was) {
    return if all_ran(now) { :still_covered } else { :lost }
  }

  if all_ran(now) { :gained } else { :still_untested }
}

type Outline = (Point?, Point?, Category, Bool)

fn World.point(self, at: Int?, side: Side, part: Int) -> Point? {
  position = @position(try at, side)
  Point { path: position.path, line: position.line, branch: branches[part] }
}

test "it agrees with a project whose lines know their own history" (world: World) {
  var expected = Set<Outline>(), net_change = 0
  for (old_row, new_row) in world.histories() {
    is_moved = old_row is not none and new_row is not none and old_row != new_row
    for part in 0..3 {
      category = world.category(old_row, new_row, part) else continue
      expected.add(
        (
          world.point(old_row, :before, part),
          world.point(new_row, :after, part),
          category,
          is_moved,
        )
      )
      net_change += Int(all_ran(world.counts(new_row, :after, part)))
        - Int(all_ran(world.counts(old_row, :before, part)))
    }
  }

  report = compare(world.change(), world.runs(:before), world.runs(:after))
  entries = report.lines.entries + report.branches.entries
  expect entries.size == expected.size
  expect Set.of(
    entries.map(entry => (entry.before?.point, entry.after?.point, entry.category, entry.is_moved))
  ) == expected
  expect report.lines.entries.all(entry => entry.point().branch is none)
  expect report.branches.entries.all(entry => entry.point().branch is not none)
  expect Category.all.sum(
    category => report.lines.effect(category) + report.branches.effect(category)
  ) == net_change

  var missing = Set<(Side, Text)>()
  for side in Side.all {
    for file in File.all {
      // Nothing tells the package of an untouched file that no run reports on.
      is_heard_of = file is not :untouched
        or (world.runs(:before) + world.runs(:after)).any(run => run.has_report(file.new_path))
      if file.path(side) != "" and is_heard_of and not world.is_known(side, file) {
        missing.add((side, file.path(side)))
      }
    }
  }

  expect Set.of(report.missing_reports.map(each => (each.side, each.path))) == missing

  has_finding = expected.any(outline => outline.2 is :lost | :added_untested)
  expect report.verdict()
    == if has_finding { :needs_tests } else if missing.is_empty() { :clean } else { :inconclusive }
}
