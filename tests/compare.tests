// Uses the package as another program would.

import coverage { Change, Entry, Hunk, Move, Position, Run, StaleReport, compare }
import ./helpers { run_of, runs_of_a }

fn places(entries: [Entry]) -> List<Text> {
  entries.map(entry => "{entry.point().path}:{entry.point().line}")
}

// A line is inserted at the top of a.c.
fn insertion() -> Change {
  Change.new([:edited("a.c", [Hunk { old_start: 0, old_count: 0, new_start: 1, new_count: 1 }])])
}

test "an edit to one file can cost another its tests" {
  before = run_of([("a.c", "11"), ("b.c", "1 1")])
  after = run_of([("a.c", "011"), ("b.c", "1 0")])
  report = compare(insertion(), [before], [after])
  expect places(report.untested_additions()) == ["a.c:1"]
  expect places(report.indirect_losses()) == ["b.c:3"]
  expect report.verdict() == :needs_tests
}

test "a loss needs every earlier run to cover the line, and no later run" {
  report = compare(insertion(), runs_of_a(["1110", "1011"]), runs_of_a(["10000", "10010"]))
  expect places(report.indirect_losses()) == ["a.c:2"]
  expect places(report.lines.entries_in(:flaky)) == ["a.c:3", "a.c:5"]
  expect places(report.lines.entries_in(:covered_to_flaky)) == ["a.c:4"]
}

test "flaky code isn't held against the change, even if it's new" {
  expect compare(insertion(), runs_of_a(["1", "1"]), runs_of_a(["01", "10"])).verdict() == :clean
}

test "a missing report is neither a loss nor a pass" {
  after = each(List<Run>(), [Run.new()], runs_of_a(["000"]) + [Run.new()])
  report = compare(insertion(), runs_of_a(["11"]), after)
  expect report.verdict() == :inconclusive
  expect report.lines.net_change() == -2 and report.lines.effect(:covered_to_unknown) == -2
  expect report.missing_reports.map(missing => (missing.side, missing.path)) == [(:after, "a.c")]
}

// A change that only edits tests names no file, and may still have cost other code its coverage.
test "a change that names no file doesn't pass if every report is missing" {
  before = each(List<Run>(), [Run.new()])
  after = each(List<Run>(), [Run.new(), Run.new()])
  expect compare(Change.new([]), before, after).verdict() == :inconclusive
}

// The change stops old.c's tests from running, and the tool only reports on files that were loaded.
test "a change doesn't pass because the earlier report went missing" {
  change = Change.new([:added("new.c")])
  after = [run_of([("new.c", "1")])]
  expect compare(change, [run_of([("old.c", "11")])], after).verdict() == :inconclusive
  expect compare(change, each(List<Run>(), [Run.new()]), after).verdict() == :inconclusive
}

test "a change that deletes a file doesn't pass with no later report" {
  after = each(List<Run>(), [Run.new()])
  expect compare(Change.new([:deleted("a.c")]), runs_of_a(["1"]), after).verdict() == :inconclusive
}

test "new code is found untested with no earlier report, but old code isn't found lost" {
  report = compare(insertion(), [], runs_of_a(["001"]))
  expect report.lines.entries.map(entry => entry.category)
    == [:added_untested, :unknown, :unknown_to_covered]
  expect report.verdict() == :needs_tests
}

test "a new file needs a report, even if it only says that there's no code" {
  change = Change.new([:added("new.c")])
  expect compare(change, [Run.new()], [Run.new()]).verdict() == :inconclusive
  expect compare(change, [Run.new()], [run_of([("new.c", "")])]).verdict() == :inconclusive

  before = runs_of_a(["1"])
  expect compare(change, before, before).verdict() == :inconclusive
  expect compare(change, before, [run_of([("a.c", "1"), ("new.c", "")])]).verdict() == :clean
}

test "an untouched file that every run leaves out is missed, if it's named with no hunks" {
  report = compare(Change.new([:edited("b.c", [])]), runs_of_a(["1"]), runs_of_a(["1"]))
  expect report.missing_reports.map(missing => (missing.side, missing.path))
    == [(:before, "b.c"), (:after, "b.c")]
  expect report.verdict() == :inconclusive
}

test "a run with no branches only lacks them if another on its own side has some" {
  lines_only = run_of([("a.c", "1")])
  var taken = run_of([("a.c", "1")]), skipped = run_of([("a.c", "1")])
  taken.add_branch("a.c", 1, 0, 1)
  skipped.add_branch("a.c", 1, 0, 0)

  dropped = compare(Change.new([]), [taken], [lines_only])
  expect dropped.branches.count(:excluded_covered) == 1 and dropped.verdict() == :inconclusive
  expect dropped.missing_reports.is_empty()
  mixed = compare(Change.new([]), [taken, lines_only], [skipped])
  expect mixed.branches.count(:unknown) == 1 and mixed.verdict() == :inconclusive
}

test "an untested branch needs tests, though its line is covered" {
  var after = run_of([("a.c", "11")])
  after.add_branch("a.c", 1, 0, 1)
  after.add_branch("a.c", 1, 1, 0)
  report = compare(insertion(), runs_of_a(["1"]), [after])
  expect report.untested_additions().map(entry => entry.point().branch) == [1]
  expect report.verdict() == :needs_tests
}

test "untested code that moves isn't new, once the move is declared" {
  files: List<coverage.FileChange> = [:deleted("a.c"), :added("b.c")]
  move = Move {
    from: Position { path: "a.c", line: 1 },
    to: Position { path: "b.c", line: 2 },
    count: 2,
  }

  before = runs_of_a(["10"])
  after = [run_of([("b.c", " 10")])]
  expect places(compare(Change.new(files), before, after).untested_additions()) == ["b.c:3"]
  expect compare(Change.new(files, [move]), before, after).verdict() == :clean
}

test "runs that were passed the wrong way round are refused if a file gives them away" {
  expect compare(Change.new([:added("a.c")]), runs_of_a(["1"]), [Run.new()]) fails StaleReport {
    side: :before,
    path: "a.c",
  }
}
