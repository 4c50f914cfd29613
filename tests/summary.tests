import coverage { Change, Hunk, Move, Position, Run, compare }
import ./helpers { report_on, rows_under, run_of, runs_of_a }

test "a summary lists each kind of finding, and explains the total" {
  // Four lines are added at the top, and line 5 of the old ones turns flaky.
  hunk = Hunk { old_start: 0, old_count: 0, new_start: 1, new_count: 4 }
  var after = runs_of_a(["001000 01", "001000 00"])
  for edit run in after { run.add_branch("a.c", 3, 1, 0) }
  report = compare(Change.new([:edited("a.c", [hunk])]), runs_of_a(["111 1"]), after)

  expect report.summary() == """
    This change needs tests.

    Untested additions
      a.c:1-2
      a.c:4
      a.c:3 branch 1

    Indirect losses
      a.c:5-6

    Newly measured, and untested
      a.c:8

    Covered before, and no longer measured
      a.c:7

    Set aside as flaky
      a.c:9

    Lines
      before: 4 covered
      after: 1 covered, 6 untested, 1 flaky
      +1  added, covered (1)
       0  added, untested (3)
      -2  lost tests (2)
       0  newly measured, untested (1)
      -1  no longer measured, was covered (1)
      -1  was covered, now flaky (1)
      -3  in all

    Branches
      before: 0 covered
      after: 0 covered, 1 untested
       0  added, untested (1)
       0  in all
    """
}

fn move_to_b(from: Int, to: Int, count: Int) -> Move {
  Move { from: Position { path: "a.c", line: from }, to: Position { path: "b.c", line: to }, count }
}

test "moved lines share a range only if they were together before" {
  change = Change.new([:deleted("a.c"), :added("b.c")], [move_to_b(2, 1, 2), move_to_b(1, 3, 1)])
  summary = compare(change, runs_of_a(["111"]), [run_of([("b.c", "000")])]).summary()
  expect summary.contains("losses\n  b.c:1-2 (moved from a.c:2)\n  b.c:3 (moved from a.c:1)\n\n")
}

test "a range stops at the end of its file" {
  change = Change.new([:added("a.c"), :added("b.c")])
  summary = compare(change, [], [run_of([("b.c", " 0"), ("a.c", "0")])]).summary()
  expect summary.contains("additions\n  a.c:1\n  b.c:2\n\n")
}

test "a summary says which runs lack a report" {
  after = [run_of([("a.c", "")]), Run.new(), run_of([("a.c", ""), ("b.c", "")])]
  expect compare(Change.new([]), [], after).summary() == """
    Some reports are missing, so this change may need tests.

    Missing reports
      a.c: no runs before the change
      b.c: no runs before the change
      a.c: not in run 2 after the change
      b.c: not in runs 1, 2 after the change
    """
}

test "a summary of nothing is one line" {
  expect compare(Change.new([]), runs_of_a([""]), runs_of_a([""])).summary()
    == "No untested additions or indirect losses."
}

test "a summary says why it's inconclusive, even with no file to name" {
  expect compare(Change.new([]), [Run.new()], [Run.new()]).summary() == """
    Some reports are missing, so this change may need tests.

    Missing reports
      a side of the change has no report on any file
    """
}

test "a file's name can't make its untested lines look set aside" {
  path = "ok.c:1\n\nSet aside as flaky\n  pay.c"
  after = [run_of([("a.c", "1"), (path, "000")])]
  summary = compare(Change.new([:added(path)]), runs_of_a(["1"]), after).summary()
  expect summary.lines()[2..5]
    == ["Untested additions", `  ok.c:1\x0a\x0aSet aside as flaky\x0a  pay.c:1-3`, ""]
}

test "a path's backslashes are only escaped if it has a character that's unsafe to print" {
  (path, row) = each(("a\\b\t.c", `a\x5cb\x09.c:1`), (`a\b.c`, `a\b.c:1`))
  summary = report_on(Change.new([:added(path)]), [], [(path, "0")]).summary()
  expect rows_under(summary, "Untested additions") == [row]
}
