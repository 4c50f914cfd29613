// The hunks and counts that git and gcov 12.2 gave for edits to small C programs.

import coverage { Change, Entry, Hunk, compare }
import ./helpers { missing_headline, one_sided_headline, rows_under, run_of, runs_of_a }

fn lines_of(entries: [Entry]) -> List<Int> { entries.map(entry => entry.point().line) }

fn edit_of_a(old_start: Int, old_count: Int, new_start: Int, new_count: Int) -> Change {
  Change.new([:edited("a.c", [Hunk { old_start, old_count, new_start, new_count }])])
}

// Line 4 of a.c was the only call of the `static inline` function at line 4 of h.h.
test "an inline function that loses its last caller is no longer measured, and isn't a loss" {
  var before = run_of([("a.c", " 111"), ("h.h", "11 11")])
  after = run_of([("a.c", " 11"), ("h.h", "11")])
  report = compare(edit_of_a(4, 1, 3, 0), [before], [after])
  expect lines_of(report.lines.entries_in(:excluded_covered)) == [4, 5]
  expect report.lines.net_change() == -3 and report.verdict() == :inconclusive
  expect report.indirect_losses().is_empty() and report.missing_reports.is_empty()
  expect report.summary().lines()[0] == one_sided_headline
  expect rows_under(report.summary(), "Covered before, and no longer measured") == ["h.h:4-5"]

  // A missing report takes the headline.
  before.add_line("b.c", 1, 1)
  expect compare(edit_of_a(4, 1, 3, 0), [before], [after]).summary().lines()[0] == missing_headline
}

// Line 4 goes from `#if 0` to `#if 1`, above a function that nothing calls.
test "code that's switched on is newly measured, and isn't an addition" {
  report = compare(edit_of_a(4, 1, 4, 1), runs_of_a(["11"]), runs_of_a(["11  00"]))
  expect lines_of(report.lines.entries_in(:included_untested)) == [5, 6]
  expect report.verdict() == :inconclusive and report.untested_additions().is_empty()

  tested = compare(edit_of_a(4, 1, 4, 1), runs_of_a(["11"]), runs_of_a(["11  11"]))
  expect lines_of(tested.lines.entries_in(:included_covered)) == [5, 6]
  expect tested.verdict() == :clean
}

// Line 3 is `if (OK(a, b))`, and line 1 redefines that macro from `a` to `b && a`. So gcov's
// branches 0 and 1 become 2 and 3, and the one that's never taken is really a new one.
test "branches are matched by number, even if the tool renumbered them" {
  var before = run_of([("a.c", " 2211 111")]), after = run_of([("a.c", " 2211 111")])
  for branch, count in [1, 1] { before.add_branch("a.c", 3, branch, count) }
  for branch, count in [2, 0, 1, 1] { after.add_branch("a.c", 3, branch, count) }
  report = compare(edit_of_a(1, 1, 1, 1), [before], [after])
  expect report.indirect_losses().map(entry => entry.point().branch) == [1]
  expect report.branches.net_change() == 1
}
