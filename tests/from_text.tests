// Goes all the way from a diff and LCOV reports to a verdict.

import coverage { Change, Report, compare, read_diff }
import ./helpers { lcov, rows_under, run_from }
import ./samples { edit_with_context }

fn report_with(later: Str) -> Report {
  earlier = "SF:/ci/old/a.c | DA:2,1 | DA:4,1 | DA:6,3 | DA:7,1 | BRDA:6,0,0,2 | BRDA:6,0,1,1 | "
    + "end_of_record"

  before = run_from(lcov(earlier), root: "/ci/old")
  after = run_from(lcov(later), root: "/ci/new")
  compare(Change.new(read_diff(edit_with_context)), [before], [after])
}

test "lines and branches are followed across a diff, though their folder and blocks differ" {
  report = report_with(
    "SF:/ci/new/a.c | DA:2,1 | DA:4,1 | DA:5,0 | DA:7,3 | DA:8,0 | BRDA:5,0,0,- | BRDA:7,1,0,3 | "
      + "BRDA:7,1,1,0 | end_of_record"
  )

  expect report.verdict() == :needs_tests
  expect rows_under(report.summary(), "Untested additions") == ["a.c:5", "a.c:5 branch 0"]
  expect rows_under(report.summary(), "Indirect losses") == ["a.c:8", "a.c:7 branch 1"]
  expect report.lines.net_change() == -1 and report.branches.net_change() == -1
  expect report.missing_reports.is_empty()
}

test "an empty text is a missing report" {
  report = report_with("")
  expect report.verdict() == :inconclusive
  expect rows_under(report.summary(), "Missing reports") == ["a.c: not in run 1 after the change"]
}
