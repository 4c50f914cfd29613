// Untouched code that only one side's runs list. gcov.tests has real examples.

import coverage { Category, Change, compare }
import ./helpers { branching_run, categories_of, one_sided_headline, runs_of_a }

test "a change doesn't pass if a covered file's later report is empty" {
  report = compare(Change.new([]), runs_of_a(["10"]), runs_of_a([""]))
  expect report.verdict() == :inconclusive and report.missing_reports.is_empty()
  expect report.summary().lines()[0] == one_sided_headline
}

test "untested or flaky code may drop out of a report" {
  (before, category) =
    each((runs_of_a(["10"]), Category.excluded_untested), (runs_of_a(["10", "11"]), Category.flaky))
  report = compare(Change.new([]), before, runs_of_a(["1"]))
  expect categories_of(report.lines) == [:still_covered, category]
  expect report.verdict() == :clean
}

test "a change doesn't pass if covered branches are in no later run" {
  report = compare(Change.new([]), [branching_run("1", [1, 1])], runs_of_a(["1", "1"]))
  expect report.verdict() == :inconclusive and report.missing_reports.is_empty()
  expect report.summary().lines()[0] == one_sided_headline
  expect categories_of(report.branches) == [:excluded_covered, :excluded_covered]
}

test "a change doesn't pass if an untested branch is in no earlier run" {
  report = compare(Change.new([]), runs_of_a(["1"]), [branching_run("1", [1, 0])])
  expect report.verdict() == :inconclusive and report.missing_reports.is_empty()
  expect categories_of(report.branches) == [:included_covered, :included_untested]
}
