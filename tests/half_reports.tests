// A run reports on a file, but without the lines or the branches that another run has.

import coverage { Change, Hunk, MissingReport, Run, compare }
import ./helpers { branching_run, categories_of, rows_under, runs_of_a }

test "a change doesn't pass because an earlier run has no branches" {
  before = [branching_run("1", [1, 1]), branching_run("1", [])]
  after = [branching_run("1", [1, 0]), branching_run("1", [1, 0])]
  report = compare(Change.new([]), before, after)
  expect report.verdict() == :inconclusive
  expect categories_of(report.lines) == [:still_covered]
  expect categories_of(report.branches) == [:unknown_to_covered, :unknown]
  expect rows_under(report.summary(), "Missing reports")
    == ["a.c: no branches in run 2 before the change"]
}

test "a later run with no branches loses none, and its lines are still judged" {
  before = [branching_run("11", [1, 1]), branching_run("11", [1, 1])]
  after = [branching_run("10", [1, 0]), branching_run("10", [])]
  report = compare(Change.new([]), before, after)
  expect report.verdict() == :needs_tests
  expect rows_under(report.summary(), "Indirect losses") == ["a.c:2"]
  expect categories_of(report.branches) == [:covered_to_unknown, :covered_to_unknown]
  expect report.lines.net_change() == -1 and report.branches.net_change() == -2
  expect rows_under(report.summary(), "Missing reports")
    == ["a.c: no branches in run 2 after the change"]
}

test "runs with no lines are named after any that lack the whole file" {
  var after = runs_of_a(["11", "", ""])
  var rows: List<Text> = ["a.c: no lines in runs 2, 3 after the change"]
  if each(true, false) {
    after.push(Run.new())
    rows.insert(0, "a.c: not in run 4 after the change")
  }

  report = compare(Change.new([]), runs_of_a(["11"]), after)
  expect report.verdict() == :inconclusive
  expect categories_of(report.lines) == [:covered_to_unknown, :covered_to_unknown]
  expect rows_under(report.summary(), "Missing reports") == rows
}

test "nothing is missing if a run has some of a file's branches, or if no run has any" {
  var both = branching_run("1", [1, 1]), first_only = branching_run("1", [1])
  both.add_line("b.c", 1, 1)
  first_only.add_line("b.c", 1, 1)
  report = compare(Change.new([]), [both], [both, first_only])
  expect report.verdict() == :clean and report.missing_reports.is_empty()
  expect categories_of(report.branches) == [:still_covered, :covered_to_flaky]
}

test "a rewritten line passes if no later run lists any branches, though it had some" {
  rewrite = Hunk { old_start: 1, old_count: 1, new_start: 1, new_count: 1 }
  change = Change.new([:edited("a.c", [rewrite])])
  report = compare(change, [branching_run("1", [1, 0])], [branching_run("1", [])])
  expect report.verdict() == :clean
  expect categories_of(report.branches) == [:removed_covered, :removed_untested]
  expect report.branches.net_change() == -1
}

test "missing lines leave the file's branches to be judged, and other files" {
  var before = branching_run("1", [1])
  before.add_line("b.c", 1, 1)
  var after = [branching_run("0", [0]), branching_run("", [0])]
  for edit run in after { run.add_line("b.c", 1, 0) }
  report = compare(Change.new([]), [before], after)
  expect rows_under(report.summary(), "Indirect losses") == ["b.c:1", "a.c:1 branch 0"]
}

test "new code isn't called untested where a run lacks it, and each run is named for what it lacks" {
  after = [branching_run("0", []), branching_run("", []), Run.new(), branching_run("0", [0])]
  report = compare(Change.new([:added("a.c")]), [], after)
  expect report.untested_additions().is_empty()
  expect report.missing_reports == [
    MissingReport { side: :after, path: "a.c", runs: [2], lacks: :whole_file },
    MissingReport { side: :after, path: "a.c", runs: [1], lacks: :lines },
    MissingReport { side: :after, path: "a.c", runs: [0, 1], lacks: :branches },
  ]
}
