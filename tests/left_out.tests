// Leaves files out of a comparison by pattern.

import coverage { Change, FileChange, Hunk, Move, Position, Report, Run, StaleReport, compare }
import ./helpers { categories_of, rows_under, run_of, runs_of_a }

// Adds a line to a.c and to README.md, and adds test/t.c.
fn change_with(others: [FileChange] = []) -> Change {
  hunk = Hunk { old_start: 1, old_count: 0, new_start: 2, new_count: 1 }
  files: List<FileChange> = [
    :edited("a.c", [hunk]),
    :edited("README.md", [hunk]),
    :added("test/t.c"),
  ]
  Change.new(files + others)
}

fn later_run(a_counts: Str = "11") -> Run {
  var run = run_of([("a.c", a_counts), ("test/t.c", "10")])
  run.add_branch("test/t.c", 1, 0, 0)
  run
}

fn report_without(patterns: [Text]) -> Report {
  compare(change_with(), runs_of_a(["1"]), [later_run()], leave_out: patterns)
}

const clean_summary = """
  No untested additions or indirect losses.

  Lines
    before: 1 covered
    after: 2 covered
    +1  added, covered (1)
     0  still covered (1)
    +1  in all
  """

test "a change is clean once its documents and tests are left out" {
  report =
    each(report_without(["test/", "*.md"]), report_without(["*.md", "test/", "README.md", "test/"]))
  expect report.verdict() == :clean
  expect report.left_out == ["README.md", "test/t.c"]
  expect report.summary() == "{clean_summary}\n\nLeft out: 2 files"
}

test "a document that isn't left out is still missing" {
  report = report_without(["test/"])
  expect report.verdict() == :inconclusive
  expect report.missing_reports.map(missing => (missing.side, missing.path))
    == [(:before, "README.md"), (:after, "README.md")]
  expect report.summary().ends_with("in all\n\nLeft out: 1 file")
}

test "a test file that isn't left out still needs tests" {
  report = report_without(["*.md"])
  expect report.verdict() == :needs_tests
  expect rows_under(report.summary(), "Untested additions") == ["test/t.c:2", "test/t.c:1 branch 0"]
  expect report.missing_reports.is_empty() and report.lines.net_change() == 2
}

test "a pattern that matches nothing changes nothing" {
  report = report_without(["docs/"])
  expect report.left_out.is_empty()
  expect report.summary() == compare(change_with(), runs_of_a(["1"]), [later_run()]).summary()
}

test "a loss in another file is still found" {
  report = compare(change_with(), runs_of_a(["1"]), [later_run("01")], ["test/", "*.md"])
  expect report.verdict() == :needs_tests
  expect rows_under(report.summary(), "Indirect losses") == ["a.c:1"]
  expect report.untested_additions().is_empty() and report.lines.net_change() == 0
}

test "an untouched file can be left out, whatever the later run says of it" {
  before = [run_of([("a.c", "1"), ("vendor/z.c", "1")])]
  var lost = later_run(), blank = later_run()
  lost.add_line("vendor/z.c", 1, 0)
  blank.add_file("vendor/z.c")

  kept = compare(change_with(), before, [lost], ["test/", "*.md"])
  expect kept.verdict() == :needs_tests
  expect rows_under(kept.summary(), "Indirect losses") == ["vendor/z.c:1"]

  after = [each(lost, later_run(), blank)]
  expect compare(change_with(), before, after, ["test/", "*.md", "vendor/"]).summary()
    == "{clean_summary}\n\nLeft out: 3 files"
}

test "a changed binary file is listed once" {
  change = change_with([:deleted("docs/logo.png"), :added("docs/logo.png")])
  report = compare(change, runs_of_a(["1"]), [later_run()], ["test/", "*.md", "*.png"])
  expect report.verdict() == :clean
  expect report.left_out == ["README.md", "docs/logo.png", "test/t.c"]
}

// Two lines go from old.c to new.c, by a rename or by a move, and the second loses its tests.
fn moved_without(patterns: [Text]) -> Report {
  move = Move {
    from: Position { path: "old.c", line: 1 },
    to: Position { path: "new.c", line: 1 },
    count: 2,
  }

  change = each(
    Change.new([:renamed("old.c", "new.c", [])]),
    Change.new([:deleted("old.c"), :added("new.c")], [move]),
  )
  before = [run_of([("a.c", ""), ("old.c", "11")])]
  compare(change, before, [run_of([("a.c", ""), ("new.c", "10")])], patterns)
}

test "code that comes out of a left-out file is added" {
  report = moved_without(["old.c"])
  expect categories_of(report.lines) == [:added_covered, :added_untested]
  expect rows_under(report.summary(), "Untested additions") == ["new.c:2"]
  expect report.missing_reports.is_empty() and report.left_out == ["old.c"]
}

test "code that goes into a left-out file is removed" {
  report = moved_without(["new.c"])
  expect categories_of(report.lines) == [:removed_covered, :removed_covered]
  expect report.verdict() == :clean and report.left_out == ["new.c"]
}

test "code that moves between left-out files gives only their two paths" {
  expect moved_without(["old.c", "new.c"]).summary()
    == "No untested additions or indirect losses.\n\nLeft out: 2 files"
}

test "a stale report is refused unless its file is left out" {
  runs = [later_run()]
  expect compare(change_with(), runs, runs, ["*.md"]) fails StaleReport {
    side: :before,
    path: "test/t.c",
  }

  expect compare(change_with(), [later_run("1")], runs, ["test/", "*.md"]).verdict() == :clean
}

test "a change doesn't pass because everything was left out" {
  expect report_without(["*"]).summary() == """
    Some reports are missing, so this change may need tests.

    Missing reports
      a side of the change has no report on any file

    Left out: 3 files
    """
}

test "a run that only reports on left-out files is still a run, and lacks the others" {
  after = [run_of([("test/t.c", "11")]), later_run()]
  summary = compare(change_with(), runs_of_a(["1"]), after, ["test/", "*.md"]).summary()
  expect rows_under(summary, "Missing reports") == ["a.c: not in run 1 after the change"]
}

test "a large count is written like the summary's other numbers" {
  change = change_with(List.filled_by(1200, number => FileChange.added("{number}.md")))
  expect compare(change, runs_of_a(["1"]), [later_run()], ["test/", "*.md"]).summary()
    == "{clean_summary}\n\nLeft out: 1202 files"
}

test "the patterns can be the lines of a text" {
  report = compare(change_with(), runs_of_a(["1"]), [later_run()], "test/\n\n*.md\n".lines())
  expect report.left_out == ["README.md", "test/t.c"]
}
