// A diff says that a submodule changed, but not what changed inside it.

import coverage { Change, FileChange, Move, Position, read_diff }
import ./helpers { categories_of, report_on, rows_under }
import ./samples { dirty_submodule, updated_submodule }

fn update() -> Change {
  Change.new(read_diff(each(updated_submodule, dirty_submodule)))
}

test "a file in an updated submodule is deleted and added, so a line that never ran is no loss" {
  report = report_on(update(), [("lib/z.c", " 1110")], [("lib/z.c", "1110")])
  expect report.indirect_losses().is_empty()
  expect report.verdict() == :needs_tests
  expect rows_under(report.summary(), "Untested additions") == ["lib/z.c:4"]
  expect report.lines.count(:added_covered) == 3 and report.lines.count(:added_untested) == 1
  expect report.lines.count(:removed_covered) == 3 and report.lines.count(:removed_untested) == 1
  expect report.lines.count(:still_covered) == 1 and report.lines.entries.size == 9
  expect report.missing_reports.map(missing => (missing.side, missing.path))
    == [(:before, "lib"), (:after, "lib")]
}

test "a line in an updated submodule has no position on the other side" {
  change = update()
  expect change.new_position("lib/z.c", 4) is none and change.old_position("lib/z.c", 4) is none
  beside = Position { path: "lib2/z.c", line: 4 }
  expect change.new_position("lib2/z.c", 4) == beside
  expect change.old_position("lib2/z.c", 4) == beside
}

test "leaving out a submodule's own path doesn't hide untested code in it" {
  report = report_on(update(), [("lib/z.c", "1110")], [("lib/z.c", "1110")], ["lib"])
  expect report.verdict() == :needs_tests
  expect rows_under(report.summary(), "Untested additions") == ["lib/z.c:4"]
  expect report.missing_reports.is_empty() and report.left_out == ["lib"]
}

test "an updated submodule is clean if all its code ran" {
  report = report_on(update(), [("lib/z.c", "1110")], [("lib/z.c", "1111")], ["lib"])
  expect report.verdict() == :clean and report.lines.net_change() == 1
}

test "it takes two patterns to leave out a submodule" {
  report =
    report_on(update(), [("lib/z.c", "1110")], [("lib/z.c", each("1110", "1111"))], ["lib", "lib/"])
  expect report.verdict() == :clean and report.left_out == ["lib", "lib/z.c"]
}

test "a file in an updated submodule needs a report on both sides" {
  report = report_on(update(), [("lib/z.c", "1110")], [], ["lib"])
  expect report.verdict() == :inconclusive and report.indirect_losses().is_empty()
  expect report.missing_reports.map(missing => (missing.side, missing.path))
    == [(:after, "lib/z.c")]
}

test "a plain file can give way to a folder" {
  change = Change.new([:deleted("lib"), :added("lib/z.c")])
  expect report_on(change, [], [("lib/z.c", "1")], ["lib"]).verdict() == :clean
}

test "the files in a moved submodule have missing reports" {
  change = Change.new([:renamed("lib", "ext", [])])
  report = report_on(change, [("lib/z.c", "10")], [("ext/z.c", "10")], ["lib", "ext"])
  expect report.verdict() == :inconclusive
  expect report.untested_additions().is_empty() and report.indirect_losses().is_empty()
  expect report.missing_reports.map(missing => (missing.side, missing.path))
    == [(:before, "ext/z.c"), (:after, "lib/z.c")]
}

test "the files in an added submodule have missing reports" {
  report = report_on(Change.new([:added("lib")]), [], [("lib/z.c", "10")], ["lib"])
  expect report.verdict() == :inconclusive
  expect report.missing_reports.map(missing => (missing.side, missing.path))
    == [(:before, "lib/z.c")]
  expect categories_of(report.lines) == [:unknown_to_covered, :unknown, :still_covered]
  expect report.lines.net_change() == 1
}

test "a file in an updated submodule is followed if the change names it too" {
  change = Change.new([:edited("lib", []), :edited("lib/a.c", [])])
  was = [("lib/a.c", "1"), ("lib/b.c", "1")]
  now = [("lib/a.c", "0"), ("lib/b.c", "0")]
  report = report_on(change, was, now, ["lib"])
  expect rows_under(report.summary(), "Indirect losses") == ["lib/a.c:1"]
  expect rows_under(report.summary(), "Untested additions") == ["lib/b.c:1"]
  expect report.lines.net_change() == -2
}

test "code can only be moved out of an updated submodule if its file is named" {
  var files: List<FileChange> = [:edited("lib", []), :added("n.c")]
  from = Position { path: "lib/z.c", line: 1 }
  move = Move { from, to: Position { path: "n.c", line: 1 }, count: 2 }
  expect Change.new(files, [move]) fails :line_not_free(:before, at) and at == from

  files.push(:deleted("lib/z.c"))
  report = report_on(Change.new(files, [move]), [("lib/z.c", "10")], [("n.c", "10")], ["lib"])
  expect report.verdict() == :clean
}
