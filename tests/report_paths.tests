// The path that a report's record gets, however the coverage tool spelled it.

import coverage { BadReport, Change, Hunk, Report, Run, compare, read_diff }
import ./helpers { lcov, rows_under, run_from, run_of }
import ./samples { edit_with_context }

// Reads a report with one empty record, and returns the path that it's stored under.
fn path_of(written: [u8], root: Str, folder: Str) -> Text {
  run = run_from(concat(["SF:", written, "\nend_of_record"]), root, folder)

  // Leaving everything out lists every path.
  path = compare(Change.new([]), [run], [run], ["*"]).left_out[0]
  expect run == run_of([(path, "")])
  path
}

test path_of {
  // A path is only simplified.
  "/ci/a.c", "", ""                     => "/ci/a.c"
  "././a.c", "", ""                     => "a.c"
  "a/b/./../../c.c", "", ""             => "c.c"
  "../../a.c", "", ""                   => "../../a.c"
  "a./..b/.c", "", ""                   => "a./..b/.c"
  "/../a.c", "", ""                     => "/../a.c"
  "a//../b.c", "", ""                   => "a//../b.c"
  "a/..", "", ""                        => "a/.."
  ` ../é, b:\c `, "", ""                => ` ../é, b:\c `

  // The root comes off the paths inside it.
  "/ci/a.c", "/", ""                    => "ci/a.c"
  "/ci/ci/a.c", "/ci", ""               => "ci/a.c"
  "/x/ci/a.c", "/ci", ""                => "/x/ci/a.c"
  "/ci", "/ci", ""                      => "/ci"

  // Both are simplified first.
  "/ci/./a.c", "/ci", ""                => "a.c"
  "./ci/a.c", "ci", ""                  => "a.c"
  "/ci/build/../src/a.c", "/ci/src", "" => "a.c"
  "/ci/a.c", "/ci/build/..", ""         => "a.c"
  "/ci/../a.c", "/ci", ""               => "/a.c"
  "/a.c", ".", ""                       => "/a.c"

  // The folder goes in front of a relative path, once the root is off.
  "../u.js", "", "p"                    => "u.js"
  "../../u.js", "", "p"                 => "../u.js"
  "/ci/a.js", "/ci", "p"                => "p/a.js"
  "/usr/x.h", "/ci", "p"                => "/usr/x.h"
}

test "a path that comes to nothing is refused" {
  var run = run_of([("t.c", "1")])
  expect run.add_lcov("SF:a/../\nend_of_record") fails BadReport { line: 1, reason: :empty_path }
  expect run == run_of([("t.c", "1")])
}

test "a path is refused if it's empty without the folder, or with it" {
  var run = run_of([("t.c", "1")])
  text = "SF:{each("", "./", "a/../", "../")}\nend_of_record"
  expect run.add_lcov(text, folder: "p") fails BadReport { line: 1, reason: :empty_path }
  expect run == run_of([("t.c", "1")])
}

test "a part that's dropped needn't be UTF-8" {
  latin: List<u8> = [0xE9]
  expect path_of(concat([latin, "/../a.c"]), root: "", folder: "") == "a.c"
}

// Each run also has a line of t.c that ran.
fn report_on_header(later: Str) -> Report {
  other_file = "SF:t.c | DA:1,1 | end_of_record"
  before = run_from(lcov("{other_file} | SF:test/../h.h | DA:1,1 | end_of_record"))
  after = run_from(lcov("{other_file} | {later}"))
  compare(Change.new([]), [before], [after], ["test/"])
}

const lost_header = "SF:test/../h.h | DA:1,0 | end_of_record"

test "a pattern doesn't hide a file whose path only passes through its folder" {
  report = report_on_header(lost_header)
  expect report.verdict() == :needs_tests
  expect rows_under(report.summary(), "Indirect losses") == ["h.h:1"]
  expect report.left_out.is_empty()
}

test "records add up under two spellings of a path" {
  report = report_on_header("{lost_header} | SF:h.h | DA:1,1 | end_of_record")
  expect report.verdict() == :clean
}

test "paths that are given by hand, a diff's paths and the patterns stay as they're written" {
  runs = [run_of([("a.c", "1"), ("x/../a.c", "1")])]
  expect compare(Change.new([]), runs, runs, ["x/../a.c"]).left_out == ["x/../a.c"]
  expect read_diff(edit_with_context.replace("a.c", "x/../a.c")) is [:edited("x/../a.c", _)]
}

test "a report from a subfolder is compared under the diff's paths" {
  folder = each("p", "p/")
  var before = run_of([("t.c", "1")]), after = run_of([("t.c", "1")])
  before.add_lcov(
    lcov("SF:a.js | DA:2,1 | DA:3,1 | DA:4,1 | DA:5,0 | end_of_record"),
    folder: folder,
  )
  after.add_lcov(
    lcov("SF:a.js | DA:1,1 | DA:2,1 | DA:3,1 | DA:4,0 | end_of_record"),
    folder: folder,
  )

  comment = Hunk { old_start: 1, old_count: 1, new_start: 0, new_count: 0 }
  report = compare(Change.new([:edited("p/a.js", [comment])]), [before], [after])
  expect report.verdict() == :clean
  expect report.lines.count(:still_covered) == 4 and report.lines.count(:still_untested) == 1
}
