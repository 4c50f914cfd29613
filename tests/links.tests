// A symbolic link's hunk is about its target's name, while its counts are of the code behind it.

import coverage { BadDiff, Change, read_diff }
import ./helpers { hunk, report_on, rows_under }
import ./samples { retargeted_link }

test "a link that's pointed at another file is deleted and added" {
  change = Change.new(read_diff(retargeted_link))
  report = report_on(change, [("z.c", each("1110", " 1110"))], [("z.c", "1110")])
  expect report.verdict() == :needs_tests
  expect rows_under(report.summary(), "Untested additions") == ["z.c:4"]
  expect report.indirect_losses().is_empty() and report.missing_reports.is_empty()
  expect read_diff(retargeted_link) == [:deleted("z.c"), :added("z.c")]
}

test "so are the files behind a link that's pointed at another folder" {
  diff = retargeted_link.replace("z.c", "cur").replace(".c", "")
  change = Change.new(read_diff(diff))
  report = report_on(change, [("cur/x/z.c", " 1110")], [("cur/x/z.c", "1110")], ["cur"])
  expect rows_under(report.summary(), "Untested additions") == ["cur/x/z.c:4"]
  expect report.indirect_losses().is_empty()
}

test "a link with a new target keeps no lines when it's renamed or copied" {
  renamed = retargeted_link
    .replace("b/z.c", "b/y.c")
    .replace("index", "rename from z.c\nrename to y.c\nindex")
  diff = each(renamed[..], renamed.cut_text("\n---").0)
  expect read_diff(diff) == [:deleted("z.c"), :added("y.c")]
  expect read_diff(diff.replace("rename", "copy")) == [:added("y.c")]
}

test "a link's hunk is checked like any other" {
  expect read_diff("{retargeted_link}\n+v3.c") fails BadDiff { line: 10, reason: :too_many_lines }
}

test "without its index line, a link is read as a plain file" {
  diff = retargeted_link.lines().filter(line => not line.starts_with("index ")).join("\n")
  expect read_diff(diff) == [:edited("z.c", [hunk(1, 1, 1, 1)])]
}
