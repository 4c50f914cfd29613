// Reads diffs and reports of millions of lines, in the shapes that could take quadratic time. Each
// takes under a second, and would take many minutes if it did.

import coverage { BadChange, BadDiff, BadReport, Change, FileChange, Point, Run, read_diff }

const count = 1_000_000

fn repeated(part: fn(Int) -> Text) -> Text { List.filled_by(count, at => part(at + 1)).join("") }

fn headers_of(path: Str) -> Text { "diff --git a/{path} b/{path}\n--- a/{path}\n+++ b/{path}\n" }

fn has_all_hunks(files: [FileChange]) -> Bool {
  files is [:edited(_, hunks)] and hunks.size == count
}

fn reads_many_files() -> Bool {
  read_diff(repeated(n => headers_of("{n}.c") + "@@ -1 +1 @@\n-a\n+b\n")).size == count
}

fn reads_many_hunks_under_a_long_path() -> Bool {
  hunks = repeated(n => "@@ -{2 * n} +{2 * n} @@\n-a\n+b\n")
  has_all_hunks(read_diff(headers_of("x b/".repeat(count)) + hunks))
}

fn reads_one_long_hunk() -> Bool {
  hunk = "@@ -1,{2 * count} +1,{2 * count} @@\n" + "-a\n+b\n c\n".repeat(count)
  has_all_hunks(read_diff(headers_of("a.c") + hunk))
}

fn reads_a_rename_of_long_paths() -> Bool {
  plain = "x b/".repeat(count)
  quoted = `\303\251`.repeat(count)
  text = "diff --git a/{plain} \"b/{quoted}\"\nrename from {plain}\nrename to \"{quoted}\""
  read_diff(text) == [FileChange.renamed(plain, "é".repeat(count), [])]
}

fn follows_lines_in_deep_folders() -> Bool {
  deep = "x/".repeat(count)
  change = Change.new(read_diff(headers_of("{deep}lib") + "@@ -1 +1 @@\n-a\n+b\n"))
  change.new_position("{deep}lib/z.c", 1) is none
    and change.new_position("{deep}bin/z.c", 1) is not none
}

fn reads_one_long_record_and_many_short_ones() -> Bool {
  path = "x".repeat(count)
  counts = repeated(n => "DA:{n << 32},1\nBRDA:1,0,0,{n}\n")
  var run = Run.new()
  run.add_lcov(
    "SF:{path}\n{counts}DA:1,{"9".repeat(count)}\nend_of_record\n"
      + repeated(n => "SF:a.c\nBRDA:{n},0,0,1\nend_of_record\n"),
    root: "y".repeat(count),
  )

  run.ran(Point { path, line: 1, branch: count - 1 }) == true
    and run.ran(Point { path: "a.c", line: count, branch: 0 }) == true
}

fn simplifies_a_long_path() -> Bool {
  var run = Run.new()
  run.add_lcov("SF:{"x/./".repeat(count)}{"../".repeat(count)}a.c\nend_of_record")
  run.has_report("a.c")
}

fn adds_many_reports_to_one_run() -> Bool {
  var run = Run.new()
  for line in 1..=count { run.add_lcov("SF:a.c\nDA:{line},1\nend_of_record") }
  [1, count].all(line => run.ran(Point { path: "a.c", line }) == true)
}

fn passes(name: LogLine, check: fn() -> Bool fails BadChange | BadDiff | BadReport) -> Bool {
  start = Clock.monotonic()
  is_right = check()
  time = Clock.monotonic() - start
  Log.line("{name}: right {is_right}, in {time}")
  is_right and time < 30s
}

fn main() -> u8 {
  results = [
    passes("many files", reads_many_files),
    passes("many hunks", reads_many_hunks_under_a_long_path),
    passes("one long hunk", reads_one_long_hunk),
    passes("long paths", reads_a_rename_of_long_paths),
    passes("deep folders", follows_lines_in_deep_folders),
    passes("long and short records", reads_one_long_record_and_many_short_ones),
    passes("many dots", simplifies_a_long_path),
    passes("many reports", adds_many_reports_to_one_run),
  ]

  if results.has(false) { 1 } else { 0 }
}
