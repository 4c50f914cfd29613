// Changes files in every way in a real repository, under awkward names, and reads git's diff of it.

import coverage { Change, FileChange, Hunk, read_diff }
import io
import ./support/commands { run }

// Each is the end of several files' paths.
const names: List<Text> = [".c", " b/x and b/y ", "café \u{202e}", `"\`, "\t\r\n\u{1b} differ"]

fn within(folder: Path, path: Str) -> Path {
  folder.inside(path) else panic("the path is relative")
}

fn save(folder: Path, path: Str, contents: Str) {
  if path.cut_last('/') is (parent, some(_)) { io.make_folders(within(folder, parent)) }
  io.save(within(folder, path), contents, durable: false)
}

// Twenty lines that are like no other file's, so that git pairs the files as intended.
fn text_of(path: Str) -> Text {
  List.filled_by(20, line => "{path.percent_encode()} {line}\n").join("")
}

fn binary_of(path: Str) -> Text { "\u{0}{text_of(path)}" }

// A file's path and contents on each side, and what the diff should say of it.
data Case { was: (Text, Text)? = none, now: (Text, Text)? = none, expected: List<FileChange> = [] }

// The paths start with letters that put them in this order.
fn cases_for(number: Int, name: Str) -> List<Case> {
  [a, b, c, d, e, f, g, h, i, j, k, l, m] = "abcdefghijklm".char_list()
      .map(letter => "{number}{letter}{name}")
    else panic("there are 13 letters")
  at_end = Hunk { old_start: 20, old_count: 0, new_start: 21, new_count: 1 }
  [
    Case { now: (a, text_of(a)), expected: [:added(a)] },
    Case { now: (b, ""), expected: [:added(b)] },
    Case { was: (c, text_of(c)), expected: [:deleted(c)] },
    Case { was: (d, text_of(d)), now: (d, text_of(d) + "x"), expected: [:edited(d, [at_end])] },
    Case { now: (e, text_of(d) + "y"), expected: [:added(e)] },
    Case { was: (f, text_of(f)), now: (g, text_of(f) + "x"), expected: [:renamed(f, g, [at_end])] },
    Case { was: (h, binary_of(h)), now: (i, binary_of(h)), expected: [:renamed(h, i, [])] },
    Case { was: (j, binary_of(j)), now: (j, "text"), expected: [:deleted(j), :added(j)] },
    Case {
      was: (k, binary_of(k)),
      now: (l, binary_of(k) + "x"),
      expected: [:deleted(k), :added(l)],
    },
    Case { now: (m, binary_of(m)), expected: [:added(m)] },
  ]
}

fn is_read_right(folder: Path, cases: [Case]) -> Bool {
  _ = run("git init -q", folder)
  for case in cases {
    if case.was is some((path, contents)) { save(folder, path, contents) }
  }

  _ = run("git add -A", folder)
  _ = run("git -c user.name=test -c user.email=test commit -q -m before", folder)
  _ = run("git rm -q -r .", folder)
  for case in cases {
    if case.now is some((path, contents)) { save(folder, path, contents) }
  }

  _ = run("git add -A", folder)
  diffs = [
    run("git diff --cached -C", folder),
    run("git diff --cached -C -U0 --binary", folder),
    run("git -c core.quotePath=false diff --cached -C --function-context", folder),
  ]

  expected = cases.flat_map(case => case.expected)
  _ = Change.new(expected)
  misread = diffs.first_where(diff => read_diff(diff) != expected) else return true
  Console.print("This diff was misread:\n{misread.utf8_lossy()}")
  false
}

fn main() -> u8 {
  var cases = List<Case>()
  for number, name in names { cases.append(cases_for(number, name)) }
  if io.with_temp_folder(folder => is_read_right(folder, cases)) { 0 } else { 1 }
}
