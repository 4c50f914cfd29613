// Has the real git compare random edits, and checks the package's reading of each diff against
// the files' text and the diff's `+` and `-` lines.

import coverage { Change, FileChange, Hunk, Position, read_diff }
import exec
import io
import random

// With so few different lines, git has many ways to match them up.
const vocabulary: List<Text> = ["", "}", "a();", "b();", "c();"]

fn random_edit(edit rng: random.Rng) -> (Text, Text) {
  var was = "", now = ""
  for _ in 0..rng.below(30) {
    line = "{vocabulary[rng.below(vocabulary.size)]}\n"
    if rng.below(4) > 0 { was.add(line) }
    if rng.below(4) > 0 { now.add(line) }
  }

  // A file may end without a line break.
  if rng.below(4) == 0 { _ = was.pop() }
  if rng.below(4) == 0 { _ = now.pop() }
  (was, now)
}

fn git_diff(folder: Path, was: Str, now: Str, context: Size) -> Text {
  io.save("{folder}/old.c", was, durable: false)
  io.save("{folder}/new.c", now, durable: false)
  ran = exec.run(
    "git diff --no-index --no-color --no-ext-diff -U{context} --inter-hunk-context=0 old.c new.c",
    exec.Start { folder },
    timeout: 30s,
  )

  if ran.code() != Int(was != now) { panic("git failed") }

  // In a repository, the file would have one name.
  ran.unchecked_output.utf8_lossy().replace("old.c", "a.c").replace("new.c", "a.c")
}

// Reads a range such as "-3,2", or "+3" for a single line.
fn range_in(word: Str) -> (Int, Int)? {
  (start, count) = word[1..].cut(',')
  (try start.to_int(), try (count else "1").to_int())
}

fn hunk_in(line: Str) -> Hunk? {
  ["@@", removed, added, ..] = line.words().list() else return none
  (old_start, old_count) = try range_in(removed)
  (new_start, new_count) = try range_in(added)
  Hunk { old_start, old_count, new_start, new_count }
}

// Whether lines go, in order, to ones with the same text, apart from just those that git changed.
fn is_followed(here: [Str], there: [Str], changed: [Str], follow: fn(Int) -> Position?) -> Bool {
  var unmatched = List<Str>(), last = 0
  for at, text in here {
    if follow(at + 1) is some(position) {
      if position.line <= last or there.get(position.line - 1) != text { return false }
      last = position.line
    } else {
      unmatched.push(text)
    }
  }

  unmatched == changed
}

fn agrees_with(files: [FileChange], diff: Str, was: Str, now: Str) -> Bool {
  rows = diff.lines().filter(row => not row.starts_with("---") and not row.starts_with("+++"))
  change = Change.new(files)
  removed = rows.filter_map(row => row.strip_prefix("-"))
  added = rows.filter_map(row => row.strip_prefix("+"))
  is_followed(was.lines(), now.lines(), removed, line => change.new_position("a.c", line))
    and is_followed(now.lines(), was.lines(), added, line => change.old_position("a.c", line))
}

// Without context, the hunks are just the headers.
fn has_the_headers(files: [FileChange], diff: Str) -> Bool {
  if diff.is_empty() { return files.is_empty() }
  files == [FileChange.edited("a.c", diff.lines().filter_map(hunk_in))]
}

fn main() -> u8 {
  var rng = random.new(1)
  for round in 0..500 {
    (was, now) = random_edit(edit rng)
    for context in [0, 1 + round % 5] {
      diff = io.with_temp_folder(folder => git_diff(folder, was, now, context))
      files = read_diff(diff)
      if not agrees_with(files, diff, was, now)
          or (context == 0 and not has_the_headers(files, diff)) {
        Console.print("This diff was misread:\n{diff}")
        return 1
      }
    }
  }

  0
}
