// Writes a generated edit as a diff with any amount of context, and reads it back.

import coverage { Change, FileChange, Hunk, read_diff }
import ./samples {
  binary_files, binary_patch, edited_rename, file_to_link, no_hunks, retargeted_link, two_edits,
}

// An untouched line is either shown as context or left out.
table Fate | mark: Str | is_old: Bool | is_new: Bool {
  left_out | ""        | true         | true
  context  | " "       | true         | true
  removed  | "-"       | true         | false
  added    | "+"       | false        | true
}

table Contents     | words: Str {
  empty            | ""
  carriage_returns | "\r-x\r"
  old_label        | "-- a/a.c"
  new_label        | "++ b/a.c"
  hunk_header      | "@@ -1 +1 @@"
  file_header      | "diff --git a/x b/x"
}

data Line { fate: Fate, contents: Contents }

fn Line.is_changed(self) -> Bool { @fate is :removed | :added }

// Returns each longest run of chosen lines, with the numbers that git would give it.
fn runs_in(lines: [Line], is_chosen: fn(Line) -> Bool) -> List<(Hunk, List<Line>)> {
  var runs = List<(Hunk, List<Line>)>(), old_above = 0, new_above = 0
  for run in lines.chunks_by(is_chosen) {
    old_count = run.count(line => line.fate.is_old)
    new_count = run.count(line => line.fate.is_new)
    old_start = old_above + Int(old_count > 0)
    new_start = new_above + Int(new_count > 0)
    if is_chosen(run[0]) {
      runs.push((Hunk { old_start, old_count, new_start, new_count }, run))
    }

    old_above += old_count
    new_above += new_count
  }

  runs
}

test "the hunks are the stretches of changed lines, whatever the context" (lines: List<Line>) {
  var text = "diff --git a/a.c b/a.c\n--- a/a.c\n+++ b/a.c\n"
  for (header, shown) in runs_in(lines, line => line.fate != :left_out) {
    if not shown.any(line => line.is_changed()) { continue }
    text.add("{header}\n".replace(",1 ", " "))
    for line in shown { text.add("{line.fate.mark}{line.contents.words}\n") }
  }

  stretches = runs_in(lines, line => line.is_changed()).map(run => run.0)
  if stretches.is_empty() { return }
  expect read_diff(text) == [FileChange.edited("a.c", stretches)]
}

// Whether nothing is wrong with these lines, except perhaps that more should follow.
fn could_begin_a_diff(lines: [Str]) -> Bool {
  _ = read_diff(lines.map(line => "{line}\n").join("")) catch bad {
    return bad.reason == :ends_too_soon and bad.line == lines.size
  }

  true
}

test "a damaged diff is blamed on its first wrong line, or gives files that make a change" (
  source: u16,
  target: u16,
  is_overwritten: Bool,
) {
  whole = [
    two_edits,
    binary_patch,
    edited_rename,
    no_hunks,
    file_to_link,
    retargeted_link,
    binary_files,
  ].join("\n")
  var lines = whole.lines()
  stray = lines[Int(source) % lines.size]
  at = Int(target) % lines.size
  if is_overwritten { lines[at] = stray } else { lines.insert(at, stray) }

  files = read_diff(lines.join("\n") + "\n") catch bad {
    expect bad.line > at
    expect could_begin_a_diff(lines[..bad.line - 1])
    expect could_begin_a_diff(lines[..bad.line]) == (bad.reason == :ends_too_soon)
    return
  }

  for file in files { expect Change.new([file]) succeeds }
}
