// Turns one file's hunks, with any amount of context, into those that `git diff -U0` would give.

import ./change { Side }
import ./diff_lines { DiffLines, DiffProblem }
import ./hunks { Hunk }

// Reads one or more hunks, up to the next file. An added or deleted file is absent on one side.
pub fn read_hunks(edit lines: DiffLines, absent: Side?) -> List<Hunk> fails DiffProblem {
  var reader = HunkReader { absent }
  loop {
    reader.add(lines.next())
    if reader.is_between_hunks() and lines.are_between_files() { break }
  }

  reader.end_stretch()
  reader.hunks
}

// A line's number, or the one after the last line that a file can have.
type Boundary = Int where 1 <= it <= (1 << 56) + 1

// The lines from `first` up to `end`, which isn't one of them.
data LineRange { first: Boundary, end: Boundary } where first <= end

// On one side: the number of the next line, where git's hunk ends, and how many lines just above
// the next one are in the current stretch of removed and added lines.
data Progress { next: Boundary = 1, end: Boundary = 1, changed: Size = 0 }
  where changed < next <= end

fn Progress.take_line(edit self, is_changed: Bool) fails DiffProblem {
  if @next == @end { fail :too_many_lines }
  self = Progress { next: @next + 1, end: @end, changed: @changed + Int(is_changed) }
}

// As git numbers it, a stretch with no lines on this side starts at the line before its gap.
fn Progress.start_of_stretch(self) -> Int { @next - max(@changed, 1) }

type HunkReader {
  absent: Side?,
  hunks: List<Hunk> = [],
  before: Progress = Progress {},
  after: Progress = Progress {},
  has_changes: Bool = false,
  follows_a_line: Bool = false,
}

fn HunkReader.is_between_hunks(self) -> Bool {
  @before.next == @before.end and @after.next == @after.end
}

fn HunkReader.add(edit self, line: [u8]) fails DiffProblem {
  if line == `\ No newline at end of file` {
    if not @follows_a_line { fail :unexpected_line }
    @follows_a_line = false
  } else if line.starts_with("@@") and @is_between_hunks() {
    @start_hunk(line)
    @follows_a_line = false
  } else {
    @add_file_line(line)
    @follows_a_line = true
  }

  // Otherwise a `--word-diff` of indented code would pass as context, and hide its changes.
  if @is_between_hunks() and not @has_changes { fail :empty_hunk }
}

fn HunkReader.start_hunk(edit self, header: [u8]) fails DiffProblem {
  (before, after) = ranges_in(header) else fail :bad_hunk_header
  gap = before.first - @before.next
  if gap < 0 or gap != after.first - @after.next { fail :misplaced_hunk }
  if (@absent == :before and before.end > 1) or (@absent == :after and after.end > 1) {
    fail :misplaced_hunk
  }

  if gap > 0 { @end_stretch() }
  @before = Progress { next: before.first, end: before.end, changed: @before.changed }
  @after = Progress { next: after.first, end: after.end, changed: @after.changed }
  @has_changes = false
}

fn HunkReader.add_file_line(edit self, line: [u8]) fails DiffProblem {
  match line {
    ['-', ..] => {
      @before.take_line(is_changed: true)
      @has_changes = true
    }
    ['+', ..] => {
      @after.take_line(is_changed: true)
      @has_changes = true
    }
    // With diff.suppressBlankEmpty, git leaves the space off an empty line of context.
    [' ', ..] | [] => {
      @end_stretch()
      @before.take_line(is_changed: false)
      @after.take_line(is_changed: false)
    }
    else => if @is_between_hunks() { fail :unexpected_line } else { fail :too_few_lines }
  }
}

fn HunkReader.end_stretch(edit self) {
  if @before.changed == 0 and @after.changed == 0 { return }
  @hunks.push(Hunk {
    old_start: @before.start_of_stretch(),
    old_count: @before.changed,
    new_start: @after.start_of_stretch(),
    new_count: @after.changed,
  })

  @before.changed = 0
  @after.changed = 0
}

// Reads `@@ -1,7 +1,8 @@`, which a space and a heading may follow.
fn ranges_in(header: [u8]) -> (LineRange, LineRange)? {
  (before, some(rest)) = (try header.strip_prefix("@@ -")).cut(' ') else return none
  (after, some(ending)) = (try rest.strip_prefix("+")).cut(' ') else return none
  if ending != "@@" and not ending.starts_with("@@ ") { return none }
  (try range_in(before), try range_in(after))
}

// Reads a range such as `3,2`, or `3` for a single line. `3,0` is the gap after line 3.
fn range_in(text: [u8]) -> LineRange? {
  (start_text, count_text) = text.cut(',')
  start = try Size.of(try start_text.parse_digits(10))
  count = try Size.of(try (count_text else "1").parse_digits(10))
  first = try Boundary.of(if count == 0 { start + 1 } else { start })
  LineRange { first, end: try Boundary.of(first + count) }
}
