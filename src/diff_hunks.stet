// Turns one file's hunks, with any amount of context, into those that `git diff -U0` would give.

import ./change { Side }
import ./diff_lines { DiffLines, DiffProblem }
import ./diff_rules { is_rewritten }
import ./hunks { Hunk }
import ./line_ranges { LineRange, range_of }

// Reads one or more hunks, up to the next file. An added or deleted file is absent on one side.
pub fn read_hunks(edit lines: DiffLines, absent: Side?) -> List<Hunk> fails DiffProblem {
  spec start = old lines.taken

  claim lines.all == old lines.all and start <= lines.taken
  claim if succeeds {
    lines.are_between_files() and are_marked(result, lines.all[start..lines.taken])
  }

  claim if succeeds { start < lines.taken and lines.all[start].starts_with("@@") }

  var reader = HunkReader { absent }
  loop {
    decreases lines.all.size - lines.taken
    invariant if lines.taken == start {
      reader.is_between_hunks() and not reader.follows_a_line
    } else {
      lines.all[start].starts_with("@@")
    }

    invariant reader.has_read(lines.all[start..lines.taken])

    reader.add(lines.next())
    if reader.is_between_hunks() and lines.are_between_files() { break }
  }

  reader.end_stretch()
  reader.hunks
}

// A line's number, or the one after the last line that a file can have.
type Boundary = Int where 1 <= it <= (1 << 56) + 1

// On one side: the number of the next line, where git's hunk ends, and how many lines just above
// the next one are in the current stretch of removed and added lines.
data Progress { next: Boundary = 1, end: Boundary = 1, changed: Size = 0 }
  where changed < next <= end

fn Progress.take_line(edit self, is_changed: Bool) fails DiffProblem {
  if @next == @end { fail :too_many_lines }
  self = Progress { next: @next + 1, end: @end, changed: @changed + Int(is_changed) }
}

// As git numbers it, a stretch with no lines on this side starts at the line before its gap.
fn Progress.start_of_stretch(self) -> Int { @next - max(@changed, 1) }

type HunkReader {
  absent: Side?,
  hunks: List<Hunk> = [],
  before: Progress = Progress {},
  after: Progress = Progress {},
  // The old line below the latest change, and the one below all that earlier hunks showed.
  changes_end: Boundary = 1,
  shown_end: Boundary = 1,
  has_changes: Bool = false,
  follows_a_line: Bool = false,
}

fn HunkReader.is_between_hunks(self) -> Bool {
  @before.next == @before.end and @after.next == @after.end
}

fn HunkReader.add(edit self, line: [u8]) fails DiffProblem {
  claim if succeeds {
    every side: Side {
      @next(side) == number_below(line, side, (old self).next(side)) and every number: Int {
        @is_changed(side, number)
          == ((old self).is_changed(side, number)
            or (has_mark(line, side) and number == (old self).next(side)))
      }
    }
  }

  if line == `\ No newline at end of file` {
    if not @follows_a_line { fail :unexpected_line }
    @follows_a_line = false
  } else if line.starts_with("@@") and @is_between_hunks() {
    @start_hunk(line)
    @follows_a_line = false
  } else {
    @add_file_line(line)
    @follows_a_line = true
  }

  // Otherwise a `--word-diff` of indented code would pass as context, and hide its changes.
  if @is_between_hunks() and not @has_changes { fail :empty_hunk }
}

fn HunkReader.start_hunk(edit self, header: [u8]) fails DiffProblem {
  (before, after) = ranges_in(header) else fail :bad_hunk_header
  if not @can_go_on_to(before, after) { fail :misplaced_hunk }
  if before.first != @before.next { @end_stretch() }
  @shown_end = @before.next
  @before = Progress { next: before.first, end: before.end, changed: @before.changed }
  @after = Progress { next: after.first, end: after.end, changed: @after.changed }
  @has_changes = false
}

fn HunkReader.can_go_on_to(self, before: LineRange, after: LineRange) -> Bool {
  if @absent == :before and before.end > 1 { return false }
  if @absent == :after and after.end > 1 { return false }
  if before.first - @before.next != after.first - @after.next { return false }
  if before.first >= @before.next { return true }

  // With --function-context, a hunk may repeat the last one's context before it shows new lines.
  (more_before, more_after) = (before.end - @before.next, after.end - @after.next)
  before.first >= @changes_end
    and min(more_before, more_after) >= 0
    and more_before + more_after > 0
}

fn HunkReader.add_file_line(edit self, line: [u8]) fails DiffProblem {
  match line {
    ['-', ..] => @add_changed_line(:before)
    ['+', ..] => @add_changed_line(:after)
    // With diff.suppressBlankEmpty, git leaves the space off an empty line of context.
    [' ', ..] | [] => {
      @end_stretch()
      @before.take_line(is_changed: false)
      @after.take_line(is_changed: false)
    }
    else => if @is_between_hunks() { fail :unexpected_line } else { fail :too_few_lines }
  }
}

fn HunkReader.add_changed_line(edit self, side: Side) fails DiffProblem {
  if @before.next < @shown_end { fail :misplaced_hunk }
  edit progress = if side is :before { @before } else { @after }
  progress.take_line(is_changed: true)
  @changes_end = @before.next
  @has_changes = true
}

fn HunkReader.end_stretch(edit self) {
  if @before.changed == 0 and @after.changed == 0 { return }
  @hunks.push(Hunk {
    old_start: @before.start_of_stretch(),
    old_count: @before.changed,
    new_start: @after.start_of_stretch(),
    new_count: @after.changed,
  })

  @before.changed = 0
  @after.changed = 0
}

// Reads `@@ -1,7 +1,8 @@`, which a space and a heading may follow.
fn ranges_in(header: [u8]) -> (LineRange, LineRange)? {
  (before, some(rest)) = (try header.strip_prefix("@@ -")).cut(' ') else return none
  (after, some(ending)) = (try rest.strip_prefix("+")).cut(' ') else return none
  if ending != "@@" and not ending.starts_with("@@ ") { return none }
  (try range_in(before), try range_in(after))
}

// Reads a range such as `3,2`, or `3` for a single line.
fn range_in(text: [u8]) -> LineRange? {
  (start, count) = text.cut(',')
  range = try range_of(try start.parse_digits(10), try (count else "1").parse_digits(10))

  // This asks more than `Change.new` does, since a Hunk may start at any line of a header's range.
  // So each of those has to be a line that a file can have.
  if Boundary.of(range.end) is none { none } else { range }
}

// The claims are written in terms of these definitions.

// The hunks remove exactly the `-` lines, and add exactly the `+` lines.
pub spec fn are_marked(hunks: [Hunk], lines: [[u8]]) -> Bool {
  every side: Side {
    every number: Int {
      is_rewritten(hunks, side, number) == is_marked(lines, side, number)
    }
  }
}

spec fn is_marked(lines: [[u8]], side: Side, number: Int) -> Bool {
  last = lines.last() else return false
  above = lines[..lines.size - 1]
  is_marked(above, side, number) or (has_mark(last, side) and number == next_number(above, side))
}

spec fn has_mark(line: [u8], side: Side) -> Bool {
  if side is :before { line.first() == '-' } else { line.first() == '+' }
}

// The number that the file's next line has on one side, after these lines of its diff.
spec fn next_number(lines: [[u8]], side: Side) -> Int {
  last = lines.last() else return 1
  number_below(last, side, next_number(lines[..lines.size - 1], side))
}

spec fn number_below(line: [u8], side: Side, number: Int) -> Int {
  if ranges_in(line) is some((before, after)) {
    return if side is :before { before.first } else { after.first }
  }

  number + Int(line.size == 0 or line[0] == ' ' or has_mark(line, side))
}

spec fn HunkReader.has_read(self, lines: [[u8]]) -> Bool {
  every side: Side {
    @next(side) == next_number(lines, side)
      and every number: Int { @is_changed(side, number) == is_marked(lines, side, number) }
  }
}

spec fn HunkReader.next(self, side: Side) -> Int {
  if side is :before { @before.next } else { @after.next }
}

spec fn HunkReader.is_changed(self, side: Side, number: Int) -> Bool {
  progress = if side is :before { @before } else { @after }
  is_rewritten(@hunks, side, number) or progress.next - progress.changed <= number < progress.next
}
