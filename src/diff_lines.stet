// Hands out the lines of a diff, and keeps track of which one a refusal should blame.

import ./lines { lines_of }

pub table DiffProblem | words: Str {
  unexpected_line     | "git diff wouldn't print this line here"
  combined_diff       | "a merge's combined diff can't be read"
  bad_path            | "a path is empty, is badly quoted, or lacks its a/ or b/"
  path_not_utf8       | "a path isn't UTF-8"
  paths_disagree      | "this file's headers disagree on a path"
  bad_hunk_header     | "this hunk's numbers are malformed or out of range"
  misplaced_hunk      | "this hunk doesn't fit its file or the hunks above it"
  empty_hunk          | "this hunk removes and adds nothing"
  too_many_lines      | "a hunk has more lines than it declares"
  too_few_lines       | "a hunk has fewer lines than it declares"
  ends_too_soon       | "the text ends too soon"
}

// `line` is the first line of the text that can't be right, or its last if it ends too soon.
pub data BadDiff { line: Int, reason: DiffProblem }

pub BadDiff is Shown {
  fn text(self) -> Text { "line {@line} of the diff: {@reason.words}" }
}

// A refusal blames the last line that was taken, so check each one before taking the next.
pub type DiffLines { pub readonly all: List<[u8]>, pub readonly taken: Size }
  where taken <= all.size

pub fn DiffLines.new(text: [u8]) -> DiffLines { DiffLines { all: lines_of(text), taken: 0 } }

pub fn DiffLines.next(edit self) -> [u8] fails DiffProblem {
  if @are_all_taken() { fail :ends_too_soon }
  @taken += 1
  @all[@taken - 1]
}

// Takes the next line, which has to start with `name`, and returns the rest of it.
pub fn DiffLines.next_field(edit self, name: Str) -> [u8] fails DiffProblem {
  from self

  @next().strip_prefix(name) else fail :unexpected_line
}

// Takes the next line if it starts with `name`, and returns whether it did.
pub fn DiffLines.skip_field(edit self, name: Str, is_valid: fn([u8]) -> Bool) -> Bool
    fails DiffProblem {
  if not @next_starts_with(name) { return false }
  if not is_valid(@next_field(name)) { fail :unexpected_line }
  true
}

pub fn DiffLines.next_starts_with(self, start: Str) -> Bool {
  @all.get(@taken) is some(line) and line.starts_with(start)
}

pub fn DiffLines.are_all_taken(self) -> Bool { @taken == @all.size }

// A combined diff counts as the next file too, so that it's refused for what it is.
pub fn DiffLines.are_between_files(self) -> Bool {
  @are_all_taken() or @next_starts_with("diff --")
}
