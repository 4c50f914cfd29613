// Works out which lines of a file an edit leaves alone.

import ./blocks { Block, Position }

// Lines that an edit replaced, as the four numbers of a header from `git diff -U0`, which is
// `@@ -old_start,old_count +new_start,new_count @@`. As there, a range whose count is 0 starts at
// the line before the gap, or at 0 for the top of the file.
pub data Hunk { old_start: Int, old_count: Int, new_start: Int, new_count: Int }

pub Hunk is Shown {
  fn text(self) -> Text {
    "@@ -{@old_start},{@old_count} +{@new_start},{@new_count} @@"
  }
}

// A hunk has an impossible range, overlaps another, or isn't where the earlier ones would put it.
// Carrying on would compare lines that have nothing to do with each other.
pub data BadHunk { hunk: Hunk }

// The lines from `first` up to `end`, which isn't one of them.
data Span { first: Int, end: Int }
  where 1 <= first <= end <= (1 << 57) + 1 and first <= (1 << 56) + 1

Span is Ordered

fn span_of(start: Int, count: Int) -> Span? {
  if Size.of(start) is none or Size.of(count) is none { return none }
  first = if count == 0 { start + 1 } else { start }
  if first == 0 { none } else { Span { first, end: first + count } }
}

data Replacement { hunk: Hunk, removed: Span, added: Span }

fn Hunk.replacement(self) -> Replacement fails BadHunk {
  removed = span_of(@old_start, @old_count) else fail BadHunk { hunk: self }
  added = span_of(@new_start, @new_count) else fail BadHunk { hunk: self }
  Replacement { hunk: self, removed, added }
}

// Nobody says how long a file is, so the block after its last hunk is as long as any file.
const rest_of_file: Size = 1 << 56

// Returns the blocks of lines before, between and after the hunks, which may be in any order.
pub fn untouched_blocks(old_path: Str, new_path: Str, hunks: [Hunk]) -> List<Block> fails BadHunk {
  claim if succeeds {
    every block in result {
      block.start.path == old_path and block.target.path == new_path
    }
  }

  var blocks = List<Block>()
  var start = Position { path: old_path, line: 1 }, target = Position { path: new_path, line: 1 }
  for each in hunks.map(hunk => hunk.replacement()).sorted_by(each => (each.removed, each.added)) {
    size = each.removed.first - start.line
    if size < 0 or size != each.added.first - target.line { fail BadHunk { hunk: each.hunk } }
    if size > 0 { blocks.push(Block { start, target, size, is_moved: false }) }
    start.line = each.removed.end
    target.line = each.added.end
  }

  blocks.push(Block { start, target, size: rest_of_file, is_moved: false })
  blocks
}
