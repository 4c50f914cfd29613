// Works out which lines of a file an edit leaves alone.

part proofs/hunks

import ./blocks { Block, Position }
import ./change { Side }
import ./diff_rules {
  end_of, first_of, fit_together, growth, growth_above, is_above, is_in_range, is_rewritten,
  lines_up,
}
import ./line_ranges { LineRange, range_of }

// Lines that an edit rewrote, as the four numbers of a header from `git diff -U0`, which is
// `@@ -old_start,old_count +new_start,new_count @@`. As there, a range whose count is 0 starts at
// the line before the gap, or at 0 for the top of the file.
pub data Hunk { old_start: Int, old_count: Int, new_start: Int, new_count: Int }

pub Hunk is Shown {
  fn text(self) -> Text {
    "@@ -{@old_start},{@old_count} +{@new_start},{@new_count} @@"
  }
}

// A hunk has an impossible range, overlaps another, or isn't where the earlier ones would put it.
// Carrying on would compare lines that have nothing to do with each other.
pub data BadHunk { hunk: Hunk }

type Rewrite { hunk: Hunk, removed: LineRange, added: LineRange }
  claim is_in_range(@hunk, :before) and is_in_range(@hunk, :after)
  claim @removed.first == first_of(@hunk, :before) and @removed.end == end_of(@hunk, :before)
  claim @added.first == first_of(@hunk, :after) and @added.end == end_of(@hunk, :after)

fn Hunk.rewrite(self) -> Rewrite fails BadHunk {
  claim succeeds == (is_in_range(self, :before) and is_in_range(self, :after))
  claim if succeeds { result.hunk == self }

  removed = range_of(@old_start, @old_count) else fail BadHunk { hunk: self }
  added = range_of(@new_start, @new_count) else fail BadHunk { hunk: self }
  Rewrite { hunk: self, removed, added }
}

// Nobody says how long a file is, so the block after its last hunk is as long as any file.
const rest_of_file: Size = 1 << 56

// Returns the blocks of lines before, between and after the hunks, which may be in any order.
pub fn untouched_blocks(old_path: Str, new_path: Str, hunks: [Hunk]) -> List<Block> fails BadHunk {
  claim succeeds == fit_together(hunks)
  claim if succeeds { are_left_by(result, old_path, new_path, hunks) }

  sorted = in_order(hunks)
  spec ordered = sorted.map(each => each.hunk)
  proof chain_is_a_fit(ordered)
  proof order_is_irrelevant(ordered, hunks)
  blocks_between(old_path, new_path, sorted)
}

fn in_order(hunks: [Hunk]) -> List<Rewrite> fails BadHunk {
  claim succeeds == are_in_range(hunks)
  claim if succeeds { is_permutation(result.map(each => each.hunk), hunks) }
  claim if succeeds { is_sorted(result.map(each => each.hunk)) }

  rewrites = hunks.map(hunk => hunk.rewrite())
  prove rewrites.map(each => each.hunk) == hunks
  rewrites.sorted_by(each => (each.removed, each.added))
}

fn blocks_between(old_path: Str, new_path: Str, sorted: [Rewrite]) -> List<Block> fails BadHunk {
  spec hunks = sorted.map(each => each.hunk)

  claim succeeds == is_chain(hunks)
  claim if succeeds { are_left_by(result, old_path, new_path, hunks) }

  var blocks = List<Block>()
  var start = Position { path: old_path, line: 1 }, target = Position { path: new_path, line: 1 }
  for at, each in sorted {
    invariant start.path == old_path and start.line == top_of_gap(hunks, at, :before)
    invariant target.path == new_path and target.line == top_of_gap(hunks, at, :after)
    invariant if is_chain(hunks) {
      every block in blocks { is_untouched(block, old_path, new_path, hunks) }
    }

    // The blocks so far hold every untouched old line above this gap.
    invariant fill_up_to(blocks, hunks, :before, start.line)

    // They hold every such new line too.
    invariant fill_up_to(blocks, hunks, :after, target.line)

    proof gap_is_untouched(hunks, at)
    size = each.removed.first - start.line
    if size < 0 or size != each.added.first - target.line { fail BadHunk { hunk: each.hunk } }
    if size > 0 { blocks.push(Block { start, target, size, is_moved: false }) }
    start.line = each.removed.end
    target.line = each.added.end
  }

  proof gap_is_untouched(hunks, hunks.size)
  blocks.push(Block { start, target, size: rest_of_file, is_moved: false })
  blocks
}

// The blocks hold just the lines that the hunks leave alone, once each, and shift them as the hunks
// do.
pub spec fn are_left_by(blocks: [Block], old_path: Str, new_path: Str, hunks: [Hunk]) -> Bool {
  (every block in blocks { is_untouched(block, old_path, new_path, hunks) })
    and fill_up_to(blocks, hunks, :before, Int.max_value())
    and fill_up_to(blocks, hunks, :after, Int.max_value())
    and run_downward(blocks)
}

// Where a block that leads from before the change to after it starts on one side.
pub spec fn top_of(block: Block, side: Side) -> Position {
  if side is :before { block.start } else { block.target }
}

pub spec fn spans(block: Block, side: Side, line: Int) -> Bool {
  top_of(block, side).line <= line < top_of(block, side).line + block.size
}

// The same, except that a block which passes the last possible line stands for all that follow.
pub spec fn reaches(block: Block, side: Side, line: Int) -> Bool {
  top_of(block, side).line <= line and min(line, 1 << 56) < top_of(block, side).line + block.size
}

pub spec fn is_untouched(block: Block, old_path: Str, new_path: Str, hunks: [Hunk]) -> Bool {
  block.start.path == old_path
    and block.target.path == new_path
    and not block.is_moved
    and follows(block, hunks, :before)
    and follows(block, hunks, :after)
}

spec fn follows(block: Block, hunks: [Hunk], side: Side) -> Bool {
  every line: Int {
    if spans(block, side, line) {
      not is_rewritten(hunks, side, line)
        and growth_above(hunks, side, line) == block.target.line - block.start.line
    }
  }
}

spec fn fill_up_to(blocks: [Block], hunks: [Hunk], side: Side, end: Int) -> Bool {
  every line: Int {
    if 1 <= line < end and not is_rewritten(hunks, side, line) {
      any block in blocks { reaches(block, side, line) }
    }
  }
}

spec fn run_downward(blocks: [Block]) -> Bool {
  every j, lower in blocks {
    every i in 0..j {
      blocks[i].start.line + blocks[i].size <= lower.start.line
        and blocks[i].target.line + blocks[i].size <= lower.target.line
    }
  }
}
