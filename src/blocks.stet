// Finds where a line went, given the blocks of lines that a change carries over intact.

import ./paths { printable }

pub data Position { path: Text, line: Int }

pub Position is Shown {
  fn text(self) -> Text { "{printable(@path)}:{@line}" }
}

// Consecutive lines that are on both sides of a change. They start at `start` on one side, and at
// `target` on the other.
pub data Block { start: Position, target: Position, size: Size, is_moved: Bool }
  where size > 0 and 1 <= start.line <= 1 << 58 and 1 <= target.line <= 1 << 58

// The same lines, seen from the other side of the change.
pub fn Block.flipped(self) -> Block { Block { ..self, start: @target, target: @start } }

pub fn Block.holds(self, path: Str, line: Int) -> Bool {
  path == @start.path and @start.line <= line < @start.line + @size
}

fn Block.ends_before(self, path: Str, line: Int) -> Bool {
  @start.path < path or (@start.path == path and @start.line + @size <= line)
}

// Two blocks both hold the line at this position.
pub data Overlap { at: Position }

// Blocks that don't overlap, in order, so that the one with a given line can be found quickly.
pub type BlockIndex { pub readonly blocks: List<Block> }
  claim are_apart(@blocks)

pub fn BlockIndex.new(blocks: [Block]) -> BlockIndex fails Overlap {
  claim succeeds == are_disjoint(blocks)
  claim if succeeds { is_permutation(result.blocks, blocks) }

  sorted = blocks.sorted_by(block => (block.start.path[..], block.start.line))

  // Sorting neither makes nor hides an overlap, and then only neighbors need to be compared.
  prove are_disjoint(sorted) == are_disjoint(blocks)
  for at, block in sorted {
    invariant are_apart(sorted[..at])

    start = block.start
    if at > 0 and not sorted[at - 1].ends_before(start.path, start.line) {
      fail Overlap { at: start }
    }
  }

  BlockIndex { blocks: sorted }
}

// Returns the block that holds a line, if there is one.
pub fn BlockIndex.find(self, path: Str, line: Int) -> read Block? {
  claim if result is some(block) { @blocks.has(block) and block.holds(path, line) }
  claim every block in @blocks {
    if block.holds(path, line) { result == block }
  }

  block = try @blocks.get(@blocks.partition_point(block => block.ends_before(path, line)))
  if block.holds(path, line) { block } else { none }
}

// Drops the blocks that start or land in one of the files.
pub fn BlockIndex.without(self, paths: Set<Text>) -> BlockIndex {
  claim every block: Block {
    result.blocks.has(block)
      == (@blocks.has(block)
        and not paths.has(block.start.path)
        and not paths.has(block.target.path))
  }

  BlockIndex {
    blocks: @blocks.filter(
      block => not paths.has(block.start.path) and not paths.has(block.target.path)
    ),
  }
}

spec fn are_apart(blocks: [Block]) -> Bool {
  every j, later in blocks {
    every i in 0..j { blocks[i].ends_before(later.start.path, later.start.line) }
  }
}

pub spec fn overlap(a: Block, b: Block) -> Bool {
  a.start.path == b.start.path
    and a.start.line < b.start.line + b.size
    and b.start.line < a.start.line + a.size
}

pub spec fn are_disjoint(blocks: [Block]) -> Bool {
  every j, later in blocks {
    every i in 0..j { not overlap(blocks[i], later) }
  }
}
