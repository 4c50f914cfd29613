// Why the blocks that a Change is built from agree with diff_rules.

part of change

// The block is of lines that a file's hunks leave alone.
spec fn is_kept(block: Block, file: FileChange) -> Bool {
  path_of(file, :before) is some(old_path)
    and path_of(file, :after) is some(new_path)
    and is_untouched(block, old_path, new_path, hunks_of(file))
}

// Each line that a file's hunks leave alone is in one of the blocks.
spec fn fill(blocks: [Block], file: FileChange) -> Bool {
  every side: Side {
    every line: Int {
      if path_of(file, side) is some(path)
          and path_of(file, opposite(side)) is not none
          and 1 <= line < Int.max_value()
          and not is_rewritten(hunks_of(file), side, line) {
        any block in blocks {
          top_of(block, side).path == path and reaches(block, side, line)
        }
      }
    }
  }
}

spec fn are_disjoint_on(side: Side, blocks: [Block]) -> Bool {
  every j, later in blocks {
    every i in 0..j {
      not overlap(seen_from(blocks[i], side), seen_from(later, side))
    }
  }
}

spec fn fit_on(side: Side, files: [FileChange], blocks: [Block]) -> Bool {
  have_distinct_paths(files, side)
    and are_disjoint_on(side, blocks)
    and every block in blocks { is_named(files, side, top_of(block, side).path) }
}

spec fn are_kept(blocks: [Block], files: [FileChange]) -> Bool {
  (every block in blocks {
    any file in files { is_kept(block, file) }
  })
    and (every file in files { fill(blocks, file) })
    and every side: Side {
      if have_distinct_paths(files, side) { are_disjoint_on(side, blocks) }
    }
}

spec fn are_moved(blocks: [Block], moves: [Move]) -> Bool {
  blocks.size == moves.size and every at, block in blocks {
    block.start == moves[at].from
      and block.target == moves[at].to
      and block.size == moves[at].count
      and block.is_moved
  }
}

spec fn seen_from(block: Block, side: Side) -> Block {
  if side is :before { block } else { block.flipped() }
}

spec fn Change.is_made_of(self, files: [FileChange], blocks: [Block]) -> Bool {
  (every path: Text {
    @named_on_both_sides.paths.has(path)
      == (is_named(files, :before, path) and is_named(files, :after, path))
  })
    and every side: Side {
      have_distinct_paths(files, side)
        and (every path: Text { @map(side).paths.has(path) == is_named(files, side, path) })
        and (every block in blocks { @map(side).index.blocks.has(seen_from(block, side)) })
        and every block in @map(side).index.blocks { blocks.has(seen_from(block, side)) }
    }
}

proof fn line_maps_as_described(
  change: Change,
  files: [FileChange],
  moves: [Move],
  kept: [Block],
  moved: [Block],
  side: Side,
  path: Text,
  line: Int,
) {
  require change.is_made_of(files, kept + moved), are_kept(kept, files), are_moved(moved, moves)
  require is_line(line)

  claim change.maps_as_described(files, moves, side, path, line)

  found = change.map(side).index.find(path, line)
  if moves.find_where(move => is_in_move(move, side, path, line)) is some(at) {
    prove (kept + moved).has(moved[at])
    prove found == seen_from(moved[at], side)
  } else if found is some(held) {
    block = seen_from(held, side)
    prove top_of(block, side).path == path and spans(block, side, line)
    prove kept.has(block)
    if files.first_where(file => is_kept(block, file)) is some(owner) {
      prove files.first_where(file => path_of(file, side) == path) == owner
    }
  } else if files.first_where(file => path_of(file, side) == path) is some(owner) {
    prove every block in kept { not seen_from(block, side).holds(path, line) }
    prove fill(kept, owner)
    prove path_of(owner, opposite(side)) is none or is_rewritten(hunks_of(owner), side, line)
  } else {
    prove not is_named(files, side, path)
  }
}

proof fn blocks_give_the_description(
  change: Change,
  files: [FileChange],
  moves: [Move],
  kept: [Block],
  moved: [Block],
) {
  require change.is_made_of(files, kept + moved), are_kept(kept, files), are_moved(moved, moves)

  claim change.is_described_by(files, moves)

  prove every side: Side {
    every path: Text {
      every line: Int {
        if is_line(line) { change.maps_as_described(files, moves, side, path, line) }
      }
    }
  } by {
    line_maps_as_described(change, files, moves, kept, moved, side, path, line)
  }
}

// The block's file is named, and it overlaps no kept block.
spec fn is_free(block: Block, files: [FileChange], kept: [Block], side: Side) -> Bool {
  is_named(files, side, top_of(block, side).path)
    and every other in kept { not overlap(seen_from(other, side), seen_from(block, side)) }
}

proof fn move_is_free(files: [FileChange], kept: [Block], move: Move, block: Block, side: Side) {
  require are_kept(kept, files), have_distinct_paths(files, side), has_a_range(move)
  require top_of(block, side) == head_of(move, side), block.size == move.count

  claim takes_changed_lines(move, files, side) == is_free(block, files, kept, side)

  head = head_of(move, side)
  if takes_changed_lines(move, files, side) {
    prove is_changed(files, side, head.path, head.line)
    prove every other in kept { not overlap(seen_from(other, side), seen_from(block, side)) } by {
      line = max(head.line, top_of(other, side).line)
      if overlap(seen_from(other, side), seen_from(block, side)) {
        prove spans(other, side, line) and is_changed(files, side, head.path, line)
      }
    }
  }
}

proof fn blocks_fit_if_unambiguous(
  files: [FileChange],
  moves: [Move],
  kept: [Block],
  moved: [Block],
  side: Side,
) {
  require are_kept(kept, files), are_moved(moved, moves), every move in moves { has_a_range(move) }

  claim fit_on(side, files, kept + moved) == is_unambiguous(files, moves, side)

  if not have_distinct_paths(files, side) { return }
  prove every at in 0..moves.size {
    takes_changed_lines(moves[at], files, side) == is_free(moved[at], files, kept, side)
  } by {
    move_is_free(files, kept, moves[at], moved[at], side)
  }

  prove share_no_line(moves, side) == are_disjoint_on(side, moved)
}
