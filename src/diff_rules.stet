// What a caller's files, hunks and moves mean, in the terms that the claims use. These definitions
// call none of the package's code, so that one slip can't change both.

import ./blocks { Position }
import ./change { FileChange, Move, Side }
import ./hunks { Hunk }

pub spec fn is_line(line: Int) -> Bool { 1 <= line <= 1 << 56 }

pub spec fn opposite(side: Side) -> Side {
  if side is :before { :after } else { :before }
}

spec fn start_of(hunk: Hunk, side: Side) -> Int {
  if side is :before { hunk.old_start } else { hunk.new_start }
}

spec fn count_of(hunk: Hunk, side: Side) -> Int {
  if side is :before { hunk.old_count } else { hunk.new_count }
}

// A hunk's first line, or if it has none on this side, the line below its gap.
pub spec fn first_of(hunk: Hunk, side: Side) -> Int {
  start_of(hunk, side) + Int(count_of(hunk, side) == 0)
}

// The first line below a hunk.
pub spec fn end_of(hunk: Hunk, side: Side) -> Int { first_of(hunk, side) + count_of(hunk, side) }

pub spec fn growth(hunk: Hunk) -> Int { hunk.new_count - hunk.old_count }

pub spec fn is_rewritten(hunks: [Hunk], side: Side, line: Int) -> Bool {
  any hunk in hunks { first_of(hunk, side) <= line < end_of(hunk, side) }
}

// How many lines the hunks above a line add, less those that they remove.
pub spec fn growth_above(hunks: [Hunk], side: Side, line: Int) -> Int {
  hunks.sum(hunk => if end_of(hunk, side) <= line { growth(hunk) } else { 0 })
}

pub spec fn is_in_range(hunk: Hunk, side: Side) -> Bool {
  0 <= count_of(hunk, side) <= 1 << 56
    and start_of(hunk, side) <= 1 << 56
    and first_of(hunk, side) >= 1
}

pub spec fn is_above(upper: Hunk, lower: Hunk) -> Bool {
  end_of(upper, :before) <= first_of(lower, :before)
    and end_of(upper, :after) <= first_of(lower, :after)
}

// A hunk is as much further down after the change as the hunks above it put it.
pub spec fn lines_up(hunk: Hunk, hunks: [Hunk]) -> Bool {
  first_of(hunk, :after) - first_of(hunk, :before)
    == hunks.sum(other => if is_above(other, hunk) { growth(other) } else { 0 })
}

// The hunks of one file don't contradict each other.
pub spec fn fit_together(hunks: [Hunk]) -> Bool {
  (every hunk in hunks {
    is_in_range(hunk, :before) and is_in_range(hunk, :after) and lines_up(hunk, hunks)
  })
    and every j in 0..hunks.size {
      every i in 0..j { is_above(hunks[i], hunks[j]) or is_above(hunks[j], hunks[i]) }
    }
}

pub spec fn path_of(file: FileChange, side: Side) -> Text? {
  match file {
    :added(path) => if side is :after { path } else { none }
    :deleted(path) => if side is :before { path } else { none }
    :edited(path, _) => path
    :renamed(old_path, new_path, _) => if side is :before { old_path } else { new_path }
  }
}

pub spec fn hunks_of(file: FileChange) -> [Hunk] {
  match file {
    :added(_) | :deleted(_) => []
    :edited(_, hunks) | :renamed(_, _, hunks) => hunks
  }
}

pub spec fn is_named(files: [FileChange], side: Side, path: Str) -> Bool {
  any file in files { path_of(file, side) == path }
}

pub spec fn is_inside(path: [u8], folder: [u8]) -> Bool { path.starts_with(folder + ['/']) }

// The change doesn't name the file, but names a path around it on both sides. That's all that git
// says of the files in an updated submodule.
pub spec fn is_replaced(files: [FileChange], path: Str) -> Bool {
  not is_named(files, :before, path) and not is_named(files, :after, path) and any folder: Text {
    is_named(files, :before, folder) and is_named(files, :after, folder) and is_inside(path, folder)
  }
}

pub spec fn have_distinct_paths(files: [FileChange], side: Side) -> Bool {
  every j, later in files {
    every i in 0..j {
      path_of(later, side) is none or path_of(files[i], side) != path_of(later, side)
    }
  }
}

pub spec fn head_of(move: Move, side: Side) -> Position {
  if side is :before { move.from } else { move.to }
}

pub spec fn is_in_move(move: Move, side: Side, path: Str, line: Int) -> Bool {
  head = head_of(move, side)
  head.path == path and head.line <= line < head.line + move.count
}

// The line is in a file that's only on this side, or else in one of its file's hunks.
pub spec fn is_changed(files: [FileChange], side: Side, path: Str, line: Int) -> Bool {
  any file in files {
    path_of(file, side) == path
      and (path_of(file, opposite(side)) is none or is_rewritten(hunks_of(file), side, line))
  }
}

pub spec fn has_a_range(move: Move) -> Bool {
  is_line(move.from.line) and is_line(move.to.line) and is_line(move.count)
}

pub spec fn takes_changed_lines(move: Move, files: [FileChange], side: Side) -> Bool {
  path = head_of(move, side).path
  every line: Int {
    if is_in_move(move, side, path, line) { is_changed(files, side, path, line) }
  }
}

pub spec fn share_no_line(moves: [Move], side: Side) -> Bool {
  every j, move in moves {
    every i, other in moves {
      i == j or not is_in_move(other, side, head_of(move, side).path, head_of(move, side).line)
    }
  }
}

// On one side, no file is named twice, and each moved line is a changed one that's in no other
// move.
pub spec fn is_unambiguous(files: [FileChange], moves: [Move], side: Side) -> Bool {
  have_distinct_paths(files, side)
    and share_no_line(moves, side)
    and every move in moves { takes_changed_lines(move, files, side) }
}

// Nothing in the change contradicts anything else.
pub spec fn is_consistent(files: [FileChange], moves: [Move]) -> Bool {
  (every file in files { fit_together(hunks_of(file)) })
    and (every move in moves { has_a_range(move) })
    and is_unambiguous(files, moves, :before)
    and is_unambiguous(files, moves, :after)
}

// A Position whose line may be of any size.
pub spec data Place { path: Text, line: Int }

pub spec fn place_of(position: Position?) -> Place? {
  if position is some(at) { Place { path: at.path, line: at.line } } else { none }
}

// Where a line on one side of a change is on the other, or none if it was removed or added.
pub spec fn destination(
  files: [FileChange],
  moves: [Move],
  side: Side,
  path: Text,
  line: Int,
) -> Place? {
  if moves.first_where(move => is_in_move(move, side, path, line)) is some(move) {
    target = head_of(move, opposite(side))
    return Place { path: target.path, line: target.line + line - head_of(move, side).line }
  }

  if is_replaced(files, path) { return none }
  if not is_named(files, :before, path) and not is_named(files, :after, path) {
    return Place { path, line }
  }

  file = files.first_where(file => path_of(file, side) == path) else return none
  other_path = path_of(file, opposite(side)) else return none
  if is_rewritten(hunks_of(file), side, line) { return none }
  shift = growth_above(hunks_of(file), side, line)
  Place { path: other_path, line: if side is :before { line + shift } else { line - shift } }
}
