// Maps the positions on one side of a change to those on the other.

part proofs/change

import ./blocks { Block, BlockIndex, Position, are_disjoint, overlap }
import ./diff_rules {
  destination, fit_together, has_a_range, have_distinct_paths, head_of, hunks_of, is_changed,
  is_consistent, is_in_move, is_line, is_named, is_replaced, is_rewritten, is_unambiguous, opposite,
  path_of, place_of, share_no_line, takes_changed_lines,
}
import ./folders { Folders }
import ./hunks { Hunk, is_untouched, reaches, spans, top_of, untouched_blocks }
import ./paths { printable }
import ./points { LineNumber }

pub type Side = before | after

pub table Side.other(self) -> Side {
  :before => :after
  :after  => :before
}

// What a change did to one file. A file that it doesn't name is untouched, unless it's inside a
// path that's named on both sides.
pub type FileChange =
  | added(Text)
  | deleted(Text)
  | edited(path: Text, hunks: List<Hunk>)
  | renamed(old_path: Text, new_path: Text, hunks: List<Hunk>)

pub table FileChange.path(self, side: Side) -> Str? {
  :added(path)         | :after  => path
  :deleted(path)       | :before => path
  :edited(path, _)     | _       => path
  :renamed(path, _, _) | :before => path
  :renamed(_, path, _) | :after  => path
  _                    | _       => none
}

// Says that `count` lines which the change removed are the same code as lines which it added.
pub data Move { from: Position, to: Position, count: Int }

// Each of these would leave a line with two places to go, or none that makes sense.
pub type BadChange =
  | repeated_file(side: Side, path: Text)
  | bad_hunk(path: Text, hunk: Hunk)
  | bad_move(Move)
  | line_not_free(side: Side, at: Position)

pub BadChange is Shown {
  fn text(self) -> Text {
    match self {
      :repeated_file(side, path) =>
        "{printable(path)} is named twice as a file {side.name} the change"
      :bad_hunk(path, hunk) =>
        "{hunk} in {printable(path)} is out of range, or doesn't fit the other hunks"
      :bad_move(move) => "the move from {move.from} to {move.to} has an impossible range"
      :line_not_free(side, at) =>
        "{at}, {side.name} the change, is in a move but isn't a changed line, or is in two moves"
    }
  }
}

// The files that a change names on one side, and where their lines are on the other.
type SideMap { paths: Set<Text>, index: BlockIndex }

// An edit to a set of files, which has been checked for contradictions.
pub type Change {
  before: SideMap,
  after: SideMap,
  // Most of these are edited files, but a diff names a submodule or a link to a folder in the same
  // way. An unnamed file inside one is replaced, which is to say deleted and then added.
  named_on_both_sides: Folders,
}
  claim leads_to(@before, @after) and leads_to(@after, @before)

pub fn Change.new(files: [FileChange], moves: [Move] = []) -> Change fails BadChange {
  claim succeeds == is_consistent(files, moves)
  claim if succeeds { result.is_described_by(files, moves) }

  kept = kept_blocks(files)
  moved = moved_blocks(moves)

  // On each side, a contradiction among the files and the moves shows up as blocks that don't fit.
  proof blocks_fit_if_unambiguous(files, moves, kept, moved, :before)
  proof blocks_fit_if_unambiguous(files, moves, kept, moved, :after)

  spec all_kept = kept
  spec all_moved = moved
  change = Change.of_blocks(files, kept + moved)
  proof blocks_give_the_description(change, files, moves, all_kept, all_moved)
  change
}

fn Change.of_blocks(files: [FileChange], blocks: [Block]) -> Change fails BadChange {
  claim succeeds == (fit_on(:before, files, blocks) and fit_on(:after, files, blocks))
  claim if succeeds { result.is_made_of(files, blocks) }

  before = SideMap.new(:before, files, blocks)
  after = SideMap.new(:after, files, blocks.map(block => block.flipped()))
  named_on_both_sides = Folders.new(before.paths.intersection(after.paths))
  Change { before, after, named_on_both_sides }
}

fn kept_blocks(files: [FileChange]) -> List<Block> fails BadChange {
  claim succeeds == every file in files { fit_together(hunks_of(file)) }
  claim if succeeds { are_kept(result, files) }

  var blocks = List<Block>()
  for at, file in files {
    invariant are_kept(blocks, files[..at])

    more = file.untouched_blocks()
    blocks.append(more)
  }

  blocks
}

fn moved_blocks(moves: [Move]) -> List<Block> fails BadChange {
  claim succeeds == every move in moves { has_a_range(move) }
  claim if succeeds { are_moved(result, moves) }

  moves.map(move => move.block())
}

fn FileChange.untouched_blocks(self) -> List<Block> fails BadChange {
  claim succeeds == fit_together(hunks_of(self))
  claim if succeeds {
    are_disjoint_on(:before, result) and are_disjoint_on(:after, result)
  }

  claim if succeeds {
    (every block in result { is_kept(block, self) }) and fill(result, self)
  }

  (old_path, new_path, hunks) = match self {
    :added(_) | :deleted(_) => return []
    :edited(path, hunks) => (path[..], path[..], hunks[..])
    :renamed(old_path, new_path, hunks) => (old_path[..], new_path[..], hunks[..])
  }

  untouched_blocks(old_path, new_path, hunks) catch e { fail :bad_hunk(new_path, e.hunk) }
}

fn Move.block(self) -> Block fails BadChange {
  if [@from.line, @to.line, @count].any(n => LineNumber.of(n) is none) { fail :bad_move(self) }
  Block { start: @from, target: @to, size: @count, is_moved: true }
}

fn SideMap.new(side: Side, files: [FileChange], blocks: [Block]) -> SideMap fails BadChange {
  claim succeeds
    == (have_distinct_paths(files, side)
      and are_disjoint(blocks)
      and every block in blocks { is_named(files, side, block.start.path) })
  claim if succeeds { is_permutation(result.index.blocks, blocks) }
  claim if succeeds {
    every path: Text { result.paths.has(path) == is_named(files, side, path) }
  }

  claim if succeeds {
    every block in blocks { result.paths.has(block.start.path) }
  }

  paths = paths_on(side, files)
  if blocks.first_where(block => not paths.has(block.start.path)) is some(stray) {
    fail :line_not_free(side, stray.start)
  }

  index = BlockIndex.new(blocks) catch e { fail :line_not_free(side, e.at) }
  SideMap { paths, index }
}

fn paths_on(side: Side, files: [FileChange]) -> Set<Text> fails BadChange {
  claim succeeds == have_distinct_paths(files, side)
  claim if succeeds {
    every path: Text { result.has(path) == is_named(files, side, path) }
  }

  var paths = Set<Text>()
  for at, file in files {
    invariant every path: Text { paths.has(path) == is_named(files[..at], side, path) }

    if file.path(side) is some(path) and not paths.add(path) { fail :repeated_file(side, path) }
  }

  paths
}

// Returns the change as though it hadn't named some paths. A line that it renamed or moved out of
// one is then added, and a line that went into one is removed. The files inside one stay replaced.
pub fn change_without(change: Change, paths: Set<Text>) -> Change {
  claim result.is_rest_of(change, paths)

  Change {
    before: change.before.without(paths),
    after: change.after.without(paths),
    named_on_both_sides: change.named_on_both_sides,
  }
}

fn SideMap.without(self, paths: Set<Text>) -> SideMap {
  SideMap { paths: @paths.difference(paths), index: @index.without(paths) }
}

// Returns where an old line is after the change, or none if it was removed or rewritten.
pub fn Change.new_position(self, path: Str, line: Int) -> Position? {
  @counterpart(:before, path, line)
}

// Returns where a new line was before the change, or none if the change wrote it.
pub fn Change.old_position(self, path: Str, line: Int) -> Position? {
  @counterpart(:after, path, line)
}

// Returns where a line on one side of the change is on the other.
internal fn Change.counterpart(self, side: Side, path: Str, line: Int) -> Position? {
  if line < 1 { return none }
  if not @names(path) {
    return if @named_on_both_sides.enclose(path) { none } else { Position { path, line } }
  }

  block = try @map(side).index.find(path, line)
  Position { path: block.target.path, line: block.target.line + (line - block.start.line) }
}

// Whether a line on one side of the change is in a declared move.
internal fn Change.is_moved(self, side: Side, path: Str, line: Int) -> Bool {
  @map(side).index.find(path, line) is some(block) and block.is_moved
}

// Returns the files on one side that the change added, deleted, edited or renamed.
pub fn Change.paths(self, side: Side) -> List<Text> { @map(side).paths.keys() }

// Whether a file can be there on one side. An added file can't before, nor a deleted one after.
internal fn Change.can_have(self, side: Side, path: Str) -> Bool {
  @map(side).paths.has(path) or not @names(path)
}

fn Change.names(self, path: Str) -> Bool { @before.paths.has(path) or @after.paths.has(path) }

fn Change.map(self, side: Side) -> read SideMap {
  if side is :before { @before } else { @after }
}

// Its paths, its positions and its moved lines are those that the files and the moves describe.
pub spec fn Change.is_described_by(self, files: [FileChange], moves: [Move]) -> Bool {
  every side: Side {
    every path: Text {
      @paths(side).has(path) == is_named(files, side, path) and every line: Int {
        if is_line(line) { @maps_as_described(files, moves, side, path, line) }
      }
    }
  }
}

spec fn Change.maps_as_described(
  self,
  files: [FileChange],
  moves: [Move],
  side: Side,
  path: Text,
  line: Int,
) -> Bool {
  place_of(@counterpart(side, path, line)) == destination(files, moves, side, path, line)
    and @is_moved(side, path, line) == any move in moves { is_in_move(move, side, path, line) }
}

// It names just the whole change's other paths, and their lines go where they did, unless that's in
// one of `paths`.
pub spec fn Change.is_rest_of(self, whole: Change, paths: Set<Text>) -> Bool {
  every side: Side {
    every path: Text {
      @paths(side).has(path) == (whole.paths(side).has(path) and not paths.has(path))
        and every line: Int {
          if not paths.has(path) {
            if whole.counterpart(side, path, line) is some(there) and not paths.has(there.path) {
              @counterpart(side, path, line) == there
            } else {
              @counterpart(side, path, line) is none
            }
          }
        }
    }
  }
}

spec fn leads_to(here: SideMap, there: SideMap) -> Bool {
  every block in here.index.blocks {
    here.paths.has(block.start.path) and there.index.blocks.has(block.flipped())
  }
}

// Following a line across the change and back leads to that line, so no two lines share a place.
pub proof fn leads_back(change: Change, side: Side, path: Text, line: Int) {
  claim if change.counterpart(side, path, line) is some(there) {
    change.counterpart(side.other(), there.path, there.line) == Position { path, line }
  }
}
