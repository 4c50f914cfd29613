// Maps the positions on one side of a change to those on the other.

import ./blocks { Block, BlockIndex, Position }
import ./hunks { Hunk, untouched_blocks }
import ./runs { LineNumber }

pub type Side = before | after

pub table Side.other(self) -> Side {
  :before => :after
  :after  => :before
}

// What a change did to one file. A file that it doesn't name is untouched.
pub type FileChange =
  | added(Text)
  | deleted(Text)
  | edited(path: Text, hunks: List<Hunk>)
  | renamed(old_path: Text, new_path: Text, hunks: List<Hunk>)

pub table FileChange.path(self, side: Side) -> Str? {
  :added(path)         | :after  => path
  :deleted(path)       | :before => path
  :edited(path, _)     | _       => path
  :renamed(path, _, _) | :before => path
  :renamed(_, path, _) | :after  => path
  _                    | _       => none
}

// Says that `count` lines which the change removed are the same code as lines which it added.
pub data Move { from: Position, to: Position, count: Int }

// Each of these would leave a line with two places to go, or none that makes sense.
pub type BadChange =
  | repeated_file(side: Side, path: Text)
  | bad_hunk(path: Text, hunk: Hunk)
  | bad_move(Move)
  | line_not_free(side: Side, at: Position)

pub BadChange is Shown {
  fn text(self) -> Text {
    match self {
      :repeated_file(side, path) => "{path} is named twice as a file {side.name} the change"
      :bad_hunk(path, hunk) => "{hunk} in {path} is out of range, or doesn't fit the other hunks"
      :bad_move(move) => "the move from {move.from} to {move.to} has an impossible range"
      :line_not_free(side, at) =>
        "{at}, {side.name} the change, is in a move but isn't a changed line, or is in two moves"
    }
  }
}

// The files that a change names on one side, and where their lines are on the other.
type SideMap { paths: Set<Text>, index: BlockIndex }

// An edit to a set of files, which has been checked for contradictions.
pub type Change { before: SideMap, after: SideMap }
  claim leads_to(@before, @after) and leads_to(@after, @before)

pub fn Change.new(files: [FileChange], moves: [Move] = []) -> Change fails BadChange {
  var blocks = files.flat_map(file => file.untouched_blocks())
  blocks.append(moves.map(move => move.block()))
  before = SideMap.new(:before, files, blocks)
  after = SideMap.new(:after, files, blocks.map(block => block.flipped()))
  Change { before, after }
}

fn FileChange.untouched_blocks(self) -> List<Block> fails BadChange {
  (old_path, new_path, hunks) = match self {
    :added(_) | :deleted(_) => return []
    :edited(path, hunks) => (path[..], path[..], hunks[..])
    :renamed(old_path, new_path, hunks) => (old_path[..], new_path[..], hunks[..])
  }

  untouched_blocks(old_path, new_path, hunks) catch e { fail :bad_hunk(new_path, e.hunk) }
}

fn Move.block(self) -> Block fails BadChange {
  if [@from.line, @to.line, @count].any(n => LineNumber.of(n) is none) { fail :bad_move(self) }
  Block { start: @from, target: @to, size: @count, is_moved: true }
}

fn SideMap.new(side: Side, files: [FileChange], blocks: [Block]) -> SideMap fails BadChange {
  claim if succeeds { is_permutation(result.index.blocks, blocks) }
  claim if succeeds {
    every block in blocks { result.paths.has(block.start.path) }
  }

  var paths = Set<Text>()
  for file in files {
    if file.path(side) is some(path) and not paths.add(path) { fail :repeated_file(side, path) }
  }

  if blocks.first_where(block => not paths.has(block.start.path)) is some(stray) {
    fail :line_not_free(side, stray.start)
  }

  index = BlockIndex.new(blocks) catch e { fail :line_not_free(side, e.at) }
  SideMap { paths, index }
}

// Returns where an old line is after the change, or none if it was removed or rewritten.
pub fn Change.new_position(self, path: Str, line: Int) -> Position? {
  @counterpart(:before, path, line)
}

// Returns where a new line was before the change, or none if the change wrote it.
pub fn Change.old_position(self, path: Str, line: Int) -> Position? {
  @counterpart(:after, path, line)
}

// Returns where a line on one side of the change is on the other.
internal fn Change.counterpart(self, side: Side, path: Str, line: Int) -> Position? {
  if line < 1 { return none }
  if not @names(path) { return Position { path, line } }
  block = try @map(side).index.find(path, line)
  Position { path: block.target.path, line: block.target.line + (line - block.start.line) }
}

// Whether a line on one side of the change is in a declared move.
internal fn Change.is_moved(self, side: Side, path: Str, line: Int) -> Bool {
  @map(side).index.find(path, line) is some(block) and block.is_moved
}

// Returns the files on one side that the change added, deleted, edited or renamed.
pub fn Change.paths(self, side: Side) -> List<Text> { @map(side).paths.keys() }

// Whether a file can be there on one side. An added file can't before, nor a deleted one after.
internal fn Change.can_have(self, side: Side, path: Str) -> Bool {
  @map(side).paths.has(path) or not @names(path)
}

fn Change.names(self, path: Str) -> Bool { @before.paths.has(path) or @after.paths.has(path) }

fn Change.map(self, side: Side) -> read SideMap {
  if side is :before { @before } else { @after }
}

spec fn leads_to(here: SideMap, there: SideMap) -> Bool {
  every block in here.index.blocks {
    here.paths.has(block.start.path) and there.index.blocks.has(block.flipped())
  }
}

// Following a line across the change and back leads to that line, so no two lines share a place.
pub proof fn leads_back(change: Change, side: Side, path: Text, line: Int) {
  claim if change.counterpart(side, path, line) is some(there) {
    change.counterpart(side.other(), there.path, there.line) == Position { path, line }
  }
}
