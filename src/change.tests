fn at(path: Str, line: Int) -> Position { Position { path, line } }

// Lines 3 and 4 of a.c are removed, and its line 8 is rewritten as two.
const edit_of_a = FileChange.edited("a.c", [
  Hunk { old_start: 3, old_count: 2, new_start: 2, new_count: 0 },
  Hunk { old_start: 8, old_count: 1, new_start: 6, new_count: 2 },
])

test "lines shift past each hunk, and the lines in a hunk go nowhere" {
  change = Change.new([edit_of_a])
  new_lines = [0, 2, 3, 4, 5, 8, 9].map(line => change.new_position("a.c", line)?.line)
  expect new_lines == [none, 2, none, none, 3, none, 8]
  old_lines = [2, 3, 6, 7, 8].map(line => change.old_position("a.c", line)?.line)
  expect old_lines == [2, 5, none, none, 9]
  expect change.new_position("other.c", 4) == at("other.c", 4)
}

test "added and deleted files have no lines on the other side" {
  change = Change.new([:added("new.c"), :deleted("old.c"), :deleted("both.c"), :added("both.c")])
  path = each("new.c", "old.c", "both.c")
  expect change.new_position(path, 1) is none and change.old_position(path, 1) is none
}

test "files can swap names" {
  change = Change.new([:renamed("a.c", "b.c", []), :renamed("b.c", "a.c", [])])
  expect change.new_position("a.c", 7) == at("b.c", 7)
  expect change.old_position("a.c", 7) == at("b.c", 7)
  expect not change.is_moved(:before, "a.c", 7)
}

test "a move is followed, even to another file" {
  move = Move { from: at("a.c", 3), to: at("b.c", 10), count: 2 }
  change = Change.new([edit_of_a, :added("b.c")], [move])
  expect change.new_position("a.c", 4) == at("b.c", 11)
  expect change.old_position("b.c", 10) == at("a.c", 3)
  expect change.old_position("b.c", 12) is none
  expect change.is_moved(:before, "a.c", 4) and not change.is_moved(:before, "a.c", 5)
}

fn with_moves(moves: [(Position, Position, Int)]) -> Change {
  Change.new([edit_of_a, :added("b.c")], moves.map(((from, to, count)) => Move { from, to, count }))
}

test "a move has to take removed lines to added ones" {
  expect with_moves([(at("a.c", 4), at("b.c", 1), 2)]) fails :line_not_free(:before, Position {
    path: "a.c",
    line: 5,
  })

  expect with_moves([(at("a.c", 3), at("a.c", 7), 2)]) fails :line_not_free(:after, Position {
    path: "a.c",
    line: 8,
  })

  expect with_moves([(at("a.c", 3), at("other.c", 1), 1)]) fails :line_not_free(:after, _)
  expect with_moves([(at("b.c", 3), at("b.c", 1), 1)]) fails :line_not_free(:before, _)
}

test "a line can't be in two moves" {
  first = (at("a.c", 3), at("b.c", 1), 1)
  expect with_moves([first, (at("a.c", 3), at("b.c", 2), 1)]) fails :line_not_free(:before, _)
  expect with_moves([first, (at("a.c", 4), at("b.c", 1), 1)]) fails :line_not_free(:after, _)
}

test "a move with an impossible range is refused" {
  bad = each(0, -1, Int.max_value())
  expect with_moves([(at("a.c", bad), at("b.c", 1), 1)]) fails :bad_move(_)
  expect with_moves([(at("a.c", 3), at("b.c", bad), 1)]) fails :bad_move(_)
  expect with_moves([(at("a.c", 3), at("b.c", 1), bad)]) fails :bad_move(_)
}

test "a file can only be named once on each side" {
  expect Change.new([edit_of_a, :deleted("a.c")]) fails :repeated_file(:before, "a.c")
  expect Change.new([edit_of_a, :renamed("b.c", "a.c", [])]) fails :repeated_file(:after, "a.c")
}

test "a refusal says what's wrong, and where" {
  hunk = Hunk { old_start: 7, old_count: 1, new_start: 8, new_count: 1 }
  expect Change.new([:edited("a.c", [hunk])]) fails :bad_hunk("a.c", _)
  expect "{BadChange.bad_hunk("a.c", hunk)}"
    == "@@ -7,1 +8,1 @@ in a.c is out of range, or doesn't fit the other hunks"
  expect "{BadChange.repeated_file(:after, "a.c")}"
    == "a.c is named twice as a file after the change"
  move = Move { from: at("a.c", 0), to: at("b.c", 1), count: 1 }
  expect "{BadChange.bad_move(move)}" == "the move from a.c:0 to b.c:1 has an impossible range"
  expect "{BadChange.line_not_free(:before, at("a.c", 5))}"
    == "a.c:5, before the change, is in a move but isn't a changed line, or is in two moves"
}

test "no input makes it panic" (files: List<FileChange>, moves: List<Move>, from: Position) {
  change = Change.new(files, moves) catch _ { return }
  if change.new_position(from.path, from.line) is some(to) {
    expect change.old_position(to.path, to.line) == from
  }
}
