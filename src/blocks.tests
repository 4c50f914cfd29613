type Small = Int where 1 <= it <= 12
type Sample { is_in_a: Bool, line: Small, size: Small }

fn Sample.block(self) -> Block {
  Block {
    start: Position { path: if @is_in_a { "a" } else { "b" }, line: @line },
    target: Position { path: "elsewhere", line: 1 },
    size: @size,
    is_moved: false,
  }
}

test "blocks that only touch don't overlap" {
  first = Sample { is_in_a: true, line: 1, size: 3 }.block()
  second = Sample { is_in_a: true, line: 4, size: 1 }.block()
  index = BlockIndex.new([second, first])
  expect index.find("a", 3) == first and index.find("a", 4) == second
  expect index.find("a", 5) is none and index.find("b", 1) is none
}

test "an index is refused only if two blocks share a line" (samples: List<Sample>) {
  blocks = samples.map(sample => sample.block())
  index = BlockIndex.new(blocks) catch e {
    expect blocks.count(block => block.holds(e.at.path, e.at.line)) > 1
    return
  }

  for path in ["a", "b", "c"] {
    for line in 0..25 {
      expect blocks.count(block => block.holds(path, line)) <= 1
      expect index.find(path, line) == blocks.first_where(block => block.holds(path, line))
    }
  }
}
