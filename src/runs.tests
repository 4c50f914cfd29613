const first_line = Point { path: "a.c", line: 1 }

test "the shards of a run add up, however large their counts" {
  var run = Run.new()
  for count in [0, Int.max_value(), Int.max_value(), 0] { run.add_line("a.c", 1, count) }
  run.add_file("a.c")
  expect run.ran(first_line) == true
}

test "a line and its branches are counted apart" {
  var run = Run.new()
  run.add_line("a.c", 1, 3)
  run.add_branch("a.c", 1, 0, 0)
  run.add_branch("a.c", 1, 1, 3)
  expect run.ran(first_line) == true
  expect [0, 1, 2].map(branch => run.ran(Point { ..first_line, branch })) == [false, true, none]
}

test "a bad line or count is refused, and leaves no report behind" {
  var run = Run.new()
  line = each(0, -1, Int.max_value())
  expect run.add_line("a.c", line, 1) fails :no_such_line("a.c", _)
  expect run.add_branch("a.c", 1, 0, -1) fails :negative(_, -1)
  expect not run.has_report("a.c")
}

test "a refusal says what's wrong, and where" {
  expect "{BadCount.no_such_line("a.c", 0)}" == "a.c can't have a line 0"
  expect "{BadCount.negative(first_line, -2)}" == "a.c:1 can't have run -2 times"
}
