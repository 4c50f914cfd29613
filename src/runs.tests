const first_line = Point { path: "a.c", line: 1 }

fn run_with(count: Int) -> Run {
  var run = Run.new()
  run.add_line("a.c", 1, count)
  run
}

fn run_without_code() -> Run {
  var run = Run.new()
  run.add_file("a.c")
  run
}

test "only whether a line ran matters, and not how often" {
  expect coverage_of(first_line, [run_with(1), run_with(900)]) == :covered
  expect coverage_of(first_line, [run_with(0), run_with(0)]) == :untested
  expect coverage_of(first_line, [run_with(0), run_with(900)]) == :flaky
}

test "one missing report makes coverage unknown, whatever the others say" {
  expect coverage_of(first_line, []) == :unknown
  expect coverage_of(first_line, [run_with(each(0, 1)), Run.new(), run_with(each(0, 1))])
    == :unknown
}

test "a report that leaves a line out didn't cover it" {
  var other_line = Run.new()
  other_line.add_line("a.c", 2, each(0, 1))
  expect coverage_of(first_line, [other_line]) == :not_code
  expect coverage_of(first_line, [other_line, run_with(0)]) == :untested
  expect coverage_of(first_line, [other_line, run_with(1)]) == :flaky
}

test "a report with no lines makes them unknown, if another has some" {
  expect coverage_of(first_line, [run_without_code()]) == :not_code
  expect coverage_of(first_line, [run_without_code(), run_with(each(0, 1))]) == :unknown
}

test "the shards of a run add up, however large their counts" {
  var run = run_with(0)
  for count in [Int.max_value(), Int.max_value(), 0] { run.add_line("a.c", 1, count) }
  run.add_file("a.c")
  expect run.ran(first_line) == true
}

test "a line and its branches are counted apart" {
  var run = run_with(3)
  run.add_branch("a.c", 1, 0, 0)
  run.add_branch("a.c", 1, 1, 3)
  expect run.ran(first_line) == true
  expect [0, 1, 2].map(branch => run.ran(Point { ..first_line, branch })) == [false, true, none]
}

test "a bad line or count is refused, and leaves no report behind" {
  var run = Run.new()
  line = each(0, -1, Int.max_value())
  expect run.add_line("a.c", line, 1) fails :no_such_line("a.c", _)
  expect run.add_branch("a.c", 1, 0, -1) fails :negative(_, -1)
  expect not run.has_report("a.c")
}

test "a refusal says what's wrong, and where" {
  expect "{BadCount.no_such_line("a.c", 0)}" == "a.c can't have a line 0"
  expect "{BadCount.negative(first_line, -2)}" == "a.c:1 can't have run -2 times"
}
