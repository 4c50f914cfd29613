const first_line = Point { path: "a.c", line: 1 }

fn run_with(count: Int) -> Run {
  var run = Run.new()
  run.add_line("a.c", 1, count)
  run
}

fn run_without_code() -> Run {
  var run = Run.new()
  run.add_file("a.c")
  run
}

test "only whether a line ran matters, and not how often" {
  expect coverage_of(first_line, [run_with(1), run_with(900)]) == :covered
  expect coverage_of(first_line, [run_with(0), run_with(0)]) == :untested
  expect coverage_of(first_line, [run_with(0), run_with(900)]) == :flaky
}

test "one missing report makes coverage unknown, whatever the others say" {
  expect coverage_of(first_line, []) == :unknown
  expect coverage_of(first_line, [run_with(each(0, 1)), Run.new(), run_with(each(0, 1))])
    == :unknown
}

test "a report that leaves a line out didn't cover it" {
  var other_line = Run.new()
  other_line.add_line("a.c", 2, each(0, 1))
  expect coverage_of(first_line, [other_line]) == :not_code
  expect coverage_of(first_line, [other_line, run_with(0)]) == :untested
  expect coverage_of(first_line, [other_line, run_with(1)]) == :flaky
}

test "a report with no lines makes them unknown, if another has some" {
  expect coverage_of(first_line, [run_without_code()]) == :not_code
  expect coverage_of(first_line, [run_without_code(), run_with(each(0, 1))]) == :unknown
}
