fn run_on(paths: [Str]) -> Run {
  var run = Run.new()
  for path in paths { run.add_file(path) }
  run
}

fn missing(change: Change, side: Side, runs: [Run], other_runs: [Run]) -> List<(Text, List<Size>)> {
  missing_reports(change, side, runs, other_runs).map(each => (each.path, each.runs))
}

test "a new file that no run reports on is missing, but only after the change" {
  change = Change.new([:added("new.c")])
  runs = [run_on(["a.c"]), run_on(["a.c"])]
  expect missing(change, :after, runs, runs) == [("new.c", [0, 1])]
  expect missing(change, :before, runs, runs) == []
}

test "a file that another run reports on is missing from those that don't" {
  runs = [run_on(["b.c", "a.c"]), run_on(["a.c"]), Run.new()]
  expect missing(Change.new([]), :after, runs, [run_on(["c.c"])])
    == [("a.c", [2]), ("b.c", [1, 2]), ("c.c", [0, 1, 2])]
}

test "with no runs on a side, every file is missing there" {
  expect missing(Change.new([]), :before, [], [run_on(["a.c"])]) == [("a.c", [])]
}

test "a renamed file needs a report under its name on that side" {
  change = Change.new([:renamed("old.c", "new.c", [])])
  expect missing(change, :after, [run_on(["new.c"])], [run_on(["old.c"])]) == []
  expect missing(change, :after, [Run.new()], [run_on(["old.c"])]) == [("new.c", [0])]
}

test "a report on a file that isn't there is refused" {
  change = Change.new([:added("new.c"), :deleted("old.c")])
  expect missing(change, :after, [run_on(["old.c"])], []) fails StaleReport { path: "old.c", .. }
  expect missing(change, :before, [run_on(["new.c"])], []) fails StaleReport { path: "new.c", .. }
  expect "{StaleReport { side: :after, path: "old.c" }}"
    == "a run after the change reports on old.c, which wasn't there at the time"
}
