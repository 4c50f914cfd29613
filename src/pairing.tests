import ./blocks { Position }
import ./change { Move }
import ./hunks { Hunk }
import /tests/helpers { run_of, runs_of_a }

fn outline(entries: [Entry]) -> List<(Int?, Int?, Category)> {
  entries.map(entry => (entry.before?.point.line, entry.after?.point.line, entry.category))
}

// Line 1 is removed, and a line is added at the end of the three.
const edits = [
  Hunk { old_start: 1, old_count: 1, new_start: 0, new_count: 0 },
  Hunk { old_start: 3, old_count: 0, new_start: 3, new_count: 1 },
]

test "a line is compared with itself, and not with what now has its number" {
  change = Change.new([:edited("a.c", edits)])
  expect outline(pair_up(change, runs_of_a(["101"]), runs_of_a(["000"]), :lines)) == [
    (1, none, :removed_covered),
    (2, 1, :still_untested),
    (3, 2, :lost),
    (none, 3, :added_untested),
  ]
}

test "a moved line keeps its history" {
  move = Move {
    from: Position { path: "a.c", line: 1 },
    to: Position { path: "a.c", line: 3 },
    count: 1,
  }

  change = Change.new([:edited("a.c", edits)], [move])
  entries = pair_up(change, runs_of_a(["101"]), runs_of_a(["010"]), :lines)
  expect outline(entries) == [(1, 3, :lost), (2, 1, :still_untested), (3, 2, :still_covered)]
  expect entries.map(entry => entry.is_moved) == [true, false, false]
}

test "a branch goes with its line, and can be lost while the line stays covered" {
  var before = run_of([("a.c", "11")]), after = run_of([("a.c", "1")])
  for branch in 0..2 {
    before.add_branch("a.c", 2, branch, 1)
    after.add_branch("a.c", 1, branch, branch)
  }

  change = Change.new([:edited("a.c", edits)])
  expect outline(pair_up(change, [before], [after], :branches))
    == [(2, 1, :lost), (2, 1, :still_covered)]
  expect outline(pair_up(change, [before], [after], :lines))
    == [(1, none, :removed_covered), (2, 1, :still_covered)]
}

test "an untouched line that only one side lists is neither an addition nor a loss" {
  change = Change.new([])
  expect outline(pair_up(change, runs_of_a(["1"]), runs_of_a(["10"]), :lines))[1]
    == (2, 2, :included_untested)
  expect outline(pair_up(change, runs_of_a(["11"]), runs_of_a(["1"]), :lines))[1]
    == (2, 2, :excluded_covered)
}
