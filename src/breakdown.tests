import ./hunks { Hunk }
import /tests/helpers { runs_of_a }

// Lines 1 and 2 are rewritten as three, line 3 loses its tests, and line 4 turns flaky.
fn sample() -> Breakdown {
  hunk = Hunk { old_start: 1, old_count: 2, new_start: 1, new_count: 3 }
  before = runs_of_a(["1135 0", "1144 0"])
  after = runs_of_a(["10000 2", "10007 1"])
  break_down(Change.new([:edited("a.c", [hunk])]), before, after, :lines)
}

test "the categories explain the movement in the total" {
  lines = sample()
  expect lines.total(:before, :covered) == 4 and lines.total(:after, :covered) == 2
  expect lines.total(:after, :untested) == 3 and lines.total(:after, :flaky) == 1
  expect lines.net_change() == -2

  found = Category.all.filter(category => lines.count(category) > 0)
  expect found.map(category => (category, lines.count(category), lines.effect(category))) == [
    (:added_covered, 1, 1),
    (:added_untested, 2, 0),
    (:removed_covered, 2, -2),
    (:gained, 1, 1),
    (:lost, 1, -1),
    (:covered_to_flaky, 1, -1),
  ]
}

test "entries are in order of position, with a removed line ahead of its replacement" {
  lines = sample()
  expect lines.entries.map(entry => entry.point().line) == [1, 1, 2, 2, 3, 4, 5, 7]
  expect lines.entries[0].category == :removed_covered
  expect lines.entries_in(:added_untested).map(entry => entry.point().line) == [2, 3]
}
