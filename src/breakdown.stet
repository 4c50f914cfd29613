// Explains the movement in the number of covered lines, or of covered branches.

import ./categories { Category }
import ./change { Change, Side }
import ./consensus { Coverage, listed_points }
import ./pairing { Entry, covered_count, describes, pair_up }
import ./points { Measure }
import ./runs { Run }

// There's one entry for each line, or each branch, that some run lists. They're in order of where
// they are now, or for removed code, where it was.
pub type Breakdown { pub readonly entries: List<Entry> }
  claim every entry in @entries { entry.category.effect == gain_of(entry) }

pub fn break_down(change: Change, before: [Run], after: [Run], measure: Measure) -> Breakdown {
  claim result.explains(change, before, after, measure)
  claim every entry in result.entries { entry.is_from(before, after) }

  var entries = pair_up(change, before, after, measure)
  entries.sort_by(entry => {
    point = entry.point()
    (point.path[..], point.line, entry.after is not none, point.branch else 0)
  })

  Breakdown { entries }
}

pub fn Breakdown.entries_in(self, category: Category) -> List<Entry> {
  claim every entry: Entry {
    result.has(entry) == (@entries.has(entry) and entry.category == category)
  }

  @entries.filter(entry => entry.category == category)
}

pub fn Breakdown.count(self, category: Category) -> Int {
  @entries.count(entry => entry.category == category)
}

// Returns how far a category moved the number that are covered.
pub fn Breakdown.effect(self, category: Category) -> Int { category.effect * @count(category) }

// Returns how many had the given coverage on one side of the change.
pub fn Breakdown.total(self, side: Side, coverage: Coverage) -> Int {
  @entries.count(entry => entry.coverage(side) == coverage)
}

// Returns the change in the number that are covered, which the categories' effects add up to.
pub fn Breakdown.net_change(self) -> Int {
  claim result == Category.all.sum(category => @effect(category))

  @total(:after, :covered) - @total(:before, :covered)
}

// The entries are true and complete, and the totals are those of the runs themselves.
pub spec fn Breakdown.explains(
  self,
  change: Change,
  before: [Run],
  after: [Run],
  measure: Measure,
) -> Bool {
  describes(@entries, change, before, after, measure)
    and @total(:before, :covered) == covered_count(listed_points(before, measure), before)
    and @total(:after, :covered) == covered_count(listed_points(after, measure), after)
}

spec fn gain_of(entry: Entry) -> Int {
  Int(entry.coverage(:after) == :covered) - Int(entry.coverage(:before) == :covered)
}
