// Pairs each line or branch before a change with itself after it.

part proofs/pairing

import ./categories { Category, categorize }
import ./change { Change, Side }
import ./consensus { Coverage, always_ran, coverage_of, is_listed, listed_points }
import ./points { Measure, Point }
import ./runs { Run }

// Where a line or a branch is on one side of a change, and how it's covered there.
pub data State { point: Point, coverage: Coverage }

// What happened to one line or branch. `before` is none if the change added it, and `after` is none
// if the change removed it.
pub data Entry { category: Category, before: State?, after: State?, is_moved: Bool }
  where before is not none or after is not none

// Returns where it is now, or where it was if the change removed it.
pub fn Entry.point(self) -> read Point {
  if @after is some(state) { return state.point }
  state = @before else panic("an entry has at least one side")
  state.point
}

pub fn Entry.state(self, side: Side) -> read State? {
  if side is :before { try @before } else { try @after }
}

pub fn Entry.coverage(self, side: Side) -> Coverage? { @state(side)?.coverage }

// Returns an entry for each line or branch that some run lists, in no particular order.
pub fn pair_up(change: Change, before: [Run], after: [Run], measure: Measure) -> List<Entry> {
  claim describes(result, change, before, after, measure)
  claim every entry in result { entry.is_from(before, after) }
  claim result.count(entry => entry.coverage(:before) == :covered)
    == covered_count(listed_points(before, measure), before)
  claim result.count(entry => entry.coverage(:after) == :covered)
    == covered_count(listed_points(after, measure), after)

  old_points = listed_points(before, measure)
  new_points = listed_points(after, measure)
  unpaired = unpaired_points(old_points, new_points, change)
  olds = entries_for(old_points.keys(), :before, change, before, after)
  rest = entries_for(unpaired, :after, change, before, after)

  // Whatever the later runs cover, they also list.
  prove every point in old_points {
    if carried(point, :before, change) is some(there) and always_ran(there, after) {
      new_points.has(there)
    }
  }

  // So do the earlier runs.
  prove every point in new_points {
    if carried(point, :after, change) is some(origin) and always_ran(origin, before) {
      old_points.has(origin)
    }
  }

  proof each_is_counted_once(old_points.keys(), new_points.keys(), change, after)
  prove every point in unpaired { not is_covered_across(point, :after, change, before) } by {
    covered_origin_is_listed(point, change, before, measure)
  }

  prove unpaired.count(point => is_covered_across(point, :after, change, before)) == 0
  prove unpaired.count(point => always_ran(point, after)) == new_points.keys()
    .count(point => always_ran(point, after) and not comes_from(point, old_points.keys(), change))
  prove every point in new_points {
    any entry in olds + rest { entry.after?.point == point }
  } by {
    carried_back(point, :after, change)
    if carried(point, :after, change) is some(origin)
        and old_points.keys().find(origin) is some(at) {
      prove olds[at].after?.point == point
    } else if unpaired.find(point) is some(at) {
      prove rest[at].after?.point == point
    }
  }

  olds + rest
}

// Returns the new points that the change added, or that no earlier run listed.
fn unpaired_points(old_points: Set<Point>, new_points: Set<Point>, change: Change) -> List<Point> {
  claim result
    == new_points.keys().filter(point => not comes_from(point, old_points.keys(), change))

  new_points.keys().filter(
    point => not (carried(point, :after, change) is some(origin) and old_points.has(origin))
  )
}

fn entries_for(
  points: [Point],
  side: Side,
  change: Change,
  before: [Run],
  after: [Run],
) -> List<Entry> {
  claim result.size == points.size
  claim every at, entry in result {
    is_true_entry(entry, change, before, after) and entry.state(side)?.point == points[at]
  }

  claim result.count(entry => entry.coverage(side) == :covered)
    == points.count(point => always_ran(point, if side is :before { before } else { after }))
  claim result.count(entry => entry.coverage(side.other()) == :covered) == points.count(
    point => is_covered_across(point, side, change, if side is :before { after } else { before })
  )

  points.map(point => entry_for(point, side, change, before, after))
}

// Returns where a point on one side of the change is on the other. A branch goes with its line.
pub fn carried(point: Point, side: Side, change: Change) -> Point? {
  position = try change.counterpart(side, point.path, point.line)
  Point { path: position.path, line: position.line, branch: point.branch }
}

// Returns the entry for a point that a run on the given side lists.
fn entry_for(point: Point, side: Side, change: Change, before: [Run], after: [Run]) -> Entry {
  claim is_true_entry(result, change, before, after)
  claim result.state(side)?.point == point

  proof carried_back(point, side, change)
  other = carried(point, side, change)
  (from, to) = if side is :before { (some(point), other) } else { (other, some(point)) }
  old_state = from.map(at => State { point: at, coverage: coverage_of(at, before) })
  new_state = to.map(at => State { point: at, coverage: coverage_of(at, after) })
  Entry {
    category: categorize(old_state?.coverage, new_state?.coverage)
      else panic("a point that a run lists is code"),
    before: old_state,
    after: new_state,
    is_moved: change.is_moved(side, point.path, point.line),
  }
}

// Each entry is true, and nothing that a run lists is left out.
pub spec fn describes(
  entries: [Entry],
  change: Change,
  before: [Run],
  after: [Run],
  measure: Measure,
) -> Bool {
  (every entry in entries { is_true_entry(entry, change, before, after) })
    and lists_all(entries, :before, before, measure)
    and lists_all(entries, :after, after, measure)
}

// Some run lists it, on one side or the other.
pub spec fn Entry.is_from(self, before: [Run], after: [Run]) -> Bool {
  (@before is some(was) and is_listed(was.point, before))
    or (@after is some(now) and is_listed(now.point, after))
}

spec fn lists_all(entries: [Entry], side: Side, runs: [Run], measure: Measure) -> Bool {
  every point: Point {
    if point.measure() == measure and is_listed(point, runs) {
      any entry in entries { entry.state(side)?.point == point }
    }
  }
}

// Both sides of an entry are the same code, and it says what the runs say of them.
spec fn is_true_entry(entry: Entry, change: Change, before: [Run], after: [Run]) -> Bool {
  is_true_state(entry.before, entry.after, :before, change, before)
    and is_true_state(entry.after, entry.before, :after, change, after)
    and categorize(entry.before?.coverage, entry.after?.coverage) == entry.category
    and every side: Side {
      if entry.state(side) is some(state) {
        entry.is_moved == change.is_moved(side, state.point.path, state.point.line)
      }
    }
}

spec fn is_true_state(
  here: State?,
  there: State?,
  side: Side,
  change: Change,
  runs: [Run],
) -> Bool {
  state = here else return true
  state.coverage == coverage_of(state.point, runs)
    and carried(state.point, side, change) == there?.point
}

pub spec fn covered_count(points: Set<Point>, runs: [Run]) -> Int {
  points.keys().count(point => always_ran(point, runs))
}
