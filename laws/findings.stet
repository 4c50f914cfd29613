// What's called a loss or an untested addition, and how the categories explain the total.

part of proved

// Whether the change takes one line to another, or a branch to the same branch of that line.
spec fn becomes(change: Change, was: Point, now: Point) -> Bool {
  change.new_position(was.path, was.line) is some(position)
    and position.path == now.path
    and position.line == now.line
    and was.branch == now.branch
}

spec fn is_loss(change: Change, before: [Run], after: [Run], was: Point, now: Point) -> Bool {
  becomes(change, was, now) and always_ran(was, before) and never_ran(now, after)
}

spec fn is_untested_addition(change: Change, after: [Run], point: Point) -> Bool {
  change.old_position(point.path, point.line) is none and never_ran(point, after)
}

spec fn is_touched(files: [FileChange], path: Str) -> Bool {
  is_named(files, :after, path) or is_replaced(files, path)
}

// A loss is code that the change kept, which every earlier run covered and no later run did. It's
// reported where it is now. This spells the runs out in place of `is_loss`, so that a slip in
// `always_ran` or `never_ran` can't weaken it.
pub proof fn every_loss_is_real(change: Change, before: [Run], after: [Run]) {
  claim if compare(change, before, after) returns report {
    every entry in report.indirect_losses() {
      entry.before is some(was)
        and entry.after is some(now)
        and entry.point() == now.point
        and becomes(change, was.point, now.point)
        and before.size > 0
        and after.size > 0
        and (every run in before { run.ran(was.point) == true })
        and every run in after {
          run.has_counts(now.point.path, now.point.measure()) and run.ran(now.point) != true
        }
    }
  }

  if compare(change, before, after) returns report {
    prove every entry in report.indirect_losses() {
      entry.after is some(now) and never_ran(now.point, after)
    }
  }
}

// All such code is reported, provided that a later run still lists it.
pub proof fn every_loss_is_reported(
  change: Change,
  before: [Run],
  after: [Run],
  was: Point,
  now: Point,
) {
  require is_loss(change, before, after, was, now)

  claim if compare(change, before, after) returns report {
    any entry in report.indirect_losses() { entry.after?.point == now }
  }

  carried_back(was, :before, change)
  if compare(change, before, after) returns report {
    prove report.breakdown(now.measure()).explains(change, before, after, now.measure())
    entries = report.breakdown(now.measure()).entries
    if entries.first_where(entry => entry.state(:after)?.point == now) is some(found) {
      prove report.indirect_losses().has(found)
    }
  }
}

// The untested additions are exactly the code that the change wrote and that no later run covered.
pub proof fn untested_additions_are_exact(
  change: Change,
  before: [Run],
  after: [Run],
  point: Point,
) {
  claim if compare(change, before, after) returns report {
    (any entry in report.untested_additions() { entry.point() == point })
      == is_untested_addition(change, after, point)
  }

  // A later run lists such code, so it has an entry, and that entry has no earlier side.
  if compare(change, before, after) returns report and is_untested_addition(change, after, point) {
    entries = report.breakdown(point.measure()).entries
    prove any entry in entries { entry.state(:after)?.point == point }
    if entries.first_where(entry => entry.state(:after)?.point == point) is some(found) {
      prove found.category == :added_untested
      prove report.untested_additions().has(found)
    }
  }
}

// An author is never asked to test an "addition" in a file or a submodule that they didn't touch.
pub proof fn additions_are_in_touched_files(
  files: [FileChange],
  moves: [Move],
  before: [Run],
  after: [Run],
) {
  claim if Change.new(files, moves) returns change
      and compare(change, before, after) returns report {
    every entry in report.untested_additions() { is_touched(files, entry.point().path) }
  }

  if Change.new(files, moves) returns change and compare(change, before, after) returns report {
    prove every entry in report.untested_additions() { is_touched(files, entry.point().path) } by {
      point = entry.point()
      untested_additions_are_exact(change, before, after, point)
      prove change.old_position(point.path, point.line) is none and never_ran(point, after)
      prove is_line(point.line)
      positions_follow_the_diff(files, moves, point.path, point.line)
    }
  }
}

// Code is never called tested, untested, gained or lost on the word of a report that's missing, or
// of runs that disagree.
pub proof fn doubt_is_never_a_finding(
  change: Change,
  before: [Run],
  after: [Run],
  side: Side,
  measure: Measure,
) {
  spec runs = if side is :before { before } else { after }

  claim if compare(change, before, after) returns report {
    every entry in report.breakdown(measure).entries {
      if entry.state(side) is some(state) {
        if not is_known(state.point, runs) {
          entry.category.is_unknown()
        } else if varies(state.point, runs) {
          entry.category.is_flaky() or entry.category.is_unknown()
        }
      }
    }
  }
}

// The categories' effects add up to the change in covered code, as counted in the runs themselves.
pub proof fn gains_and_losses_add_up(
  change: Change,
  before: [Run],
  after: [Run],
  measure: Measure,
) {
  claim if compare(change, before, after) returns report {
    Category.all.sum(category => report.breakdown(measure).effect(category))
        == report.breakdown(measure).net_change()
      and report.breakdown(measure).net_change()
        == covered_count(listed_points(after, measure), after)
          - covered_count(listed_points(before, measure), before)
  }
}

// The sum would be right even if a category took another's code. But what the change kept is never
// put down as added or removed, nor what it added or removed as gaining or losing tests.
pub proof fn movement_has_the_right_cause(
  change: Change,
  before: [Run],
  after: [Run],
  measure: Measure,
) {
  claim if compare(change, before, after) returns report {
    every entry in report.breakdown(measure).entries {
      match entry.category {
        :added_covered | :added_untested => entry.before is none
        :removed_covered | :removed_untested => entry.after is none
        :gained | :lost => entry.before is not none and entry.after is not none
        else => true
      }
    }
  }
}
