// Steps that the laws' proofs use. None of these is a promise, and no law is stated in their terms.

part of proved

spec fn shows_one_sided_code(report: Report) -> Bool {
  (any entry in report.lines.entries { entry.category is :excluded_covered | :included_untested })
    or any entry in report.branches.entries {
      entry.category is :excluded_covered | :included_untested
    }
}

proof fn one_sided_code_is_shown(
  change: Change,
  before: [Run],
  after: [Run],
  was: Point,
  now: Point,
) {
  require is_one_sided(change, before, after, was, now)

  claim if compare(change, before, after) returns report { shows_one_sided_code(report) }

  carried_back(was, :before, change)
  if compare(change, before, after) returns report {
    prove report.breakdown(now.measure()).explains(change, before, after, now.measure())
    prove carried(was, :before, change) == now
    prove was.measure() == now.measure()
    entries = report.breakdown(now.measure()).entries
    prove any entry in entries { entry.state(:after)?.point == now }
  }
}

proof fn no_path_is_made_up(
  change: Change,
  before: [Run],
  after: [Run],
  side: Side,
  measure: Measure,
) {
  claim if compare(change, before, after) returns report {
    every entry in report.breakdown(measure).entries {
      if entry.state(side) is some(state) { is_heard_of(state.point.path, change, before, after) }
    }
  }

  claim if compare(change, before, after) returns report {
    every missing in report.missing_reports { is_heard_of(missing.path, change, before, after) }
  }

  if compare(change, before, after) returns report {
    prove every entry in report.breakdown(measure).entries {
      if entry.state(side) is some(state) { is_heard_of(state.point.path, change, before, after) }
    } by {
      prove entry.is_from(before, after)
      if entry.state(side) is some(here) and entry.state(side.other()) is some(there) {
        prove carried(here.point, side, change) == there.point
        prove here.point.path == there.point.path or change.paths(side).has(here.point.path)
      }
    }
  }
}

spec fn leads_nowhere(change: Change, path: Text) -> Bool {
  not change.paths(:before).has(path) and not change.paths(:after).has(path) and every line: Int {
    if is_line(line) {
      change.new_position(path, line) is none and change.old_position(path, line) is none
    }
  }
}

proof fn dead_ends_have_one_side(
  change: Change,
  before: [Run],
  after: [Run],
  side: Side,
  measure: Measure,
) {
  claim if compare(change, before, after) returns report {
    every entry in report.breakdown(measure).entries {
      if entry.state(side) is some(here) and leads_nowhere(change, here.point.path) {
        entry.state(opposite(side)) is none
      }
    }
  }

  if compare(change, before, after) returns report {
    prove every entry in report.breakdown(measure).entries {
      if entry.state(side) is some(here) and leads_nowhere(change, here.point.path) {
        entry.state(opposite(side)) is none
      }
    } by {
      prove entry.is_from(before, after)
      if entry.state(side) is some(here) and entry.state(side.other()) is some(there) {
        prove carried(here.point, side, change) == there.point
        prove here.point == there.point or change.paths(side).has(here.point.path)
        prove is_line(here.point.line) or is_line(there.point.line)
      }
    }
  }
}

// What's compared once the patterns have left their paths out.
data Remainder { change: Change, before: List<Run>, after: List<Run> }

// This makes no call that `compare` doesn't, so it's known to return whenever `compare` does.
fn remainder_of(change: Change, before: [Run], after: [Run], patterns: [Str]) -> Remainder {
  if patterns.is_empty() { return Remainder { change, before, after } }
  left_out = left_out_paths(change, before, after, patterns)
  if left_out.is_empty() { return Remainder { change, before, after } }

  paths = Set.of(left_out)
  Remainder {
    change: change_without(change, paths),
    before: runs_without(before, paths),
    after: runs_without(after, paths),
  }
}

// This lets a law about patterns be proved from one that takes none.
proof fn remainder_gives_the_report(change: Change, before: [Run], after: [Run], patterns: [Str]) {
  claim if compare(change, before, after, patterns) returns _ {
    remainder_of(change, before, after, patterns) returns _
  }

  claim if compare(change, before, after, patterns) returns report
      and remainder_of(change, before, after, patterns) returns rest {
    compare(rest.change, rest.before, rest.after) returns usual
      and identical(usual.lines, report.lines)
      and identical(usual.branches, report.branches)
      and identical(usual.missing_reports, report.missing_reports)
  }

  if patterns.is_empty() { return }

  // A law covers each case.
  if left_out_paths(change, before, after, patterns).is_empty() {
    unmatched_patterns_change_nothing(change, before, after, patterns)
  } else {
    the_rest_is_compared_as_usual(change, before, after, patterns)
  }
}

proof fn no_matched_path_remains(change: Change, before: [Run], after: [Run], patterns: [Str]) {
  claim if remainder_of(change, before, after, patterns) returns rest {
    every path: Text {
      if is_heard_of(path, rest.change, rest.before, rest.after) { not is_matched(path, patterns) }
    }
  }
}

// Code in any other file keeps its coverage, and goes where it did unless that's left out.
proof fn other_code_remains(
  change: Change,
  before: [Run],
  after: [Run],
  patterns: [Str],
  side: Side,
  point: Point,
) {
  require not is_matched(point.path, patterns)

  claim if remainder_of(change, before, after, patterns) returns rest {
    (if always_ran(point, before) { always_ran(point, rest.before) })
      and if never_ran(point, after) { never_ran(point, rest.after) }
  }

  claim if remainder_of(change, before, after, patterns) returns rest {
    if carried(point, side, change) is some(there) and not is_matched(there.path, patterns) {
      carried(point, side, rest.change) == there
    } else {
      carried(point, side, rest.change) is none
    }
  }

  paths = Set.of(left_out_paths(change, before, after, patterns))
  other_coverage_is_kept(after, paths, point)

  // Code only goes to a path that the change names, so that path is left out if it's matched.
  prove if carried(point, side, change) is some(there) {
    there.path == point.path or change.paths(side.other()).has(there.path)
  }
}

proof fn other_coverage_is_kept(runs: [Run], paths: Set<Text>, point: Point) {
  require not paths.has(point.path)

  claim if always_ran(point, runs) { always_ran(point, runs_without(runs, paths)) }
  claim if never_ran(point, runs) { never_ran(point, runs_without(runs, paths)) }
}
