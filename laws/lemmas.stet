// Steps that the laws' proofs use. None of these is a promise, and no law is stated in their terms.

part of proved

spec fn shows_one_sided_code(report: Report) -> Bool {
  (any entry in report.lines.entries { entry.category is :excluded_covered | :included_untested })
    or any entry in report.branches.entries {
      entry.category is :excluded_covered | :included_untested
    }
}

proof fn one_sided_code_is_shown(
  change: Change,
  before: [Run],
  after: [Run],
  was: Point,
  now: Point,
) {
  require is_one_sided(change, before, after, was, now)

  claim if compare(change, before, after) returns report { shows_one_sided_code(report) }

  carried_back(was, :before, change)
  if compare(change, before, after) returns report {
    prove report.breakdown(now.measure()).explains(change, before, after, now.measure())
    prove carried(was, :before, change) == now
    prove was.measure() == now.measure()
    entries = report.breakdown(now.measure()).entries
    prove any entry in entries { entry.state(:after)?.point == now }
  }
}

proof fn no_path_is_made_up(
  change: Change,
  before: [Run],
  after: [Run],
  side: Side,
  measure: Measure,
) {
  claim if compare(change, before, after) returns report {
    every entry in report.breakdown(measure).entries {
      if entry.state(side) is some(state) { is_heard_of(state.point.path, change, before, after) }
    }
  }

  claim if compare(change, before, after) returns report {
    every missing in report.missing_reports { is_heard_of(missing.path, change, before, after) }
  }

  if compare(change, before, after) returns report {
    prove every entry in report.breakdown(measure).entries {
      if entry.state(side) is some(state) { is_heard_of(state.point.path, change, before, after) }
    } by {
      prove entry.is_from(before, after)
      if entry.state(side) is some(here) and entry.state(side.other()) is some(there) {
        prove carried(here.point, side, change) == there.point
        prove here.point.path == there.point.path or change.paths(side).has(here.point.path)
      }
    }
  }
}

spec fn leads_nowhere(change: Change, path: Text) -> Bool {
  not change.paths(:before).has(path) and not change.paths(:after).has(path) and every line: Int {
    if is_line(line) {
      change.new_position(path, line) is none and change.old_position(path, line) is none
    }
  }
}

proof fn dead_ends_have_one_side(
  change: Change,
  before: [Run],
  after: [Run],
  side: Side,
  measure: Measure,
) {
  claim if compare(change, before, after) returns report {
    every entry in report.breakdown(measure).entries {
      if entry.state(side) is some(here) and leads_nowhere(change, here.point.path) {
        entry.state(opposite(side)) is none
      }
    }
  }

  if compare(change, before, after) returns report {
    prove every entry in report.breakdown(measure).entries {
      if entry.state(side) is some(here) and leads_nowhere(change, here.point.path) {
        entry.state(opposite(side)) is none
      }
    } by {
      prove entry.is_from(before, after)
      if entry.state(side) is some(here) and entry.state(side.other()) is some(there) {
        prove carried(here.point, side, change) == there.point
        prove here.point == there.point or change.paths(side).has(here.point.path)
        prove is_line(here.point.line) or is_line(there.point.line)
      }
    }
  }
}

proof fn origin_is_left_out(
  change: Change,
  before: [Run],
  after: [Run],
  patterns: [Str],
  point: Point,
) {
  require not is_matched(point.path, patterns)

  claim if change.old_position(point.path, point.line) is some(was)
      and is_matched(was.path, patterns) {
    left_out_paths(change, before, after, patterns).has(was.path)
      and Set.of(left_out_paths(change, before, after, patterns)).has(was.path)
  }

  prove if change.old_position(point.path, point.line) is some(was) {
    was.path == point.path or change.paths(:before).has(was.path)
  }
}

proof fn addition_is_in_report(
  change: Change,
  before: [Run],
  after: [Run],
  report: Report,
  point: Point,
) {
  require is_untested_addition(change, after, point)
  require compare(change, before, after) returns usual
    and identical(usual.lines, report.lines)
    and identical(usual.branches, report.branches)

  claim any entry in report.untested_additions() { entry.point() == point }

  untested_additions_are_exact(change, before, after, point)
}

proof fn other_coverage_is_kept(runs: [Run], paths: Set<Text>, point: Point) {
  require not paths.has(point.path)

  claim if always_ran(point, runs) { always_ran(point, runs_without(runs, paths)) }
  claim if never_ran(point, runs) { never_ran(point, runs_without(runs, paths)) }
}
