// The package's rules, as laws about `Change.new` and `compare`. Users can't import this file.

import ./coverage {
  Category, Change, Entry, FileChange, Hunk, Measure, Move, Point, Report, Run, Side, compare,
}
import ./src/change as changes { change_without }
import ./src/diff_rules {
  Place, destination, is_consistent, is_in_move, is_line, is_named, is_replaced, opposite, place_of,
}
import ./src/missing { ReportPart, is_missing }
import ./src/pairing { carried, carried_back, covered_count }
import ./src/patterns as matching { is_heard_of, is_matched, left_out_paths, only_matching_matters }
import ./src/runs as counts {
  always_ran, coverage_of, is_known, is_listed, is_reported, listed_points, never_ran, runs_without,
  says_nothing, varies,
}

// A change is refused only if it contradicts itself, and runs only if one reports on a file that
// the change has only on the other side. So the laws below can't be kept by refusing everything.
pub proof fn valid_input_is_accepted(
  files: [FileChange],
  moves: [Move],
  before: [Run],
  after: [Run],
) {
  claim (Change.new(files, moves) succeeds) == is_consistent(files, moves)
  claim if Change.new(files, moves) returns change {
    (compare(change, before, after) succeeds)
      == (are_of_side(before, files, :before) and are_of_side(after, files, :after))
  }
}

spec fn are_of_side(runs: [Run], files: [FileChange], side: Side) -> Bool {
  every run in runs {
    every path: Text {
      if run.has_report(path) and is_named(files, opposite(side), path) {
        is_named(files, side, path)
      }
    }
  }
}

// A Change has just the files that the caller named, each on its own side.
pub proof fn paths_are_the_files(files: [FileChange], moves: [Move], side: Side, path: Text) {
  claim if Change.new(files, moves) returns change {
    change.paths(side).has(path) == is_named(files, side, path)
  }
}

// In both directions, a line goes where the caller's hunks, renames and moves put it.
pub proof fn positions_follow_the_diff(files: [FileChange], moves: [Move], path: Text, line: Int) {
  require is_line(line)

  claim if Change.new(files, moves) returns change {
    place_of(change.new_position(path, line)) == destination(files, moves, :before, path, line)
      and place_of(change.old_position(path, line)) == destination(files, moves, :after, path, line)
  }
}

// Whatever its category, an entry pairs a line or a branch with itself, wherever the diff has put
// it. It's marked as moved exactly when a move takes it.
pub proof fn code_is_compared_with_itself(
  files: [FileChange],
  moves: [Move],
  before: [Run],
  after: [Run],
  side: Side,
  measure: Measure,
) {
  claim if Change.new(files, moves) returns change
      and compare(change, before, after) returns report {
    every entry in report.breakdown(measure).entries {
      if entry.state(side)?.point is some(here) and is_line(here.line) {
        is_at(
          entry.state(opposite(side))?.point,
          destination(files, moves, side, here.path, here.line),
          here.branch,
        ) and entry.is_moved == any move in moves { is_in_move(move, side, here.path, here.line) }
      }
    }
  }

  // An entry follows the Change, which in turn follows the diff.
  if Change.new(files, moves) returns change and compare(change, before, after) returns report {
    prove every entry in report.breakdown(measure).entries {
      if entry.state(side)?.point is some(here) and is_line(here.line) {
        is_at(
          entry.state(opposite(side))?.point,
          destination(files, moves, side, here.path, here.line),
          here.branch,
        )
      }
    } by {
      if entry.state(side)?.point is some(here) and is_line(here.line) {
        prove carried(here, side, change) == entry.state(opposite(side))?.point
        positions_follow_the_diff(files, moves, here.path, here.line)
      }
    }
  }
}

spec fn is_at(point: Point?, place: Place?, branch: Int?) -> Bool {
  there = place else return point is none
  point is some(at) and at.path == there.path and at.line == there.line and at.branch == branch
}

// An author is never asked to test an "addition" in a file or a submodule that they didn't touch.
pub proof fn additions_are_in_touched_files(
  files: [FileChange],
  moves: [Move],
  before: [Run],
  after: [Run],
) {
  claim if Change.new(files, moves) returns change
      and compare(change, before, after) returns report {
    every entry in report.untested_additions() { is_touched(files, entry.point().path) }
  }

  if Change.new(files, moves) returns change and compare(change, before, after) returns report {
    prove every entry in report.untested_additions() { is_touched(files, entry.point().path) } by {
      point = entry.point()
      untested_additions_are_exact(change, before, after, point)
      prove change.old_position(point.path, point.line) is none and never_ran(point, after)
      prove is_line(point.line)
      positions_follow_the_diff(files, moves, point.path, point.line)
    }
  }
}

spec fn is_touched(files: [FileChange], path: Str) -> Bool {
  is_named(files, :after, path) or is_replaced(files, path)
}

// An untested line in a hunk's `+` range can't get past the verdict, unless a move put it there.
pub proof fn an_untested_hunk_needs_tests(
  files: [FileChange],
  moves: [Move],
  before: [Run],
  after: [Run],
  hunks: List<Hunk>,
  hunk: Hunk,
  point: Point,
) {
  require files.has(:edited(point.path, hunks)), hunks.has(hunk), never_ran(point, after)
  require hunk.new_start <= point.line < hunk.new_start + hunk.new_count
  require every move in moves { not is_in_move(move, :after, point.path, point.line) }

  claim if Change.new(files, moves) returns change
      and compare(change, before, after) returns report {
    report.verdict() == :needs_tests
  }

  prove is_line(point.line)

  positions_follow_the_diff(files, moves, point.path, point.line)
  if Change.new(files, moves) returns change {
    prove destination(files, moves, :after, point.path, point.line) is none
    prove is_untested_addition(change, after, point)
    findings_decide_the_verdict(change, before, after)
  }
}

// The categories' effects add up to the change in covered code, as counted in the runs themselves.
pub proof fn gains_and_losses_add_up(
  change: Change,
  before: [Run],
  after: [Run],
  measure: Measure,
) {
  claim if compare(change, before, after) returns report {
    Category.all.sum(category => report.breakdown(measure).effect(category))
        == report.breakdown(measure).net_change()
      and report.breakdown(measure).net_change()
        == covered_count(listed_points(after, measure), after)
          - covered_count(listed_points(before, measure), before)
  }
}

// The sum would be right even if a category took another's code. But what the change kept is never
// put down as added or removed, nor what it added or removed as gaining or losing tests.
pub proof fn movement_has_the_right_cause(
  change: Change,
  before: [Run],
  after: [Run],
  measure: Measure,
) {
  claim if compare(change, before, after) returns report {
    every entry in report.breakdown(measure).entries {
      match entry.category {
        :added_covered | :added_untested => entry.before is none
        :removed_covered | :removed_untested => entry.after is none
        :gained | :lost => entry.before is not none and entry.after is not none
        else => true
      }
    }
  }
}

// Whether the change takes one line to another, or a branch to the same branch of that line.
spec fn becomes(change: Change, was: Point, now: Point) -> Bool {
  change.new_position(was.path, was.line) is some(position)
    and position.path == now.path
    and position.line == now.line
    and was.branch == now.branch
}

// A loss is code that the change kept, which every earlier run covered and no later run did. It's
// reported where it is now.
pub proof fn every_loss_is_real(change: Change, before: [Run], after: [Run]) {
  claim if compare(change, before, after) returns report {
    every entry in report.indirect_losses() {
      entry.before is some(was)
        and entry.after is some(now)
        and entry.point() == now.point
        and becomes(change, was.point, now.point)
        and before.size > 0
        and after.size > 0
        and (every run in before { run.ran(was.point) == true })
        and every run in after {
          run.has_counts(now.point.path, now.point.measure()) and run.ran(now.point) != true
        }
    }
  }

  if compare(change, before, after) returns report {
    prove every entry in report.indirect_losses() {
      entry.after is some(now) and never_ran(now.point, after)
    }
  }
}

// All such code is reported, provided that a later run still lists it.
pub proof fn every_loss_is_reported(
  change: Change,
  before: [Run],
  after: [Run],
  was: Point,
  now: Point,
) {
  require becomes(change, was, now), always_ran(was, before), never_ran(now, after)

  claim if compare(change, before, after) returns report {
    any entry in report.indirect_losses() { entry.after?.point == now }
  }

  carried_back(was, :before, change)
  if compare(change, before, after) returns report {
    prove report.breakdown(now.measure()).explains(change, before, after, now.measure())
    entries = report.breakdown(now.measure()).entries
    if entries.first_where(entry => entry.state(:after)?.point == now) is some(found) {
      prove found.category == :lost
      prove report.indirect_losses().has(found)
    }
  }
}

// The untested additions are exactly the code that the change wrote and that no later run covered.
pub proof fn untested_additions_are_exact(
  change: Change,
  before: [Run],
  after: [Run],
  point: Point,
) {
  claim if compare(change, before, after) returns report {
    (any entry in report.untested_additions() { entry.point() == point })
      == (change.old_position(point.path, point.line) is none and never_ran(point, after))
  }

  // A later run lists such code, so it has an entry, and that entry has no earlier side.
  if compare(change, before, after) returns report
      and change.old_position(point.path, point.line) is none
      and never_ran(point, after) {
    entries = report.breakdown(point.measure()).entries
    prove any entry in entries { entry.state(:after)?.point == point }
    if entries.first_where(entry => entry.state(:after)?.point == point) is some(found) {
      prove found.category == :added_untested
      prove report.untested_additions().has(found)
    }
  }
}

// Code is never called tested, untested, gained or lost on the word of a report that's missing, or
// of runs that disagree.
pub proof fn doubt_is_never_a_finding(
  change: Change,
  before: [Run],
  after: [Run],
  side: Side,
  measure: Measure,
) {
  spec runs = if side is :before { before } else { after }

  claim if compare(change, before, after) returns report {
    every entry in report.breakdown(measure).entries {
      if entry.state(side) is some(state) {
        if not is_known(state.point, runs) {
          entry.category.is_unknown()
        } else if varies(state.point, runs) {
          entry.category.is_flaky() or entry.category.is_unknown()
        }
      }
    }
  }
}

spec fn is_loss(change: Change, before: [Run], after: [Run], was: Point, now: Point) -> Bool {
  becomes(change, was, now) and always_ran(was, before) and never_ran(now, after)
}

spec fn is_untested_addition(change: Change, after: [Run], point: Point) -> Bool {
  change.old_position(point.path, point.line) is none and never_ran(point, after)
}

// A change needs tests exactly when the runs show a loss or an untested addition, whatever reports
// are missing.
pub proof fn findings_decide_the_verdict(change: Change, before: [Run], after: [Run]) {
  claim if compare(change, before, after) returns report {
    (report.verdict() == :needs_tests)
      == ((any was: Point {
        any now: Point { is_loss(change, before, after, was, now) }
      }) or any point: Point { is_untested_addition(change, after, point) })
  }

  if compare(change, before, after) returns report {
    prove every was: Point {
      every now: Point {
        if is_loss(change, before, after, was, now) { report.verdict() == :needs_tests }
      }
    } by {
      every_loss_is_reported(change, before, after, was, now)
    }

    prove every point: Point {
      if is_untested_addition(change, after, point) { report.verdict() == :needs_tests }
    } by {
      untested_additions_are_exact(change, before, after, point)
    }

    every_loss_is_real(change, before, after)
    if report.indirect_losses().first() is some(entry) {
      prove entry.before is some(was)
        and entry.after is some(now)
        and is_loss(change, before, after, was.point, now.point)
    }

    if report.untested_additions().first() is some(entry) {
      untested_additions_are_exact(change, before, after, entry.point())
      prove is_untested_addition(change, after, entry.point())
    }
  }
}

// Code that the change kept was covered and is no longer listed, or wasn't listed and is untested.
spec fn is_one_sided(change: Change, before: [Run], after: [Run], was: Point, now: Point) -> Bool {
  becomes(change, was, now)
    and ((always_ran(was, before) and is_known(now, after) and not is_listed(now, after))
      or (is_known(was, before) and not is_listed(was, before) and never_ran(now, after)))
}

spec fn shows_one_sided_code(report: Report) -> Bool {
  (any entry in report.lines.entries { entry.category is :excluded_covered | :included_untested })
    or any entry in report.branches.entries {
      entry.category is :excluded_covered | :included_untested
    }
}

proof fn one_sided_code_is_shown(
  change: Change,
  before: [Run],
  after: [Run],
  was: Point,
  now: Point,
) {
  require is_one_sided(change, before, after, was, now)

  claim if compare(change, before, after) returns report { shows_one_sided_code(report) }

  carried_back(was, :before, change)
  if compare(change, before, after) returns report {
    prove report.breakdown(now.measure()).explains(change, before, after, now.measure())
    prove carried(was, :before, change) == now
    prove was.measure() == now.measure()
    entries = report.breakdown(now.measure()).entries
    prove any entry in entries { entry.state(:after)?.point == now }
  }
}

// Any other change is clean exactly when each side measured something, no report is missing, and no
// code is one-sided.
pub proof fn gaps_decide_the_rest(change: Change, before: [Run], after: [Run]) {
  spec lacks_a_report = any path: Text {
    any part: ReportPart {
      is_missing(change, :before, path, part, before, after)
        or is_missing(change, :after, path, part, after, before)
    }
  }

  spec has_one_sided_code = any was: Point {
    any now: Point { is_one_sided(change, before, after, was, now) }
  }

  claim if compare(change, before, after) returns report and report.verdict() != :needs_tests {
    (report.verdict() == :inconclusive)
      == (says_nothing(before) or says_nothing(after) or lacks_a_report or has_one_sided_code)
  }

  if compare(change, before, after) returns report {
    prove report.missing_reports.is_empty() == not lacks_a_report
    prove every was: Point {
      every now: Point {
        if is_one_sided(change, before, after, was, now) { shows_one_sided_code(report) }
      }
    } by {
      one_sided_code_is_shown(change, before, after, was, now)
    }

    prove every measure: Measure {
      every entry in report.breakdown(measure).entries {
        if entry.category is :excluded_covered | :included_untested {
          entry.before is some(was)
            and entry.after is some(now)
            and is_one_sided(change, before, after, was.point, now.point)
        }
      }
    }

    prove shows_one_sided_code(report) == has_one_sided_code
  }
}

// Whoever merges a clean change can rely on this, whatever the reports leave out: if it keeps code
// that every earlier run covered, then some later run covered that code too.
pub proof fn a_clean_change_keeps_code_tested(
  change: Change,
  before: [Run],
  after: [Run],
  was: Point,
  now: Point,
) {
  require becomes(change, was, now), every run in before { run.ran(was) == true }

  claim if compare(change, before, after) returns report and report.verdict() == :clean {
    any run in after { run.ran(now) == true }
  }

  if compare(change, before, after) returns report and report.verdict() == :clean {
    prove always_ran(was, before)

    // The later runs owe a report on its file, and none is missing.
    prove change.paths(:after).has(now.path)
      or (now.path == was.path and not change.paths(:before).has(was.path))
    prove not is_missing(change, :after, now.path, :whole_file, after, before)
    prove not is_missing(change, :after, now.path, :lines, after, before)
    prove not is_missing(change, :after, now.path, :branches, after, before)
    prove is_known(now, after)

    // So if none of them covered it, it would be a loss or one-sided.
    if never_ran(now, after) { every_loss_is_reported(change, before, after, was, now) }
    if not is_listed(now, after) { one_sided_code_is_shown(change, before, after, was, now) }
  }
}

// A change doesn't pass just because a file that it touched was never measured.
pub proof fn silence_is_not_clean(change: Change, before: [Run], after: [Run]) {
  claim if compare(change, before, after) returns report and report.verdict() == :clean {
    (every path in change.paths(:before) { is_reported(path, before) })
      and every path in change.paths(:after) { is_reported(path, after) }
  }
}

// Nor because a file that one run reported on is left out of another, even if it's untouched.
pub proof fn a_vanished_report_is_not_clean(
  change: Change,
  before: [Run],
  after: [Run],
  path: Text,
) {
  require not change.paths(:before).has(path), not change.paths(:after).has(path)
  require (any run in before { run.has_report(path) }) or any run in after { run.has_report(path) }

  claim if compare(change, before, after) returns report and report.verdict() == :clean {
    is_reported(path, before) and is_reported(path, after)
  }
}

// Nor if a side has no runs, or any run's whole report is missing, whatever files the change names.
pub proof fn no_report_is_not_clean(change: Change, before: [Run], after: [Run], side: Side) {
  spec runs = if side is :before { before } else { after }

  claim if compare(change, before, after) returns report and report.verdict() == :clean {
    runs.size > 0 and every run in runs {
      any path: Text { run.has_report(path) }
    }
  }
}

// If one run lists a line of a file and another on its side lists none, the change doesn't pass,
// and all that file's lines are unknown there. The same goes for branches.
pub proof fn half_a_report_is_unknown(
  change: Change,
  before: [Run],
  after: [Run],
  side: Side,
  listed: Point,
  silent: Size,
) {
  spec runs = if side is :before { before } else { after }

  require is_listed(listed, runs), silent < runs.size
  require every point: Point {
    if are_alike(point, listed) { runs[silent].ran(point) is none }
  }

  claim if compare(change, before, after) returns report { report.verdict() != :clean }
  claim if compare(change, before, after) returns report {
    every measure: Measure {
      every entry in report.breakdown(measure).entries {
        if entry.state(side) is some(state) and are_alike(state.point, listed) {
          state.coverage == :unknown and entry.category.is_unknown()
        }
      }
    }
  }

  prove not runs[silent].has_counts(listed.path, listed.measure())
  prove not is_known(listed, runs)
  prove every point: Point {
    if are_alike(point, listed) { coverage_of(point, runs) == :unknown }
  }
}

// Both are lines of one file, or both are branches of it.
spec fn are_alike(point: Point, other: Point) -> Bool {
  point.path == other.path and (point.branch is none) == (other.branch is none)
}

// With patterns, the report is that of the change and the runs without the left-out paths. So all
// the laws above hold of what remains.
pub proof fn the_rest_is_compared_as_usual(
  change: Change,
  before: [Run],
  after: [Run],
  patterns: [Str],
) {
  spec paths = Set.of(left_out_paths(change, before, after, patterns))

  require not left_out_paths(change, before, after, patterns).is_empty()

  claim if compare(change, before, after, patterns) returns report {
    compare(
      change_without(change, paths),
      runs_without(before, paths),
      runs_without(after, paths),
    ) returns rest and identical(report, Report { ..rest, left_out: report.left_out })
  }
}

pub proof fn unmatched_patterns_change_nothing(
  change: Change,
  before: [Run],
  after: [Run],
  patterns: [Str],
) {
  require every path: Text {
    not (is_heard_of(path, change, before, after) and is_matched(path, patterns))
  }

  claim (compare(change, before, after, patterns) succeeds)
    == (compare(change, before, after) succeeds)
  claim if compare(change, before, after, patterns) returns report
      and compare(change, before, after) returns plain {
    identical(report, plain) and report.left_out.is_empty()
  }
}

pub proof fn order_and_repeats_change_nothing(
  change: Change,
  before: [Run],
  after: [Run],
  patterns: [Str],
  others: [Str],
) {
  require every pattern in patterns { others.has(pattern) }
  require every pattern in others { patterns.has(pattern) }

  claim (compare(change, before, after, patterns) succeeds)
    == (compare(change, before, after, others) succeeds)
  claim if compare(change, before, after, patterns) returns report
      and compare(change, before, after, others) returns other {
    identical(report, other)
  }

  only_matching_matters(change, before, after, patterns, others)
}

// Findings and totals are made of entries, so a left-out file is in none of those either.
pub proof fn a_left_out_file_gives_nothing(
  change: Change,
  before: [Run],
  after: [Run],
  patterns: [Str],
  side: Side,
  measure: Measure,
) {
  claim if compare(change, before, after, patterns) returns report {
    every entry in report.breakdown(measure).entries {
      if entry.state(side) is some(state) { not is_matched(state.point.path, patterns) }
    }
  }

  claim if compare(change, before, after, patterns) returns report {
    every missing in report.missing_reports { not is_matched(missing.path, patterns) }
  }

  left_out = left_out_paths(change, before, after, patterns)
  if left_out.is_empty() {
    unmatched_patterns_change_nothing(change, before, after, patterns)
    no_path_is_made_up(change, before, after, side, measure)
    return
  }

  paths = Set.of(left_out)
  rest = change_without(change, paths)
  earlier = runs_without(before, paths)
  later = runs_without(after, paths)
  prove every path: Text {
    if is_heard_of(path, rest, earlier, later) { not is_matched(path, patterns) }
  }

  the_rest_is_compared_as_usual(change, before, after, patterns)
  no_path_is_made_up(rest, earlier, later, side, measure)
}

proof fn no_path_is_made_up(
  change: Change,
  before: [Run],
  after: [Run],
  side: Side,
  measure: Measure,
) {
  claim if compare(change, before, after) returns report {
    every entry in report.breakdown(measure).entries {
      if entry.state(side) is some(state) { is_heard_of(state.point.path, change, before, after) }
    }
  }

  claim if compare(change, before, after) returns report {
    every missing in report.missing_reports { is_heard_of(missing.path, change, before, after) }
  }

  if compare(change, before, after) returns report {
    prove every entry in report.breakdown(measure).entries {
      if entry.state(side) is some(state) { is_heard_of(state.point.path, change, before, after) }
    } by {
      prove entry.is_from(before, after)
      if entry.state(side) is some(here) and entry.state(side.other()) is some(there) {
        prove carried(here.point, side, change) == there.point
        prove here.point.path == there.point.path or change.paths(side).has(here.point.path)
      }
    }
  }
}

// No pattern hides new untested code in a file that it doesn't match, even if that code was brought
// in from one that it does.
pub proof fn patterns_hide_no_other_addition(
  change: Change,
  before: [Run],
  after: [Run],
  patterns: [Str],
  point: Point,
) {
  require not is_matched(point.path, patterns), never_ran(point, after)
  require if change.old_position(point.path, point.line) is some(was) {
    is_matched(was.path, patterns)
  }

  claim if compare(change, before, after, patterns) returns report {
    any entry in report.untested_additions() { entry.point() == point }
  }

  if compare(change, before, after, patterns) returns report {
    left_out = left_out_paths(change, before, after, patterns)
    paths = Set.of(left_out)
    origin_is_left_out(change, before, after, patterns, point)
    if left_out.is_empty() {
      unmatched_patterns_change_nothing(change, before, after, patterns)
      addition_is_in_report(change, before, after, report, point)
    } else {
      the_rest_is_compared_as_usual(change, before, after, patterns)
      prove not paths.has(point.path)
      other_coverage_is_kept(after, paths, point)
      rest = change_without(change, paths)
      earlier = runs_without(before, paths)
      later = runs_without(after, paths)
      prove is_untested_addition(rest, later, point)
      prove compare(rest, earlier, later) succeeds
      if compare(rest, earlier, later) returns usual {
        prove identical(usual.lines, report.lines) and identical(usual.branches, report.branches)
        addition_is_in_report(rest, earlier, later, report, point)
        prove any entry in report.untested_additions() { entry.point() == point }
      }
    }
  }
}

proof fn origin_is_left_out(
  change: Change,
  before: [Run],
  after: [Run],
  patterns: [Str],
  point: Point,
) {
  require not is_matched(point.path, patterns)

  claim if change.old_position(point.path, point.line) is some(was)
      and is_matched(was.path, patterns) {
    left_out_paths(change, before, after, patterns).has(was.path)
      and Set.of(left_out_paths(change, before, after, patterns)).has(was.path)
  }

  prove if change.old_position(point.path, point.line) is some(was) {
    was.path == point.path or change.paths(:before).has(was.path)
  }
}

proof fn addition_is_in_report(
  change: Change,
  before: [Run],
  after: [Run],
  report: Report,
  point: Point,
) {
  require is_untested_addition(change, after, point)
  require compare(change, before, after) returns usual
    and identical(usual.lines, report.lines)
    and identical(usual.branches, report.branches)

  claim any entry in report.untested_additions() { entry.point() == point }

  untested_additions_are_exact(change, before, after, point)
}

// Nor does one hide a loss in code that's outside the left-out files on both sides.
pub proof fn patterns_hide_no_other_loss(
  change: Change,
  before: [Run],
  after: [Run],
  patterns: [Str],
  was: Point,
  now: Point,
) {
  require not is_matched(was.path, patterns), not is_matched(now.path, patterns)
  require is_loss(change, before, after, was, now)

  claim if compare(change, before, after, patterns) returns report {
    any entry in report.indirect_losses() { entry.after?.point == now }
  }

  left_out = left_out_paths(change, before, after, patterns)
  if left_out.is_empty() {
    // The report is the one with no patterns.
    unmatched_patterns_change_nothing(change, before, after, patterns)

    // That one has every loss.
    every_loss_is_reported(change, before, after, was, now)
    return
  }

  paths = Set.of(left_out)
  the_rest_is_compared_as_usual(change, before, after, patterns)
  other_coverage_is_kept(before, paths, was)
  other_coverage_is_kept(after, paths, now)
  every_loss_is_reported(
    change_without(change, paths),
    runs_without(before, paths),
    runs_without(after, paths),
    was,
    now,
  )
}

proof fn other_coverage_is_kept(runs: [Run], paths: Set<Text>, point: Point) {
  require not paths.has(point.path)

  claim if always_ran(point, runs) { always_ran(point, runs_without(runs, paths)) }
  claim if never_ran(point, runs) { never_ran(point, runs_without(runs, paths)) }
}

// Whatever the patterns, nothing in an updated submodule is compared with the code that has its
// number on the other side. So it can't be a loss, or pass as "still untested".
pub proof fn replaced_code_is_never_untouched(
  files: [FileChange],
  moves: [Move],
  before: [Run],
  after: [Run],
  patterns: [Str],
  side: Side,
  measure: Measure,
) {
  claim if Change.new(files, moves) returns change
      and compare(change, before, after, patterns) returns report {
    every entry in report.breakdown(measure).entries {
      if entry.state(side) is some(here) and is_replaced(files, here.point.path) {
        entry.state(opposite(side)) is none
      }
    }
  }

  if Change.new(files, moves) returns change {
    prove every path: Text {
      if is_replaced(files, path) { leads_nowhere(change, path) }
    }

    left_out = left_out_paths(change, before, after, patterns)
    if left_out.is_empty() {
      dead_ends_have_one_side(change, before, after, side, measure)
      return
    }

    // Leaving paths out gives no line a position, so the same holds of what remains.
    paths = Set.of(left_out)
    rest = change_without(change, paths)
    prove every path: Text {
      if is_replaced(files, path) and not is_matched(path, patterns) { leads_nowhere(rest, path) }
    }

    a_left_out_file_gives_nothing(change, before, after, patterns, side, measure)
    the_rest_is_compared_as_usual(change, before, after, patterns)
    earlier = runs_without(before, paths)
    later = runs_without(after, paths)
    dead_ends_have_one_side(rest, earlier, later, side, measure)
    if compare(change, before, after, patterns) returns report {
      prove compare(rest, earlier, later) succeeds
      if compare(rest, earlier, later) returns usual {
        prove identical(usual.lines, report.lines) and identical(usual.branches, report.branches)
      }
    }
  }
}

spec fn leads_nowhere(change: Change, path: Text) -> Bool {
  not change.paths(:before).has(path) and not change.paths(:after).has(path) and every line: Int {
    if is_line(line) {
      change.new_position(path, line) is none and change.old_position(path, line) is none
    }
  }
}

proof fn dead_ends_have_one_side(
  change: Change,
  before: [Run],
  after: [Run],
  side: Side,
  measure: Measure,
) {
  claim if compare(change, before, after) returns report {
    every entry in report.breakdown(measure).entries {
      if entry.state(side) is some(here) and leads_nowhere(change, here.point.path) {
        entry.state(opposite(side)) is none
      }
    }
  }

  if compare(change, before, after) returns report {
    prove every entry in report.breakdown(measure).entries {
      if entry.state(side) is some(here) and leads_nowhere(change, here.point.path) {
        entry.state(opposite(side)) is none
      }
    } by {
      prove entry.is_from(before, after)
      if entry.state(side) is some(here) and entry.state(side.other()) is some(there) {
        prove carried(here.point, side, change) == there.point
        prove here.point == there.point or change.paths(side).has(here.point.path)
        prove is_line(here.point.line) or is_line(there.point.line)
      }
    }
  }
}

// Untested code there can only be hidden by a pattern that matches its own file.
pub proof fn untested_replaced_code_is_reported(
  files: [FileChange],
  moves: [Move],
  before: [Run],
  after: [Run],
  patterns: [Str],
  point: Point,
) {
  require is_replaced(files, point.path), never_ran(point, after)
  require not is_matched(point.path, patterns)

  claim if Change.new(files, moves) returns change
      and compare(change, before, after, patterns) returns report {
    any entry in report.untested_additions() { entry.point() == point }
  }

  positions_follow_the_diff(files, moves, point.path, point.line)
  if Change.new(files, moves) returns change {
    prove change.old_position(point.path, point.line) is none
    patterns_hide_no_other_addition(change, before, after, patterns, point)
  }
}
