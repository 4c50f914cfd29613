// When a change needs tests, and when it's clean.

part of proved

// Code that the change kept was covered and is no longer listed, or wasn't listed and is untested.
spec fn is_one_sided(change: Change, before: [Run], after: [Run], was: Point, now: Point) -> Bool {
  becomes(change, was, now)
    and ((always_ran(was, before) and is_known(now, after) and not is_listed(now, after))
      or (is_known(was, before) and not is_listed(was, before) and never_ran(now, after)))
}

// Both are lines of one file, or both are branches of it.
spec fn are_alike(point: Point, other: Point) -> Bool {
  point.path == other.path and (point.branch is none) == (other.branch is none)
}

// A change needs tests exactly when the runs show a loss or an untested addition, whatever reports
// are missing.
pub proof fn findings_decide_the_verdict(change: Change, before: [Run], after: [Run]) {
  claim if compare(change, before, after) returns report {
    (report.verdict() == :needs_tests)
      == ((any was: Point {
        any now: Point { is_loss(change, before, after, was, now) }
      }) or any point: Point { is_untested_addition(change, after, point) })
  }

  if compare(change, before, after) returns report {
    prove every was: Point {
      every now: Point {
        if is_loss(change, before, after, was, now) { report.verdict() == :needs_tests }
      }
    } by {
      every_loss_is_reported(change, before, after, was, now)
    }

    prove every point: Point {
      if is_untested_addition(change, after, point) { report.verdict() == :needs_tests }
    } by {
      untested_additions_are_exact(change, before, after, point)
    }

    every_loss_is_real(change, before, after)
    if report.indirect_losses().first() is some(entry) {
      prove entry.before is some(was)
        and entry.after is some(now)
        and is_loss(change, before, after, was.point, now.point)
    }

    if report.untested_additions().first() is some(entry) {
      untested_additions_are_exact(change, before, after, entry.point())
      prove is_untested_addition(change, after, entry.point())
    }
  }
}

// Any other change is clean exactly when each side measured something, no report is missing, and no
// code is one-sided.
pub proof fn gaps_decide_the_rest(change: Change, before: [Run], after: [Run]) {
  spec lacks_a_report = any path: Text {
    any part: ReportPart {
      is_missing(change, :before, path, part, before, after)
        or is_missing(change, :after, path, part, after, before)
    }
  }

  spec has_one_sided_code = any was: Point {
    any now: Point { is_one_sided(change, before, after, was, now) }
  }

  claim if compare(change, before, after) returns report and report.verdict() != :needs_tests {
    (report.verdict() == :inconclusive)
      == (says_nothing(before) or says_nothing(after) or lacks_a_report or has_one_sided_code)
  }

  if compare(change, before, after) returns report {
    prove report.missing_reports.is_empty() == not lacks_a_report
    prove every was: Point {
      every now: Point {
        if is_one_sided(change, before, after, was, now) { shows_one_sided_code(report) }
      }
    } by {
      one_sided_code_is_shown(change, before, after, was, now)
    }

    prove every measure: Measure {
      every entry in report.breakdown(measure).entries {
        if entry.category is :excluded_covered | :included_untested {
          entry.before is some(was)
            and entry.after is some(now)
            and is_one_sided(change, before, after, was.point, now.point)
        }
      }
    }

    prove shows_one_sided_code(report) == has_one_sided_code
  }
}

// An untested line in a hunk's `+` range can't get past the verdict, unless a move put it there.
pub proof fn an_untested_hunk_needs_tests(
  files: [FileChange],
  moves: [Move],
  before: [Run],
  after: [Run],
  hunks: List<Hunk>,
  hunk: Hunk,
  point: Point,
) {
  require files.has(:edited(point.path, hunks)), hunks.has(hunk), never_ran(point, after)
  require hunk.new_start <= point.line < hunk.new_start + hunk.new_count
  require every move in moves { not is_in_move(move, :after, point.path, point.line) }

  claim if Change.new(files, moves) returns change
      and compare(change, before, after) returns report {
    report.verdict() == :needs_tests
  }

  prove is_line(point.line)

  positions_follow_the_diff(files, moves, point.path, point.line)
  if Change.new(files, moves) returns change {
    prove destination(files, moves, :after, point.path, point.line) is none
    prove is_untested_addition(change, after, point)
    findings_decide_the_verdict(change, before, after)
  }
}

// The laws below say what a clean change must never hide, in terms of the runs themselves. They
// stand beside `gaps_decide_the_rest` because that law shares `is_missing` with the claims of the
// code that finds missing reports. If both overlooked a gap, it would still hold, and these
// wouldn't. So keep `is_missing` out of their claims.

// Whoever merges a clean change can rely on this, whatever the reports leave out: if it keeps code
// that every earlier run covered, then some later run covered that code too.
pub proof fn a_clean_change_keeps_code_tested(
  change: Change,
  before: [Run],
  after: [Run],
  was: Point,
  now: Point,
) {
  require becomes(change, was, now), every run in before { run.ran(was) == true }

  claim if compare(change, before, after) returns report and report.verdict() == :clean {
    any run in after { run.ran(now) == true }
  }

  if compare(change, before, after) returns report and report.verdict() == :clean {
    prove always_ran(was, before)

    // The later runs owe a report on its file, and none is missing.
    prove change.paths(:after).has(now.path)
      or (now.path == was.path and not change.paths(:before).has(was.path))
    prove not is_missing(change, :after, now.path, :whole_file, after, before)
    prove not is_missing(change, :after, now.path, :lines, after, before)
    prove not is_missing(change, :after, now.path, :branches, after, before)
    prove is_known(now, after)

    // So if none of them covered it, it would be a loss or one-sided.
    if never_ran(now, after) { every_loss_is_reported(change, before, after, was, now) }
    if not is_listed(now, after) { one_sided_code_is_shown(change, before, after, was, now) }
  }
}

// A change doesn't pass just because a file that it touched was never measured.
pub proof fn silence_is_not_clean(change: Change, before: [Run], after: [Run]) {
  claim if compare(change, before, after) returns report and report.verdict() == :clean {
    (every path in change.paths(:before) { is_reported(path, before) })
      and every path in change.paths(:after) { is_reported(path, after) }
  }
}

// Nor because a file that one run reported on is left out of another, even if it's untouched.
pub proof fn a_vanished_report_is_not_clean(
  change: Change,
  before: [Run],
  after: [Run],
  path: Text,
) {
  require not change.paths(:before).has(path), not change.paths(:after).has(path)
  require (any run in before { run.has_report(path) }) or any run in after { run.has_report(path) }

  claim if compare(change, before, after) returns report and report.verdict() == :clean {
    is_reported(path, before) and is_reported(path, after)
  }
}

// Nor if a side has no runs, or any run's whole report is missing, whatever files the change names.
pub proof fn no_report_is_not_clean(change: Change, before: [Run], after: [Run], side: Side) {
  spec runs = if side is :before { before } else { after }

  claim if compare(change, before, after) returns report and report.verdict() == :clean {
    runs.size > 0 and every run in runs {
      any path: Text { run.has_report(path) }
    }
  }
}

// If one run lists a line of a file and another on its side lists none, the change doesn't pass,
// and all that file's lines are unknown there. The same goes for branches.
pub proof fn half_a_report_is_unknown(
  change: Change,
  before: [Run],
  after: [Run],
  side: Side,
  listed: Point,
  silent: Size,
) {
  spec runs = if side is :before { before } else { after }

  require is_listed(listed, runs), silent < runs.size
  require every point: Point {
    if are_alike(point, listed) { runs[silent].ran(point) is none }
  }

  claim if compare(change, before, after) returns report { report.verdict() != :clean }
  claim if compare(change, before, after) returns report {
    every measure: Measure {
      every entry in report.breakdown(measure).entries {
        if entry.state(side) is some(state) and are_alike(state.point, listed) {
          state.coverage == :unknown and entry.category.is_unknown()
        }
      }
    }
  }

  prove not runs[silent].has_counts(listed.path, listed.measure())
  prove not is_known(listed, runs)
  prove every point: Point {
    if are_alike(point, listed) { coverage_of(point, runs) == :unknown }
  }
}
