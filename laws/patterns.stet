// What leaving files out by pattern does, and what it can't hide.

part of proved

// With patterns, the report is that of the change and the runs without the left-out paths. So all
// the laws that take no patterns hold of what remains.
pub proof fn the_rest_is_compared_as_usual(
  change: Change,
  before: [Run],
  after: [Run],
  patterns: [Str],
) {
  spec paths = Set.of(left_out_paths(change, before, after, patterns))

  require not left_out_paths(change, before, after, patterns).is_empty()

  claim if compare(change, before, after, patterns) returns report {
    compare(
      change_without(change, paths),
      runs_without(before, paths),
      runs_without(after, paths),
    ) returns rest and identical(report, Report { ..rest, left_out: report.left_out })
  }
}

pub proof fn unmatched_patterns_change_nothing(
  change: Change,
  before: [Run],
  after: [Run],
  patterns: [Str],
) {
  require every path: Text {
    not (is_heard_of(path, change, before, after) and is_matched(path, patterns))
  }

  claim (compare(change, before, after, patterns) succeeds)
    == (compare(change, before, after) succeeds)
  claim if compare(change, before, after, patterns) returns report
      and compare(change, before, after) returns plain {
    identical(report, plain) and report.left_out.is_empty()
  }
}

pub proof fn order_and_repeats_change_nothing(
  change: Change,
  before: [Run],
  after: [Run],
  patterns: [Str],
  others: [Str],
) {
  require every pattern in patterns { others.has(pattern) }
  require every pattern in others { patterns.has(pattern) }

  claim (compare(change, before, after, patterns) succeeds)
    == (compare(change, before, after, others) succeeds)
  claim if compare(change, before, after, patterns) returns report
      and compare(change, before, after, others) returns other {
    identical(report, other)
  }

  only_matching_matters(change, before, after, patterns, others)
}

// Findings and totals are made of entries, so a left-out file is in none of those either.
pub proof fn a_left_out_file_gives_nothing(
  change: Change,
  before: [Run],
  after: [Run],
  patterns: [Str],
  side: Side,
  measure: Measure,
) {
  claim if compare(change, before, after, patterns) returns report {
    every entry in report.breakdown(measure).entries {
      if entry.state(side) is some(state) { not is_matched(state.point.path, patterns) }
    }
  }

  claim if compare(change, before, after, patterns) returns report {
    every missing in report.missing_reports { not is_matched(missing.path, patterns) }
  }

  left_out = left_out_paths(change, before, after, patterns)
  if left_out.is_empty() {
    unmatched_patterns_change_nothing(change, before, after, patterns)
    no_path_is_made_up(change, before, after, side, measure)
    return
  }

  paths = Set.of(left_out)
  rest = change_without(change, paths)
  earlier = runs_without(before, paths)
  later = runs_without(after, paths)
  prove every path: Text {
    if is_heard_of(path, rest, earlier, later) { not is_matched(path, patterns) }
  }

  the_rest_is_compared_as_usual(change, before, after, patterns)
  no_path_is_made_up(rest, earlier, later, side, measure)
}

// No pattern hides new untested code in a file that it doesn't match, even if that code was brought
// in from one that it does.
pub proof fn patterns_hide_no_other_addition(
  change: Change,
  before: [Run],
  after: [Run],
  patterns: [Str],
  point: Point,
) {
  require not is_matched(point.path, patterns), never_ran(point, after)
  require if change.old_position(point.path, point.line) is some(was) {
    is_matched(was.path, patterns)
  }

  claim if compare(change, before, after, patterns) returns report {
    any entry in report.untested_additions() { entry.point() == point }
  }

  if compare(change, before, after, patterns) returns report {
    left_out = left_out_paths(change, before, after, patterns)
    paths = Set.of(left_out)
    origin_is_left_out(change, before, after, patterns, point)
    if left_out.is_empty() {
      unmatched_patterns_change_nothing(change, before, after, patterns)
      addition_is_in_report(change, before, after, report, point)
    } else {
      the_rest_is_compared_as_usual(change, before, after, patterns)
      prove not paths.has(point.path)
      other_coverage_is_kept(after, paths, point)
      rest = change_without(change, paths)
      earlier = runs_without(before, paths)
      later = runs_without(after, paths)
      prove is_untested_addition(rest, later, point)
      prove compare(rest, earlier, later) succeeds
      if compare(rest, earlier, later) returns usual {
        prove identical(usual.lines, report.lines) and identical(usual.branches, report.branches)
        addition_is_in_report(rest, earlier, later, report, point)
        prove any entry in report.untested_additions() { entry.point() == point }
      }
    }
  }
}

// Nor does one hide a loss in code that's outside the left-out files on both sides.
pub proof fn patterns_hide_no_other_loss(
  change: Change,
  before: [Run],
  after: [Run],
  patterns: [Str],
  was: Point,
  now: Point,
) {
  require not is_matched(was.path, patterns), not is_matched(now.path, patterns)
  require is_loss(change, before, after, was, now)

  claim if compare(change, before, after, patterns) returns report {
    any entry in report.indirect_losses() { entry.after?.point == now }
  }

  left_out = left_out_paths(change, before, after, patterns)
  if left_out.is_empty() {
    // The report is the one with no patterns.
    unmatched_patterns_change_nothing(change, before, after, patterns)

    // That one has every loss.
    every_loss_is_reported(change, before, after, was, now)
    return
  }

  paths = Set.of(left_out)
  the_rest_is_compared_as_usual(change, before, after, patterns)
  other_coverage_is_kept(before, paths, was)
  other_coverage_is_kept(after, paths, now)
  every_loss_is_reported(
    change_without(change, paths),
    runs_without(before, paths),
    runs_without(after, paths),
    was,
    now,
  )
}
