// What leaving files out by pattern does, and what it can't hide.

part of proved

// With patterns, the report is that of the change and the runs without the left-out paths. So all
// the laws that take no patterns hold of what remains.
pub proof fn the_rest_is_compared_as_usual(
  change: Change,
  before: [Run],
  after: [Run],
  patterns: [Str],
) {
  spec paths = Set.of(left_out_paths(change, before, after, patterns))

  require not left_out_paths(change, before, after, patterns).is_empty()

  claim if compare(change, before, after, patterns) returns report {
    compare(
      change_without(change, paths),
      runs_without(before, paths),
      runs_without(after, paths),
    ) returns rest and identical(report, Report { ..rest, left_out: report.left_out })
  }
}

pub proof fn unmatched_patterns_change_nothing(
  change: Change,
  before: [Run],
  after: [Run],
  patterns: [Str],
) {
  require every path: Text {
    not (is_heard_of(path, change, before, after) and is_matched(path, patterns))
  }

  claim (compare(change, before, after, patterns) succeeds)
    == (compare(change, before, after) succeeds)
  claim if compare(change, before, after, patterns) returns report
      and compare(change, before, after) returns plain {
    identical(report, plain) and report.left_out.is_empty()
  }
}

pub proof fn order_and_repeats_change_nothing(
  change: Change,
  before: [Run],
  after: [Run],
  patterns: [Str],
  others: [Str],
) {
  require every pattern in patterns { others.has(pattern) }
  require every pattern in others { patterns.has(pattern) }

  claim (compare(change, before, after, patterns) succeeds)
    == (compare(change, before, after, others) succeeds)
  claim if compare(change, before, after, patterns) returns report
      and compare(change, before, after, others) returns other {
    identical(report, other)
  }

  only_matching_matters(change, before, after, patterns, others)
}

// Findings and totals are made of entries, so a left-out file is in none of those either.
pub proof fn a_left_out_file_gives_nothing(
  change: Change,
  before: [Run],
  after: [Run],
  patterns: [Str],
  side: Side,
  measure: Measure,
) {
  claim if compare(change, before, after, patterns) returns report {
    every entry in report.breakdown(measure).entries {
      if entry.state(side) is some(state) { not is_matched(state.point.path, patterns) }
    }
  }

  claim if compare(change, before, after, patterns) returns report {
    every missing in report.missing_reports { not is_matched(missing.path, patterns) }
  }

  remainder_gives_the_report(change, before, after, patterns)
  if remainder_of(change, before, after, patterns) returns rest {
    no_matched_path_remains(change, before, after, patterns)
    no_path_is_made_up(rest.change, rest.before, rest.after, side, measure)
  }
}

// No pattern hides new untested code in a file that it doesn't match, even if that code was brought
// in from one that it does.
pub proof fn patterns_hide_no_other_addition(
  change: Change,
  before: [Run],
  after: [Run],
  patterns: [Str],
  point: Point,
) {
  require not is_matched(point.path, patterns), never_ran(point, after)
  require if change.old_position(point.path, point.line) is some(was) {
    is_matched(was.path, patterns)
  }

  claim if compare(change, before, after, patterns) returns report {
    any entry in report.untested_additions() { entry.point() == point }
  }

  remainder_gives_the_report(change, before, after, patterns)
  if remainder_of(change, before, after, patterns) returns rest {
    other_code_remains(change, before, after, patterns, :after, point)
    untested_additions_are_exact(rest.change, rest.before, rest.after, point)
  }
}

// Nor does one hide a loss in code that's outside the left-out files on both sides.
pub proof fn patterns_hide_no_other_loss(
  change: Change,
  before: [Run],
  after: [Run],
  patterns: [Str],
  was: Point,
  now: Point,
) {
  require not is_matched(was.path, patterns), not is_matched(now.path, patterns)
  require is_loss(change, before, after, was, now)

  claim if compare(change, before, after, patterns) returns report {
    any entry in report.indirect_losses() { entry.after?.point == now }
  }

  remainder_gives_the_report(change, before, after, patterns)
  if remainder_of(change, before, after, patterns) returns rest {
    other_code_remains(change, before, after, patterns, :before, was)
    other_code_remains(change, before, after, patterns, :after, now)
    every_loss_is_reported(rest.change, rest.before, rest.after, was, now)
  }
}
