// What becomes of the files in an updated submodule, which a diff doesn't name. They're called
// replaced, as `is_replaced` defines in src/diff_rules.stet.

part of proved

// Whatever the patterns, nothing in an updated submodule is compared with the code that has its
// number on the other side. So it can't be a loss, or pass as "still untested".
pub proof fn replaced_code_is_never_untouched(
  files: [FileChange],
  moves: [Move],
  before: [Run],
  after: [Run],
  patterns: [Str],
  side: Side,
  measure: Measure,
) {
  claim if Change.new(files, moves) returns change
      and compare(change, before, after, patterns) returns report {
    every entry in report.breakdown(measure).entries {
      if entry.state(side) is some(here) and is_replaced(files, here.point.path) {
        entry.state(opposite(side)) is none
      }
    }
  }

  if Change.new(files, moves) returns change {
    prove every path: Text {
      if is_replaced(files, path) { leads_nowhere(change, path) }
    }

    remainder_gives_the_report(change, before, after, patterns)
    if remainder_of(change, before, after, patterns) returns rest {
      // Leaving paths out gives no line a position, so the same holds of what remains.
      prove every path: Text {
        if is_replaced(files, path) and not is_matched(path, patterns) {
          leads_nowhere(rest.change, path)
        }
      }

      a_left_out_file_gives_nothing(change, before, after, patterns, side, measure)
      dead_ends_have_one_side(rest.change, rest.before, rest.after, side, measure)
    }
  }
}

// Untested code there can only be hidden by a pattern that matches its own file.
pub proof fn untested_replaced_code_is_reported(
  files: [FileChange],
  moves: [Move],
  before: [Run],
  after: [Run],
  patterns: [Str],
  point: Point,
) {
  require is_replaced(files, point.path), never_ran(point, after)
  require not is_matched(point.path, patterns)

  claim if Change.new(files, moves) returns change
      and compare(change, before, after, patterns) returns report {
    any entry in report.untested_additions() { entry.point() == point }
  }

  positions_follow_the_diff(files, moves, point.path, point.line)
  if Change.new(files, moves) returns change {
    prove change.old_position(point.path, point.line) is none
    patterns_hide_no_other_addition(change, before, after, patterns, point)
  }
}
