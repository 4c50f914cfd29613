// What becomes of the files in an updated submodule, which a diff doesn't name.

part of proved

// Whatever the patterns, nothing in an updated submodule is compared with the code that has its
// number on the other side. So it can't be a loss, or pass as "still untested".
pub proof fn replaced_code_is_never_untouched(
  files: [FileChange],
  moves: [Move],
  before: [Run],
  after: [Run],
  patterns: [Str],
  side: Side,
  measure: Measure,
) {
  claim if Change.new(files, moves) returns change
      and compare(change, before, after, patterns) returns report {
    every entry in report.breakdown(measure).entries {
      if entry.state(side) is some(here) and is_replaced(files, here.point.path) {
        entry.state(opposite(side)) is none
      }
    }
  }

  if Change.new(files, moves) returns change {
    prove every path: Text {
      if is_replaced(files, path) { leads_nowhere(change, path) }
    }

    left_out = left_out_paths(change, before, after, patterns)
    if left_out.is_empty() {
      dead_ends_have_one_side(change, before, after, side, measure)
      return
    }

    // Leaving paths out gives no line a position, so the same holds of what remains.
    paths = Set.of(left_out)
    rest = change_without(change, paths)
    prove every path: Text {
      if is_replaced(files, path) and not is_matched(path, patterns) { leads_nowhere(rest, path) }
    }

    a_left_out_file_gives_nothing(change, before, after, patterns, side, measure)
    the_rest_is_compared_as_usual(change, before, after, patterns)
    earlier = runs_without(before, paths)
    later = runs_without(after, paths)
    dead_ends_have_one_side(rest, earlier, later, side, measure)
    if compare(change, before, after, patterns) returns report {
      prove compare(rest, earlier, later) succeeds
      if compare(rest, earlier, later) returns usual {
        prove identical(usual.lines, report.lines) and identical(usual.branches, report.branches)
      }
    }
  }
}

// Untested code there can only be hidden by a pattern that matches its own file.
pub proof fn untested_replaced_code_is_reported(
  files: [FileChange],
  moves: [Move],
  before: [Run],
  after: [Run],
  patterns: [Str],
  point: Point,
) {
  require is_replaced(files, point.path), never_ran(point, after)
  require not is_matched(point.path, patterns)

  claim if Change.new(files, moves) returns change
      and compare(change, before, after, patterns) returns report {
    any entry in report.untested_additions() { entry.point() == point }
  }

  positions_follow_the_diff(files, moves, point.path, point.line)
  if Change.new(files, moves) returns change {
    prove change.old_position(point.path, point.line) is none
    patterns_hide_no_other_addition(change, before, after, patterns, point)
  }
}
