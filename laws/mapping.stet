// Which input is accepted, and where a change puts each line.

part of proved

spec fn are_of_side(runs: [Run], files: [FileChange], side: Side) -> Bool {
  every run in runs {
    every path: Text {
      if run.has_report(path) and is_named(files, opposite(side), path) {
        is_named(files, side, path)
      }
    }
  }
}

spec fn is_at(point: Point?, place: Place?, branch: Int?) -> Bool {
  there = place else return point is none
  point is some(at) and at.path == there.path and at.line == there.line and at.branch == branch
}

// A change is refused only if it contradicts itself, and runs only if one reports on a file that
// the change has only on the other side. So the other laws can't be kept by refusing everything.
pub proof fn valid_input_is_accepted(
  files: [FileChange],
  moves: [Move],
  before: [Run],
  after: [Run],
) {
  claim (Change.new(files, moves) succeeds) == is_consistent(files, moves)
  claim if Change.new(files, moves) returns change {
    (compare(change, before, after) succeeds)
      == (are_of_side(before, files, :before) and are_of_side(after, files, :after))
  }
}

// A Change has just the files that the caller named, each on its own side.
pub proof fn paths_are_the_files(files: [FileChange], moves: [Move], side: Side, path: Text) {
  claim if Change.new(files, moves) returns change {
    change.paths(side).has(path) == is_named(files, side, path)
  }
}

// In both directions, a line goes where the caller's hunks, renames and moves put it.
pub proof fn positions_follow_the_diff(files: [FileChange], moves: [Move], path: Text, line: Int) {
  require is_line(line)

  claim if Change.new(files, moves) returns change {
    place_of(change.new_position(path, line)) == destination(files, moves, :before, path, line)
      and place_of(change.old_position(path, line)) == destination(files, moves, :after, path, line)
  }
}

// Whatever its category, an entry pairs a line or a branch with itself, wherever the diff has put
// it. It's marked as moved exactly when a move takes it.
pub proof fn code_is_compared_with_itself(
  files: [FileChange],
  moves: [Move],
  before: [Run],
  after: [Run],
  side: Side,
  measure: Measure,
) {
  claim if Change.new(files, moves) returns change
      and compare(change, before, after) returns report {
    every entry in report.breakdown(measure).entries {
      if entry.state(side)?.point is some(here) and is_line(here.line) {
        is_at(
          entry.state(opposite(side))?.point,
          destination(files, moves, side, here.path, here.line),
          here.branch,
        ) and entry.is_moved == any move in moves { is_in_move(move, side, here.path, here.line) }
      }
    }
  }

  // An entry follows the Change, which in turn follows the diff.
  if Change.new(files, moves) returns change and compare(change, before, after) returns report {
    prove every entry in report.breakdown(measure).entries {
      if entry.state(side)?.point is some(here) and is_line(here.line) {
        is_at(
          entry.state(opposite(side))?.point,
          destination(files, moves, side, here.path, here.line),
          here.branch,
        )
      }
    } by {
      if entry.state(side)?.point is some(here) and is_line(here.line) {
        prove carried(here, side, change) == entry.state(opposite(side))?.point
        positions_follow_the_diff(files, moves, here.path, here.line)
      }
    }
  }
}
