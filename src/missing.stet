// Checks which files the runs reported on, against those that they should have.

import ./change { Change, Side }
import ./runs { Run, is_reported, reported_paths }

// A file whose coverage is unknown on one side. `runs` has the indexes of the runs that have no
// report on it, and is empty if that side has no runs at all.
pub data MissingReport { side: Side, path: Text, runs: List<Size> }

// A run reports on a file that the change says isn't there, such as a deleted one. Either it ran on
// other code, or the sides are swapped, and its lines would pass for additions or removals.
pub data StaleReport { side: Side, path: Text }

pub StaleReport is Shown {
  fn text(self) -> Text {
    "a run {@side.name} the change reports on {@path}, which wasn't there at the time"
  }
}

// Returns the files that a run on this side left out, in order of their paths. A run should report
// on each file that the change names, and on each that any other run reports on.
pub fn missing_reports(
  change: Change,
  side: Side,
  runs: [Run],
  other_runs: [Run],
) -> List<MissingReport> fails StaleReport {
  claim fails == any path in reported_paths(runs) { not change.can_have(side, path) }
  claim if succeeds {
    every missing in result { missing.side == side and not is_reported(missing.path, runs) }
  }

  claim if succeeds {
    every path in change.paths(side) {
      is_reported(path, runs) or any missing in result { missing.path == path }
    }
  }

  var expected = reported_paths(runs)
  for path in expected {
    if not change.can_have(side, path) { fail StaleReport { side, path } }
  }

  expected.add_all(reported_paths(other_runs).filter(path => change.can_have(side, path)))
  expected.extend(change.paths(side))
  expected.keys().sorted().filter_map(path => missing_report(side, path, runs))
}

fn missing_report(side: Side, path: Str, runs: [Run]) -> MissingReport? {
  claim (result is none) == is_reported(path, runs)
  claim if result is some(missing) { missing.side == side and missing.path == path }

  if not runs.is_empty() and runs.all(run => run.has_report(path)) { return none }
  indexes = List.filled_by(runs.size, at => Size(at))
  MissingReport { side, path, runs: indexes.filter(at => not runs[at].has_report(path)) }
}
