// Checks which files the runs reported on, against those that they should have.

import ./change { Change, Side }
import ./consensus { reported_paths }
import ./lacking { ReportPart, is_lacking, lacks, runs_lacking }
import ./paths { printable }
import ./runs { Run }

// Part or all of a file's coverage is unknown on one side. `runs` has the indexes of the runs that
// lack that part, and is empty if that side has no runs at all.
pub data MissingReport { side: Side, path: Text, runs: List<Size>, lacks: ReportPart = :whole_file }

// A run reports on a file that the change says isn't there, such as a deleted one. Either it ran on
// other code, or the sides are swapped, and its lines would pass for additions or removals.
pub data StaleReport { side: Side, path: Text }

pub StaleReport is Shown {
  fn text(self) -> Text {
    "a run {@side.name} the change reports on {printable(@path)}, which wasn't there at the time"
  }
}

// Returns what the runs on this side left out, in order of path and then of part. A run should
// report on each file that the change names, and on each that any other run reports on.
pub fn missing_reports(
  change: Change,
  side: Side,
  runs: [Run],
  other_runs: [Run],
) -> List<MissingReport> fails StaleReport {
  claim fails == any path: Text { is_stale(change, side, path, runs) }
  claim if fails stale {
    stale.side == side and is_stale(change, side, stale.path, runs)
  }

  claim if succeeds {
    (every missing in result { missing.side == side })
      and lists_the_missing(result, change, side, runs, other_runs)
  }

  paths = expected_paths(change, side, runs, other_runs).keys().sorted()
  prove every path: Text {
    paths.has(path) == is_expected(change, side, path, runs, other_runs)
  }

  paths.flat_map(path => missing_parts(side, path, runs))
}

fn expected_paths(change: Change, side: Side, runs: [Run], other_runs: [Run]) -> Set<Text>
    fails StaleReport {
  claim fails == any path: Text { is_stale(change, side, path, runs) }
  claim if fails stale {
    stale.side == side and is_stale(change, side, stale.path, runs)
  }

  claim if succeeds {
    every path: Text {
      result.has(path) == is_expected(change, side, path, runs, other_runs)
    }
  }

  var expected = reported_paths(runs)
  for path in expected {
    if not change.can_have(side, path) { fail StaleReport { side, path } }
  }

  prove every path: Text {
    change.can_have(side, path) == not is_absent(change, side, path)
  }

  prove every path: Text {
    expected.has(path) == (is_mentioned(path, runs) and not is_absent(change, side, path))
  }

  expected.extend(reported_paths(other_runs).keys().filter(path => change.can_have(side, path)))
  expected.extend(change.paths(side))
  expected
}

fn missing_parts(side: Side, path: Str, runs: [Run]) -> List<MissingReport> {
  claim every missing in result {
    missing.side == side
      and missing.path == path
      and is_lacking(path, missing.lacks, runs)
      and missing.names_its_runs(runs)
  }

  claim every part: ReportPart {
    if is_lacking(path, part, runs) {
      any missing in result { missing.lacks == part }
    }
  }

  if runs.is_empty() {
    return [MissingReport { side, path, runs: [], lacks: :whole_file }]
  }

  ReportPart.all
    .map(part => MissingReport { side, path, runs: runs_lacking(path, part, runs), lacks: part })
    .filter(missing => not missing.runs.is_empty())
}

// The claims are written in terms of these definitions.

spec fn is_mentioned(path: Str, runs: [Run]) -> Bool {
  any run in runs { run.has_report(path) }
}

// A file isn't there on one side if the change only names it on the other.
spec fn is_absent(change: Change, side: Side, path: Str) -> Bool {
  change.paths(side.other()).has(path) and not change.paths(side).has(path)
}

pub spec fn is_stale(change: Change, side: Side, path: Str, runs: [Run]) -> Bool {
  is_absent(change, side, path) and is_mentioned(path, runs)
}

// The file is known to be there, since the change names it or a run on either side reports on it.
spec fn is_expected(change: Change, side: Side, path: Str, runs: [Run], other_runs: [Run]) -> Bool {
  (change.paths(side).has(path) or is_mentioned(path, runs) or is_mentioned(path, other_runs))
    and not is_absent(change, side, path)
}

pub spec fn is_missing(
  change: Change,
  side: Side,
  path: Str,
  part: ReportPart,
  runs: [Run],
  other_runs: [Run],
) -> Bool {
  is_expected(change, side, path, runs, other_runs) and is_lacking(path, part, runs)
}

spec fn MissingReport.names_its_runs(self, runs: [Run]) -> Bool {
  every at: Size {
    @runs.has(at) == (at < runs.size and lacks(runs[at], @path, @lacks, runs))
  }
}

// The list has all of one side's missing reports, and no others for that side.
pub spec fn lists_the_missing(
  list: [MissingReport],
  change: Change,
  side: Side,
  runs: [Run],
  other_runs: [Run],
) -> Bool {
  (every missing in list {
    if missing.side == side {
      is_missing(change, side, missing.path, missing.lacks, runs, other_runs)
        and missing.names_its_runs(runs)
    }
  })
    and every path: Text {
      every part: ReportPart {
        if is_missing(change, side, path, part, runs, other_runs) {
          any missing in list {
            missing.side == side and missing.path == path and missing.lacks == part
          }
        }
      }
    }
}
