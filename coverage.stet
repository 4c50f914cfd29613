// Carries line and branch coverage across an edit, to show which new code is untested and which
// untouched code lost its tests.
//
// Describe the edit as a Change, put the counts of each test run in a Run, and call `compare`.
// `read_diff` and `Run.add_lcov` read those from what git and coverage tools print.

pub module

// Counts and hunks come from other tools, so no number in them may cause an overflow.
must only panic explicitly

import ./src/blocks
import ./src/breakdown { break_down }
import ./src/categories
import ./src/change as changes { change_without }
import ./src/consensus { are_empty, runs_without, says_nothing }
import ./src/diff
import ./src/diff_lines
import ./src/hunks
import ./src/lacking
import ./src/lcov
import ./src/missing { is_stale, lists_the_missing, missing_reports }
import ./src/pairing
import ./src/patterns { is_heard_of, is_matched, left_out_paths }
import ./src/report
import ./src/runs
import ./src/points

// The edit.
pub type Change = changes.Change
pub type FileChange = changes.FileChange
pub type Hunk = hunks.Hunk
pub type Move = changes.Move
pub type Position = blocks.Position
pub type Side = changes.Side

// The counts.
pub type Run = runs.Run
pub type Point = points.Point
pub type Measure = points.Measure

// The answer.
pub type Report = report.Report
pub type Verdict = report.Verdict
pub type Breakdown = breakdown.Breakdown
pub type Category = categories.Category
pub type Entry = pairing.Entry
pub type State = pairing.State
pub type Coverage = consensus.Coverage
pub type MissingReport = missing.MissingReport
pub type ReportPart = lacking.ReportPart

// The failures.
pub type BadChange = changes.BadChange
pub type BadCount = runs.BadCount
pub type BadDiff = diff_lines.BadDiff
pub type DiffProblem = diff_lines.DiffProblem
pub type BadReport = lcov.BadReport
pub type ReportProblem = lcov.ReportProblem
pub type StaleReport = missing.StaleReport

// Reads what `git diff` prints, with any amount of context. Returns its files in the diff's order,
// for `Change.new`.
pub fn read_diff(text: [u8]) -> List<FileChange> fails BadDiff {
  claim never panics
  claim terminates

  diff.files_in(text)
}

// Compares runs of the test suite from before a change with runs from after it. The runs on a side
// should be repeats of the same tests on the same code, since what varies among them is set aside.
//
// A path that matches a pattern in `leave_out` is treated as though the change hadn't named it and
// no run had reported on it. A pattern is an ending such as `*.md`, a folder such as `test/`, or
// else a whole path. Leaving out the submodule lib takes both `lib` and `lib/`.
pub fn compare(change: Change, before: [Run], after: [Run], leave_out: [Str] = []) -> Report
    fails StaleReport {
  claim if succeeds and leave_out.is_empty() { is_true_report(result, change, before, after) }

  claim if succeeds {
    every path: Text {
      result.left_out.has(path)
        == (is_heard_of(path, change, before, after) and is_matched(path, leave_out))
    }
  }

  claim if succeeds {
    every at in 1..result.left_out.size { result.left_out[at - 1] < result.left_out[at] }
  }

  // Nothing is refused but a report on a file that isn't there, and isn't left out.
  claim fails == any path: Text {
    not is_matched(path, leave_out)
      and (is_stale(change, :before, path, before) or is_stale(change, :after, path, after))
  }

  claim if fails stale {
    not is_matched(stale.path, leave_out)
      and is_stale(
        change,
        stale.side,
        stale.path,
        if stale.side is :before { before } else { after },
      )
  }

  // Paths are only gathered if there's a pattern, and the runs only copied if one matches.
  if leave_out.is_empty() { return compare_all(change, before, after) }
  left_out = left_out_paths(change, before, after, leave_out)
  if left_out.is_empty() { return compare_all(change, before, after) }

  paths = Set.of(left_out)
  rest = compare_all(
    change_without(change, paths),
    runs_without(before, paths),
    runs_without(after, paths),
  )
  Report { ..rest, left_out }
}

fn compare_all(change: Change, before: [Run], after: [Run]) -> Report fails StaleReport {
  claim if succeeds {
    is_true_report(result, change, before, after) and result.left_out.is_empty()
  }

  claim if succeeds {
    every measure: Measure {
      every entry in result.breakdown(measure).entries { entry.is_from(before, after) }
    }
  }

  claim fails == any path: Text {
    is_stale(change, :before, path, before) or is_stale(change, :after, path, after)
  }

  claim if fails stale {
    is_stale(change, stale.side, stale.path, if stale.side is :before { before } else { after })
  }

  missing_before = missing_reports(change, :before, before, after)
  missing_after = missing_reports(change, :after, after, before)
  Report {
    lines: break_down(change, before, after, :lines),
    branches: break_down(change, before, after, :branches),
    missing_reports: missing_before + missing_after,
    is_unmeasured: are_empty(before) or are_empty(after),
  }
}

// The report's entries, totals and gaps are those of the change and the runs.
spec fn is_true_report(answer: Report, change: Change, before: [Run], after: [Run]) -> Bool {
  (every measure: Measure {
    answer.breakdown(measure).explains(change, before, after, measure)
  })
    and lists_the_missing(answer.missing_reports, change, :before, before, after)
    and lists_the_missing(answer.missing_reports, change, :after, after, before)
    and answer.is_unmeasured == (says_nothing(before) or says_nothing(after))
}
