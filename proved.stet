// The package's rules, as laws about `Change.new` and `compare`. Users can't import this file.
//
// Each part defines its terms, and then states its laws. A law is a `pub proof fn`, which promises
// its `claim` wherever its `require` holds. The rest of its body only guides the prover, and
// `stet doc proved.stet --list-claims` prints the laws without that.

part laws/mapping, laws/findings, laws/verdict, laws/patterns, laws/submodules, laws/lemmas

import ./coverage {
  Category, Change, Entry, FileChange, Hunk, Measure, Move, Point, Report, Run, Side, compare,
}
import ./src/change as changes { change_without }
import ./src/consensus {
  always_ran, coverage_of, is_known, is_listed, is_reported, listed_points, never_ran, runs_without,
  says_nothing, varies,
}
import ./src/diff_rules {
  Place, destination, is_consistent, is_in_move, is_line, is_named, is_replaced, opposite, place_of,
}
import ./src/lacking { ReportPart }
import ./src/missing { is_missing }
import ./src/pairing { carried, carried_back, covered_count }
import ./src/patterns as matching { is_heard_of, is_matched, left_out_paths, only_matching_matters }
