// The two wrong answers that README.md warns Node's users of. These are the counts that Node 22
// gave for `return a ? 1 : 2`, on line 2 of a function `f`.

import coverage { Change, compare }
import ./helpers { lcov, rows_under, run_from }

// It's the same for `f(1)` as for `f(0)`, since only the arm that didn't run is listed.
const one_call = "SF:a.js | BRDA:2,2,0,0 | DA:2,1 | end_of_record"
const both_calls = "SF:a.js | BRDA:2,2,0,1 | BRDA:2,3,0,1 | DA:2,2 | end_of_record"

test "Node's reports don't show that a test went from one arm to the other" {
  runs = [run_from(lcov(one_call))]
  expect compare(Change.new([]), runs, runs).verdict() == :clean
}

test "Node's shards don't add up to both arms" {
  var sharded = run_from(lcov(one_call))
  sharded.add_lcov(lcov(one_call))
  report = compare(Change.new([]), [run_from(lcov(both_calls))], [sharded])
  expect rows_under(report.summary(), "Indirect losses") == ["a.js:2 branch 0"]
}
