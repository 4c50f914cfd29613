// The two wrong answers that README.md warns Node's users of. These are the counts that Node 22
// gave for `return a ? 1 : 2`, on line 2 of a function `f`.

import coverage { Change, Run, compare }
import ./helpers { lcov, rows_under }

// It's the same for `f(1)` as for `f(0)`, since only the arm that didn't run is listed.
const one_call = "SF:a.js | BRDA:2,2,0,0 | DA:2,1 | end_of_record"
const both_calls = "SF:a.js | BRDA:2,2,0,1 | BRDA:2,3,0,1 | DA:2,2 | end_of_record"

fn run_from(shards: [Str]) -> Run {
  var run = Run.new()
  for shard in shards { run.add_lcov(lcov(shard)) }
  run
}

test "Node's reports don't show that a test went from one arm to the other" {
  expect compare(Change.new([]), [run_from([one_call])], [run_from([one_call])]).verdict() == :clean
}

test "Node's shards don't add up to both arms" {
  report = compare(Change.new([]), [run_from([both_calls])], [run_from([one_call, one_call])])
  expect rows_under(report.summary(), "Indirect losses") == ["a.js:2 branch 0"]
}
