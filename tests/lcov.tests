import coverage { BadReport, Point, ReportProblem, Run }
import ./helpers { branching_run, lcov, run_from, run_of }

test "a report's records are added under their paths within the root" {
  text = lcov(
    "TN: | SF:/ci/app/src/a.c | FN:1,f | DA:1,18446744073709551616,Zm9v | DA:2,0 | "
      + "BRDA:1,7,jump to line 9,4 | BRDA:2,8,0,- | BRDA:1,7,f(x, y),0 | LF:2 | end_of_record | "
      + "SF:./b.c | end_of_record | SF:/ci/app2/c.c | DA:3,1 | end_of_record"
      + each("", "\n")
  )

  var expected = run_of([("src/a.c", "10"), ("b.c", ""), ("/ci/app2/c.c", "  1")])
  expected.add_branch("src/a.c", 1, 0, 4)
  expected.add_branch("src/a.c", 2, 0, 0)
  expected.add_branch("src/a.c", 1, 1, 0)
  run = run_from(text.replace("\n", each("\n", "\r\n")), each("/ci/app", "/ci/app/"))
  expect run == expected
}

test "records for the same file add up, in one text or several" {
  first = lcov("SF:a.c | DA:1,1 | DA:2,0 | BRDA:1,0,0,1 | BRDA:1,0,1,0 | end_of_record")
  second = lcov("SF:a.c | DA:1,0 | DA:2,5 | BRDA:1,0,0,0 | BRDA:1,0,1,5 | end_of_record")
  var run = run_from(first)
  run.add_lcov(second)
  expect run == branching_run("11", [1, 1])
  expect run_from("{first}\n{second}") == run
}

// Returns where and why a report is refused, and checks that the run is left as it was.
fn refusal_of(text: Str) -> (Int, ReportProblem)? {
  var run = run_of([("a.c", "0")])
  run.add_lcov(lcov(text) + each("", "\n", "\r\n"), "/ci") catch bad {
    expect run == run_of([("a.c", "0")])
    return (bad.line, bad.reason)
  }

  none
}

test refusal_of {
  "SF:a.c | DA:1,1 | end_of_record | SF:b.c | DA:1,1" => (5, :unended_record)
  "SF:a.c | DA:1,1 | SF:b.c | end_of_record"          => (3, :unended_record)
  "SF:a.c | DA:1,1 |  | # done"                       => (4, :unended_record)
  "SF:b.c | end_of_record | DA:1,1"                   => (3, :outside_record)
  "SF:b.c | end_of_record | end_of_record"            => (3, :outside_record)
  "BRDA:1,0,0,1 | <html>"                             => (1, :outside_record)
  "SF: | end_of_record"                               => (1, :empty_path)
  "SF:./ | end_of_record"                             => (1, :empty_path)
  "SF:/ci/ | end_of_record"                           => (1, :empty_path)
}

fn problem_with(line: Str) -> ReportProblem? {
  (at, reason) = try refusal_of("SF:a.c | DA:1,1 | {line} | end_of_record")
  expect at == 3
  reason
}

test problem_with {
  "DA:2,-1"                   => :bad_count
  "DA:2,x"                    => :bad_count
  "DA:2,-"                    => :bad_count
  "DA:2,"                     => :bad_count
  "DA:2,+1"                   => :bad_count
  "DA:2,1.5"                  => :bad_count
  "BRDA:2,0,0,-1"             => :bad_count
  "DA:0,1"                    => :bad_line_number
  "DA: 2,1"                   => :bad_line_number
  "BRDA:0,0,0,1"              => :bad_line_number
  "DA:72057594037927936,1"    => none
  "DA:72057594037927937,1"    => :bad_line_number
  "DA:18446744073709551617,1" => :bad_line_number
  "DA:2"                      => :missing_field
  "BRDA:2"                    => :missing_field
  "BRDA:2,1"                  => :missing_field
  "BRDA:2,0,1"                => :missing_field
  "<html>"                    => :unknown_line
  "da:2,1"                    => :unknown_line
  " DA:2,1"                   => :unknown_line
  ":2,1"                      => :unknown_line
  "LF"                        => :unknown_line
  "end_of_record!"            => :unknown_line
}

test "empty text, blank lines, comments and other tags add nothing" {
  line = each("", " \t", "#DA:1,1", "FNDA:x", "DAX:1,1", "VER:")
  expect run_from(line) == Run.new()
  expect run_from(lcov("SF:a.c | {line} | end_of_record | {line}")) == run_of([("a.c", "")])
}

test "a number may have any number of digits" {
  zeros = "0".repeat(100)
  text = lcov("SF:a.c | DA:1,{zeros} | DA:{zeros}2,{zeros}1 | BRDA:1,0,0,1{zeros} | end_of_record")
  expect run_from(text) == branching_run("01", [1])
}

test "only a report's paths have to be UTF-8" {
  latin: List<u8> = [0xE9]
  text = lcov("SF:a.c | FN:1,? | DA:1,1,? | BRDA:1,e0,?,1 | end_of_record")
  expect run_from(text.bytes.replace("?", latin)) == branching_run("1", [1])
  expect run_from(text.bytes.replace("a.c", latin)) fails BadReport {
    line: 1,
    reason: :path_not_utf8,
  }
}

test "a report's refusal says where and why" {
  expect "{BadReport { line: 3, reason: :empty_path }}" == "line 3 of the report: the path is empty"
}
