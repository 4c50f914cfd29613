// Reads the summary of a drawn project as a reviewer would, and checks it against the report's
// entries, which model.tests checks in turn.

import coverage { Category, Coverage, Entry, MissingReport, Point, Position, Side }
import ./helpers { missing_headline, one_sided_headline, rows_under }
import ./worlds { Plan }

fn number(text: Str) -> Int { text.to_int() else panic("that's not a number") }

fn halves(text: Str, separator: Str) -> (Text, Text) {
  (left, some(right)) = text.cut_text(separator) else panic("the separator is missing")
  (left, right)
}

// A line or a branch, and where it was moved from.
type Finding = (Point, Position?)

// Reads a row such as "a.c:3-5 (moved from b.c:1)" or "a.c:3 branch 1".
fn findings_in(row: Str) -> List<Finding> {
  (named, source) = row.cut_text(" (moved from ")
  (place, branch) = named.cut_text(" branch ")
  (path, range) = halves(place, ":")
  (first, last) = range.cut('-')
  if last is some(end) { expect number(first) < number(end) }
  origin = source.map(text => halves(text.trim_suffix(")"), ":"))
  List.filled_by(
    number(last else first) - number(first) + 1,
    offset => (
      Point { path, line: number(first) + offset, branch: branch.map(number) },
      origin.map(((old_path, line)) => Position { path: old_path, line: number(line) + offset }),
    ),
  )
}

fn finding_of(entry: Entry) -> Finding? {
  now = try entry.after
  if entry.is_moved and entry.before is some(was) {
    return (now.point, Position { path: was.point.path, line: was.point.line })
  }

  (now.point, none)
}

const sections: List<(Text, List<Category>)> = [
  ("Untested additions", [:added_untested]),
  ("Indirect losses", [:lost]),
  ("Newly measured, and untested", [:included_untested]),
  ("Covered before, and no longer measured", [:excluded_covered]),
  ("Set aside as flaky", [:flaky, :flaky_to_covered, :covered_to_flaky]),
]

test "a summary's ranges name each finding once, and nothing else" (plan: Plan) {
  report = plan.world().report()
  summary = report.summary()
  entries = report.lines.entries + report.branches.entries
  for (title, categories) in sections {
    expect rows_under(summary, title).flat_map(row => findings_in(row))
      == entries.filter(entry => categories.has(entry.category)).filter_map(finding_of)
  }
}

// Reads a row such as "a.c: not in runs 1, 2 after the change".
fn missing_report_in(row: Str) -> MissingReport {
  (path, rest) = halves(row, ": ")
  words = rest.words().list()
  MissingReport {
    side: Side.from_name(words[words.size - 3]) else panic("a row names its side"),
    path,
    runs: words.filter_map(word => word.trim_suffix(",").to_int()).map(run => Size(run - 1)),
    lacks: match words {
      ["not", "in", ..] | ["no", "runs", ..] => :whole_file
      ["no", "lines", "in", ..] => :lines
      ["no", "branches", "in", ..] => :branches
      else => panic("a row says what's missing")
    },
  }
}

test "a summary gives the verdict and the missing reports" (plan: Plan) {
  report = plan.world().report()
  summary = report.summary()
  rows = rows_under(summary, "Missing reports")
  if report.is_unmeasured and report.missing_reports.is_empty() {
    expect rows == ["a side of the change has no report on any file"]
  } else {
    expect rows.map(row => missing_report_in(row)) == report.missing_reports
  }

  expect summary.lines()[0] == match report.verdict() {
    :needs_tests => "This change needs tests."
    :inconclusive => if rows.is_empty() { one_sided_headline } else { missing_headline }
    :clean => "No untested additions or indirect losses."
  }
}

// Reads a row such as "after: 1 covered, 6 untested".
fn total_in(row: Str, side: Side, coverage: Coverage) -> Int {
  (name, totals) = halves(row, ": ")
  expect name == side.name
  totals.split_text(", ")
    .filter_map(total => total.strip_suffix(" {coverage.name}").map(number))
    .sum()
}

// Reads a row such as "-2  lost tests (2)", and returns its effect, its title and its count.
fn category_in(row: Str) -> (Int, Text, Int) {
  (effect, rest) = halves(row.trim(), "  ")
  (title, count) = halves(rest.trim_suffix(")"), " (")
  (number(effect), title, number(count))
}

test "a summary's printed rows add up to the movement in its printed totals" (plan: Plan) {
  report = plan.world().report()
  summary = report.summary()
  expect_table(rows_under(summary, "Lines"), report.lines.entries)
  expect_table(rows_under(summary, "Branches"), report.branches.entries)
}

fn expect_table(rows: [Text], entries: [Entry]) {
  expect rows.is_empty() == entries.is_empty()
  last = rows.last() else return
  in_all = number(last.trim().strip_suffix("  in all") else panic("the last row is the sum"))
  printed = rows[2..rows.size - 1].map(row => category_in(row))
  expect printed.sum(row => row.0) == in_all
  expect total_in(rows[1], :after, :covered) - total_in(rows[0], :before, :covered) == in_all

  // Each number is the right one, too.
  expect printed == Category.all.filter_map(category => {
    members = entries.filter(entry => entry.category == category)
    if members.is_empty() { return none }
    effect = members.count(entry => entry.after?.coverage == :covered)
      - members.count(entry => entry.before?.coverage == :covered)
    (effect, "{category.title}", members.size)
  })

  for coverage in [Coverage.covered, :untested, :flaky, :unknown] {
    expect total_in(rows[0], :before, coverage)
      == entries.count(entry => entry.before?.coverage == coverage)
    expect total_in(rows[1], :after, coverage)
      == entries.count(entry => entry.after?.coverage == coverage)
  }
}
