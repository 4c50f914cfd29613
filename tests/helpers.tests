import coverage { Breakdown, Category, Change, Hunk, Report, Run, compare }

pub const missing_headline = "Some reports are missing, so this change may need tests."

pub const one_sided_headline =
  "Some code was measured on one side only, so this change may need tests."

pub fn hunk(old_start: Int, old_count: Int, new_start: Int, new_count: Int) -> Hunk {
  Hunk { old_start, old_count, new_start, new_count }
}

// Each character of a file's text is the count of a line, or a space if that line isn't code.
pub fn run_of(files: [(Str, Str)]) -> Run {
  var run = Run.new()
  for (path, counts) in files {
    run.add_file(path)
    for at, count in counts.bytes {
      if count != ' ' { run.add_line(path, at + 1, Int(count - '0')) }
    }
  }

  run
}

pub fn runs_of_a(runs: [Str]) -> List<Run> { runs.map(counts => run_of([("a.c", counts)])) }

// A run of a.c, with a count for each branch of its first line.
pub fn branching_run(lines: Str, branches: [Int]) -> Run {
  var run = run_of([("a.c", lines)])
  for branch, count in branches { run.add_branch("a.c", 1, branch, count) }
  run
}

// An LCOV text, from one in which ` | ` stands for a line break.
pub fn lcov(text: Str) -> Text { text.replace(" | ", "\n") }

pub fn run_from(lcov_text: [u8], root: Str = "", folder: Str = "") -> Run {
  var run = Run.new()
  run.add_lcov(lcov_text, root, folder)
  run
}

// Compares one run on each side, whose files are given as for `run_of`. Each also has a line of t.c
// that ran, so that neither side is unmeasured.
pub fn report_on(
  change: Change,
  was: [(Str, Str)],
  now: [(Str, Str)],
  patterns: [Str] = [],
) -> Report {
  var before = run_of(was), after = run_of(now)
  before.add_line("t.c", 1, 1)
  after.add_line("t.c", 1, 1)
  compare(change, [before], [after], patterns)
}

pub fn categories_of(breakdown: Breakdown) -> List<Category> {
  breakdown.entries.map(entry => entry.category)
}

// Returns the rows under a title, without their indent.
pub fn rows_under(summary: Str, title: Str) -> List<Text> {
  var rows = List<Text>()
  for section in summary.split_text("\n\n") {
    lines = section.lines()
    if lines[0] != title { continue }
    expect lines.size > 1
    for line in lines[1..] {
      rows.push(line.strip_prefix("  ") else panic("a row is indented"))
    }
  }

  rows
}
