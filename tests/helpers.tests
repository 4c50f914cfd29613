import coverage { Breakdown, Category, Run }

pub const missing_headline = "Some reports are missing, so this change may need tests."

pub const one_sided_headline =
  "Some code was measured on one side only, so this change may need tests."

// Each character of a file's text is the count of a line, or a space if that line isn't code.
pub fn run_of(files: [(Str, Str)]) -> Run {
  var run = Run.new()
  for (path, counts) in files {
    run.add_file(path)
    for at, count in counts.bytes {
      if count != ' ' { run.add_line(path, at + 1, Int(count - '0')) }
    }
  }

  run
}

pub fn runs_of_a(runs: [Str]) -> List<Run> { runs.map(counts => run_of([("a.c", counts)])) }

// A run of a.c, with a count for each branch of its first line.
pub fn branching_run(lines: Str, branches: [Int]) -> Run {
  var run = run_of([("a.c", lines)])
  for branch, count in branches { run.add_branch("a.c", 1, branch, count) }
  run
}

// An LCOV text, from one in which ` | ` stands for a line break.
pub fn lcov(text: Str) -> Text { text.replace(" | ", "\n") }

pub fn categories_of(breakdown: Breakdown) -> List<Category> {
  breakdown.entries.map(entry => entry.category)
}

// Returns the rows under a title, without their indent.
pub fn rows_under(summary: Str, title: Str) -> List<Text> {
  var rows = List<Text>()
  for section in summary.split_text("\n\n") {
    lines = section.lines()
    if lines[0] != title { continue }
    expect lines.size > 1
    for line in lines[1..] {
      rows.push(line.strip_prefix("  ") else panic("a row is indented"))
    }
  }

  rows
}
