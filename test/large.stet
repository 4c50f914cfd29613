// Compares three runs on each side of a change to a project with a million lines of code and half a
// million branches. The change has 20,000 hunks and 10,000 moves. Then it compares them again, with
// 1,000 patterns that leave out one end of every move, and once more as an updated submodule.

import coverage { Change, FileChange, Hunk, Move, Position, Report, Run, Side }

const file_count = 2_000
const lines_per_file = 500

fn path_of(file: Int) -> Text { "src/components/module_{file}/implementation.c" }

// In each hundred lines, line 10 is rewritten in place, and line 50 moves to the next file.
fn large_change() -> Change {
  var files = List<FileChange>(), moves = List<Move>()
  for file in 0..file_count {
    var hunks = List<Hunk>()
    for base in 0..lines_per_file by 100 {
      for line in [base + 10, base + 50] {
        hunks.push(Hunk { old_start: line, old_count: 1, new_start: line, new_count: 1 })
      }

      from = Position { path: path_of(file), line: base + 50 }
      moves.push(Move {
        from,
        to: Position { ..from, path: path_of((file + 1) % file_count) },
        count: 1,
      })
    }

    files.push(:edited(path_of(file), hunks))
  }

  Change.new(files, moves)
}

// After the change, lines 10 and 20 of each hundred never run, and line 30 only does in one run.
fn large_run(side: Side, number: Int) -> Run {
  var run = Run.new()
  for file in 0..file_count {
    path = path_of(file)
    for line in 1..=lines_per_file {
      is_skipped = side is :after and (line % 100 is 10 | 20 or (line % 100 == 30 and number > 0))
      count = if is_skipped { 0 } else { line }
      run.add_line(path, line, count)
      if line % 4 == 0 {
        for branch in 0..2 { run.add_branch(path, line, branch, count) }
      }
    }
  }

  run
}

// What's checked of a report. The additions and the losses include branches.
data Numbers {
  line_entries: Int,
  net_change: Int,
  turned_flaky: Int,
  moved: Int,
  untested_additions: Int,
  losses: Int,
  paths_in_summary: Int,
  left_out: Int,
}

fn has_numbers(report: Report, expected: Numbers) -> Bool {
  found = Numbers {
    line_entries: report.lines.entries.size,
    net_change: report.lines.net_change(),
    turned_flaky: report.lines.count(:covered_to_flaky),
    moved: report.lines.entries.count(entry => entry.is_moved),
    untested_additions: report.untested_additions().size,
    losses: report.indirect_losses().size,
    paths_in_summary: report.summary().count("implementation.c"),
    left_out: report.left_out.size,
  }

  if found == expected { return true }
  Log.line("found {found}")
  false
}

fn main() -> u8 {
  change = large_change()
  before = List.filled_by(3, number => large_run(:before, number))
  after = List.filled_by(3, number => large_run(:after, number))
  whole = Numbers {
    line_entries: 1_010_000,
    net_change: -30_000,
    turned_flaky: 10_000,
    moved: 10_000,
    untested_additions: 10_000,
    losses: 30_000,
    paths_in_summary: 50_000,
    left_out: 0,
  }

  if not has_numbers(coverage.compare(change, before, after), whole) { return 1 }

  patterns = List.filled_by(file_count / 2, number => "src/components/module_{2 * number}/")
  half = Numbers {
    line_entries: 510_000,
    net_change: -15_000,
    turned_flaky: 5_000,
    moved: 0,
    untested_additions: 5_000,
    losses: 15_000,
    paths_in_summary: 25_000,
    left_out: 1_000,
  }

  if not has_numbers(coverage.compare(change, before, after, patterns), half) { return 1 }

  update = Change.new([:edited("src/components", [])])
  replaced = Numbers {
    line_entries: 2_000_000,
    net_change: -30_000,
    turned_flaky: 0,
    moved: 0,
    untested_additions: 40_000,
    losses: 0,
    paths_in_summary: 50_000,
    left_out: 0,
  }

  if has_numbers(coverage.compare(update, before, after), replaced) { 0 } else { 1 }
}
