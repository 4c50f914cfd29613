// Reviews one change to a small shop. It moves a function from cart.c to a new file, tax.c, and
// adds an early return to cart.c, after which the tests no longer reach the discount in price.c.

import coverage { Change, Hunk, Move, Position, Run }

// A real program would read these from its coverage tool's report, one for each run.
fn add_lines(edit run: Run, path: Str, counts: [(Int, Int)]) {
  for (line, count) in counts { run.add_line(path, line, count) }
}

// Line 5 of net.c only runs when a request happens to be retried.
fn run_before(retries: Int) -> Run {
  var run = Run.new()
  add_lines(edit run, "cart.c", [(2, 4), (3, 4), (7, 4), (8, 0)])
  add_lines(edit run, "price.c", [(10, 4), (11, 1), (12, 1)])
  run.add_branch("price.c", 10, 0, 1)
  run.add_branch("price.c", 10, 1, 3)
  add_lines(edit run, "net.c", [(4, 2), (5, retries)])
  run
}

fn run_after(retries: Int) -> Run {
  var run = Run.new()
  add_lines(edit run, "cart.c", [(2, 4), (3, 4), (4, 0), (5, 3)])
  add_lines(edit run, "tax.c", [(4, 3), (5, 0)])
  add_lines(edit run, "price.c", [(10, 3), (11, 0), (12, 0)])
  run.add_branch("price.c", 10, 0, 0)
  run.add_branch("price.c", 10, 1, 3)
  add_lines(edit run, "net.c", [(4, 2), (5, retries)])
  run
}

fn main() {
  // `git diff -U0` shows these as @@ -2,0 +3,2 @@ and @@ -6,4 +7,0 @@.
  hunks = [
    Hunk { old_start: 2, old_count: 0, new_start: 3, new_count: 2 },
    Hunk { old_start: 6, old_count: 4, new_start: 7, new_count: 0 },
  ]

  // Without this, the function's untested line would count as an untested addition.
  move = Move {
    from: Position { path: "cart.c", line: 6 },
    to: Position { path: "tax.c", line: 3 },
    count: 4,
  }

  change = Change.new([:edited("cart.c", hunks), :added("tax.c")], [move])
  report = coverage.compare(change, [run_before(1), run_before(1)], [run_after(0), run_after(1)])
  Console.print(report.summary())
}
