// What a caller's hunks mean, in the terms that the claims use. These definitions share no code
// with the package, and don't depend on the order of any list.

import ./change { Side }
import ./hunks { Hunk }

spec fn start_of(hunk: Hunk, side: Side) -> Int {
  if side is :before { hunk.old_start } else { hunk.new_start }
}

spec fn count_of(hunk: Hunk, side: Side) -> Int {
  if side is :before { hunk.old_count } else { hunk.new_count }
}

// A hunk's first line, or if it has none on this side, the line below its gap.
pub spec fn first_of(hunk: Hunk, side: Side) -> Int {
  start_of(hunk, side) + Int(count_of(hunk, side) == 0)
}

// The first line below a hunk.
pub spec fn end_of(hunk: Hunk, side: Side) -> Int { first_of(hunk, side) + count_of(hunk, side) }

pub spec fn growth(hunk: Hunk) -> Int { hunk.new_count - hunk.old_count }

pub spec fn is_rewritten(hunks: [Hunk], side: Side, line: Int) -> Bool {
  any hunk in hunks { first_of(hunk, side) <= line < end_of(hunk, side) }
}

// How many lines the hunks above a line add, less those that they remove.
pub spec fn growth_above(hunks: [Hunk], side: Side, line: Int) -> Int {
  hunks.sum(hunk => if end_of(hunk, side) <= line { growth(hunk) } else { 0 })
}

pub spec fn is_in_range(hunk: Hunk, side: Side) -> Bool {
  0 <= count_of(hunk, side) <= 1 << 56
    and start_of(hunk, side) <= 1 << 56
    and first_of(hunk, side) >= 1
}

pub spec fn is_above(upper: Hunk, lower: Hunk) -> Bool {
  end_of(upper, :before) <= first_of(lower, :before)
    and end_of(upper, :after) <= first_of(lower, :after)
}

// A hunk is as much further down after the change as the hunks above it put it.
pub spec fn lines_up(hunk: Hunk, hunks: [Hunk]) -> Bool {
  first_of(hunk, :after) - first_of(hunk, :before)
    == hunks.sum(other => if is_above(other, hunk) { growth(other) } else { 0 })
}

// The hunks of one file don't contradict each other.
pub spec fn fit_together(hunks: [Hunk]) -> Bool {
  (every hunk in hunks {
    is_in_range(hunk, :before) and is_in_range(hunk, :after) and lines_up(hunk, hunks)
  })
    and every j in 0..hunks.size {
      every i in 0..j { is_above(hunks[i], hunks[j]) or is_above(hunks[j], hunks[i]) }
    }
}
