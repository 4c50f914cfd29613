// Why one pass over the sorted hunks agrees with diff_rules, whose definitions ignore their order.

part of hunks

spec fn are_in_range(hunks: [Hunk]) -> Bool {
  every hunk in hunks { is_in_range(hunk, :before) and is_in_range(hunk, :after) }
}

spec fn sorts_before(a: Hunk, b: Hunk, side: Side) -> Bool {
  first_of(a, side) < first_of(b, side)
    or (first_of(a, side) == first_of(b, side) and end_of(a, side) < end_of(b, side))
}

spec fn is_sorted(hunks: [Hunk]) -> Bool {
  every j, later in hunks {
    every i in 0..j {
      sorts_before(hunks[i], later, :before)
        or not (sorts_before(later, hunks[i], :before) or sorts_before(later, hunks[i], :after))
    }
  }
}

// The first line of the gap above the hunk at an index, or of the one below the last hunk.
spec fn top_of_gap(hunks: [Hunk], at: Int, side: Side) -> Int {
  if 0 < at <= hunks.size { end_of(hunks[at - 1], side) } else { 1 }
}

// The gap above a hunk has as many lines on one side as on the other.
spec fn is_link(hunks: [Hunk], at: Int) -> Bool {
  0 <= at < hunks.size
    and top_of_gap(hunks, at, :before) <= first_of(hunks[at], :before)
    and first_of(hunks[at], :before) - top_of_gap(hunks, at, :before)
      == first_of(hunks[at], :after) - top_of_gap(hunks, at, :after)
}

spec fn is_chain(hunks: [Hunk]) -> Bool {
  are_in_range(hunks) and every at in 0..hunks.size { is_link(hunks, at) }
}

spec fn are_stacked(hunks: [Hunk]) -> Bool {
  every j, lower in hunks {
    every i in 0..j { is_above(hunks[i], lower) }
  }
}

spec fn growth_of_first(hunks: [Hunk], count: Int) -> Int {
  decreases count

  if 0 < count <= hunks.size {
    growth_of_first(hunks, count - 1) + growth(hunks[count - 1])
  } else {
    0
  }
}

proof fn only_the_first_count(hunks: [Hunk], count: Int, term: fn(Hunk) -> Int) {
  require 0 <= count <= hunks.size
  require every at, hunk in hunks {
    term(hunk) == if at < count { growth(hunk) } else { 0 }
  }

  claim hunks.sum(term) == growth_of_first(hunks, count)
}

proof fn above_a_gap(hunks: [Hunk], at: Int) {
  require is_chain(hunks), 0 <= at <= hunks.size

  claim top_of_gap(hunks, at, :after) - top_of_gap(hunks, at, :before) == growth_of_first(hunks, at)
  claim every i in 0..at {
    end_of(hunks[i], :before) <= top_of_gap(hunks, at, :before)
      and end_of(hunks[i], :after) <= top_of_gap(hunks, at, :after)
  }

  if at > 0 { above_a_gap(hunks, at - 1) }
}

proof fn chain_is_stacked(hunks: [Hunk]) {
  require is_chain(hunks)

  claim are_stacked(hunks)
}

spec fn is_in_gap(hunks: [Hunk], at: Int, side: Side, line: Int) -> Bool {
  top_of_gap(hunks, at, side) <= line
    and if 0 <= at < hunks.size { line < first_of(hunks[at], side) } else { true }
}

proof fn line_is_untouched(hunks: [Hunk], at: Int, side: Side, line: Int) {
  require is_chain(hunks), 0 <= at <= hunks.size, is_in_gap(hunks, at, side, line)

  claim not is_rewritten(hunks, side, line)
  claim growth_above(hunks, side, line)
    == top_of_gap(hunks, at, :after) - top_of_gap(hunks, at, :before)

  above_a_gap(hunks, at)
  chain_is_stacked(hunks)
  prove every i, hunk in hunks {
    if i < at { end_of(hunk, side) <= line } else { line < first_of(hunk, side) }
  }
}

proof fn gap_is_untouched(hunks: [Hunk], at: Int) {
  require 0 <= at <= hunks.size

  claim every side: Side {
    every line: Int {
      if is_chain(hunks) and is_in_gap(hunks, at, side, line) {
        not is_rewritten(hunks, side, line)
          and growth_above(hunks, side, line)
            == top_of_gap(hunks, at, :after) - top_of_gap(hunks, at, :before)
      }
    }
  } by {
    line_is_untouched(hunks, at, side, line)
  }
}

proof fn lines_up_with_the_first(hunks: [Hunk], at: Int) {
  require are_in_range(hunks), are_stacked(hunks), 0 <= at < hunks.size

  claim lines_up(hunks[at], hunks)
    == (first_of(hunks[at], :after) - first_of(hunks[at], :before) == growth_of_first(hunks, at))

  hunk = hunks[at]
  only_the_first_count(hunks, at, other => if is_above(other, hunk) { growth(other) } else { 0 })
}

proof fn chain_is_a_fit(hunks: [Hunk]) {
  require is_sorted(hunks)

  claim is_chain(hunks) == fit_together(hunks)

  if is_chain(hunks) {
    chain_is_stacked(hunks)
    prove every at in 0..hunks.size { lines_up(hunks[at], hunks) } by {
      lines_up_with_the_first(hunks, at)
    }
  } else if fit_together(hunks) {
    prove are_stacked(hunks)
  }
}

proof fn order_is_irrelevant(a: [Hunk], b: [Hunk]) {
  require is_permutation(a, b)

  claim fit_together(a) == fit_together(b)
  claim every side: Side {
    every line: Int {
      is_rewritten(a, side, line) == is_rewritten(b, side, line)
        and growth_above(a, side, line) == growth_above(b, side, line)
    }
  }
}
