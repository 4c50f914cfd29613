// The lines that a hunk's start and count stand for, on one side of a change.

// The lines from `first` up to `end`, which isn't one of them.
pub data LineRange { first: Int, end: Int }
  where 1 <= first <= end <= (1 << 57) + 1 and first <= (1 << 56) + 1

pub LineRange is Ordered

// As in git, a count of 0 stands for the gap after line `start`. Each number is limited to 2^56,
// which rules out an overflow. Together they may still pass the last line that a file can have.
pub fn range_of(start: Int, count: Int) -> LineRange? {
  if Size.of(start) is none or Size.of(count) is none { return none }
  first = if count == 0 { start + 1 } else { start }
  if first == 0 { none } else { LineRange { first, end: first + count } }
}
