// The things that a coverage tool counts, which are lines and the branches on them.

// A line, or one of the branches on it.
pub data Point { path: Text, line: Int, branch: Int? = none }

pub type Measure = lines | branches

pub fn Point.measure(self) -> Measure {
  // The claims about totals call this too, so they'd still hold if it swapped the two.
  claim (result == :branches) == (@branch is not none)

  if @branch is none { :lines } else { :branches }
}

// A file can't have more lines than the largest text has bytes.
pub type LineNumber = Size where it >= 1

// Whether a line of some file, or one of the branches on it, ran.
pub data Count { line: LineNumber, branch: Int?, has_run: Bool }
