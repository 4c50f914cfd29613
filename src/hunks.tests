import /tests/helpers { hunk }

// Returns the old line, the new line and the size of each block.
fn untouched(hunks: [Hunk]) -> List<(Int, Int, Int)> {
  untouched_blocks("a", "a", hunks).map(block => (block.start.line, block.target.line, block.size))
}

test "a file with no hunks is one block" { expect untouched([]) == [(1, 1, rest_of_file)] }

test "an empty range names the line before its gap, as in git" {
  expect untouched([hunk(0, 0, 1, 2)]) == [(1, 3, rest_of_file)]
  expect untouched([hunk(1, 2, 0, 0)]) == [(3, 1, rest_of_file)]
  expect untouched([hunk(4, 0, 5, 2)]) == [(1, 1, 4), (5, 7, rest_of_file)]
  expect untouched([hunk(5, 2, 4, 0)]) == [(1, 1, 4), (7, 5, rest_of_file)]
}

test "hunks may come in any order, and may touch" {
  hunks = [hunk(9, 1, 11, 1), hunk(3, 1, 5, 1), hunk(2, 0, 3, 2), hunk(2, 0, 2, 0)]
  expect untouched(hunks) == [(1, 1, 2), (4, 6, 5), (10, 12, rest_of_file)]
}

test "a hunk with an impossible range is refused" {
  bad = each(hunk(0, 1, 0, 1), hunk(1, -1, 1, 1), hunk(-1, 0, 0, 1), hunk(1, 1, 1, Int.max_value()))
  expect untouched([bad]) fails BadHunk { hunk: _ }
}

test "hunks that overlap or don't line up are refused" {
  expect untouched([hunk(1, 3, 1, 3), hunk(3, 1, 3, 1)]) fails BadHunk {
    hunk: Hunk { old_start: 3, .. },
  }

  // A hunk that added a line above this one has been left out.
  expect untouched([hunk(7, 1, 8, 1)]) fails BadHunk { hunk: Hunk { old_start: 7, .. } }
}

test "the largest numbers don't overflow" {
  most = 1 << 56
  expect untouched([hunk(most, most, most, most)]) == [(1, 1, most - 1), (2 * most, 2 * most, most)]
  expect untouched([hunk(most, 0, most, 0)]) == [(1, 1, most), (most + 1, most + 1, most)]
}

test "a start or a count that's any larger is refused" {
  too_large = (1 << 56) + 1
  (start, count) = each((too_large, 0), (too_large, 1), (1, too_large))
  expect untouched([hunk(start, count, start, count)]) fails BadHunk { hunk: _ }
}
