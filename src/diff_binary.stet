// Skips the patch that `git diff --binary` prints for a binary file.

import ./diff_lines { DiffLines, DiffProblem }

// A patch has a block for each direction.
pub fn skip_binary_patch(edit diff: DiffLines) fails DiffProblem {
  skip_block(edit diff)
  skip_block(edit diff)
}

// An empty line ends a block, and is lost if the text lacks its last line break.
fn skip_block(edit diff: DiffLines) fails DiffProblem {
  method = if diff.next_starts_with("delta ") { "delta " } else { "literal " }
  if diff.next_field(method).parse_digits(10) is none { fail :unexpected_line }
  if not is_data(diff.next()) { fail :unexpected_line }
  while not diff.are_all_taken() {
    line = diff.next()
    if line.is_empty() { return }
    if not is_data(line) { fail :unexpected_line }
  }
}

const base85_symbols = ascii_set("!#$%&()*+-;<=>?@^_`\{|}~")

// A letter says how many bytes a line holds, and each four of those take five characters.
fn is_data(line: [u8]) -> Bool {
  letter = line.first() else return false
  byte_count = match letter {
    'A'..='Z' => Int(letter - 'A') + 1
    'a'..='z' => Int(letter - 'a') + 27
    else => return false
  }

  line.size == 1 + byte_count.ceil_div(4) * 5
    and line.all(byte => byte.is_letter() or byte.is_digit() or base85_symbols.has(byte))
}
