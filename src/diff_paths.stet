// Reads paths as git spells them in a diff's headers. A label is a path with its `a/` or `b/`, or
// else `/dev/null`.

import ./diff_lines { DiffProblem }

// Returns the two paths that follow `diff --git `, supposing that the first has `old_size` bytes.
// Git doesn't quote spaces, so the line alone can't always say where the first one ends.
pub fn paths_in(names: [u8], old_size: Size) -> (Text, Text) fails DiffProblem {
  (old_label, new_label) = labels_in(names, " ", "a/".size + old_size) else fail :bad_path
  (path_in(old_label, "a/"), path_in(new_label, "b/"))
}

// Fails unless there's some way to read what follows `diff --git ` as two paths.
pub fn check_paths(names: [u8]) fails DiffProblem {
  // The first path has at least one byte, and can end wherever the second could start.
  rest = names.slice("a/x".size, names.size) else fail :bad_path
  second_start = if names.ends_with(`"`) { ` "b/` } else { " b/" }
  _ = paths_in(names, 1 + rest.cut_bytes(second_start).0.size)
}

// Returns the path, if what follows `diff --git ` has the same one twice.
pub fn repeated_path(names: [u8]) -> Text? {
  size = try Size.of((names.size - "a/ b/".size) / 2)
  (old_path, new_path) = paths_in(names, size) catch _ { return none }
  if old_path == new_path { old_path } else { none }
}

fn path_in(label: [u8], prefix: Str) -> Text fails DiffProblem {
  path = label.strip_prefix(prefix) else fail :bad_path
  if path.is_empty() { fail :bad_path }
  path.utf8() else fail :path_not_utf8
}

// Reads two labels with a separator between them. The first has `plain_size` bytes unless it's
// quoted.
pub fn labels_in(text: [u8], separator: Str, plain_size: Int) -> (List<u8>, List<u8>)? {
  size = if text.starts_with(`"`) { try quoted_size(text) } else { plain_size }
  first = try text.slice(0, size)
  second = try text[first.size..].strip_prefix(separator)
  (try unquoted(first), try unquoted(second))
}

// Returns the size of the quotation that a text starts with, including both its quotes.
fn quoted_size(text: [u8]) -> Int? {
  var is_escaped = false
  for at in 1..text.size {
    if text[at] == '"' and not is_escaped { return at + 1 }
    is_escaped = text[at] == '\\' and not is_escaped
  }

  none
}

// Undoes git's quoting. Returns none if that's malformed, or is left off where git would use it.
pub fn unquoted(text: [u8]) -> List<u8>? {
  if not text.any(needs_quoting) { return copy text }
  var rest = try (try text.strip_prefix(`"`)).strip_suffix(`"`)
  var bytes = List<u8>()
  while not rest.is_empty() {
    (byte, size) = try first_quoted_byte(rest)
    bytes.push(byte)
    rest = rest[size..]
  }

  bytes
}

fn needs_quoting(byte: u8) -> Bool { byte is 0..=31 | '"' | '\\' | 127 }

// Returns the first byte of a quotation's contents, and how many bytes spell it.
fn first_quoted_byte(text: [u8]) -> (u8, Size)? {
  match text {
    ['\\', '0'..='3', _, _, ..] => (try u8.of(try text[1..4].parse_digits(8)), 4)
    ['\\', letter, ..] => (try byte_escaped_as(letter), 2)
    [byte, ..] if not needs_quoting(byte) => (byte, 1)
    else => none
  }
}

table byte_escaped_as(letter: u8) -> u8? {
  'a'  => 7
  'b'  => 8
  't'  => 9
  'n'  => 10
  'v'  => 11
  'f'  => 12
  'r'  => 13
  '"'  => '"'
  '\\' => '\\'
  else => none
}
