// Splits a diff or a report into lines.

// Only a line feed ends a line, as in git, and the last line doesn't need one.
pub fn lines_of(text: [u8]) -> List<[u8]> {
  if text.is_empty() { return [] }
  (text.strip_suffix("\n") else text).split('\n').list()
}
