// Shows a path in a summary or a message.

import grants

// A change's author chooses its paths, and a line break or a terminal escape in one could forge the
// text around it. Other paths are left alone, so that a Windows path keeps its backslashes.
pub fn printable(path: Str) -> Text {
  if path.char_list().any(char => char.is_unsafe_to_print()) {
    return grants.escaped(path, Size.largest())
  }

  path
}
