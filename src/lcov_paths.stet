// Turns a report's paths into the project's.

// Where a report was made. Each field is simplified, and is empty or ends with `/`.
pub type Origin { root: List<u8>, folder: List<u8> }

pub fn Origin.new(root: Str, folder: Str) -> Origin {
  Origin { root: prefix_of(root), folder: prefix_of(folder) }
}

fn prefix_of(folder: Str) -> List<u8> {
  if folder.is_empty() or folder.ends_with("/") { return simplified(folder) }
  simplified("{folder}/")
}

// Takes the root off a path and puts the folder on. Returns none if either step leaves nothing.
pub fn Origin.resolve(self, written: [u8]) -> List<u8>? {
  whole = simplified(written)
  inside = whole.strip_prefix(@root) else whole
  if inside.is_empty() { return none }
  if inside.starts_with("/") { return inside }

  path = simplified(@folder + inside)
  if path.is_empty() { none } else { path }
}

// Drops each `./` and each `name/../`, going by the text alone.
fn simplified(path: [u8]) -> List<u8> {
  (folders, some(file)) = path.cut_last('/') else return path
  var kept = List<[u8]>()
  for part in folders.split('/') {
    if part == ".." and kept.last() is some(above) and not above.is_empty() and above != ".." {
      _ = kept.pop()
    } else if part != "." {
      kept.push(part)
    }
  }

  kept.push(file)
  kept.join("/")
}
