// Turns a report's paths into the project's.

// Where a report was made. The root is simplified, and is empty or ends with `/`.
pub type Origin { root: List<u8> }

pub fn Origin.new(root: Str) -> Origin { Origin { root: prefix_of(root) } }

fn prefix_of(folder: Str) -> List<u8> {
  if folder.is_empty() or folder.ends_with("/") { return simplified(folder) }
  simplified("{folder}/")
}

// Returns none if nothing is left of the path.
pub fn Origin.resolve(self, written: [u8]) -> List<u8>? {
  whole = simplified(written)
  path = whole.strip_prefix(@root) else whole
  if path.is_empty() { none } else { path }
}

// Drops each `./` and each `name/../`, going by the text alone.
fn simplified(path: [u8]) -> List<u8> {
  (folders, some(file)) = path.cut_last('/') else return path
  var kept = List<[u8]>()
  for part in folders.split('/') {
    if part == ".." and kept.last() is some(above) and not above.is_empty() and above != ".." {
      _ = kept.pop()
    } else if part != "." {
      kept.push(part)
    }
  }

  kept.push(file)
  kept.join("/")
}
