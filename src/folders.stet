// Finds whether a path is inside any of a set of others.

import ./diff_rules { is_inside }

// `sizes` saves hashing a path once for each of its slashes, which would take quadratic time.
pub type Folders { pub readonly paths: Set<Text>, sizes: Set<Int> }
  claim every path in @paths { @sizes.has(path.size) }

pub fn Folders.new(take paths: Set<Text>) -> Folders {
  sizes = Set.of(paths.keys().map(path => Int(path.size)))
  Folders { paths, sizes }
}

pub fn Folders.enclose(self, path: Str) -> Bool {
  claim result == any folder: Text { @paths.has(folder) and is_inside(path, folder) }

  for at, byte in path.bytes {
    if byte == '/' and @sizes.has(at) and @paths.has(path[..at]) { return true }
  }

  false
}
