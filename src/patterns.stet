// Finds the files that a caller's patterns leave out of a comparison.

import ./change { Change }
import ./runs { Run, reported_paths }

// Returns the paths that match a pattern, among those that the change names or a run reports on.
pub fn left_out_paths(change: Change, before: [Run], after: [Run], patterns: [Str]) -> Set<Text> {
  var paths = reported_paths(before).union(reported_paths(after))
  paths.extend(change.paths(:before))
  paths.extend(change.paths(:after))
  paths.filter(path => patterns.any(pattern => matches(pattern, path)))
}

fn matches(pattern: Str, path: Str) -> Bool {
  if pattern.strip_prefix("*") is some(ending) { return path.ends_with(ending) }
  if pattern.ends_with("/") { path.starts_with(pattern) } else { path == pattern }
}
