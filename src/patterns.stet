// Finds the files that a caller's patterns leave out of a comparison.

import ./change { Change }
import ./consensus { reported_paths }
import ./runs { Run }

// Returns the paths that match a pattern, among those that the change names or a run reports on.
pub fn left_out_paths(change: Change, before: [Run], after: [Run], patterns: [Str]) -> List<Text> {
  claim every path: Text {
    result.has(path) == (is_heard_of(path, change, before, after) and is_matched(path, patterns))
  }

  claim every at in 1..result.size { result[at - 1] < result[at] }

  paths = known_paths(change, before, after).keys().sorted()
  prove every path: Text { paths.has(path) == is_heard_of(path, change, before, after) }
  prove every j, later in paths {
    every i in 0..j { paths[i] < later }
  }

  paths.filter(path => matches_any(patterns, path))
}

fn known_paths(change: Change, before: [Run], after: [Run]) -> Set<Text> {
  claim every path: Text { result.has(path) == is_heard_of(path, change, before, after) }

  var paths = reported_paths(before).union(reported_paths(after))
  paths.extend(change.paths(:before))
  paths.extend(change.paths(:after))
  paths
}

fn matches_any(patterns: [Str], path: Str) -> Bool {
  claim result == is_matched(path, patterns)

  patterns.any(pattern => matches(pattern, path))
}

fn matches(pattern: Str, path: Str) -> Bool {
  claim result == fits(pattern, path)

  if pattern.strip_prefix("*") is some(ending) { return path.ends_with(ending) }
  if pattern.ends_with("/") { path.starts_with(pattern) } else { path == pattern }
}

// The claims are written in terms of these definitions.

pub spec fn is_heard_of(path: Str, change: Change, before: [Run], after: [Run]) -> Bool {
  change.paths(:before).has(path)
    or change.paths(:after).has(path)
    or (any run in before { run.has_report(path) })
    or any run in after { run.has_report(path) }
}

pub spec fn is_matched(path: Str, patterns: [Str]) -> Bool {
  any pattern in patterns { fits(pattern, path) }
}

spec fn fits(pattern: [u8], path: [u8]) -> Bool {
  if pattern.first() == '*' {
    path.ends_with(pattern[1..])
  } else if pattern.last() == '/' {
    path.starts_with(pattern)
  } else {
    path == pattern
  }
}

pub proof fn only_matching_matters(
  change: Change,
  before: [Run],
  after: [Run],
  patterns: [Str],
  others: [Str],
) {
  require every path: Text { is_matched(path, patterns) == is_matched(path, others) }

  claim left_out_paths(change, before, after, patterns)
    == left_out_paths(change, before, after, others)

  unfold left_out_paths
  filter_same(
    known_paths(change, before, after).keys().sorted(),
    path => matches_any(patterns, path),
    path => matches_any(others, path),
  )
}
