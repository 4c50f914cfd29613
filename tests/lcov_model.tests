// Writes generated counts as LCOV, and compares reading that with adding them one by one.

import coverage { BadReport, Run }
import ./helpers { run_of }

type Small = u8 where it <= 2

data Listed { line: Small, is_branch: Bool, block: Small, count: Small }

data Section { file: Small, counts: List<Listed> }

fn Section.lines(self) -> List<Text> {
  var lines: List<Text> = ["TN:", "SF:/ci/{@file}.c"]
  for each in @counts {
    taken: Text = if each.count == 0 and each.block == 0 { "-" } else { "{each.count}" }
    if each.is_branch {
      lines.push("BRDA:{each.line + 1},{each.block},f(1, 0),{taken}")
    } else {
      lines.push("DA:{each.line + 1},{each.count}{",7".repeat(each.block % 2)}")
    }
  }

  lines + ["end_of_record"]
}

fn added_one_by_one(sections: [Section]) -> Run {
  var run = Run.new()
  for section in sections {
    path = "{section.file}.c"
    run.add_file(path)
    for at, each in section.counts {
      if each.is_branch {
        branch = section.counts[..at].count(other => other.is_branch and other.line == each.line)
        run.add_branch(path, each.line + 1, branch, each.count)
      } else {
        run.add_line(path, each.line + 1, each.count)
      }
    }
  }

  run
}

test "a report is read as if its counts were added one by one" (
  earlier: List<Section>,
  sections: List<Section>,
  is_crlf: Bool,
) {
  var run = added_one_by_one(earlier)
  lines = sections.flat_map(section => section.lines())
  run.add_lcov(lines.join(if is_crlf { "\r\n" } else { "\n" }), "/ci")
  expect run == added_one_by_one(earlier + sections)
}

test "a bad line is blamed wherever it is, and the run is left as it was" (
  earlier: List<Section>,
  sections: List<Section>,
  place: u16,
) {
  var run = added_one_by_one(earlier)
  var lines = sections.flat_map(section => section.lines())
  at = Int(place) % (lines.size + 1)
  lines.insert(at, each("DA:0,1", "BRDA:1,0,0,x", "<html>"))
  expect run.add_lcov(lines.join("\n"), "/ci") fails BadReport { line, .. } and line == at + 1
  expect run == added_one_by_one(earlier)
}

table Part | spelling: Str {
  plain    | "a"
  dotted   | "..a."
  empty    | ""
  here     | "."
  up       | ".."
}

fn spelled(parts: [Part]) -> Text { parts.map(part => part.spelling).join("/") }

// Drops one `./` or `name/../` at a time, until none is left.
fn rewritten(path: Str) -> Text {
  for at in 0..path.size {
    if at > 0 and path[at - 1] != '/' { continue }
    for detour in ["./", "a/../", "..a./../"] {
      if path[at..].strip_prefix(detour) is some(rest) { return rewritten(path[..at] + rest) }
    }
  }

  path
}

fn with_slash(folder: Str) -> Text {
  if folder.is_empty() { "" } else { "{folder.strip_suffix("/") else folder}/" }
}

fn expected_path(path: Str, root: Str, folder: Str) -> Text? {
  whole = rewritten(path)
  inside = whole.strip_prefix(rewritten(with_slash(root))) else whole
  placed: Text = if inside.starts_with("/") {
    inside
  } else {
    rewritten(with_slash(folder) + inside)
  }

  if inside.is_empty() or placed.is_empty() { none } else { placed }
}

fn expect_path(path: Str, root: Str, folder: Str) {
  var run = Run.new()
  text = "SF:{path}\nend_of_record"
  if expected_path(path, root, folder) is some(expected) {
    run.add_lcov(text, root, folder)
    expect run == run_of([(expected, "")])
  } else {
    expect run.add_lcov(text, root, folder) fails BadReport { line: 1, reason: :empty_path }
  }
}

test "a record's path depends only on what the spellings simplify to" (
  path: List<Part>,
  root: List<Part>,
  folder: List<Part>,
) {
  expect_path(each(spelled(path), spelled(root + path)), spelled(root), each(spelled(folder), ""))
}
