// Turns files, folders, links and submodules into each other in a real repository. Going by git's
// diff, a line may only be paired with one that a compiler would find the same.

import coverage { Change, Position, read_diff }
import io
import ./support/commands { run }

table Kind       | inner_path: Str {
  file           | ""
  link_to_file   | ""
  folder         | "/z.c"
  link_to_folder | "/z.c"
  submodule      | "/z.c"
}

// No line is the same as the one with its number in the other version.
const versions: List<Text> = ["a();\nb();\nc();\n", "b();\nc();\nd();\n"]

fn commit_all(folder: Path) {
  _ = run("git init -q", folder)
  _ = run("git add -A --no-warn-embedded-repo", folder)
  _ = run("git -c user.name=test -c user.email=test commit -q -m all", folder)
}

fn make(tree: Path, slot: Size, kind: Kind, version: Size) {
  path: Path = "{tree}/p{slot}"
  match kind {
    :file => io.save(path, versions[version], durable: false)
    :link_to_file => _ = run("ln -s file{version} p{slot}", tree)
    :link_to_folder => _ = run("ln -s folder{version} p{slot}", tree)
    :folder => make_folder(path, version)
    :submodule => {
      make_folder("{tree}/module", version)
      commit_all("{tree}/module")
      io.rename("{tree}/module", path)
    }
  }
}

fn make_folder(folder: Path, version: Size) {
  io.make_folders(folder)
  io.save("{folder}/z.c", versions[version], durable: false)
}

// Returns the code that's at each path, through any link.
fn make_tree(tree: Path, slots: [(Kind, Size)]) -> Map<Text, Text> {
  for version, code in versions {
    make_folder("{tree}/folder{version}", version)
    io.save("{tree}/file{version}", code, durable: false)
  }

  var code_at = Map<Text, Text>()
  for slot, (kind, version) in slots {
    make(tree, slot, kind, version)
    code_at["p{slot}{kind.inner_path}"] = versions[version]
  }

  code_at
}

fn mismatches(
  here: Map<Text, Text>,
  there: Map<Text, Text>,
  follow: fn(Str, Int) -> Position?,
) -> List<Text> {
  var found = List<Text>()
  for path, code in here {
    for at, line in code.lines() {
      // A file that isn't there has no report, so nothing is compared with it.
      if follow(path, at + 1) is some(to)
          and there.get(to.path) is some(other)
          and other.lines().get(to.line - 1) != line {
        found.push("{path}:{at + 1} is compared with {to}")
      }
    }
  }

  found
}

fn mismatches_in(folder: Path) -> List<Text> {
  states = Kind.all.flat_map(kind => [(kind, Size(0)), (kind, Size(1))])
  was = make_tree("{folder}/old", states.flat_map(state => List.filled(states.size, state)))
  now = make_tree("{folder}/new", states.flat_map(_ => states))
  commit_all("{folder}/old")

  // Otherwise git takes a folder that replaces a submodule for one that isn't checked out.
  _ = run("git read-tree --empty", "{folder}/old")
  _ = run("git --git-dir=../old/.git add -A --no-warn-embedded-repo", "{folder}/new")
  diffs = [
    run("git diff --cached", "{folder}/old"),
    run("git diff --cached --no-renames -U0", "{folder}/old"),
    run("git diff --cached -C -w", "{folder}/old"),
  ]

  diffs.flat_map(diff => {
    change = Change.new(read_diff(diff))
    mismatches(was, now, (path, line) => change.new_position(path, line))
      + mismatches(now, was, (path, line) => change.old_position(path, line))
  })
}

fn main() -> u8 {
  found = io.with_temp_folder(folder => mismatches_in(folder))
  for mismatch in found { Console.print(mismatch) }
  if found.is_empty() { 0 } else { 1 }
}
