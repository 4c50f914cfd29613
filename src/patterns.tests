fn leaves_out(patterns: [Text], path: Str) -> Bool {
  left_out_paths(Change.new([:added(path)]), [], [], patterns).has(path)
}

test "a pattern is an ending, a folder or a whole path" {
  patterns: List<Text> = ["test/", "*.md", "ci.yml"]
  for path in ["test/a.c", "test/unit/b.c", "README.md", "docs/x.md", "ci.yml"] {
    expect leaves_out(patterns, path)
  }

  for path in ["tests/a.c", "src/test/a.c", "test", "a.mdx", "A.MD", "x/ci.yml"] {
    expect not leaves_out(patterns, path)
  }
}

test "only a leading * and a final / are special" {
  pattern = each("src/*.c", "src", "", "src/*", "src/?.c", "src/[a].c", "./src/a.c", `src\a.c`)
  expect not leaves_out([pattern], "src/a.c")
  expect leaves_out([pattern], pattern)
}

test "what follows a leading * is an ending, even if it has a * or ends with /" {
  expect not leaves_out([each("*/", "*src/", "**.c", "**/a.c")], "src/a.c")
  expect not leaves_out(["*src/"], "*src/a.c")
  expect leaves_out(["*src/"], "my_src/") and leaves_out(["**.c"], "a*.c")
}

test "an ending may be empty, or the whole path" {
  expect leaves_out([each("*", "*é.c", "*café.c")], "café.c")
}

test "a path is found on either side of the change, and in any run" {
  var earlier = Run.new(), later = Run.new()
  earlier.add_file("earlier.md")
  later.add_file("later.md")
  change = Change.new([:renamed("old.md", "new.md", []), :added("a.c")])
  expect left_out_paths(change, [Run.new(), earlier], [later, Run.new()], ["*.md", "unheard_of.c"])
    == ["earlier.md", "later.md", "new.md", "old.md"]
}
