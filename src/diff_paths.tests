fn unquoted_text(text: Str) -> Text? { (try unquoted(text)).into_text() }

test unquoted_text {
  ` café b.c `           => " café b.c "
  `"caf\303\2511.c"`     => "café1.c"
  `"é\"\\"`              => `é"\`
  `"\a\b\t\n\v\f\r\177"` => "\u{7}\u{8}\t\n\u{b}\u{c}\r\u{7f}"
}

test "bad quoting is refused" {
  text = each(`"`, `"a`, `a"`, `"a"b"`, `"a\"`, `"\q"`, `"\30"`, `"\400"`, `"\308"`, `a\b`, "a.c\r")
  expect unquoted(text) is none
}

test repeated_path {
  "a/x b/x"             => "x"
  "a/x b/y b/x b/y"     => "x b/y"
  "a/ b/x b/ b/x"       => " b/x"
  `"a/\" \\" "b/\" \\"` => `" \`
  "a/x b/y"             => none
  ""                    => none
}

test "the first path's size settles where it ends, unless it's quoted" {
  expect paths_in("a/x b/y b/z", 1) == ("x", "y b/z")
  expect paths_in("a/x b/y b/z", 5) == ("x b/y", "z")
  expect paths_in(`"a/\t" b/y z`, 1) == ("\t", "y z")
  expect paths_in(`a/x y "b/\t"`, 3) == ("x y", "\t")
}

test "a header needs two paths with git's prefixes, in UTF-8" {
  for names in ["a/x b/y", "a/ b/x b/y", `a/x "b/\t"`, `a/x b/y "b/\t b/z"`, `"a/\t" b/x`] {
    expect check_paths(names) succeeds
  }

  for names in ["", "a/x", "x x", "i/x w/x", "b/x a/x", "a/ b/x", "a/x b/", `"a/x""b/x"`] {
    expect check_paths(names) fails :bad_path
  }

  expect check_paths(each(`"a/\351" b/x`, `a/x "b/\351"`)) fails :path_not_utf8
}
