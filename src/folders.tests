fn is_enclosed(path: Str) -> Bool {
  paths: List<Text> = ["lib", "a/b", "é"]
  Folders.new(Set.of(paths)).enclose(path)
}

test is_enclosed {
  "lib/z.c"   => true
  "lib/x/z.c" => true
  "a/b/z.c"   => true
  "é/z.c"     => true
  "lib"       => false
  "lib2/z.c"  => false
  "bin/z.c"   => false
  "x/lib/z.c" => false
  "a/z.c"     => false
  ""          => false
}
