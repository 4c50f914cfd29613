// In these texts, `|` stands for a line break. Returns the hunks, or the line that's blamed and
// why.
fn outcome(text: Str, absent: Side? = none) -> Text {
  whole = text.replace("|", "\n").replace(`\`, `\ No newline at end of file`)
  var lines = DiffLines.new(whole)
  hunks = read_hunks(edit lines, absent) catch reason { return "{lines.taken}: {reason.name}" }
  hunks.map(hunk => "{hunk}".replace("@@ ", "").replace(" @@", "")).join(", ")
}

test "each unbroken stretch is a hunk, numbered as -U0 would" {
  expect outcome("@@ -4,4 +4,4 @@ f() @@| a|-b| c|+d| e") == "-5,1 +4,0, -6,0 +6,1"
  expect outcome("@@ -1,2 +1,2 @@|+a|-b|+c|-d") == "-1,2 +1,2"
  expect outcome("@@ -1 +1,2 @@|+a| b|@@ -9 +9,0 @@|-c") == "-0,0 +1,1, -9,1 +9,0"
  expect outcome("@@ -1,2 +1 @@|-a| b") == "-1,1 +0,0"
  expect outcome("@@ -1,3 +1 @@|-a||-b") == "-1,1 +0,0, -3,1 +1,0"
}

test "only an untouched line breaks a stretch" {
  expect outcome(`@@ -1 +1 @@|-a|\|+b|\`) == "-1,1 +1,1"
  expect outcome("@@ -1 +0,0 @@|-a|@@ -1,0 +1 @@|+b") == "-1,1 +1,1"
}

test "a file's lines may look like headers" {
  expect outcome("@@ -1,3 +1,2 @@|--- a/x|+++ b/x| diff --git a/x b/x|-@@ -1 +1 @@|diff --git ")
    == "-1,1 +1,1, -3,1 +2,0"
}

test "a hunk has just the lines that it declares" {
  expect outcome("@@ -1 +1,2 @@|-a|{each("-b", " b", "")}|+c") == "3: too_many_lines"
  expect outcome("@@ -1 +1 @@|-a|+b|{each("-c", "+c", " c")}") == "4: too_many_lines"
  expect outcome("@@ -1 +1 @@|-a|{each("@@ -5 +5 @@", "diff --git ", "x")}|+b")
    == "3: too_few_lines"
  expect outcome(`@@ -1 +1 @@|-a|\`) == "3: ends_too_soon"
  expect outcome("@@ -1 +1 @@|-a|+b|x") == "4: unexpected_line"
}

test "the note of a missing line break follows a line" {
  expect outcome(`@@ -1 +1 @@|\|-a|+b`) == "2: unexpected_line"
  expect outcome(`@@ -1 +1 @@|-a|\|\|+b`) == "4: unexpected_line"
}

test "a hunk changes something" {
  expect outcome("@@ -1,0 +1,0 @@|+a") == "1: empty_hunk"
  expect outcome("@@ -1 +1 @@|-a|+b|@@ -3,2 +3,2 @@| c| d") == "6: empty_hunk"
}

test "a hunk is where the earlier ones put it" {
  expect outcome("@@ -2 +3 @@|-a|+b") == "1: misplaced_hunk"
  expect outcome("@@ -1,2 +1,2 @@|-a|+b| c|@@ -2 +2 @@|-c|+d") == "5: misplaced_hunk"
}

test "hunks may share context, as --function-context prints them, but no changed line" {
  first = "@@ -1,3 +1,2 @@|-a| b| c"
  expect outcome("{first}|@@ -3,2 +2,2 @@| c|-d|+e") == "-1,1 +0,0, -4,1 +3,1"
  expect outcome("{first}|@@ -2,2 +1,3 @@| b| c|+d") == "-1,1 +0,0, -3,0 +3,1"
  expect outcome("{first}|@@ -2,2 +1,3 @@| b|+d| c") == "7: misplaced_hunk"
  expect outcome("{first}|@@ -3,2 +2 @@|-c| d") == "6: misplaced_hunk"
  expect outcome("{first}|@@ -2 +1,4 @@| b|+d") == "5: misplaced_hunk"
  expect outcome("@@ -1 +1 @@|-a|+b|@@ -1,2 +1 @@| b|-c") == "4: misplaced_hunk"
}

test "an added or a deleted file has no lines on its other side" {
  expect outcome("@@ -0,0 +1 @@|+a", :before) == "-0,0 +1,1"
  expect outcome("@@ -0,0 +1 @@|+a", :after) == "1: misplaced_hunk"
  expect outcome("@@ -1,0 +2 @@|+a", :before) == "1: misplaced_hunk"
}

test "a header's numbers are well formed, and its lines are ones that a file can have" {
  last = 1 << 56
  expect outcome("@@ -{last} +{last} @@|-a|+b") == "-{last},1 +{last},1"
  range = each("", "0", "x", "-1", "1,", "1,-1", "1,1,1", "{last},2", "{last}000", "1,{last}0")
  expect outcome("@@ -{range} +1 @@|-a|+b") == "1: bad_hunk_header"
  expect outcome("@@ -1 +{range} @@|-a|+b") == "1: bad_hunk_header"
  for header in ["@@", "@@ -1 +1", "@@ -1 +1 @@@", "@@@ -1 -1 +1 @@@"] {
    expect outcome("{header}|-a|+b") == "1: bad_hunk_header"
  }
}

test "a header's range may reach the last line that a file can have, but not pass it" {
  last = 1 << 56
  expect outcome("@@ -{last},0 +{last},0 @@") == "1: empty_hunk"
  expect outcome("@@ -1,{last} +1,{last} @@|-a|+b") == "3: ends_too_soon"
  range = each("{last + 1},0", "2,{last}", "{last},{last}")
  expect outcome("@@ -{range} +{range} @@|-a|+b") == "1: bad_hunk_header"
}
