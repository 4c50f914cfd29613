import coverage { BadDiff, Change, DiffProblem, FileChange, Position, read_diff }
import ./helpers { hunk }
import ./samples {
  binary_files, binary_patch, edit_with_context, edited_rename, file_to_link, no_hunks, two_edits,
}

fn files_of(text: [u8]) -> List<FileChange> { read_diff(concat([text, each("", "\n")])) }

fn refusal_of(text: [u8]) -> (Int, DiffProblem)? {
  _ = files_of(text) catch bad { return (bad.line, bad.reason) }
  none
}

fn first_lines(text: Str, count: Size) -> Text { text.lines()[..count].join("\n") }

// Replaces one line of a diff, and returns why that very line is refused.
fn problem_with(text: Str, number: Int, line: Str) -> DiffProblem? {
  var lines = text.lines()
  lines[number - 1] = line
  (blamed, reason) = try refusal_of(lines.join("\n"))
  expect blamed == number
  reason
}

test "context is untouched, whatever bytes a file's lines hold" {
  odd_line: List<u8> = [0xE9, 0x0D, 0x42, 0x0D]
  expected = FileChange.edited("a.c", [hunk(2, 1, 2, 1), hunk(4, 0, 5, 1)])
  expect files_of(edit_with_context) == [expected]
  expect files_of(edit_with_context.bytes.replace("B", odd_line)) == [expected]
}

test "a hunk with a line too few or too many is refused" {
  expect refusal_of(first_lines(edit_with_context, 13)) == (13, :ends_too_soon)
  expect refusal_of("{first_lines(edit_with_context, 13)}\n{two_edits}") == (14, :too_few_lines)
  expect refusal_of("{edit_with_context}\n+h") == (15, :too_many_lines)
}

test "a missing line break is no line, and a file's lines may look like headers" {
  expect files_of(two_edits)
    == [:edited("n.c", [hunk(2, 1, 2, 2)]), :edited("q.sql", [hunk(1, 2, 1, 1)])]
}

test "a file can be renamed, edited and given a new mode at once" {
  expect files_of(edited_rename) == [:renamed("x b/y", `z "é"`, [hunk(101, 0, 102, 1)])]
}

test "a new mode or a rewrite doesn't hide an edit" {
  headers = each("old mode 100644\nnew mode 100755", "dissimilarity index 100%")
  expect files_of(edit_with_context.replace("index", "{headers}\nindex"))
    == files_of(edit_with_context)
}

test "under -w, a rename or a new mode can have an index and no hunks" {
  expect files_of(first_lines(edited_rename, 7)) == [:renamed("x b/y", `z "é"`, [])]
  expect files_of("diff --git a/x b/x\nold mode 100644\nnew mode 100755\nindex 0cfbf08..8f6c1e5")
    .is_empty()
}

test "a file that becomes a link is deleted and added" {
  files = files_of(file_to_link)
  expect files == [:deleted("x"), :added("x")]
  expect Change.new(files) succeeds
}

test "files count without hunks, unless only their mode changed" {
  files = files_of(no_hunks)
  expect files == [
    :deleted("bin.dat"),
    :added("bin.dat"),
    :added("café.c"),
    :added("copy.c"),
    :renamed("x b.c", "y b.c", []),
  ]

  path = each("src.c", "run.sh")
  expect Change.new(files).new_position(path, 7) == Position { path, line: 7 }
}

test "a binary file is deleted under any old path and added under any new one" {
  expect files_of(binary_files)
    == [:deleted("x and y"), :added("z"), :deleted("gone"), :added("é"), :added("twin")]
}

test "a binary patch is a binary file" {
  expect files_of(binary_patch) == [:deleted("x"), :added("x")]
  expect files_of("{binary_patch}\n{two_edits}") == files_of(binary_patch) + files_of(two_edits)
  count = each(1..8)
  expect refusal_of(first_lines(binary_patch, count)) is some((_, :ends_too_soon))
}

test "a file that's there twice is read twice, and left for Change.new to refuse" {
  files = files_of("{edit_with_context}\n{edit_with_context}")
  expect files.size == 2 and files == read_diff(edit_with_context) + read_diff(edit_with_context)
  expect Change.new(files) fails :repeated_file(:before, "a.c")
}

test "empty text has no files" { expect read_diff("").is_empty() }

test refusal_of {
  "diff --cc a.c\nindex 1,2..3"                => (1, :combined_diff)
  "diff --combined a.c\nindex 1,2..3"          => (1, :combined_diff)
  "diff --git a.c a.c\nindex 1..2"             => (1, :bad_path)
  "fatal: bad revision"                        => (1, :unexpected_line)
  "\n"                                         => (1, :unexpected_line)
  "--- a/a.c\n+++ b/a.c"                       => (1, :unexpected_line)
  "diff --git a/x b/y"                         => (1, :ends_too_soon)
  "diff --git a/x b/y\nindex 1..2\n--- a/x"    => (2, :paths_disagree)
  "diff --git a/x b/y\nnew file mode 100644\nindex 0..1" => (2, :paths_disagree)
  "diff --git a/x b/x\ncopy from x\ncopy to x" => (3, :paths_disagree)
  "diff --git a/x b/x\n{two_edits}"            => (2, :unexpected_line)
  "{edit_with_context}\ndiff --cc b.c"         => (15, :combined_diff)
  edit_with_context.replace("\n", "\r\n")      => (1, :bad_path)
}

test problem_with {
  edit_with_context, 1, "diff --git i/a.c b/a.c"        => :bad_path
  edit_with_context, 1, `diff --git "a/a.c b/a.c`       => :bad_path
  edit_with_context, 5, "@@ -1,7"                       => :bad_hunk_header
  edited_rename, 5, `rename from "x b/y`                => :bad_path
  edited_rename, 6, `rename to z "é"`                   => :bad_path
  binary_patch, 4, "delta 2"                            => none
  binary_patch, 5, ""                                   => :unexpected_line
  binary_patch, 5, "JcmZQ50ssJX0CN~,"                   => :unexpected_line
  binary_files, 6, "Binary files a/x and b/z differ"    => :paths_disagree
  binary_files, 6, "Binary files a/x and y and /dev/null differ" => :paths_disagree
  binary_files, 10, "Binary files a/here and /dev/null differ" => :paths_disagree
  binary_files, 10, "Binary files a/gone and /dev/null" => :unexpected_line
  binary_files, 11, "@@ -1 +0,0 @@"                     => :unexpected_line
  binary_patch, 4, "literal x"                          => :unexpected_line
  binary_patch, 5, "JcmZQ50ssJX0CNB"                    => :unexpected_line
  binary_patch, 6, "diff --git a/y b/y"                 => :unexpected_line
  edit_with_context, 1, `diff --git "a/\351" "b/\351"`  => :path_not_utf8
  edit_with_context, 2, "index 71ac1b5"                 => :unexpected_line
  edit_with_context, 2, "index 1..x"                    => :unexpected_line
  edit_with_context, 2, "index 1..2 x"                  => :unexpected_line
  edit_with_context, 3, "--- a/b.c"                     => :paths_disagree
  edit_with_context, 3, "--- /dev/null"                 => :paths_disagree
  edit_with_context, 4, "+++ b/b.c"                     => :paths_disagree
  edit_with_context, 4, "+++ a.c"                       => :paths_disagree
  edit_with_context, 4, `+++ "b/a.c`                    => :bad_path
  edit_with_context, 5, "diff --git a/x b/x"            => :unexpected_line
  edited_rename, 3, "new mode 9"                        => :unexpected_line
  edited_rename, 4, "similarity index 101%"             => :unexpected_line
  edited_rename, 5, "rename from x"                     => :paths_disagree
  edited_rename, 5, "rename from x b/z"                 => :paths_disagree
  edited_rename, 6, "rename to z"                       => :paths_disagree
  edited_rename, 6, `copy to "z \"é\""`                 => :unexpected_line
  file_to_link, 5, "+++ b/x"                            => :paths_disagree
  file_to_link, 6, "@@ -1 +1 @@"                        => :misplaced_hunk
  file_to_link, 11, "--- a/x"                           => :paths_disagree
  file_to_link, 13, "@@ -1 +1 @@"                       => :misplaced_hunk
}

test "what `git diff --no-index old new` prints is refused" {
  headers = "diff --git a/old/a.c b/new/a.c\nindex 71ac1b5..b48aa94 100644"
  rest = each("", "\n--- a/old/a.c\n+++ b/new/a.c\n@@ -1 +1 @@\n-a\n+b")
  expect refusal_of(headers + rest) == (2, :paths_disagree)
}

test "text that ends too soon is refused at its last line" {
  text = each(first_lines(edit_with_context, each(1..14)), first_lines(edited_rename, each(1..6)))
  expect refusal_of(text) == (text.lines().size, :ends_too_soon)
}

test "a diff's refusal says where and why" {
  expect "{BadDiff { line: 13, reason: :ends_too_soon }}"
    == "line 13 of the diff: the text ends too soon"
}
