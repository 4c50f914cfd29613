// Reads what `git diff` prints, a file at a time.

import ./change { FileChange, Side }
import ./diff_binary { skip_binary_patch }
import ./diff_hunks { are_marked, read_hunks }
import ./diff_lines { BadDiff, DiffLines, DiffProblem }
import ./diff_paths { check_paths, labels_in, paths_in, repeated_path, unquoted }
import ./hunks { Hunk }

pub fn files_in(text: [u8]) -> List<FileChange> fails BadDiff {
  var diff = DiffLines.new(text), files = List<FileChange>()
  while not diff.are_all_taken() {
    decreases diff.all.size - diff.taken

    more = read_file(edit diff) catch reason { fail BadDiff { line: diff.taken, reason } }
    files.append(more)
  }

  files
}

type Kind = added | deleted | edited | new_mode | renamed | copied

// What a file's headers say. The paths are the same unless it's renamed or copied.
data Headers { kind: Kind, old_path: Text, new_path: Text }

// What a diff shows of a file's lines. They're hidden in a binary file, and in a link, whose hunk
// only names its target. Hidden lines can't be followed, so the file is deleted and then added.
type Contents = shown(List<Hunk>) | hidden

fn Headers.changes(self, take contents: Contents) -> List<FileChange> {
  match take (@kind, contents) {
    (:added | :copied, _) => [:added(@new_path)]
    (:deleted, _) => [:deleted(@old_path)]
    (:edited | :new_mode | :renamed, :hidden) => [:deleted(@old_path), :added(@new_path)]
    (:new_mode, :shown([])) => []
    (:edited | :new_mode, :shown(hunks)) => [:edited(@new_path, hunks)]
    (:renamed, :shown(hunks)) => [:renamed(@old_path, @new_path, hunks)]
  }
}

table Kind.absent_side(self) -> Side? {
  :added   => :before
  :deleted => :after
  else     => none
}

// What git calls the file on one side, in the lines that introduce its contents.
fn Headers.label(self, side: Side) -> Text {
  if @kind.absent_side() == side { return "/dev/null" }
  if side is :before { "a/{@old_path}" } else { "b/{@new_path}" }
}

fn read_file(edit diff: DiffLines) -> List<FileChange> fails DiffProblem {
  spec start = old diff.taken

  claim diff.all == old diff.all
  claim if succeeds { start < diff.taken }

  // In an edited or renamed file, exactly the `-` lines are removed and the `+` lines added.
  claim if succeeds {
    every file in result {
      if file is :edited(_, hunks) | :renamed(_, _, hunks) {
        diff.are_between_files() and are_marked(hunks, below_headers(diff.all[start..diff.taken]))
      }
    }
  }

  headers = read_headers(edit diff)
  is_link = read_index(edit diff) == link_mode
  contents = read_contents(edit diff, headers)
  headers.changes(if is_link { :hidden } else { contents })
}

fn read_headers(edit diff: DiffLines) -> Headers fails DiffProblem {
  claim diff.all == old diff.all
  claim if succeeds {
    old diff.taken < diff.taken and are_headers(diff.all, old diff.taken, diff.taken)
  }

  line = diff.next()
  if line.starts_with("diff --cc ") or line.starts_with("diff --combined ") { fail :combined_diff }
  names = line.strip_prefix("diff --git ") else fail :unexpected_line
  check_paths(names)

  if diff.skip_field("new file mode ", is_mode) { return with_one_path(:added, names) }
  if diff.skip_field("deleted file mode ", is_mode) { return with_one_path(:deleted, names) }
  has_new_mode = diff.skip_field("old mode ", is_mode)
  if has_new_mode and not is_mode(diff.next_field("new mode ")) { fail :unexpected_line }

  is_similar = diff.skip_field("similarity index ", is_percentage)
  if diff.next_starts_with("copy from ") { return read_two_paths(edit diff, :copied, names) }
  if is_similar or diff.next_starts_with("rename from ") {
    return read_two_paths(edit diff, :renamed, names)
  }

  if repeated_path(names) is none {
    _ = diff.next()  // This could have begun a rename, so it's the first line that can't be right.
    fail :paths_disagree
  }

  _ = diff.skip_field("dissimilarity index ", is_percentage)
  with_one_path(if has_new_mode { :new_mode } else { :edited }, names)
}

fn with_one_path(kind: Kind, names: [u8]) -> Headers fails DiffProblem {
  path = repeated_path(names) else fail :paths_disagree
  Headers { kind, old_path: path, new_path: path }
}

fn read_two_paths(edit diff: DiffLines, kind: Kind, names: [u8]) -> Headers fails DiffProblem {
  verb = if kind is :copied { "copy" } else { "rename" }
  source = unquoted(diff.next_field("{verb} from ")) else fail :bad_path
  (old_path, new_path) = paths_in(names, source.size) catch _ { fail :paths_disagree }
  if source != old_path.bytes { fail :paths_disagree }

  target = unquoted(diff.next_field("{verb} to ")) else fail :bad_path
  if target != new_path.bytes or target == source { fail :paths_disagree }
  Headers { kind, old_path, new_path }
}

const link_mode = 0o120000

// Takes the `index` line, which git prints if the contents changed, and returns any mode in it.
fn read_index(edit diff: DiffLines) -> Int? fails DiffProblem {
  if not diff.next_starts_with("index ") { return none }
  field = diff.next_field("index ")
  if not is_index(field) { fail :unexpected_line }
  (try field.cut(' ').1).parse_digits(8)
}

fn read_contents(edit diff: DiffLines, headers: Headers) -> Contents fails DiffProblem {
  if headers.kind != :edited and diff.are_between_files() { return :shown([]) }
  if skip_binary(edit diff, headers) { return :hidden }

  check_label(diff.next_field("--- "), headers.label(:before))
  check_label(diff.next_field("+++ "), headers.label(:after))
  :shown(read_hunks(edit diff, headers.kind.absent_side()))
}

// Takes the lines that stand for a binary file's contents, and returns whether there were any.
fn skip_binary(edit diff: DiffLines, headers: Headers) -> Bool fails DiffProblem {
  claim diff.all == old diff.all and old diff.taken <= diff.taken
  claim if succeeds and not result { diff.taken == old diff.taken }

  if diff.skip_field("GIT binary patch", rest => rest.is_empty()) {
    skip_binary_patch(edit diff)
    return true
  }

  if not diff.next_starts_with("Binary files ") { return false }
  labels = diff.next_field("Binary files ").strip_suffix(" differ") else fail :unexpected_line
  old_label = headers.label(:before)
  (first, second) = labels_in(labels, " and ", old_label.size) else fail :paths_disagree
  if first != old_label.bytes or second != headers.label(:after).bytes { fail :paths_disagree }
  true
}

// Git puts a tab after a label that has a space.
fn check_label(field: [u8], expected: Str) fails DiffProblem {
  label = unquoted(field.strip_suffix("\t") else field) else fail :bad_path
  if label != expected.bytes { fail :paths_disagree }
}

fn is_mode(field: [u8]) -> Bool { field.size == 6 and field.parse_digits(8) is not none }

fn is_percentage(field: [u8]) -> Bool {
  field.strip_suffix("%") is some(number) and number.parse_digits_max(10, 100) is not none
}

// Such as `71ac1b5..b48aa94 100644`, where the mode is optional.
fn is_index(field: [u8]) -> Bool {
  (hashes, mode) = field.cut(' ')
  (old_hash, some(new_hash)) = hashes.cut_bytes("..") else return false
  if mode is some(digits) and not is_mode(digits) { return false }
  is_hash(old_hash) and is_hash(new_hash)
}

fn is_hash(field: [u8]) -> Bool {
  not field.is_empty() and field.all(byte => byte.to_digit(16) is not none)
}

// A file's lines of a diff, from its first hunk on.
spec fn below_headers(lines: [[u8]]) -> [[u8]] {
  lines[lines.find_where(line => line.starts_with("@@")) else lines.size..]
}

spec fn are_headers(lines: [[u8]], start: Int, end: Int) -> Bool {
  every at, line in lines {
    if start <= at < end { not line.starts_with("@@") }
  }
}
