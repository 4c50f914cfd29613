# coverage
This Stet package tells a reviewer what one change did to a project's line and branch coverage. It finds new code that's untested and untouched code that quietly lost its tests, and it explains the movement in the total. It sets aside code whose coverage varies between identical runs, and treats a missing report as unknown coverage.

You give it a git diff, and the LCOV reports of one or more test runs from before and after the change. You can also give the changed lines and the execution counts by hand, so it works with any coverage tool. It opens no files and runs nothing itself. Read [Limits](#limits) before you rely on its verdict.

## Try it
Make a new tool, and add this package to it.
```sh
stet new review tool empty
cd review
stet add PATH/TO/THIS/FOLDER review/coverage
```
Put this in src/main.stet.
```stet
import io
import review/coverage { Change, Run }

// `root` is the folder in which the tests ran.
fn run_of(lcov_file: Path, root: Str) -> Run {
  var run = Run.new()
  run.add_lcov(io.read(lcov_file), root)
  run
}

fn main() -> u8 {
  change = Change.new(coverage.read_diff(io.read("change.diff")))
  before = [run_of("old-1.info", "/ci/old"), run_of("old-2.info", "/ci/old")]
  after = [run_of("new-1.info", "/ci/new"), run_of("new-2.info", "/ci/new")]
  report = coverage.compare(change, before, after, leave_out: ["test/", "*.md"])

  Console.print(report.summary())
  if report.verdict() is :clean { 0 } else { 1 }
}
```
Write its five input files. In real use, the diff comes from `git diff OLD NEW`, and each report comes from one run of your tests. `DA:3,0` says that line 3 ran 0 times.
```sh
cat > change.diff <<'END'
diff --git a/README.md b/README.md
--- a/README.md
+++ b/README.md
@@ -1 +1 @@
-Orders over 100 get a discount.
+Orders over 500 get a discount.
diff --git a/cart.c b/cart.c
--- a/cart.c
+++ b/cart.c
@@ -1,5 +1,7 @@
 int total(int sum) {
-  if (sum > 100)
+  if (sum < 0)
+    return 0;
+  if (sum > 500)
     sum -= 10;
   if (is_retry())
     log_retry();
END

report() { printf '%s\n' "$@" end_of_record; }
report SF:/ci/old/cart.c DA:1,1 DA:2,1 DA:3,1 DA:4,1 DA:5,1 > old-1.info
report SF:/ci/old/cart.c DA:1,1 DA:2,1 DA:3,1 DA:4,1 DA:5,1 > old-2.info
report SF:/ci/new/cart.c DA:1,1 DA:2,1 DA:3,0 DA:4,1 DA:5,0 DA:6,1 DA:7,1 > new-1.info
report SF:/ci/new/cart.c DA:1,1 DA:2,1 DA:3,0 DA:4,1 DA:5,0 DA:6,1 DA:7,0 > new-2.info
```
Allow the tool to read those files, and run it.
```sh
stet needs src/main.stet --fix
stet run
```
It prints this, and exits with 1. No test reaches the new `return 0`, and the untouched discount on line 5 no longer runs.
```text
This change needs tests.

Untested additions
  cart.c:3

Indirect losses
  cart.c:5

Set aside as flaky
  cart.c:7

Lines
  before: 5 covered
  after: 4 covered, 2 untested, 1 flaky
  +2  added, covered (2)
   0  added, untested (1)
  -1  removed, was covered (1)
  -1  lost tests (1)
   0  still covered (2)
  -1  was covered, now flaky (1)
  -1  in all

Left out: 1 file
```
For a second example, run `stet run demo/main.stet` in this package's folder. It gives its hunks and counts by hand, with branches and a function that moves to another file.

## What you give it
**The change** is `Change.new(files, moves)`. A file that it doesn't name is untouched, unless it's inside a path that the change names on both sides.
- `coverage.read_diff(text)` makes the files from what `git diff` prints, as text or bytes, in the diff's order. The diff can have any amount of context. A copy is an added file, and a file whose mode alone changed is skipped. A changed binary file, or a symbolic link with a new target, is deleted and then added.
- `read_diff` refuses a merge's combined diff, color, and prefixes other than `a/` and `b/`. It also refuses `git diff --no-index old new`, which gives a file two paths with no rename. To override a user's settings, give git `--no-color --no-ext-diff --no-textconv --submodule=short --ignore-submodules=untracked --src-prefix=a/ --dst-prefix=b/`.
- Each file is `:added(path)`, `:deleted(path)`, `:edited(path, hunks)` or `:renamed(old_path, new_path, hunks)`. Give `compare` patterns for files that your coverage tool never reports on, such as documents, or their reports will count as missing. To insist on a report for an untouched file, name it as `:edited(path, [])`.
- Git names an updated submodule, such as `lib`, and none of its files. So where the change names `lib` on both sides, each unnamed file whose path begins with `lib/` counts as deleted and then added. All its untested code is then an untested addition, and its reports are expected on both sides once any run reports on it. The same goes for a link that's pointed at another folder.
- A `Hunk` is the four numbers of a header from `git diff -U0`, where a count that git leaves out is 1. Every line in a hunk counts as rewritten, so don't copy the headers of a diff that has context lines.
- A `Move { from, to, count }` says that some removed lines are the same code as some added ones, in any file. They're then compared like untouched lines.
- `change.new_position(path, line)` and `change.old_position(path, line)` map a line to the other side.

**A run** is one run of the whole test suite, and it takes two on a side to show that anything there is flaky. Fill it with `add_lcov(text, root, folder)`, or with `add_line(path, line, count)` and `add_branch(path, line, branch, count)`.
- `add_lcov` reads each record's `DA` and `BRDA` lines, and numbers each line's branches from 0 within the record. The optional `root` is taken off the paths inside it. Records for the same file add up, and empty text adds nothing.
- If the tests ran in a subfolder, give the optional `folder`. Node, run in p/, writes `SF:a.js` where git says p/a.js, so read that with `add_lcov(text, folder: "p")`. Once the root is off, the folder goes in front of each path that doesn't begin with `/`.
- A report's paths are simplified by their text alone, by dropping each `./` and each `name/../`. That's done before the root is taken off, and again once the folder is on. So `test/../h.h` is h.h, and `../u.js` in the folder `p` is u.js. Paths that you give by hand, a diff's paths and the patterns stay as they're written.
- Add the counts of 0 too, since a line that isn't listed is taken not to be code. Use `add_file(path)` for a file that was measured and has no code.
- Add the shards of one run to the same Run. As separate Runs, they'd look flaky.
- Number each branch within its line, and not by the line that it jumps to, which an edit can shift. Spell paths exactly as the change does.
- If a run's report is missing, pass an empty `Run.new()` in its place. Do that too if it lacks a shard, since some of a file's lines or branches are taken for all of them.
- If a run lists none of a file's branches while another run on the same side lists some, its report on them is missing. They're unknown on that side, and the file's lines are still judged. The same goes for missing lines. Nothing is missing where no run on a side lists any.

**The patterns** are optional, as in `compare(change, before, after, leave_out: ["test/", "*.md"])`. A path that matches any of them is left out, as though the change hadn't named it and no run had reported on it. So it gives no entries, findings or missing reports, and is in no total.
- A pattern that begins with `*` matches each path that ends with the rest of it. Any other that ends with `/` matches each path that begins with it. Any other matches just that path.
- No other character is special, so `src/*.c` doesn't match src/a.c. Case matters, and a pattern that matches nothing is no error.
- **Leaving out a submodule takes both `lib` and `lib/`.** `lib` itself has missing reports until it's left out, and leaving out `lib` alone changes nothing for the files inside.
- The two paths of a rename or a move are matched separately. Code that comes out of a left-out path counts as added, and code that goes into one counts as removed.

Input that contradicts itself is refused, with a `BadChange`, a `BadCount` or a `StaleReport` that says where. Text that's no diff or no report is refused with a `BadDiff` or a `BadReport`. Each has a `reason`, and the number of the first `line` that can't be right, or of the last if the text ends too soon.

## What you get
`compare` returns a `Report`.

| Call | What it returns |
|-|-|
| `report.verdict()` | `:needs_tests` if there's an untested addition or an indirect loss. Otherwise `:inconclusive` if a report is missing, if a side has no report on any file (`report.is_unmeasured`), or if anything is in `excluded_covered` or `included_untested`, and else `:clean`. |
| `report.untested_additions()` | The added lines and branches that no later run covered. |
| `report.indirect_losses()` | The untouched or moved ones that every earlier run covered and no later run did. |
| `report.missing_reports` | Where coverage is unknown. Each has a `side`, a `path`, what it `lacks` (`:whole_file`, `:lines` or `:branches`, in that order) and the `runs` that lack it. A run that lacks the whole file is named for that alone. |
| `report.left_out` | The paths that were left out, among those that the change names or a run reports on, sorted and once each. |
| `report.summary()` | All of that as text. If any paths were left out, it ends with how many. |
| `report.lines`, `report.branches` | A `Breakdown`, with `entries`, `entries_in(category)`, `count(category)`, `effect(category)`, `total(side, coverage)` and `net_change()`. |

An `Entry` is one line or branch, with its category, and its position and coverage `before` and `after`. `entry.point()` is where it is now, or where it was if it's been removed. It counts as covered on a side only if every run there covered it. Each entry is in one category, which says what it did to the number that are covered:

| The code | +1 | −1 | 0 |
|-|-|-|-|
| Was added | `added_covered` | | `added_untested` |
| Was removed | | `removed_covered` | `removed_untested` |
| Is untouched or moved | `gained` | `lost` | `still_covered`, `still_untested` |
| Is untouched or moved, but only one side lists it | `included_covered` | `excluded_covered` | `included_untested`, `excluded_untested` |
| Varies between runs on either side | `flaky_to_covered` | `covered_to_flaky` | `flaky` |
| Lacks a report on either side | `unknown_to_covered` | `covered_to_unknown` | `unknown` |

Where several rows fit, the lowest applies.

A person has to look at `excluded_covered` and `included_untested`. An inline function may have lost its last caller, or `#if 1` may have switched on untested code, and counts can't tell those from a harmless exclusion comment.

A project with a million lines and half a million branches, run three times on each side, takes about 5 seconds and 1 GB, including the runs themselves. If any file is left out, the runs are copied without it, which takes up to a third of a gigabyte more. Each pattern is tried on each path.

## Limits
The package takes your diff and your reports at their word.

**It can miss untested code.**
- New code that your coverage tool doesn't list goes unnoticed, such as an inline function that nothing calls. So do new code's branches, if no later run records them.
- An untouched file that no run reports on goes unnoticed, unless you name it in the change.
- Text that's cut off between hunks, files or records looks whole, and so does a diff that stops after the headers of a rename or a new mode. A run that lacks a shard can look whole too. So check that git and your coverage tool succeeded.

**It can compare the wrong code,** and so give a false loss or a false `:clean`, in each of these cases.
- A report comes from the wrong commit.
- The diff omits an edit, as it can under `--ignore-blank-lines` or `-I`.
- A file has a lone carriage return, which ends a line for gcc but not for git.
- The same code is there twice, and git matches one copy with the other.
- The code behind an unchanged link is edited, since git names only the link's target.
- A link is moved to where its target means another file. Git prints a plain rename, and it's followed as one.
- A tool lists a line's branches differently from one record to another, since they're matched by their line and number. gcov does that when a macro gains a condition, or when a C++ template's instantiations change order.

**If you use Node's own coverage, don't rely on the branch results.** Its reports don't say which arm of a branch is which. If `f(a)` has `return a ? 1 : 2`, changing the test from `f(1)` to `f(0)` is `:clean`, though one arm lost its test. Splitting those two calls into two shards of a run gives a loss, though both arms still ran.

**It can't judge some real changes.**
- It refuses `git diff -B` for a file that's moved over another. Git prints only the rename, so an earlier report on the overwritten file gives a `StaleReport`.
- It refuses a path that isn't UTF-8, even a left-out one.
- The files in a submodule or a folder's link that's added, removed or moved have missing reports, since they count as untouched and only one side has them. Unless you leave them out, the change is `:inconclusive` at best, and their untested code isn't listed.

## What's proved
In short, it's proved that the categories add up exactly to the change in covered code, and that code with a missing report is unknown. It's also proved that untouched code is called a loss only if every earlier run covered it and no later run did. The summary's text, and much of the reading of diffs and reports, are only tested.

The rules below hold for lines and for branches, and take your input at its word. "Untouched" means that the change doesn't say otherwise, and "the same branch" means the same number on the same line. The proofs cover the calls that return, and say nothing of time or memory.

**The input**
- `Change.new` accepts a change exactly when it's consistent: its numbers are in range, no file is named twice on a side, each file's hunks line up without overlapping, and each move takes removed lines to added ones that no other move has.
- `add_line` and `add_branch` refuse only a negative count or an impossible line. They record whether that line or branch ran, and leave the others alone.
- `compare` fails exactly when a run reports on a file that the change has only on the other side, and that no pattern matches.
- No number in the input can cause an overflow or an index out of range.

**The readers**
- No text makes `read_diff` or `add_lcov` panic or loop forever.
- A refused report leaves the run as it was. An accepted one adds just its records' files and counts, with none dropped, by the same rule as `add_line` and `add_branch`. Each line's branches are numbered from 0 in the order listed in their record.
- When a file of a diff is read as edited or renamed, its hunks remove exactly its `-` lines and add exactly its `+` lines, whatever the context.

It's only tested that good text is accepted, that paths and numbers are read correctly, and that `read_diff` returns every file of a diff.

**The patterns**
- `left_out` has exactly the paths that a pattern matches, among those that the change names or a run reports on, sorted and once each. No entry or missing report names such a path.
- Patterns that all match nothing change neither the report nor whether `compare` fails. Nor do the patterns' order and repeats.
- The other files are compared as usual, with the same counts and positions. But code that's renamed or moved out of a left-out path counts as added, and code that goes into one counts as removed.
- Patterns hide no untested addition in a file that isn't left out. They hide a loss only if its old or new path is left out.

If you give patterns, the rules below on entries, findings and the verdict are about what remains.

**The mapping,** for lines 1 to 2^56
- A Change has just the files that you named, and in both directions each line goes where your hunks, renames and moves put it. No two lines share a position.
- An unnamed file inside a path that's named on both sides has no lines on the other side. Whatever the patterns, none of its code is taken as untouched, and its untested code is reported unless a pattern matches that file.
- Each entry pairs a line with itself, or a branch with the one of the same number on that line. It `is_moved` exactly when a move takes it. If any path is left out, `is_moved` is only tested.

**The findings**
- The categories' effects add up exactly to the change in covered code, as counted in the runs themselves. Untouched or moved code is never put down as added or removed, and no other code as gained or lost.
- Code is called a loss only if every earlier run covered it and no later run did. All such code is reported, at its new position, if no later run lacks its report and at least one still lists it.
- The untested additions are exactly the code with no old position that a later run lists and none covered, where no later run lacks its report.
- Code is always in an unknown category if its report is missing on a side where the code exists. So added code needs no earlier report, and removed code no later one. A line's report is missing if a run lacks its file, or lists none of that file's lines while another run on that side lists some.
- Code whose coverage varies between the runs on one side is always in a flaky or an unknown category.
- `missing_reports` has exactly the files whose whole report, lines or branches are missing on a side where they're known to be, with the runs that lack each. A file is known if the change names it or a run on either side reports on it.

**The verdict**
- It's `:needs_tests` exactly when the runs show such a loss or such an untested addition.
- Otherwise it's `:clean` exactly when no report is missing, each side reports on something, and no untouched or moved code went from covered to unlisted, or from unlisted to untested.
- So it's never `:clean` if a side has no runs, if any run is empty, or if a later run lacks a file that an earlier one reported on and that's still there.
- In a `:clean` change, any untouched or moved code that every earlier run covered is still covered by at least one later run.

## What's only tested
- **The summary is read back** for generated projects. Its ranges have to name exactly the findings, its rows have to add up to "in all", and its totals, headline and missing reports have to be the report's. Fixed examples check the layout and the "Left out" line. Drawn file names check that none can forge a row, or put a control character in a summary or a refusal.
- **The rest of a report is compared with a model,** in which each line of a generated project knows its own history. That checks the choice among the other categories, that nothing is listed twice, that lines and branches are kept apart, and the order of entries and of missing reports. The projects have files that swap or reuse paths, files inside a changed path, empty and partial runs, and paths that are left out.
- **Damaged changes check which file, hunk or move a `BadChange` blames,** against a reader that goes line by line. Fixed examples check the wording of each refusal.
- **Generated diffs and reports are read back, and damaged.** That checks which text is refused, and which line is blamed and why. It also checks a diff's files, with their kinds, paths and order, and that each stretch of changed lines is one hunk, numbered as by `-U0`. A slow simplifier checks that two spellings of a report's path give the same answer.
- **The real git checks that a diff is read as git means it.** test/git.stet has it compare 500 random edits, with context and without, and checks every line's position against the files' text. test/git_files.stet reads its diffs of copies, renames and binary files with awkward names. test/git_links.stet turns files, folders, links and submodules into each other, and checks that only lines with the same text are paired. That a link with a new target keeps no lines is only tested too.
- **No test runs a coverage tool.** Three examples have counts that were recorded from gcov, and two from Node.
- **Large inputs are tried by two scripts.** test/large.stet compares a million lines, with patterns, without, and as a submodule. test/large_text.stet times the readers on texts of millions of lines.

That each entry has a side and a category is checked at run time.

## Working on it
coverage.stet has the public names, and src/ has the code. Most of what's proved is stated in laws/, and src/diff_rules.stet defines what hunks and moves mean there. NOTES.md has the rules that a change has to keep. Check your work with `stet prove --thorough`, and then `stet test --thorough --scripts`, which also runs the example above.
