# Reviews

## 2027-01-08, at 1ce1281
I found one bug. Everything below was seen through a separate program that imports the package.

### What I tried
- 6,000 generated projects went from a diff and LCOV text to entries, with moves, patterns, flaky lines and missing reports. Every entry and `left_out` agreed with a model of my own.
- 22,000 diffs from git 2.39, under 22 sets of options, were checked against the files' text. They had awkward names, links, binary files and lines that look like headers. All were right, apart from the options named below, and `-R`, whose swapped prefixes are refused.
- Real counts from gcov, real LCOV reports from Node 22, and a real submodule.
- A million lines, a million branches on one line, 100,000 renames, 300,000 moves, 2,000 runs a side, and 20,000 patterns on 100,000 files. Each took under 7 s.

### Bug: an updated submodule's lines are compared with the wrong lines
A project has the submodule `lib`, and its one test, t.c, calls `f(1)`. This is lib/z.c:
```c
// A comment.
int f(int x) {
  if (x)
    return 1;
  return 0;
}
```
The change updates `lib` to a commit that only deletes the comment. With the options that README.md recommends, git prints:
```diff
diff --git a/lib b/lib
index 49c7828..d4195ea 160000
--- a/lib
+++ b/lib
@@ -1 +1 @@
-Subproject commit 49c782827fa826edbd49d5c9a504bee5b78e4321
+Subproject commit d4195ea85bc8f031d4508ea23cd13e9fd221fa77
```
These are gcov's counts, where a space stands for a line break:
- Before: `SF:t.c DA:1,1 end_of_record SF:lib/z.c DA:2,1 DA:3,1 BRDA:3,0,0,1 BRDA:3,0,1,0 DA:4,1 DA:5,0 end_of_record`
- After: `SF:t.c DA:1,1 end_of_record SF:lib/z.c DA:1,1 DA:2,1 BRDA:2,0,0,1 BRDA:2,0,1,0 DA:3,1 DA:4,0 end_of_record`

**The right answer** has no loss. The same code ran on both sides, and SPEC.md allows a loss only if every earlier run covered the line. The diff says that `lib` changed but not how, so `:inconclusive` or a refusal would be right.

**What it did:** `:needs_tests`, with the indirect loss lib/z.c:4. That's `return 0;`, which never ran. It was compared with `return 1;`, against rules 2 and 6 of NOTES.md. The summary also says that reports are missing on a file called `lib`.

A caller who quiets those rows with the pattern `lib` keeps the false loss, and can get a false pass too. If the update instead rewrites `return 0;` as the untested `return 1 / x;`, it's `:clean`, with that line counted as "still untested". `git diff --submodule=diff`, which has the real hunks, is refused at line 1. To leave a submodule out takes both `lib` and `lib/`.

### For the owner to decide
I don't count these as bugs, since they follow the rules as written. Each could still hurt a user.

These give `:clean` for a change that needs tests:
- **Node's branches.** Its LCOV reporter lists a line's branches by what ran, so README.md's limit on branch numbers is met in everyday use. For `return a ? 1 : 2`, changing the test from `f(1)` to `f(0)` is `:clean`, though one arm lost its test. It errs the other way too: splitting `f(1); f(0)` into two shards of one Run gives a false loss.
- **Code that goes into a left-out path** (the open question in NOTES.md). Rename p.c to test/p.c, and let it lose its tests. With `test/` it's `:clean`.
- **Paths with `..`.** `test/` leaves out `SF:test/../h.h`, and so hides a loss in h.h.
- **A diff that's cut off.** If git fails and prints nothing, a rewritten, untested line is "still untested".
- **Reports from the wrong commit.** With the earlier report on both sides, a line that's added at the end of a file passes.
- **A missing shard.** If it leaves one earlier run with a count of 0, a real loss is set aside as flaky.
- **No branches in any later run.** A rewritten line passes, though the earlier runs had branches there.

These give a false loss:
- **`git diff --ignore-blank-lines`** drops hunks that shift lines. Deleting a blank line above `f` then makes its `return 0;` a loss. `-I` drops hunks too. Only some such diffs are refused.
- **gcov's renumbered branches.** Changing a macro from `(x)` to `(y && x)` makes the new branch a loss.

These refuse real input:
- **`git diff -B`, when a file is moved over another.** After `git mv -f b.c a.c`, git prints only the rename. `compare` then fails with "a run before the change reports on a.c, which wasn't there at the time", though it was.
- **Bad input in a left-out file.** A fixture with a Latin-1 name, or `DA:1,-1`, in test/ refuses the whole diff or report, even with the pattern `test/`.
