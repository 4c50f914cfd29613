# Reviews

## 2027-01-08, at 1ce1281
I found one bug. Everything below was seen through a separate program that imports the package.

### What I tried
- 6,000 generated projects went from a diff and LCOV text to entries, with moves, patterns, flaky lines and missing reports. Every entry and `left_out` agreed with a model of my own.
- 22,000 diffs from git 2.39, under 22 sets of options, were checked against the files' text. They had awkward names, links, binary files and lines that look like headers. All were right, apart from the options named below, and `-R`, whose swapped prefixes are refused.
- Real counts from gcov, real LCOV reports from Node 22, and a real submodule.
- A million lines, a million branches on one line, 100,000 renames, 300,000 moves, 2,000 runs a side, and 20,000 patterns on 100,000 files. Each took under 7 s.

### Bug: an updated submodule's lines are compared with the wrong lines
A project has the submodule `lib`, and its one test, t.c, calls `f(1)`. This is lib/z.c:
```c
// A comment.
int f(int x) {
  if (x)
    return 1;
  return 0;
}
```
The change updates `lib` to a commit that only deletes the comment. With the options that README.md recommends, git prints:
```diff
diff --git a/lib b/lib
index 49c7828..d4195ea 160000
--- a/lib
+++ b/lib
@@ -1 +1 @@
-Subproject commit 49c782827fa826edbd49d5c9a504bee5b78e4321
+Subproject commit d4195ea85bc8f031d4508ea23cd13e9fd221fa77
```
These are gcov's counts, where a space stands for a line break:
- Before: `SF:t.c DA:1,1 end_of_record SF:lib/z.c DA:2,1 DA:3,1 BRDA:3,0,0,1 BRDA:3,0,1,0 DA:4,1 DA:5,0 end_of_record`
- After: `SF:t.c DA:1,1 end_of_record SF:lib/z.c DA:1,1 DA:2,1 BRDA:2,0,0,1 BRDA:2,0,1,0 DA:3,1 DA:4,0 end_of_record`

**The right answer** has no loss. The same code ran on both sides, and SPEC.md allows a loss only if every earlier run covered the line. The diff says that `lib` changed but not how, so `:inconclusive` or a refusal would be right.

**What it did:** `:needs_tests`, with the indirect loss lib/z.c:4. That's `return 0;`, which never ran. It was compared with `return 1;`, against rules 2 and 6 of NOTES.md. The summary also says that reports are missing on a file called `lib`.

A caller who quiets those rows with the pattern `lib` keeps the false loss, and can get a false pass too. If the update instead rewrites `return 0;` as the untested `return 1 / x;`, it's `:clean`, with that line counted as "still untested". `git diff --submodule=diff`, which has the real hunks, is refused at line 1. To leave a submodule out takes both `lib` and `lib/`.

### For the owner to decide
I don't count these as bugs, since they follow the rules as written. Each could still hurt a user.

These give `:clean` for a change that needs tests:
- **Node's branches.** Its LCOV reporter lists a line's branches by what ran, so README.md's limit on branch numbers is met in everyday use. For `return a ? 1 : 2`, changing the test from `f(1)` to `f(0)` is `:clean`, though one arm lost its test. It errs the other way too: splitting `f(1); f(0)` into two shards of one Run gives a false loss.
- **Code that goes into a left-out path** (the open question in NOTES.md). Rename p.c to test/p.c, and let it lose its tests. With `test/` it's `:clean`.
- **Paths with `..`.** `test/` leaves out `SF:test/../h.h`, and so hides a loss in h.h.
- **A diff that's cut off.** If git fails and prints nothing, a rewritten, untested line is "still untested".
- **Reports from the wrong commit.** With the earlier report on both sides, a line that's added at the end of a file passes.
- **A missing shard.** If it leaves one earlier run with a count of 0, a real loss is set aside as flaky.
- **No branches in any later run.** A rewritten line passes, though the earlier runs had branches there.

These give a false loss:
- **`git diff --ignore-blank-lines`** drops hunks that shift lines. Deleting a blank line above `f` then makes its `return 0;` a loss. `-I` drops hunks too. Only some such diffs are refused.
- **gcov's renumbered branches.** Changing a macro from `(x)` to `(y && x)` makes the new branch a loss.

These refuse real input:
- **`git diff -B`, when a file is moved over another.** After `git mv -f b.c a.c`, git prints only the rename. `compare` then fails with "a run before the change reports on a.c, which wasn't there at the time", though it was.
- **Bad input in a left-out file.** A fixture with a Latin-1 name, or `DA:1,-1`, in test/ refuses the whole diff or report, even with the pattern `test/`.

## 2027-01-08, second review, at 579b884
I found one more bug. The code hasn't changed, so the one above still stands. Everything below was seen through a program that imports the package. I wrote gcov's counts out as LCOV myself.

### What I tried
- Real projects with git and gcov or Node 22. They had sources behind links, repeated code, identical files, C++ templates, a header shared by two files, odd line endings, TypeScript, and a package in a subfolder.
- 58,000 one-file diffs under *combined* git options, such as `-W` with `-U0`, `-w`, `-B` and the Python, C++ and Markdown drivers. Each one's hunks agreed with a reader of my own and with the files' text. 188 diffs from this project's history were all accepted.
- README.md's first example builds in a new project, after `stet add` and `stet needs --fix`.
- README.md's million-line project, with paths of 120 bytes and every line and branch lost, took 9 s and 1.2 GB, summary included.

### Bug: pointing a link at another file is read as an edit of the code's line 1
z.c is a symbolic link that chooses between v1.c and v2.c. The project is built with `gcc --coverage t.c z.c`, and its one test, t.c, calls `f(1)`. This is v1.c, and v2.c is the same but has `return 1 / x;` as line 4:
```c
int f(int x) {
  if (x)
    return 1;
  return 0;
}
```
The change points z.c at v2.c. With the options that README.md recommends, git prints:
```diff
diff --git a/z.c b/z.c
index 83153a2..3b6b673 120000
--- a/z.c
+++ b/z.c
@@ -1 +1 @@
-v1.c
\ No newline at end of file
+v2.c
\ No newline at end of file
```
gcov reports under the link's name, with the same counts on both sides: `SF:t.c DA:1,1 end_of_record SF:z.c DA:1,1 DA:2,1 BRDA:2,0,0,1 BRDA:2,0,1,0 DA:3,1 DA:4,0 end_of_record`. There are no patterns.

**The right answer** isn't `:clean`. z.c:4 is now code that no earlier run measured and no later run covered, and the mode 120000 shows that the hunk is about a link and not its code. Making the same edit in a plain z.c gives `:needs_tests` for z.c:4, and so does replacing a plain z.c with this link. `:inconclusive` or a refusal would be fair too.

**What it did:** `:clean`, with no missing report or other warning. Line 1 counted as rewritten, though it's the same. `return 1 / x;` was compared with `return 0;` and called "still untested", against rules 5 and 6 of NOTES.md.

It gives a false loss too. Let v2.c be the code above, and v1.c the same with a comment line on top. It's then `:needs_tests`, with the indirect loss z.c:4. That's `return 0;`, which never ran, so SPEC.md rules it out. Pointing a folder's link `cur` from v1 to v2 gives the same loss, at cur/z.c:4.

### For the owner to decide
I don't count these as bugs, since they follow the rules as written, or the input needn't show the trouble. Each could still hurt a user.

These give `:clean` for a change that needs tests:
- **New code that the tool doesn't list.** Add a `static inline` function that nothing calls to a covered header, or code under an `#ifdef` that's off. gcov omits it, and so does the summary. Yet an inline function that *loses* its last caller is `:inconclusive`.
- **A stray carriage return.** gcc ends a line at a lone CR, and git doesn't. Put a comment that ends in CR CR LF above `f`, and rewrite `return 0;` as the untested `return 1 / x;`. The covered line above it is taken for the addition. A file with only CRs passes too, while CR LF is judged correctly.
- **An edit behind a link.** z.c links to vendor/z.c, which gets that same rewrite. With the pattern `vendor/` it's `:clean`, though z.c isn't left out.

These give a false loss:
- **An edit behind a link, with no pattern.** Deleting a comment above `f` in the link's target makes z.c:4 a loss, beside missing reports on the target.
- **Code that's there twice.** Swap a tested `f` and an untested `g` that have the same body. Git changes only their first lines, so the body of `g` is a loss, though it never ran. Likewise, move the identical files a/z.c (tested) and b/z.c (untested) to y/ and x/. Git pairs them the other way, and x/z.c is a loss.
- **C++ templates.** gcov lists a line's branches once for each instantiation. Just reordering a test's `f(1); f(0L);` swaps them, which gives two lost branches.
- **A package in a subfolder.** Node, run in p/, writes `SF:a.js`, while git says p/a.js. Deleting a comment there makes a.js:4 a loss, beside missing reports on p/a.js. `root` can take a folder off a report's paths, but nothing can put one on.
