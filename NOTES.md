# Notes

## Rules that must always hold
These take the diff and the reports at their word, and README.md's "Limits" says where those can mislead. Rules 1 to 7 are about the files that aren't left out.

1. The gains and losses add up exactly to the change in covered lines, and likewise for branches.
2. An untouched line is called a loss only if every earlier run covered it and no later run did.
3. Lines or branches whose report is missing are unknown, and never covered, flaky, lost or untested on that side.
4. A line whose coverage varies between identical runs is set aside, and is never blamed on the change.
5. No untested new line and no lost line goes unreported.
6. A line is only ever compared with itself, wherever the edit or a declared move has put it.
7. A change is `:clean` exactly when it has no loss, no untested addition, no missing report, no side that measured nothing, and nothing in `excluded_covered` or `included_untested`.
8. Input is refused only if it contradicts itself, has a number that's out of range or a path that isn't UTF-8, or is text that isn't a git diff or an LCOV report as README.md describes them. A diff and a report contradict each other when `git diff -B` omits a reported file that another was moved over.
9. The summary's ranges name exactly the findings, whatever the files are called, and its rows add up to "in all".
10. An LCOV report is read whole, just as if its counts had been added one by one, or it's refused and the run is left as it was.
11. In an edited or renamed file, exactly the diff's `-` lines are removed and its `+` lines added, whatever the context.
12. No text crashes either reader, and their time grows in step with its size.
13. A path that a pattern matches gives no entry, finding or missing report, and is in no total. The report lists it if the change names it or a run reports on it.
14. Patterns that match nothing change no answer, and nor do the patterns' order and repeats.
15. Whatever the patterns, no line is taken as untouched in a link whose diff shows its mode and a new target, or in an unnamed file inside a path that's named on both sides, such as an updated submodule. That doesn't cover a link that git prints as a plain rename, or the files inside a path that's named on one side only.
16. Two spellings of a report's path that simplify to the same path give the same answer.

## Other rules
**The change**
- A rewritten line is one removal and one addition, even if most of its text is the same.
- Hunks that are given by hand may come in any order. Each of their numbers may be up to 2^56. A file's length isn't known, so a line past its end isn't noticed.
- A move's files have to be named, even inside an updated submodule.

**The runs**
- A run that lists some of a file's lines didn't cover those that it leaves out, and likewise for branches.
- A side measured nothing if it has no reports but those on left-out files. So a change that adds a project's first file, or deletes its last, is never `:clean`, and the pattern `*` makes any change `:inconclusive`.

**The summary and the refusals**
- If `excluded_covered` or `included_untested` is the only reason for `:inconclusive`, the summary begins "Some code was measured on one side only, so this change may need tests."
- The summary doesn't list flaky code that the change removed.
- "Left out" counts paths, so a file that's renamed from one left-out path to another counts twice. The number has no commas.
- The summary counts runs from 1, and `MissingReport.runs` has indexes from 0.
- A refusal of a diff or a report counts lines from 1, and quotes none of the text.
- If a path has a line break or another character that's unsafe to print, the summary and the refusals show those characters, and that path's backslashes, as `\xHH`. Entries and failures hold the path as it was given.
- Only `compare` sees the patterns, so the other calls refuse bad input even in a left-out file.

**A diff's text**
- A file's headers have to be in git's order, but its `index` and `similarity index` lines may be left out. A link is known only by the mode 120000 on its `index` line, so without that it's read as a plain file.
- A path with a control character, `"` or `\` has to be quoted, as git does.
- A file that's there twice is read twice, and left for `Change.new` to refuse.
- A hunk is refused if it changes nothing, is out of order, isn't where the earlier ones put it, or passes line 2^56.
- Hunks may share context, as `--function-context` prints them. An empty line in one is context, as `diff.suppressBlankEmpty` prints it.
- A rename or a change of mode needs no hunks even if its headers say that the contents changed, since `git diff -w` prints that.
- A binary file or a link that's renamed and changed is deleted under its old path and added under its new one. `--binary` patches are read as binary files.

**A report's text**
- Simplifying a path drops only whole parts that a `/` follows, and a name isn't empty, `.` or `..`. So `a/..`, `/../a` and `a//../b` stay as they are. Only `/` separates folders.
- A root or a folder is read as though it ended with `/`, and an empty one is none.
- A path is refused as empty if nothing is left once it's simplified and the root is off, or once the folder is on, as with `../` in `p`. Nothing in a report has to be UTF-8 but what's left of its paths.
- A line of only whitespace is blank, a number is only digits, and a branch's block and name may be anything, even empty.
