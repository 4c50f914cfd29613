# Notes

## Rules that must always hold
These take the diff and the reports at their word, and README.md's "Limits" says where those can mislead. Rules 1 to 7 are about the files that aren't left out.

1. The gains and losses add up exactly to the change in covered lines, and likewise for branches.
2. An untouched line is called a loss only if every earlier run covered it and no later run did.
3. Lines or branches whose report is missing are unknown, and never covered, flaky, lost or untested on that side.
4. A line whose coverage varies between identical runs is set aside, and is never blamed on the change.
5. No untested new line and no lost line goes unreported.
6. A line is only ever compared with itself, wherever the edit or a declared move has put it.
7. A change is `:clean` exactly when it has no loss, no untested addition, no missing report, no side that measured nothing, and nothing in `excluded_covered` or `included_untested`.
8. Input is refused only if it contradicts itself, has a number that's out of range or a path that isn't UTF-8, or is text that isn't a git diff or an LCOV report as README.md describes them. A diff and a report contradict each other when `git diff -B` omits a reported file that another was moved over.
9. The summary's ranges name exactly the findings, whatever the files are called, and its rows add up to "in all".
10. An LCOV report is read whole, just as if its counts had been added one by one, or it's refused and the run is left as it was.
11. In an edited or renamed file, exactly the diff's `-` lines are removed and its `+` lines added, whatever the context.
12. No text crashes either reader, and their time grows in step with its size.
13. A path that a pattern matches gives no entry, finding or missing report, and is in no total. The report lists it if the change names it or a run reports on it.
14. Patterns that match nothing change no answer, and nor do the patterns' order and repeats.
15. Whatever the patterns, no line is taken as untouched in a link whose diff shows its mode and a new target, or in an unnamed file inside a path that's named on both sides, such as an updated submodule. That doesn't cover a link that git prints as a plain rename, or the files inside a path that's named on one side only.
16. Two spellings of a report's path that simplify to the same path give the same answer.

## Other rules
- A rewritten line is one removal and one addition, even if most of its text is the same.
- One run that lacks a report on a file makes the whole file unknown on that side, whatever the other runs say.
- An added line can be called untested with no earlier report, since it didn't exist then.
- A run that lists some of a file's lines didn't cover those that it leaves out, and likewise for branches.
- With one run on a side, nothing there is flaky.
- A side measured nothing if it has no report on any file. So a change that adds a project's first file, or deletes its last, is never `:clean`.
- The total counts only what every run on its side covered. So it falls when a line turns flaky or a report goes missing, which is never put down to a loss.
- Branches are matched by their line and number, even if the tool renumbered them.
- Code in `excluded_covered` or `included_untested` is no loss, no untested addition and no missing report. If it's the only reason for `:inconclusive`, the summary begins "Some code was measured on one side only, so this change may need tests."
- Flaky code, `included_covered` and `excluded_untested` never change the verdict.
- Hunks may come in any order. They're refused if they overlap, or if the untouched lines between them differ in number on the two sides.
- A move is refused unless it takes removed lines to added ones, and no line may be in two moves. A copy is an addition.
- A move's files have to be named, even inside an updated submodule.
- A report on a file that can't be there, such as a deleted file after the change, is refused.
- A report on a left-out file is never refused as stale. `Change.new` and the readers don't see the patterns, so they refuse bad input even in such a file.
- A side whose reports are all on left-out files measured nothing, so the pattern `*` makes any change `:inconclusive`.
- Where a rename or a move has just one path left out, each path is judged alone. So code that comes out of a left-out path needs tests even if it wasn't edited, and code that goes into one is never a loss.
- "Left out" counts paths, so a file that's renamed from one left-out path to another counts twice. The number has no commas.
- Lines are numbered from 1, up to 2^56, and a negative count is refused. A file's length isn't known, so a line past its end isn't noticed.
- If a path has a line break or another character that's unsafe to print, the summary and the refusals show those characters, and that path's backslashes, as `\xHH`. Entries and failures hold the path as it was given.
- The summary counts runs from 1, and `MissingReport.runs` has indexes from 0. The summary doesn't list flaky code that the change removed.
- A refusal of a diff or a report counts lines from 1, and quotes none of the text.
- A file's headers have to be in git's order, but its `index` and `similarity index` lines may be left out. A path with a control character, `"` or `\` has to be quoted, as git does.
- In a diff's text, a hunk is refused if it changes nothing, is out of order, or isn't where the earlier ones put it. Hunks may share context, as `--function-context` prints them. A file that's there twice is left for `Change.new` to refuse.
- An empty line in a hunk is context, as `diff.suppressBlankEmpty` prints it. `--binary` patches are read as binary files.
- A link is known only by the mode 120000 on its `index` line. Without that line, it's read as a plain file.
- A binary file or a link that's renamed and changed is deleted under its old path and added under its new one.
- A rename or a change of mode needs no hunks even if its headers say that the contents changed, since `git diff -w` prints that.
- In a report, only what's left of the paths has to be UTF-8. A path is empty if nothing is left once it's simplified and the root is off, or once the folder is on, as with `../` in `p`. A root or a folder may end with `/`, and an empty one is none. Only `/` separates folders.
- Simplifying drops only whole parts that a `/` follows, and a name isn't empty, `.` or `..`. So `a/..`, `/../a` and `a//../b` stay as they are. The root is simplified as though it ended with `/`.
- In a report, a line of only whitespace is blank, a number is only digits, and a branch's block and name may be anything, even empty.
