# Notes

## Open questions
- **May a change pass when a side measured nothing?** A side whose reports are all missing looks just like an empty project. It's never `:clean`, which is the safer answer. So a change that adds a project's first file, or deletes its last, is at best `:inconclusive`.
- **What is "the total" when runs disagree?** The spec doesn't say. A line counts as covered only if every run on its side covered it. So the total falls when a line turns flaky or a report goes missing, and the breakdown puts that down to its own category, never to a loss.
- **Is it a loss when a covered line drops out of its file's report?** That can be harmless (an exclusion comment) or not (gcov drops an inline function that has lost its last caller), and counts can't tell which. It isn't called a loss, so the change can be `:clean`. It gets its own category, and the summary lists the line. The alternative is to call it a loss, or the change `:inconclusive`.
- **Is untouched code new when a change switches it on?** Turning `#if 0` into `#if 1` above an untested function is `:clean`, and the summary lists the function as newly measured. The alternative is to call it an untested addition, which would also blame a change for removing an exclusion comment.
- **Which branch is which after an edit?** Branches are matched by their line and the number that the caller gives them within it. If a tool renumbers the branches of an untouched line, the wrong ones are compared. gcov does so when a macro gains a condition, and a new branch can then be called a loss. The alternative is to set aside a line's branches whenever the two sides list different numbers, which would hide any real loss among them.

## Rules that must always hold
1. The gains and losses add up exactly to the change in covered lines, and likewise for branches.
2. An untouched line is called a loss only if every earlier run covered it and no later run did.
3. Lines or branches whose report is missing are unknown, and never covered, flaky, lost or untested on that side.
4. A line whose coverage varies between identical runs is set aside, and is never blamed on the change.
5. No untested new line and no lost line goes unreported.
6. A line is only ever compared with itself, wherever the edit or a declared move has put it.
7. A change is never `:clean` beside a loss, an untested addition or a missing report.
8. Input is refused only if it contradicts itself, or has a number that's out of range.
9. The summary's ranges name exactly the findings, whatever the files are called, and its rows add up to "in all".

## Other rules
- A rewritten line is one removal and one addition, even if most of its text is the same.
- One run that lacks a report on a file makes the whole file unknown on that side, whatever the other runs say.
- An added line can be called untested with no earlier report, since it didn't exist then.
- A run that lists some of a file's lines didn't cover those that it leaves out, and likewise for branches.
- With one run on a side, nothing there is flaky.
- Flaky code, and untouched code that only one side lists, never change the verdict.
- Hunks may come in any order. They're refused if they overlap, or if the untouched lines between them differ in number on the two sides.
- A move is refused unless it takes removed lines to added ones, and no line may be in two moves. A copy is an addition.
- A report on a file that can't be there, such as a deleted file after the change, is refused.
- Lines are numbered from 1, up to 2^56, and a negative count is refused. A file's length isn't known, so a line past its end isn't noticed.
- If a path has a line break or another character that's unsafe to print, the summary and the refusals show those characters, and that path's backslashes, as `\xHH`. Entries and failures hold the path as it was given.
- The summary counts runs from 1, and `MissingReport.runs` has indexes from 0. The summary doesn't list flaky code that the change removed.
