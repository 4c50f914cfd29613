# Notes

## Open questions
- **What is "the total" when runs disagree?** The spec doesn't say. A line counts as covered only if every run on its side covered it. So the total falls when a line turns flaky or a report goes missing, and the breakdown puts that down to its own category, never to a loss.
- **Is it a loss when a covered line drops out of its file's report?** That can be harmless (an exclusion comment) or not (a template that no test instantiates any more), and counts can't tell which. It isn't called a loss. It gets its own category, and the summary lists the line.
- **Which branch is which after an edit?** Branches are matched by their line and the number that the caller gives them within it. If a tool renumbers the branches of an untouched line, the wrong ones are compared.

## Rules that must always hold
1. The gains and losses add up exactly to the change in covered lines, and likewise for branches.
2. An untouched line is called a loss only if every earlier run covered it and no later run did.
3. A missing report means unknown coverage. It's never taken as tested or as untested.
4. A line whose coverage varies between identical runs is set aside, and is never blamed on the change.
5. No untested new line and no lost line goes unreported.
6. A line is only ever compared with itself, wherever the edit or a declared move has put it.
