# Notes

## Open questions about the spec
SPEC.md is a short brief. These are the answers that the program gives where it's silent.

- **What are tutorials and descriptions written in?** Tutorials are Markdown, and the description of the tool is one JSON file.
- **Are two groups of tabs independent?** Not if they share labels. A reader who chose Linux over Windows is never taken to choose Windows over Linux later. All other combinations are paths.
- **What if a block could be either commands or output?** It's taken for output. So a `console` block or an unlabeled one that has no prompt isn't checked.
- **What does a tab that has only prose do, such as "Console"?** Nothing, unless a comment in it says what it creates or deletes.

## Rules that must always hold
1. No example is ever run, and no file is changed.
2. Sample output is never taken for a command.
3. Every finding points to the line and column where I wrote the word, even in a continued command.
4. An option that the tool doesn't have is reported, and a correct command isn't.
5. A step that needs a resource which the reader hasn't created, or has deleted, is reported.
6. A billable resource that a reader still has at the end is reported.
7. Every path through the tabs is checked, and nothing is reported for a path that no reader takes.
