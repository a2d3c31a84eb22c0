# Notes

## Open questions about the spec
SPEC.md is a short brief. These are the answers that the program gives where it's silent.

- **What are tutorials and descriptions written in?** Tutorials are Markdown, and the description of the tool is one JSON file.
- **Are two groups of tabs independent?** Not if they share labels. A reader who chose Linux over Windows is never taken to choose Windows over Linux later. All other combinations are paths.
- **What if a block could be either commands or output?** It's taken for output. So a `console` block or an unlabeled one that has no prompt isn't checked.
- **Where does a sentence end?** At a full stop and a space. Also at `?` or `!`, or at any of the three before a closing bracket, quote or `**`, unless the next word begins in lower case.
- **What else starts a paragraph?** What does so on the page: a deeper quote, a rule, the line after a heading's underline, a table's row, a callout's mark (`:::`, `!!!`, `???`) and the end of a tab. A first line that's only a tag, such as `<Note>`, or `[!NOTE]`, isn't part of the paragraph below it. So a break that leaves such a mark at the start of a line isn't just wrapping, and nor is one inside a `doccheck:` comment.
- **Does deleting a container delete what's `existing` in it?** No. Every container is taken to come with those names, so they can be used once it's created again. What the tutorial put inside them is deleted.
- **Does ensuring something that's assumed make it the tutorial's to delete?** Yes. A step that ensures counts as the creation, even if the reader had the resource, so a billable one is then reported unless it's deleted or kept.
- **Does assuming something that the reader created excuse them from deleting it?** No, and nor does assuming something inside it. `keeps` does.
- **Should a variable that holds options be looked into?** It isn't. After `FLAGS="--szie small"`, `cloud vm list $FLAGS` has no finding, and `cloud $FLAGS vm create a` isn't a step. PowerShell's `@params` is an ordinary word. Expanding them would catch more, but a finding would point to the variable and not to the option.
- **Should loops and functions be followed as they'd run?** They're read once, where they're written. So `for n in a b; do cloud vm delete $n; done` doesn't delete `a`, two loops that create `$n` clash, and a clean-up function at the top is out of order. A loop over plain words could be unrolled.
- **Does `|| exit 1` mean that a step may fail?** Yes, as any `||` does, so a missing resource isn't reported there. It could be taken to mean that the step has to succeed.
- **Is what follows `# Output:` and another comment more output, or more commands?** Commands, since the output is taken to be in the comments. After a blank line it's output, even if comments come next. Always ending the script there would silently skip real commands.
- **Which other prompts, phrases and tabs should be known?** Only those in README.md are. After `(venv) $ `, `% ` or `bash-5.1$ ` a command isn't checked, and in a `bash` block its output is. "You should see:" doesn't announce output. `<CodeGroup>`, MyST's tabs and the like are read as steps in a row, and Microsoft Learn's `#tab/linux/cli` is one label that isn't linked to `cli`.
- **Should a tutorial with too many paths be given up on?** It isn't, so the slow kinds that README.md names can hang a run, and repeating `A=$A$A` can use up memory. A limit would leave part of such a tutorial unchecked.
- **What does a tab that has only prose do, such as "Console"?** Nothing, unless a comment in it says what it creates or deletes.

## Rules that must always hold
1. No example is ever run, and no file is changed.
2. Sample output is never taken for a command.
3. Every finding points to the line and column where I wrote the word, even in a continued command.
4. An option that the tool doesn't have is reported, and a correct command isn't.
5. A step that needs a resource which the reader hasn't created, or has deleted, is reported.
6. A billable resource that a reader still has at the end is reported.
7. Every path through the tabs is checked, and nothing is reported for a path that no reader takes.
8. Where the lines of a paragraph break never changes what is taken for a command.
9. Creating something in a container that the reader has deleted is reported, whether the command names the container or it was selected.

## Other rules that a user would notice
Files
- A folder is searched for .md, .mdx and .markdown files, apart from hidden folders and node_modules. A link to a folder isn't followed. A folder with none is an error, and so is a link to a file outside the folder, or a file that isn't UTF-8. The other files are still checked.
- A description with an unknown field, or one that contradicts itself, stops the run.
- Blocks inside an HTML or MDX comment aren't read. Nor are inline code, `<pre>` elements and included files.
- A code block or a comment that's never closed is a finding, and nothing after it is read. So are tab tags that don't pair up, though reading goes on.

Commands
- Comments, bullets, emphasis, formatting tags such as `<summary>`, a callout's mark, a heading's underline, hard line breaks and extra spaces aren't among the words that introduce a block. Nor is the prose in an "Output" tab.
- A "not checked" line points to the start of the tool's word, path and all, in the command that comes first in the text. A tool that has no subcommands never gets one. A heading counts as prose, so a block under "## Output" can.
- The tool is recognized at the start of a command, by any path, and after `sudo`, `env`, `time`, `nohup`, `exec` or `watch`. It isn't after any other, such as `timeout`, `xargs`, `ssh`, `trap` or `sh -c`. A command in braces needs a space after the `{`, or it's a placeholder.
- A prompt only counts at the block's margin. A bare `#`, `%` or `>` isn't one. Nor is a line in a here-document, in a script's quote or block comment, or after its `# Output:`. What follows a `PS>` prompt is read as PowerShell.
- In a session, a loop, an `if` or braces are read to their end, with or without second prompts. If they're never closed, only the lines with second prompts are. An indented `> file` that continues a line is a redirection, but `> --option` is a prompt.
- `# Output:` doesn't end a script if it's in a here-document or a quote, or if the next line is a comment too, since the output is then taken to be in comments.
- A quote, substitution or here-document that's never closed hides the rest of its script. That's a finding if the hidden lines mention the tool. So is nesting more than 200 deep.
- A here-document's end mark that's indented further than its `<<` line only counts if no other follows. Once one has counted, or was missing, the rest of the block is taken to be written that way. PowerShell's `@'` and `@"` begin here-documents too.
- A space or a comment after a continuing backslash is a finding, and so is an indented `--option` line whose backslash is missing. The command is then checked as it was meant. A cut-off line that isn't indented, or begins with a short option, isn't noticed.
- A finding about `--name=value`, `-abc` or a synopsis such as `[--a [--b]]` points to the start of that word. One about something missing points to the subcommand.
- Options can't be abbreviated, and a subcommand's options have to come after it. `...` can stand for options, arguments or subcommands. Where a subcommand is due, checking stops at an option of one further down, or at any word that may be an argument.
- An option that needs a value takes the next word, unless that's unquoted and either begins with `--` or is exactly another option. One that takes many stops at any option, or at a synopsis such as `[--size SIZE]`. Nothing after `--` is an option.
- After an unknown option, a word that may be its value is only taken as an argument if a required one is missing, and surplus arguments aren't reported.
- A variable that's assigned in PowerShell can then be spelled in any case, and `$env:NAME` is `$NAME`.
- A list isn't split inside brackets or backticks.
- Where an option's real choices are in capitals, a word in capitals is only a placeholder if it begins with `YOUR_` or `MY_`, or is the option's own name.

Resources
- A wrong step still has its effect, and so does a command with a bad option. One with an unknown subcommand has none.
- One command uses, then deletes, then creates, in whatever order its words come.
- "Isn't created until" names the next creation on the reader's own path.
- A placeholder is followed by its spelling. If the tutorial creates it nowhere, in any tab, it's the reader's own, and using it isn't a finding.
- An id that's captured from a command's output isn't known to be that command's resource. Deleting by it needs a `deletes` comment.
- Loops, branches and functions are read once, in the order that they're written. A command is never out of order if it follows `!`, or is anywhere in a pipeline that's followed by `||` or in the condition of an `if` or a `while`.
- A name is only the same resource if it's in the same containers. They're the first of each kind that the command names, or else the selected ones.
- Creating or ensuring something in a selected container that's been deleted is reported at the new resource's name, once for each such container around it. A delete counts even if the container was never created. Otherwise one that was never created is reported only where it's selected, and a step that uses or deletes something in a selected container is judged by that thing alone.
- A container takes along what the reader's own path has named by then. Anything else in it was never created, for that reader. If telling those readers apart takes more than 50 cases, all are told that it went with its container.
- An `existing` name is never left behind, even if the tutorial creates it again. Keeping a container doesn't keep what's in it.
- Deleting a resource that another still refers to, such as a machine's network, isn't a finding.

Tabs
- Labels are compared without regard to ASCII case. Groups with different `groupId`, `syncKey` or `group` attributes are independent.
- A `<Tab>` with no attributes is a tab if it's directly in a group, and otherwise the key. A tab with no label takes one from its group's `items`.
- Any rule ends a group of Microsoft Learn's tabs, apart from four or more dashes just below prose, which underline a heading.
- A label that's repeated within a group, or in a group inside it, is a separate choice.
- A step that goes wrong in the same way on several paths is reported once. If it's out of order on one path, it needn't also be reported for a path that never creates what it needs.
