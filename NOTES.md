# Notes

The known limits in README.md are where the program falls short of the rules here.

## Rules that must always hold
1. No example is ever run, and no file is changed.
2. Sample output is never taken for a command. Whichever known prompt a session uses, just the same commands are checked.
3. Every finding points to the line and column where its word is written, even in a continued command. A column counts characters, and a tab is one. For a word that a variable holds, that's the variable's `$` in the command.
4. An option that the tool doesn't have is reported, whether its command runs once, often or never. A correct command isn't reported.
5. A step that needs a resource which the reader hasn't created, or has deleted, is reported. That includes creating something in a deleted container, whether the command names the container or it was selected.
6. A billable resource that a reader still has at the end is reported, and one that they've deleted, by its name or its captured id, isn't. Cleanup that only runs on the way to a failing `exit` never hides a bill, whether it's in an `if` or in braces.
7. Every mix of tabs and alternatives that a reader can take is checked, and a code group gives the same paths as any other tabs. Nothing is reported for tabs that no reader takes together, and no finding about a resource for any other mix.
8. Where the lines of a paragraph break never changes what is taken for a command.
9. Putting options or arguments in an assigned variable, or wrapping a `$(…)`, changes only where findings point.
10. A script gives the same findings about resources as its steps written out in the order that they run, apart from places and repeats.

## Other rules that a user would notice

### Files and Markdown
- A folder is searched for .md, .mdx and .markdown files, apart from hidden folders and node_modules. A link to a folder isn't followed. A folder with none is an error, and so is a link to a file outside the folder, or a file that isn't UTF-8. The other files are still checked.
- A description with an unknown field, or one that contradicts itself, stops the run.
- Blocks inside an HTML or MDX comment aren't read.
- An indented code block uses up a `skip`, even if it has no prompt, unless the `skip` is indented with it. Its lines are four columns further in than the list item, tab or callout that it's in, and don't continue a paragraph. A line with only an opening tag, a shortcode, a definition's `:` or a footnote's label indents prose as a tab does. In MDX's tabs, indented text with no prompt is always prose.
- A fence that's left open in a list item ends, with no finding, at the next item of that list or of one around it. That item has the same bullet, or the same `.` or `)` after its number, with no unindented text before it. Any other fence goes on to the next that can close it, or to the end of its quote.
- A code block or a comment that never ends is a finding, and nothing after it is read. So are tab tags that don't pair up, though reading goes on.

### Commands and output
- Scripts are blocks labeled `sh`, `bash`, `zsh`, `ksh`, `shell`, `azurecli`, `powershell`, `pwsh` or with the tool's name. Comments, arrays and here-documents aren't commands.
- Sessions are blocks labeled `console`, `terminal` or `shell-session`, scripts that have prompts, and unlabeled or indented blocks that begin with one.
- Output is every other block, any block or tab that's titled "Output", and a block that's introduced by words such as "The output looks like this:" or just "Output:".
- The words that introduce a block are the last sentence of the paragraph before it. A sentence ends at a full stop and a space. It also ends at `?` or `!`, or at any of the three before a closing bracket, quote or `**`, unless the next word begins in lower case.
- A paragraph starts where one does on the page: at a blank line, a heading, a list item, a deeper quote, a rule, the line after a heading's underline, a table's row, a callout's mark (`:::`, `!!!`, `???`) and either end of a tab. A first line that's only a tag, such as `<Note>`, or `[!NOTE]`, isn't part of the paragraph below it. So a break that leaves such a mark at the start of a line isn't just wrapping, and nor is one inside a `doccheck:` comment.
- Comments, bullets, emphasis, formatting tags such as `<summary>`, a callout's mark, a heading's underline, hard line breaks and extra spaces aren't among the words that introduce a block. Nor is the prose in an "Output" tab.
- A block gets a "not checked" line if only the prose or a heading makes it output, and it runs the tool with one of its subcommands. A `text` label, an "Output" title or a `skip` silences that. The line changes neither the counts nor the exit code, and points to the start of the tool's word, path and all, in the first such command. A hidden block's variables and traps aren't looked into.
- Prompts are `$ `, `ann@host:~$ `, `bash-5.1$ `, `sh-4.2# ` and `PS> `, and `% ` in a block that begins with it. Any can follow one name in parentheses, with no blanks, as in `(venv) $ `. What follows `PS>` is read as PowerShell.
- A prompt only counts at the block's margin. A bare `#` or `>` isn't one. Nor is a line in a here-document, in a script's quote or block comment, or after its `# Output:`.
- In a session, a loop, an `if` or braces are read to their end, with or without second prompts. If they're never closed, only the lines with second prompts are. An indented `> file` that continues a line is a redirection, but `> --option` is a prompt.
- `# Output:` doesn't end a script if it's in a here-document or a quote, or if the next line is a comment too, since the output is then taken to be in comments. After a blank line the rest is output, even if comments come next.

### A command's words
- The tool is recognized at the start of a command, by any path, and after `sudo`, `env`, `time`, `nohup`, `exec` or `watch`, but no other program. A command in braces needs a space after the `{`, or it's a placeholder.
- Placeholders are `<name>`, `{name}`, `{{ name }}`, `[NAME]`, `YOUR_NAME`, `...` and variables whose values aren't known. A line with `[OPTIONS]` or `[--size SIZE]` is a synopsis, whose option names are checked but which isn't a step.
- A quote, substitution or here-document that's never closed hides the rest of its script. That's a finding if the hidden lines mention the tool. So is nesting more than 200 deep.
- A here-document's end mark that's indented further than its `<<` line only counts if no other follows. Once one has counted, or was missing, the rest of the block is taken to be written that way. PowerShell's `@'` and `@"` begin here-documents too.
- A space or a comment after a continuing backslash is a finding, and so is a script's indented `--option` line whose backslash is missing. The command is then checked as it was meant.
- A finding about `--name=value`, `-abc` or a synopsis such as `[--a [--b]]` points to the start of that word. One about something missing points to the subcommand.
- Options can't be abbreviated, and a subcommand's options have to come after it. `...` can stand for options, arguments or subcommands. Where a subcommand is due, checking stops at an option of one further down, or at any word that may be an argument.
- An option that needs a value takes the next word, unless that's unquoted and either begins with `--` or is exactly another option. One that takes many stops at any option, or at a synopsis such as `[--size SIZE]`. Nothing after `--` is an option.
- After an unknown option, a word that may be its value is only taken as an argument if a required one is missing, and surplus arguments aren't reported.
- A list isn't split inside brackets or backticks.
- Where an option's real choices are in capitals, a word in capitals is only a placeholder if it begins with `YOUR_` or `MY_`, or is the option's own name.
- In a name with a wrapped `$(…)`, a line break, with its continuing backslash and the blanks around it, counts as one space. Other spacing and any comments inside it are part of the name.

### Variables
- Outside PowerShell, an unquoted `$FLAGS` whose first word begins with `-` is split at blanks and read in its place, with each reader's own value. A variable that holds a subcommand isn't looked into.
- Among the arguments, an assigned variable counts as its value written out, and a captured id as one argument. Outside PowerShell, the value is split at blanks if its word has no quotes or escapes. A variable that was never assigned, or that holds only something unknown such as `$(pick)`, is an argument if there's room for it, and is otherwise taken to hold options.
- A variable that's assigned in PowerShell can then be spelled in any case, and `$env:NAME` is `$NAME`. `@params` is an ordinary word.
- Quotes inside a variable's options are ordinary characters, as in a shell. A mistake in its options that's made twice is reported twice, but the same finding about a resource only once.
- An unquoted empty variable is no word, unless it's an option's value. It excuses one missing argument but no missing option, so with an empty `E`, `cloud network create n $E` needs `--range`. In quotes, it's an empty argument.
- Among the arguments, a variable is still unknown if all that it holds is `...`, a synopsis or an array. So is a quoted one that holds several words of options, such as `--size small`, and any that holds an option in PowerShell. Outside PowerShell, a quoted one that holds one option is that option.
- A finding about a surplus argument gives its value, or for an id, its variable.

### Scripts
- `for n in a b` runs its body once for each word. The list can hold placeholders, `{1..3}`, `$(seq 1 3)` and assigned variables, which are split at blanks unless they're quoted. The body is read once if the list has anything else or over 100 words, if it has its own `break`, `return 0`, `exit 0` or bare `&& return`, or in any other kind of loop. One with only `|| exit 1` still runs for each word.
- A loop, a branch or a function that isn't closed in its block is read in a row.
- A range can count down, have leading zeros or be part of a word, as in `node-{01..03}`. `seq` can have one number or two, which can be variables. Letters, steps, `{a,b}`, wildcards and variables that were never assigned are "anything else".
- A list is followed if a variable in it is assigned but not known, so long as it's quoted or like `web-$RANDOM`. An unquoted one that holds `$(ls)` may be any number of words, so the body is read once.
- A loop's variable keeps its last word afterward. `break 2` belongs to both loops. A `return 0` or an `exit 0` belongs to every loop around it, as far as its function or subshell, and a bare `&& exit` counts as `&& return` does.
- A function's steps happen at each call, even in a later block, with the last definition on the reader's path. `$1` to `$9` are the call's words, or empty, and `shift` moves them. `local` variables end with the call. If a call may fail, so may its steps. A function with the tool's name is still the tool.
- A call's unquoted variables are split at blanks, and `A=b f` assigns A for that call. A `"$@"` at its end passes on the caller's words. `$1` to `$9` are unknown from any other `"$@"` or array on, and after `set --` or a `shift` by an unknown count. `sudo f` isn't a call.
- `trap cleanup EXIT`, or the same with commands in quotes, runs at the end of its block if that begins with `#!`, and otherwise at the tutorial's end. A later trap on `EXIT` replaces one that's still waiting, and `trap - EXIT` cancels it. `0` is the same as `EXIT`.
- A trap that's set while one is running never runs. A trap's block is the one that's running when it's set. In double quotes, its variables have the values that they had then.
- `${VM:-web}` is `$VM` if the reader's path has given that a nonempty value, and otherwise `web`. `${VM:?}` and `${VM?}`, with or without a message, are `$VM`.
- `read` and a loop that's read once give a variable a value, so its default isn't used. After `unset` it is. A command inside a default runs for the readers who use that default.
- The branches of `if` and `case` go by the first of these rules that fits. Braces after `||` or `&&` go by the first alone, and `;&` is read as `;;`.
  1. A branch that ends in `exit` or `return`, other than `exit 0` or `return 0`, never runs.
  2. A `case`, or a test that's just one `=`, `==` or `!=`, is decided for each reader whose values are known and aren't placeholders. Patterns can have `|` and `*`.
  3. An `if` whose condition runs the tool is read in a row.
  4. Where two or more branches run the tool or assign a variable, directly or by a call, those are alternatives, and each reader takes one. Their conditions, where written the same, go the same way throughout the tutorial.
  5. Any other branch is taken.
- A branch or braces don't end in an `exit` that follows `||`, or a test and `&&`, or that's inside a subshell, a loop or another branch.
- A branch that ends in `exit 0`, `return 0` or `continue` goes by the other rules, and reading goes on after it.
- A test is `[ … ]`, `[[ … ]]` or `test`, and `[[ … ]]` can have a pattern. A pattern with `?` or `[…]` isn't decided. A value in capitals is a placeholder, but a word in capitals that a variable is compared with isn't.
- `read` and `local A=b` assign a variable, as far as alternatives go. Defining a function, setting a trap, a loop's own variable, `unset` and a call that isn't followed don't count.
- Conditions are written the same if they only differ in spacing, quotes or a variable's braces. A pattern's condition includes the word after `case`. A lone `if` goes the same way even if it comes first. A statement that no reader gets to has no alternatives.
- Where "each reader takes one" and "go the same way" clash, the statement that runs first wins. After a `case` with `a`, `b` and `c`, the reader of `c` takes nothing in one with just `a` and `b`. In the other order, nobody takes `c`.
- Two patterns of a `case` can't both hold, and nor can tests that one word equals different things. After `if A … elif B`, a reader who took A doesn't take a lone `if B`, unless B is also an alternative in a statement with another mix of conditions.
- A command that never runs is no step, but is counted. It's checked with the values that variables have where it's written, reading the unused code around it in a row.
- However often a command runs, it counts once, and each of its different findings is given once. Findings are the same if only the tabs and branches that they'd name differ.
- A finding, and the lines that it names, point into the body or the trap's quotes where the command is written. "Until" and "already" go by the order of running.
- A finding about a resource names one choice of tabs and alternatives that leads to it, as in `(tabs: Linux; branches: line 4, line 9)`. An alternative is named once, by the line of its `if`, `elif`, `else` or pattern in the first statement where it is one. The lines are in rising order.
- If an option's value is empty for only some readers, as `$G` may be in `cloud vm -g $G create a`, the command's findings can name their tabs even though other readers have the same problem.

### Resources
- A wrong step still has its effect, and so does a command with a bad option. One with an unknown subcommand has none.
- "Isn't created until" names the next creation on the reader's own path.
- A placeholder is followed by its spelling. If the tutorial creates it nowhere, in any tab, it's the reader's own, and using it isn't a finding.
- A step may fail, and so isn't out of order, after `!`, in the condition of an `if` or a `while`, or before `||`. But it has to succeed if the `||` is followed by `exit`, `return` or `throw`, alone or last in braces, other than `exit 0` and `return 0`.
- A condition or a `||` counts for every step in its pipeline, and in their substitutions. An exit code in a variable is taken to be a failure. `A || { B || exit 1; }` excuses A, and so does `|| $(throw "…")`.
- A step that ensures an assumed resource makes it the tutorial's to delete. Assuming something that the reader created, or something inside it, doesn't excuse them from deleting it.
- Every container comes with the `existing` names, so they can be used once it's created again. What the tutorial put inside them is deleted with it.
- A name is only the same resource if it's in the same containers. They're the first of each kind that the command names, or else the selected ones.
- Creating or ensuring something in a selected container that's been deleted is reported at the new resource's name, once for each such container around it. A delete counts even if the container was never created. Otherwise one that was never created is reported only where it's selected, and a step that uses or deletes something in a selected container is judged by that thing alone.
- A container takes along what the reader's own path has named by then. Anything else in it was never created, for that reader. If telling those readers apart takes more than 50 cases, all are told that it went with its container.
- An `existing` name is never left behind, even if the tutorial creates it again. Keeping a container doesn't keep what's in it.
- Deleting a resource that another still refers to, such as a machine's network, isn't a finding.

### Captured ids
- A variable captures an id when its whole value is one `$(…)` or backticks, quoted or not, holding one step that creates or ensures exactly one resource. The step may be in a pipeline, have substitutions in its own words, or be followed by `|| true` or `|| exit`. `export`, `local`, `readonly`, `declare` or `typeset` may come first. `B=$ID` copies the id, and so does passing it to a function or looping over it.
- Any other output is unknown, such as that of a listing, a dry run, a pipeline that runs the tool twice, or commands joined by `;` or `&&`. `f "$(…)"`, `ID=$(…) f`, `${ID:-$(…)}`, `ALL="$ALL $(…)"` and `… | read ID` capture nothing.
- An id alone names its resource, with no need of a container, for using, selecting, deleting or keeping it, or as a container itself. It can be one item of a list, or follow a `prefix`. Findings give the resource's own name and containers.
- Anywhere else an id is an unknown value: as part of a name such as `$ID-disk`, for another kind of resource, as the name of what's created or assumed, in a comparison, and in PowerShell.
- Whether a step makes exactly one resource is decided for each reader, with their own variables. Naming the same one twice is one.
- The comments `uses`, `deletes` and `keeps` follow ids, and so does any comment's `in group $G`. `keeps vm $ID` has to come after the capture, and doesn't keep a later machine with the same name. A `deletes` comment after a deletion by id is a second deletion.
- An unquoted id in a loop's list is one word. There, a step's output is one word if that step prints an id for any reader, in any of its runs.
- An id's own containers win over any that the command names or that are selected. Those that it names are still steps of their own.
- A container that's selected by its id brings its own containers, but only for what's inside it.
- An id that names a container can't create it, so there `creates` and `ensures` only use it.
- Creating something in a container that's named by its id and has been deleted is reported once, at the id, even if the containers around that went too. If it's an `existing` name, those are reported as if they were selected.

### Tabs
- Tabs are MkDocs's `=== "Label"`, Microsoft Learn's `# [Label](#tab/id)`, `<Tabs>` with `<TabItem>`, `<Tab>` or `<Tabs.Tab>`, Hugo's and GitBook's `tabs` or `tabpane` with `tab`, and code groups. Any other kind, like MyST's, is read in a row.
- Tabs can nest. Every combination is a path, except that a reader who chose Linux over Windows in one group doesn't choose Windows over Linux in another.
- Labels are compared without regard to ASCII case. Groups with different `groupId`, `syncKey` or `group` attributes are independent. Microsoft Learn's `#tab/linux/cli` is one label, which isn't linked to `cli`.
- A tab that has only prose, such as "Console", does nothing unless a comment in it says what it creates or deletes.
- A `<Tab>` with no attributes is a tab if it's directly in a group, and otherwise the key. A tab with no label takes one from its group's `items`.
- Any rule ends a group of Microsoft Learn's tabs, apart from four or more dashes just below prose, which underline a heading.
- Between `<CodeGroup>` and `</CodeGroup>`, or `::: code-group` and `:::`, each code block is a tab. Its label is its `title="…"`, else its `[Label]`, else the words after its language and before any `name=value`, else its language. A comment belongs to the next block's tab, or to the last's if none follows.
- In a code group, a title needn't be quoted, and highlighted lines such as `{1,3}` aren't part of a label. A block with no label and no language links to no other. One that's skipped or isn't shell is still a tab.
- In a code group, only a label such as "Output" or "Sample output" makes a block output, so `[JSON output]` is checked. Outside one, the word "output" marks a block unless it's in quotes.
- A code group's marks can have three or more colons, with or without a space before `code-group`. A callout inside it needs its own `:::`. A `:::` that closes nothing isn't a finding.
- A label that's repeated within a group, or in a group inside it, is a separate choice.
- A step that goes wrong in the same way on several paths is reported once. If it's out of order on one path, it needn't also be reported for a path that never creates what it needs.
