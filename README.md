# doccheck

Checks the command lines in Markdown tutorials against a description of the tool that they use. It finds options that have gone stale, steps that use a resource which the reader never created or already deleted, and billable resources that are left behind. It runs nothing.

Build it with `stet build`, which writes tmp/main. Then give it the description, and any files or folders:

    $ tmp/main --tool examples/cloud.json examples
    examples/web-server.md:14:11: cloud vm create has no option --szie; did you mean --size? [unknown-option]
    examples/web-server.md:21:25: vm "web" is billable, and is never deleted (tabs: Windows) [left-behind]
    examples/web-server.md:22:22: network "frontend" was never created (tabs: Windows) [never-created]
    examples/web-server.md:23:18: --size can't be "tiny"; choose from small, medium, large [invalid-value]
    examples/web-server.md:29:36: bucket "site" isn't created until line 31 [out-of-order]
    examples/web-server.md:40:22: vm "web" was deleted on line 39 (tabs: Linux) [already-deleted]
    6 findings; checked 9 commands in 1 tutorial

It exits with 0 if there are no findings, 1 if there are, and 2 if something couldn't be read or written. Each file is a tutorial of its own. A column counts characters, and a tab is one.

## Describing the tool

The description is JSON. [examples/cloud.json](examples/cloud.json) is a fuller one.

```json
{
  "name": "cloud",
  "resources": { "bucket": { "billable": true } },
  "options": [{ "name": "--help", "takes": "nothing", "means": "help" }],
  "commands": {
    "make": {
      "arguments": [{ "name": "NAME", "required": true, "resource": "bucket", "action": "creates" }],
      "options": [{ "name": "--tier", "aliases": ["-t"], "choices": ["hot", "cold"] }]
    }
  }
}
```

A **command** can have `aliases`, `deprecated` (what to use instead), `options`, and either `arguments` or `commands` of its own, which inherit its options.

A **kind of resource** can be `billable`, can be `inside` another kind, whose deletion deletes it too, and can list the names that are `existing` from the start, which outlive their container.

An **option or argument** has a `name`, and any of these:

| Field | Meaning |
|-|-|
| `takes` | `one` value (the default), `many`, `nothing`, or an `optional` one that's joined with `=`. An argument takes one, or many if it's the last |
| `required` | It has to be given |
| `deprecated` | What to use instead |
| `choices`, `integer` | What a value can be |
| `separator` | A value is a list, such as `a,b` |
| `resource` | A value names a resource of this kind |
| `action` | The command `uses` it (the default), `creates` it, `deletes` it, `ensures` it (creates it unless it exists), or `selects` it as the container for later commands that name none. Creating something there after it's deleted is a finding. `assumes` and `keeps` are as in comments, below |
| `prefix` | Only a value such as `bucket://NAME/path` names a resource |
| `aliases`, `repeatable`, `conflicts` | An option's other spellings, whether it can be given twice, and the options that it can't go with |
| `means` | With an option that means `help` or `dry_run`, a command changes no resources |

## What's read as a command

- **Scripts** are blocks labeled `sh`, `bash`, `zsh`, `ksh`, `shell`, `azurecli`, `powershell`, `pwsh` or with the tool's name. Comments, arrays and here-documents aren't commands.
- **Sessions** are blocks labeled `console`, `terminal` or `shell-session`, scripts that have prompts, and unlabeled or indented blocks that begin with one. Only what follows a prompt is a command.
- **Prompts** are `$ `, `ann@host:~$ `, `bash-5.1$ `, `sh-4.2# ` and `PS> `, and `% ` in a block that begins with it. Any of them can follow one name in parentheses, as in `(venv) $ `.
- **Output** is every other block, any block or tab that's titled "Output", a block that's introduced by words such as "The output looks like this:", and the rest of a script after `# Output:`. Output that's pasted into a script with no prompt and no such mark can't be told from commands.
- **A fence that's left open** in a list item ends at the next item of that list, with no finding. Any other goes on to the next fence that can close it or the end of its quote, and is a finding if there's neither.
- **The words that introduce a block** are the last sentence of the paragraph before it, however that's wrapped. A blank line, a heading, a tab's mark or a new list item starts a new paragraph. A last sentence that's only a title, such as "Output:", announces output too.
- **Placeholders** are `<name>`, `{name}`, `{{ name }}`, `[NAME]`, `YOUR_NAME`, `...` and variables whose values aren't known. They're accepted as any value. A line with `[OPTIONS]` or `[--size SIZE]` is a synopsis, whose option names are checked but which isn't a step.
- **Variables** that the tutorial assigns are replaced in the values of options and arguments. Outside PowerShell, an unquoted `$FLAGS` whose first word begins with `-` is split at blanks and read in its place, with each reader's own value. Findings about those words point to the `$`. An empty variable where a subcommand is due is no word. An array, or a variable that holds a subcommand or the tool's name, isn't looked into.
- **Among the arguments,** an assigned variable counts as its value written out, for each reader, and a captured id as one argument. So after `VM=web`, `cloud vm create "$VM" small` has an argument too many. Outside PowerShell, the value is split at blanks if its word has no quotes or escapes. An unquoted empty variable is no word, though it excuses one missing argument. A variable that was never assigned, or that holds only something unknown such as `$(pick)`, is an argument if there's room for it, and is otherwise taken to hold options.
- **A wrapped `$(…)`** names the same resource as it would on one line. A line break, with its continuing backslash and the blanks around it, counts as one space. Other spacing and any comments inside it are part of the name.
- **A step may fail,** and so isn't out of order, after `!`, in the condition of an `if` or a `while`, or before `||`. But it has to succeed if the `||` is followed by `exit`, `return` or `throw`, alone or last in braces, other than `exit 0` and `return 0`.

Prose can mislead. After "Create the machine (the output will show its address):", a block of real commands is taken for output, and isn't checked. So when only the prose makes a block output, and the block runs the tool with one of its subcommands, a line on standard error points to the first such command:

    t.md:4:1: not checked: the words before this block announce output

It isn't a finding, and changes neither the counts nor the exit code. To have the block checked, reword the last sentence before it, or add one such as "Run this:". If it really is output, silence the line by labeling the block `text`, giving it `title="Output"`, or putting `<!-- doccheck: skip -->` before it.

## How scripts are followed

Scripts and sessions are followed in the order that they run, for each reader. PowerShell is read once, from top to bottom.

- **Loops.** `for n in a b` runs its body once for each word. The list can hold placeholders, `{1..3}`, `$(seq 1 3)` and assigned variables, which are split at blanks unless they're quoted. The body is read once if the list has anything else or over 100 words, if it has its own `break`, `return 0`, `exit 0` or bare `&& return`, or in any other kind of loop. One with only `|| exit 1` still runs for each word.
- **Functions.** A function's steps happen at each call, even in a later block, with the last definition on the reader's path. `$1` to `$9` are the call's words, or empty, and `shift` moves them. `local` variables end with the call. If a call may fail, so may its steps. A function with the tool's name is still the tool.
- **Traps.** `trap cleanup EXIT`, or the same with commands in quotes, runs at the end of its block if that begins with `#!`, and otherwise at the tutorial's end. A later trap on `EXIT` replaces one that's still waiting, and `trap - EXIT` cancels it. `0` is the same as `EXIT`.
- **Defaults.** `${VM:-web}` is `$VM` if the reader's path has given that a nonempty value, and otherwise `web`. `${VM:?}` and `${VM?}`, with or without a message, are `$VM`. A command in that message isn't checked.

The branches of `if` and `case` go by the first rule that fits:
1. A branch that ends in `exit` or `return`, other than `exit 0` or `return 0`, never runs.
2. A `case`, or a test that's just one `=`, `==` or `!=`, is decided for each reader whose values are known and aren't placeholders. Patterns can have `|` and `*`.
3. An `if` whose condition runs the tool is read in a row.
4. Where two or more branches run the tool or assign a variable, directly or by a call, those are alternatives, and each reader takes one. Their conditions, where written the same, go the same way throughout the tutorial.
5. Any other branch is taken.

Braces after `||` or `&&` go by the first rule too. So the deletion in `cloud vm start web || { cloud vm delete web; exit 1; }` never runs, and doesn't count as cleanup.

A finding points to the word as it's written in the body or the trap's quotes, and so do the lines that it names. "Until" and "already" go by the order of running. However often a command runs, it counts once, and each of its different findings is given once. A command that never runs is counted and checked where it's written, but is no step. A finding about a resource names its alternatives, each by the line of its `if`, `elif`, `else` or pattern in the first statement that has it, as in `(tabs: Linux; branches: line 4, line 9)`.

These still aren't followed:
- `continue`, `exit` and `return` don't skip what comes after them, and nor do `set -e`, `&&` and `||`.
- Only braces give up that way. `|| ( …; exit 1 )`, and braces that end in a function such as `die`, are taken to run.
- Traps with neither `EXIT` nor `0` never run.
- A call to a function that's already running, a call through a variable or `"$@"`, `unset -f`, and a function whose body isn't in braces or parentheses.
- `"$@"` anywhere but at the end of a call, `$#`, `${10}`, arrays, arithmetic, `getopts`, and other expansions such as `${VM-web}` and `${VM:=web}`.
- `source`, `eval` and `sh -c`.
- A variable that's assigned in a subshell or a pipeline, or by `declare` in a function, keeps its value afterward.
- Patterns with `?` or `[…]` aren't decided, and `;&` is read as `;;`. Conditions that are written differently are unrelated, even `[ -n "$A" ]` and `[ -z "$A" ]`.

## Captured ids

    ID=$(cloud vm create web | jq -r .id)
    cloud vm delete "$ID"

A variable captures an id when its whole value is one `$(…)` or backticks, quoted or not, holding one step that creates or ensures exactly one resource. The step may be in a pipeline, or be followed by `|| true` or `|| exit`, and `export` or `local` may come first. `B=$ID` copies the id, and so does passing it to a function or looping over it.

Where a command names a resource of that kind by the id alone, it acts on that resource, and needn't name its container. That goes for using, selecting, deleting and keeping it, and for naming it as a container, as in `--group $G`. The id can be one item of a list, or follow a `prefix`. Findings point to the word, and give the resource's own name and containers. No `deletes` comment is needed, and one that's still there is reported as a second deletion.

The limits:
- An id stands for the resource that its step made. If that's deleted and its name is created again, a step by the old id is reported, and leaves the new one alone.
- `<!-- doccheck: keeps vm $ID -->` has to come after the capture, and doesn't keep a later machine with the same name. `assumes` needs a name.
- Any other output is unknown. That covers a listing, a dry run, a step that makes several resources, a substitution with other commands after `;` or `&&`, and a function's, as in `$(make_vm web)`.
- Only an assignment captures. `f "$(…)"`, `ID=$(…) f`, `${ID:-$(…)}`, `ALL="$ALL $(…)"` and `… | read ID` don't.
- Pipes, redirections and the tool's output format aren't looked into, so `| jq -r .address` gives an id too.
- Anywhere else an id is an unknown value: as part of a name such as `$ID-disk`, for another kind of resource, as the name of what's created or assumed, and in a comparison.
- PowerShell neither captures ids nor follows them.

## Tabs

It knows MkDocs's `=== "Label"`, Microsoft Learn's `# [Label](#tab/id)`, `<Tabs>` with `<TabItem>`, `<Tab>` or `<Tabs.Tab>`, Hugo's and GitBook's `tabs` or `tabpane` with `tab`, and code groups. Any other kind of tabs, such as MyST's, is read as steps in a row. Tabs can nest. Every combination of tabs is a path, except that a reader who chose Linux over Windows in one group doesn't choose Windows over Linux in another. A finding about a resource names one choice of tabs that leads to it.

Between `<CodeGroup>` and `</CodeGroup>`, or `::: code-group` and `:::`, each code block is a tab. Its label is its `title="…"`, else its `[Label]`, else the words after its language and before any `name=value`, else its language. A comment belongs to the next block's tab, or to the last's if none follows.

## Comments

Where the commands don't tell the whole story, a comment can. Keep it on one line. In MDX, write `{/* doccheck: … */}`.

| Comment | Meaning |
|-|-|
| `<!-- doccheck: assumes vm web -->` | From here on the reader has it, as from an earlier tutorial, and needn't delete it unless they created it in this one |
| `<!-- doccheck: keeps vm web -->` | It's left behind on purpose |
| `<!-- doccheck: creates vm web in group demo -->` | The reader does this some other way, such as in a browser. So too for `uses` and `deletes` |
| `<!-- doccheck: skip -->` | The next code block isn't read |

An indented code block uses up a `skip`, even if it has no prompt. Its lines are four columns further in than the list item, tab or callout that it's in, and don't continue a paragraph. In MDX's tabs, such as `<TabItem>`, indented text with no prompt is always prose.

## What's proved, and what's tested

Each proof is about one stage of the program, and says nothing if that stage panics or hangs. That the stages are joined up rightly, and that the program never panics, are only tested.

It's proved of the whole program that it starts no other program, uses no network, and only reads files.

For options and places:

| Proved | Where the proof stops |
|-|-|
| An unquoted `--option` that the tool has nowhere is reported, if it comes before any `--` in a command that's a step. | It leaves out short options, words that hold a variable or a substitution, names that are placeholders, synopses, help, dry runs, and subcommands that are unknown or left out. Telling what's a placeholder or a step is only tested. |
| A long option is accepted exactly if it's on the command's list of options. | Making that list from the subcommands, and telling options from other words, are only tested. So is that a correct command gets no other finding. |
| A finding about a command's subcommands, options or arguments is at the start of one of its words, and a place in the text is turned into the right line and column. | That it's the right word, where each word starts, the places of findings about values and syntax, and printing are only tested. |

The proofs about resources begin once it's known which resources a command names, and which readers run it. Working those out from tabs, branches, variables, ids and selections is only tested, so a resource that's missed or mistaken there isn't covered. They end at a list of problems, which is what "reported" means below. Wording those, and merging repeats, are only tested.

| Proved | Where the proof stops |
|-|-|
| A step never changes a resource for a reader who doesn't take it. | |
| One command uses, then deletes, then creates. | |
| A step that uses, selects or deletes what any of its readers lacks is reported. So is one that creates something in a selected container which they've deleted. The exceptions are a step that may fail, and a placeholder that no step creates. | Telling those exceptions is only tested. So is that deleting a container deletes its contents, including other containers. |
| A step is judged wrong about a resource that it names for exactly those readers who lack what it needs, or already have what it creates. | That a second creation is then reported, and that nothing else is, are only tested. |
| If a resource is deleted and its name is created again, a step that uses, selects or deletes it by the old id is reported, unless it may fail. The new resource isn't deleted. | What's inside it isn't covered: `--group $OLD_ID` can still change what's in the new group. Telling that an id is old is only tested. |
| "Isn't created until" names a creation that the finding's readers see, and "never created" means that they see no later one. | Which creations count as later is only tested. |
| A billable resource that a reader has created and still has at the end is reported as left behind, unless they keep it or it's `existing`. One that they no longer have never is. | Recording who keeps it is only tested. |
| Deleting a resource takes it off the reader's bill, and a step that deletes nothing never does. | That a deletion takes along its own contents, and nothing else, is only tested. |
| When readers are shared out among a list of alternatives, each gets exactly one. | Which branches are on that list, and that a condition goes the same way everywhere, are only tested. |
| A finding about a resource is never for choices of tabs or branches that rule each other out. | Which choices do so is only tested, and conditions that are written differently never do. So a finding can still be for a path that no real reader takes, such as both `[ -n "$A" ]` and `[ -z "$A" ]`. Naming the path is only tested, and so is this rule for a variable's invalid value. |

Reading Markdown, tabs and shell, following loops, functions, traps, defaults and branches, putting a variable's options or arguments in its place, capturing ids, telling which steps may fail, and telling commands from output have no proofs. Besides examples, there are these generated tests:
- **Options** (src/options.tests). A command is written with known mistakes for a generated tool, and has to give exactly those findings.
- **Options and arguments in variables** (src/templates.tests). Some of those commands' words are moved into variables that differ between tabs, and have to give the same findings.
- **Wrapped substitutions** (src/wrapping.tests). Names that hold one are wrapped at random, and have to give the findings of the joined lines.
- **Places** (src/columns.tests). Those commands are spread over lines in scripts and sessions, POSIX and PowerShell, and each finding has to be at its word.
- **Surroundings** (src/frames.tests). They're also put in loops, functions and wrappers, where they have to give the same findings, in code that never runs, where only those about resources go, and in arrays, where they have to give none.
- **Fallbacks** (src/fallbacks.tests). In chains of `||`, a step has to be reported unless its fallback lets the reader carry on.
- **Output** (src/output.tests). Here-documents, quotes, a session's output and what follows `# Output:` are filled with text that looks like commands. Just what's typed has to be checked, with each kind of prompt.
- **Prose** (src/paragraphs.tests). Paragraphs, wrapped at random in lists, quotes and tabs, have to be judged by their last sentence.
- **Indentation** (src/margins.tests). In any nest of lists, quotes and tabs, a `skip` has to hide just the next block, and a fence that's left open before the next item has to hide nothing.
- **Code groups** (src/code_groups.tests). A tutorial has to give the same findings with code groups as with `<Tabs>`.
- **Resources and tabs** (src/model.tests). A plain model follows each reader through tutorials with every other style of tabs, nested containers, variables, captured ids, placeholders and comments. Each finding has to be true, word for word, in the tabs that it names, and no wrong step or leftover may be missed.
- **Scripts** (src/runner.tests). A plain shell takes each reader through nested loops, functions, traps, defaults, branches, braces that give up, captured ids and tabs, and writes out their steps. Each finding has to be one that those steps get on the path that it names, and none may be missed. Every command has to be counted once, and have its bad option reported once.

Checked at run time: findings are in order and inside the text when their lines are counted, and a path has a reader when its tabs are named.

Paths aren't listed one by one, so a thousand tutorials with 40 groups of tabs each take about a second. Three kinds of tutorial are still slow. If a single name or list of options is built up in many unrelated groups, each makes the work about four times as long, and ten take one to three seconds. If one command has many variables that differ in unrelated groups, in their options or in how many arguments they make, each doubles it, and fourteen take a second. If one resource is changed in many unrelated nested groups, each doubles it, and sixteen take three seconds. Alternatives count as groups of tabs in all three, and a variable that's changed in many nested groups, even a loop's, is as slow as a resource. So is a long chain of statements that each share a condition with the next and have no `else`. Every turn and call is followed, so three nested loops of 100 words take about seven seconds and a gigabyte. A tutorial whose loops or tests depend on an id is followed twice. The work has no limit, so such a tutorial can hang a run, and repeating `A=$A$A` can use up memory.
