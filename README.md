# doccheck

doccheck is for people who write tutorials about a command-line tool. It compares the commands in your Markdown with a description of that tool. It finds options that have gone stale, steps that use a resource which the reader never created or has already deleted, and billable resources that are left behind. It never runs an example.

## Checking a tutorial

Build the program with `stet build`, which writes tmp/main. Then save this as tutorial.md:

````markdown
Create a machine and a bucket.

```bash
cloud vm create web --szie small
cloud bucket create site
```

Clean up.

```bash
cloud vm delete web
cloud vm start web
```
````

Check it against the description of the made-up `cloud` tool:

```console
$ tmp/main --tool examples/cloud.json tutorial.md
tutorial.md:4:21: cloud vm create has no option --szie; did you mean --size? [unknown-option]
tutorial.md:5:21: bucket "site" is billable, and is never deleted [left-behind]
tutorial.md:12:16: vm "web" was deleted on line 11 [already-deleted]
3 findings; checked 4 commands in 1 tutorial
```

Each finding begins with its file, line and column. You can name any number of files or folders, and each file is a tutorial of its own. The program exits with 0 if there are no findings, 1 if there are some, and 2 if something couldn't be read or written. [examples/web-server.md](examples/web-server.md) is a longer tutorial to try.

doccheck reads blocks that are labeled as a shell, such as `bash` or `powershell`. In a `console` block, it reads only what follows a prompt. It skips sample output, and accepts placeholders such as `<name>` as any value. It follows variables, loops, functions, traps and ids such as `ID=$(cloud vm create web)`. Alternative tabs and branches are checked as separate paths. [NOTES.md](NOTES.md) has the exact rules, and the [known limits](#known-limits) are their exceptions.

## What's proved, and what's only tested

It's proved that the program starts no other program, uses no network, and only reads files.

Each other proof covers one stage of the program, provided that the stage doesn't panic or hang. Once a command has been split into words, these are proved:

- In a step, an unquoted `--option` that the tool has nowhere is reported, unless it follows `--` or has a variable, a substitution or a placeholder in it. Synopses, help, dry runs and commands whose subcommand isn't known aren't steps.
- A long option is accepted exactly if it's on the command's list of options. Making that list is only tested.
- A finding about a subcommand, an option or an argument is at the start of one of the command's words, and that place becomes the right line and column. Which word it is, and where that word starts, are only tested.

Once it's known which resources a command names and which readers run it, these are proved:

- A step changes nothing for a reader who doesn't take it. One command uses, then deletes, then creates.
- A step is judged wrong about a resource that it names for exactly those readers who lack what it needs, or already have what it creates. That a second creation is then reported is only tested.
- A step that uses, selects or deletes what a reader lacks is reported, and so is creating something in a selected container that they've deleted. Steps that may fail, and placeholders that no step creates, are excused. Telling which those are is only tested.
- If a resource is deleted and created again, a step by its old id is reported unless it may fail, and doesn't delete the new one. This doesn't cover a container's contents.
- "Isn't created until" names a creation that the finding's readers see, and "never created" means that they see no later one. Which creations count as later is only tested.
- A billable resource that a reader created and still has at the end is reported, unless they keep it or it's `existing`. One that they've deleted isn't, and only a deletion takes it off their bill. Recording who keeps it is only tested.
- Each reader takes exactly one of a list of alternatives, and no finding about a resource is for choices that rule each other out. Working out which choices do so is only tested.

Everything else is only tested. That includes reading Markdown, tabs and shell, telling commands from output, following scripts, variables and ids, checking values, deleting a container's contents, and wording the findings and merging their repeats. It's also only tested that the stages are joined up rightly, that a correct tutorial gets no findings, and that nothing panics.

Besides examples, the tests generate commands with known mistakes, and lay them out in many ways. They also compare generated tutorials with plain models that follow one reader at a time (src/model.tests and src/runner.tests). To check it all, run `stet prove --thorough` and `stet test --thorough --scripts`.

## Known limits

### These can hide a bill or a mistake

Some blocks aren't checked:

- Prose such as "the output will show its address" makes the next block output. A "not checked" line on standard error warns of this, though of nothing else here. Reword the sentence, or label the block `text` if it is output.
- A `console` block needs prompts, and an unlabeled one has to begin with one. `ann@mac ~ % `, `-bash-4.2$ ` and a prompt before a no-break space don't count.
- One `$ ` line makes a script's other lines output. `# Output:` does that to the lines after it.
- Inline code, `<pre>` elements and included files aren't read. Nor is code in a Hugo tab with no fence, or inside MyST's `{note}`. A fence on a definition's `:` line also hides the next block.

Some commands aren't checked:

- If the description's `name` has a path or ends in `.exe`, no command is.
- The tool is missed after `timeout`, `xargs`, `command`, `ssh`, `eval` or `sh -c`, through a variable or `"$@"`, and in a `$(…)` inside a here-document or a `${VM:?message}`. `source` isn't followed.
- In PowerShell, it's missed straight after a `{` with no space, and after `return`, `$a, $b =` or `$script:id=`.
- Options aren't checked in an array, a PowerShell variable, or a quoted variable with several words. Nor is what follows an unknown variable where a subcommand is due, as in `cloud $GLOBAL vm create`.
- A missing backslash isn't noticed in a session, or if the next line is unindented or begins with a short option.

Some wrong steps pass:

- A value in capitals, as in `--size LARGE` or `vm start WEB-1`, is taken for a placeholder.
- `--dry-run=none` and `--dry-run=false` still count as dry runs.
- Cleanup counts for every reader even in a lone `if`, after `&&` or `||`, or after a `continue`, `exit`, `return` or `set -e` that would skip it.
- `|| die` and `|| ( …; exit 1 )` excuse the step before them. Cleanup in those parentheses, or in braces that end in `die`, is taken to run.
- Any output of a creating step counts as its id, even after `| jq -r .address`.
- A container's old id, whether it's named or selected, reaches into a new container with the same name.

### These can fail a correct tutorial

The first seven can also hide a bill or a mistake.

- PowerShell is read once, from top to bottom, so its loops, functions and branches aren't followed.
- Recursive calls, `unset -f`, functions with neither braces nor parentheses, arithmetic, `getopts`, and expansions such as `${VM:=web}`, `${VM-web}`, `$#` and `${10}` aren't followed.
- A name that's computed in the command, such as `web-$RANDOM` or `node-$((i+1))`, is the same resource each time. So is `$NAME` after two `read NAME`s.
- A quoted remote command that begins with a test, such as `'[ -f x ] && echo up'`, is taken for a synopsis, so its line is no step.
- A quoted `}` inside `${…}` gets "never closed", and hides the rest of the script.
- A variable that's never assigned can be taken for the name, as in `cloud vm create $FLAGS $VM` when neither is known.
- A variable keeps a value that it got in a lone `if [ -z "$VM" ]`, a separate `#!` script, a subshell, a pipeline or a function's `declare`.
- A step that may fail is still reported in `{ …; } || true`, `for …; done || true`, `! OUT=$(…)` and `STEP && echo up || …`, and on the line after a lone `if`.
- PowerShell's `*>` is taken for an argument, a table's key with the tool's name for a command, and a `foreach` variable for its earlier value. `$i = 1` gives no known value.
- Output in a script with no prompts is checked after words such as "You should see:", "The output is:" and "Here is some example output:".
- Cleanup isn't seen if it goes by `web-{1..3}`, a function's `"$@"` or an array, or follows a second `VM="web-$(whoami)"`. Nor is it in a trap with neither `EXIT` nor `0`.
- No id comes from `ID=$(make_vm web)`, `ID=$(echo "$OUT" | jq .id)`, `ID=$(… || echo "")` or PowerShell. A loop over `IDS="$IDS $ID"` needs an `IDS=""` first.
- There's no default container, so `web` and `web --group default` are different resources.
- Conditions that are written differently are unrelated, so one path can take both `[ -n "$A" ]` and `[ -z "$A" ]`.
- Hugo's `disabled=true` captions, and escaped prose such as `\<tab name\>`, are taken for tabs.
- MyST's tabs are read as steps in a row. Tabs with `value={"a"}` or Hugo's `items="Linux,Mac"` aren't linked to other groups.

### These can stall a run

A thousand tutorials with 40 groups of tabs each take about a second, but the work has no limit. It multiplies with each unrelated group of tabs or branches that changes the same variable, command or resource, and a dozen can take minutes. A long chain of statements that share conditions and have no `else` is slow too. Three nested loops of 100 words take about seven seconds and a gigabyte, and repeating `A=$A$A` can use up memory.

## Describing the tool

The description is JSON. [examples/cloud.json](examples/cloud.json) is a fuller one.

```json
{
  "name": "cloud",
  "resources": { "bucket": { "billable": true } },
  "options": [{ "name": "--help", "takes": "nothing", "means": "help" }],
  "commands": {
    "make": {
      "arguments": [{ "name": "NAME", "required": true, "resource": "bucket", "action": "creates" }],
      "options": [{ "name": "--tier", "aliases": ["-t"], "choices": ["hot", "cold"] }]
    }
  }
}
```

A **command** can have `aliases`, `deprecated` (what to use instead), `options`, and either `arguments` or `commands` of its own, which inherit its options.

A **kind of resource** can be `billable`, can be `inside` another kind, whose deletion deletes it too, and can list the names that are `existing` from the start, which outlive their container.

An **option or argument** has a `name`, and any of these:

| Field | Meaning |
|-|-|
| `takes` | `one` value (the default), `many`, `nothing`, or an `optional` one that's joined with `=`. An argument takes one, or many if it's the last |
| `required` | It has to be given |
| `deprecated` | What to use instead |
| `choices`, `integer` | What a value can be |
| `separator` | A value is a list, such as `a,b` |
| `resource` | A value names a resource of this kind |
| `action` | The command `uses` it (the default), `creates` it, `deletes` it, `ensures` it (creates it unless it exists), or `selects` it as the container for later commands that name none. `assumes` and `keeps` are as in comments, below |
| `prefix` | Only a value such as `bucket://NAME/path` names a resource |
| `aliases`, `repeatable`, `conflicts` | An option's other spellings, whether it can be given twice, and the options that it can't go with |
| `means` | With an option that means `help` or `dry_run`, a command changes no resources |

## Comments

Where the commands don't tell the whole story, a comment can. Keep it on one line. In MDX, write `{/* doccheck: … */}`.

| Comment | Meaning |
|-|-|
| `<!-- doccheck: assumes vm web -->` | From here on the reader has it, as from an earlier tutorial, and needn't delete it unless they created it in this one |
| `<!-- doccheck: keeps vm web -->` | It's left behind on purpose |
| `<!-- doccheck: creates vm web in group demo -->` | The reader does this some other way, such as in a browser. So too for `uses` and `deletes` |
| `<!-- doccheck: skip -->` | The next code block isn't read |
