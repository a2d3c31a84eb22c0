# Reviews

## 2027-01-08, of 0cd12ba

I ran over 200 small tutorials through the built program, with examples/cloud.json. They covered captured ids with containers, tabs, loops, functions and traps, and also sessions, PowerShell, odd Markdown and text that only looks like a command. I also tried links, repeated, empty and non-UTF-8 files, a pipe, a full disk, 40 groups of overlapping tabs and 10,000 captures. Those were all fine. About 475,000 random and damaged tutorials gave no panic or hang, though I didn't check their findings.

Each input below is one `bash` block, unless it says otherwise.

### Bugs, worst first

**1. A resource is ignored, with no warning, if its name holds a `$(…)` that takes more than one line.**

    SUFFIX=$(date +%s |
      cut -c 5-)
    cloud bucket create "logs-$SUFFIX"

The bucket should be reported as left behind (NOTES.md, rule 6), as it is when the first two lines are joined. The program prints "0 findings" and exits with 0. Copying to the bucket after deleting it passes too (rule 5). The same happens to `logs-$ID` after an `ID=$(cloud vm create web \` that goes on to a second line.

It also makes false findings. With `PROJECT` assigned over two lines, this correct tutorial is told that `vm "web" is billable, and is never deleted`:

    cloud group create "$PROJECT"
    cloud vm create web --group "$PROJECT"
    cloud group delete "$PROJECT"

**2. Different resources are taken for one if their names are computed in the command itself.**

    A=$(cloud vm create web-$RANDOM)
    B=$(cloud vm create web-$RANDOM)
    cloud vm delete "$A"
    cloud vm start "$B"
    cloud vm delete "$B"

This is correct, and each id stands for the machine that its own step made, so there should be no findings. There are three: the second machine "was already created", and both uses of `$B` "was deleted". With `N=web-$RANDOM` before each `create $N`, the two are told apart.

A loop does it without ids. `for i in 1 2 3; do cloud vm create "node-$(printf %02d $i)"; done` makes three machines, and is told that one "was already created". So is `node-$((i+1))`. If that loop captures `ID` and only the last is deleted, the other two aren't reported as left behind.

**3. The old id of a container reaches into a new container with the same name.**

    G=$(cloud group create demo)
    cloud group delete "$G"
    cloud group create demo
    cloud vm create web --group demo
    cloud vm delete web --group "$G" || true

README.md says that a step by the old id leaves the new one alone, so `web` should be reported as left behind. The program prints "0 findings". Without `|| true` it reports `$G`, but still takes `web` for deleted.

A selection does the same. After `G=$(cloud group create demo)`, `cloud group use "$G"`, `cloud group delete "$G"` and `cloud group create demo`, the step `cloud vm create web` is in a selected group that's been deleted (rule 9). Nothing says so.

**4. Some steps that may fail are reported.** README.md excuses a step before `||`, after `!` and in the condition of an `if`. With no machine created, each of these should pass, and each gets `vm "web" was never created`:
- `{ cloud vm delete web; } || true`, although it passes in parentheses
- `for n in web; do cloud vm delete $n; done || true`
- `! OUT=$(cloud vm start web)`
- `if` alone on its line, then `cloud vm start web`, then `then echo up; fi`

**5. Correct PowerShell gets findings** (rule 4). In a `powershell` block:
- `cloud vm list *> $null` gets "doesn't expect the argument \*", but `*>` is a redirection. After `cloud vm delete web`, it gets `vm "*" was never created`.
- `cloud = "public"`, on a line of its own inside `$settings = @{ … }`, gets "cloud has no command =", but it's a table's key.
- After `$n = "web"` and `cloud vm create $n`, the loop `foreach ($n in "a", "b") { cloud vm create $n }` gets `vm "web" was already created`, but `$n` is no longer `web`.

### Gaps for the owner to decide

These look deliberate, and most are in README.md or NOTES.md. I saw each one, and each could hurt a writer.

A bill or a mistake passes with no warning:
- **Cleanup that only some readers run counts for all.** After `cloud vm create web`, nothing is left behind if the only deletion is in `… || { cloud vm delete web; exit 1; }`, is in a lone `if [ "$CLEAN" = yes ]`, or comes after a branch with `exit 0`.
- **Some commands aren't checked, and no "not checked" line says so.** That's the tool after `timeout`, `xargs` or `command`, or through `run() { "$@"; }`. It's also a `console` or unlabeled block with no prompt, the prompt `ann@mac ~ % `, the other lines of a script that has one `$ ` line, and real commands after `# Output:` and a blank line.
- **Some options aren't checked.** `--szie` passes in an array, and in `FLAGS="$FLAGS --szie small"` if `FLAGS` had no value before. A cut-off line `-s tiny` passes too.
- **Some wrong steps pass.** `cloud vm start web || die "no"` does so with no machine, and `cloud vm start WEB-1` is taken for a placeholder. Deleting by the output of `| jq -r .address` counts as cleanup.

A correct tutorial fails:
- **Error handling is taken to run.** After `cloud vm start web || { cloud vm delete web; exit 1; }`, every later use of `web` "was deleted". The same in an `if` is understood.
- **`cloud vm start web && echo up || cloud vm create web` is out of order,** though it passes without the `&& echo up`. A test asks for this, but README.md excuses a step "before `||`".
- **Some common cleanups still leave the machine behind:**
  - `cloud vm delete "${ID:?}"`, or `cloud vm delete web-{1..3}`
  - an id from `ID=$(make_vm web)`, from `ID=$(echo "$OUT" | jq -r .id)`, or from a pipeline that ends in `|| echo ""`
  - a loop over `IDS="$IDS $ID"`, unless `IDS=""` came first
  - a function that deletes `"$@"`, or loops over it
  - `trap … 0`, and the comment `keeps vm $ID`
- **An unknown name goes by its spelling.** Two `read NAME`s, each followed by `cloud vm create $NAME`, get "already created". `VM="web-$(whoami)"`, repeated before the cleanup, leaves the machine behind.
- **Paths are made up.** An `if [ -n "$A" ] … else` that creates and an `if [ -z "$A" ] … else` that deletes get four findings. MyST's tabs, and tabs with `value={"a"}`, get false ones too.
- **Output in a `bash` block is checked** after "You should see:", "The output is:" or "Here is some example output:".

A small tutorial can stall a whole run. Ten lines such as `if [ -n "$O1" ]; then FLAGS="$FLAGS --label a"; else FLAGS="$FLAGS --label b"; fi`, each with its own condition, and one command with `$FLAGS` took 5 to 7 s. Eleven took 41 s, and twelve didn't finish in two minutes.

## 2027-01-08, second review, of 936f753

The code hasn't changed since the first review, so I looked elsewhere, and don't repeat what it found. About 200 small tutorials tried how words are given to arguments, synopses, Markdown's lists and fences, each site's tabs, `doccheck:` comments, and descriptions other than examples/cloud.json.

These were fine: CRLF with a byte-order mark, odd file names, a description with 15,000 commands, groups of 100 tabs, and long chains of `elif` and `case`. On 3,000 generated scripts with random quotes, escapes and continued lines, the program reported just the bad options that bash passed to a stub, except in scripts with a quoted brace (bug 8).

Each input below is one `bash` block, checked with examples/cloud.json, unless it says otherwise. The rules are those of NOTES.md.

### Bugs, worst first

**1. With a variable among the arguments, the wrong word is taken for the resource, even though the variable's value is known.**

    VM=web
    QUIET=""
    cloud vm create $QUIET "$VM"

This creates `web`, which should be reported as left behind (rules 6 and 10), as it is with `QUIET="-q"`. The program prints "0 findings". Add `cloud vm delete "$VM"`, and the correct tutorial gets `vm "web" was never created`. `cloud vm ssh $QUIET web uptime` passes with no such machine (rule 5).

A stale argument does it without an empty variable:
- After `VM=web`, `cloud vm create "$VM" small` should get "doesn't expect the argument small", as it does with `web` written out. Instead `vm "small"` is left behind, and deleting `"$VM"` gets "was never created".
- After `RANGE=10.0.0.0/16`, `cloud network create front "$RANGE"` gets no finding. Written out, it rightly gets "needs --range" and "doesn't expect the argument".

**2. PowerShell commands are skipped with no warning.** In a `powershell` block:

    if ($ok) {cloud vm create web --szie small}

PowerShell needs no spaces inside braces, so this should get the bad option and the leftover (rules 4 and 6), as it does with spaces. The program prints "0 findings; checked 0 commands". NOTES.md asks for a space after the `{`, "or it's a placeholder", but a whole command after `if (…)` can't be one. These aren't checked either, and nothing in the notes covers the last three:
- `$names | ForEach-Object {cloud vm create $_ --szie small}`
- `function New-Web { return cloud vm create web --szie small }`
- `$a, $b = cloud vm create web --szie small`
- `$script:id=cloud vm create web --szie small`, although it's checked with spaces around the `=`

**3. A block of commands is lost, with no warning, because of the Markdown before it.** Each of these is a whole tutorial, which should get the bad option and the leftover. Each gets "0 findings; checked 0 commands".

A `skip` passes over the indented code block that it was written for, and hides the next one. README.md says that it skips "the next code block".

````markdown
<!-- doccheck: skip -->

    cloud vm create old

Now run this:

```bash
cloud vm create web --szie small
```
````

A fence that isn't closed ends with its list item in CommonMark, so this page looks right to its writer. The program neither checks the second block nor says that the first is never closed.

````markdown
1. Save this:

   ```json
   {}

2. Run this:

   ```bash
   cloud vm create web --szie small
   ```
````

**4. A quoted remote command that begins with a shell test is taken for a synopsis.**

    cloud vm create web
    cloud vm delete web
    cloud vm ssh web -- '[ -f /etc/ready ] && echo up'

The last step uses a deleted machine (rule 5), and is reported if it's written with `test -f`. The program prints "0 findings". Without the `--`, a correct tutorial gets "cloud vm ssh has no option -f" (rule 4).

**5. A list isn't split at its separator if it's in an unquoted variable, and its parameter takes `many`.** With the description `{"name":"cloud","options":[{"name":"--zones","takes":"many","separator":",","choices":["a","b"]}]}`:

    Z=a,b
    cloud --zones $Z

This is correct, and passes as `"$Z"` or `a,b`. It gets `--zones can't be "a,b"`. Where such a parameter deletes resources, `"a,b"` "was never created", and both are left behind.

**6. Tabs give paths that no reader takes** (rule 7). Each of these correct tutorials should have no findings:
- A Hugo `tabpane` has the caption `{{% tab header="OS:" disabled=true /%}}`, which can't be opened. Every real tab creates `web`, and a block after the group deletes it. That gets `vm "web" was never created (tabs: OS:)`.
- One `<TabItem>` creates `web` and then deletes it, with the prose `Replace \<tab name\> with yours.` between the two. The escaped text begins a tab, so `web` is both left behind and "never created (tabs: tab 2)". Outside any tabs, that sentence gets "this isn't inside a group of tabs".

**7. If the description's name ends in `.exe` or has a path, every tutorial passes.** With `{"name":"cloud.exe"}`, the command `cloud.exe --bad` should be reported, or else the description refused. The program prints "0 findings; checked 0 commands". So it does with `{"name":"./cloud"}` and `./cloud --bad`.

**8. A quoted `}` inside `${…}` ends the script.** Bash accepts `echo ${x:-"}"}`, and runs a `cloud vm list --bad` on the next line. The program says "this quote is never closed", and misses the bad option.

### Gaps for the owner to decide

These are deliberate, or an owner could have wanted them. I saw each one.

A bill or a mistake passes with no warning:
- **A missing backslash isn't noticed in a session.** After `$ cloud vm create web \` and an indented `--size small`, an indented `--szie tiny` is taken for output, even if the lines have `> ` prompts. A test asks for this, but NOTES.md calls such a line a finding, with no exception for sessions.
- **A dry run that's turned off still counts as one.** If `--dry-run` takes an optional value, what's created with `--dry-run=false` or `--dry-run=none` is never left behind. A description has no way to say otherwise.
- **A stale value in capitals is a placeholder.** `--size LARGE` and `--output YAML` pass.
- **More commands go unchecked.** That's a `$(cloud vm create web)` in an unquoted here-document, which a shell runs, and all that follows an unassigned `$GLOBAL` in `cloud $GLOBAL vm create web --szie small`. It's also a quoted `"$OPT"` that holds `--szie=small`.
- **More blocks go unchecked.** That's a Hugo tab that holds code with no fence, a fence inside MyST's `{note}`, an unlabeled session whose first line is a comment, and a prompt that's followed by a no-break space. A fence that opens on a definition list's `:` line hides the next block too.

A correct tutorial fails:
- **Options that aren't known are taken for the name.** After `VM=web`, `cloud vm create "${OPTS[@]}" "$VM"` creates `vm "${OPTS[@]}"`, and an unassigned `$FLAGS` does likewise.
- **There's no default container.** Even where `default` is `existing`, what's created with no container named and deleted with `-n default` is both left behind and never created.
- **Variables get values that no reader has.** After `VM=web`, the line `if [ -z "$VM" ]; then VM=other; fi` changes it, and so does a `VM=db` in a separate script with `#!`. In PowerShell, `$i = 1` isn't known, so `"n$i"` isn't `n1`.
- **Hugo's `{{< tabs items="Linux,Mac" >}}` links to no other group,** so creating in one group and deleting in the next gets four findings.
