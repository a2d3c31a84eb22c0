# Reviews

## 2027-01-08, of 0cd12ba

I ran over 200 small tutorials through the built program, with examples/cloud.json. They covered captured ids with containers, tabs, loops, functions and traps, and also sessions, PowerShell, odd Markdown and text that only looks like a command. I also tried links, repeated, empty and non-UTF-8 files, a pipe, a full disk, 40 groups of overlapping tabs and 10,000 captures. Those were all fine. About 475,000 random and damaged tutorials gave no panic or hang, though I didn't check their findings.

Each input below is one `bash` block, unless it says otherwise.

### Bugs, worst first

**1. A resource is ignored, with no warning, if its name holds a `$(…)` that takes more than one line.**

    SUFFIX=$(date +%s |
      cut -c 5-)
    cloud bucket create "logs-$SUFFIX"

The bucket should be reported as left behind (NOTES.md, rule 6), as it is when the first two lines are joined. The program prints "0 findings" and exits with 0. Copying to the bucket after deleting it passes too (rule 5). The same happens to `logs-$ID` after an `ID=$(cloud vm create web \` that goes on to a second line.

It also makes false findings. With `PROJECT` assigned over two lines, this correct tutorial is told that `vm "web" is billable, and is never deleted`:

    cloud group create "$PROJECT"
    cloud vm create web --group "$PROJECT"
    cloud group delete "$PROJECT"

**2. Different resources are taken for one if their names are computed in the command itself.**

    A=$(cloud vm create web-$RANDOM)
    B=$(cloud vm create web-$RANDOM)
    cloud vm delete "$A"
    cloud vm start "$B"
    cloud vm delete "$B"

This is correct, and each id stands for the machine that its own step made, so there should be no findings. There are three: the second machine "was already created", and both uses of `$B` "was deleted". With `N=web-$RANDOM` before each `create $N`, the two are told apart.

A loop does it without ids. `for i in 1 2 3; do cloud vm create "node-$(printf %02d $i)"; done` makes three machines, and is told that one "was already created". So is `node-$((i+1))`. If that loop captures `ID` and only the last is deleted, the other two aren't reported as left behind.

**3. The old id of a container reaches into a new container with the same name.**

    G=$(cloud group create demo)
    cloud group delete "$G"
    cloud group create demo
    cloud vm create web --group demo
    cloud vm delete web --group "$G" || true

README.md says that a step by the old id leaves the new one alone, so `web` should be reported as left behind. The program prints "0 findings". Without `|| true` it reports `$G`, but still takes `web` for deleted.

A selection does the same. After `G=$(cloud group create demo)`, `cloud group use "$G"`, `cloud group delete "$G"` and `cloud group create demo`, the step `cloud vm create web` is in a selected group that's been deleted (rule 9). Nothing says so.

**4. Some steps that may fail are reported.** README.md excuses a step before `||`, after `!` and in the condition of an `if`. With no machine created, each of these should pass, and each gets `vm "web" was never created`:
- `{ cloud vm delete web; } || true`, although it passes in parentheses
- `for n in web; do cloud vm delete $n; done || true`
- `! OUT=$(cloud vm start web)`
- `if` alone on its line, then `cloud vm start web`, then `then echo up; fi`

**5. Correct PowerShell gets findings** (rule 4). In a `powershell` block:
- `cloud vm list *> $null` gets "doesn't expect the argument \*", but `*>` is a redirection. After `cloud vm delete web`, it gets `vm "*" was never created`.
- `cloud = "public"`, on a line of its own inside `$settings = @{ … }`, gets "cloud has no command =", but it's a table's key.
- After `$n = "web"` and `cloud vm create $n`, the loop `foreach ($n in "a", "b") { cloud vm create $n }` gets `vm "web" was already created`, but `$n` is no longer `web`.

### Gaps for the owner to decide

These look deliberate, and most are in README.md or NOTES.md. I saw each one, and each could hurt a writer.

A bill or a mistake passes with no warning:
- **Cleanup that only some readers run counts for all.** After `cloud vm create web`, nothing is left behind if the only deletion is in `… || { cloud vm delete web; exit 1; }`, is in a lone `if [ "$CLEAN" = yes ]`, or comes after a branch with `exit 0`.
- **Some commands aren't checked, and no "not checked" line says so.** That's the tool after `timeout`, `xargs` or `command`, or through `run() { "$@"; }`. It's also a `console` or unlabeled block with no prompt, the prompt `ann@mac ~ % `, the other lines of a script that has one `$ ` line, and real commands after `# Output:` and a blank line.
- **Some options aren't checked.** `--szie` passes in an array, and in `FLAGS="$FLAGS --szie small"` if `FLAGS` had no value before. A cut-off line `-s tiny` passes too.
- **Some wrong steps pass.** `cloud vm start web || die "no"` does so with no machine, and `cloud vm start WEB-1` is taken for a placeholder. Deleting by the output of `| jq -r .address` counts as cleanup.

A correct tutorial fails:
- **Error handling is taken to run.** After `cloud vm start web || { cloud vm delete web; exit 1; }`, every later use of `web` "was deleted". The same in an `if` is understood.
- **`cloud vm start web && echo up || cloud vm create web` is out of order,** though it passes without the `&& echo up`. A test asks for this, but README.md excuses a step "before `||`".
- **Some common cleanups still leave the machine behind:**
  - `cloud vm delete "${ID:?}"`, or `cloud vm delete web-{1..3}`
  - an id from `ID=$(make_vm web)`, from `ID=$(echo "$OUT" | jq -r .id)`, or from a pipeline that ends in `|| echo ""`
  - a loop over `IDS="$IDS $ID"`, unless `IDS=""` came first
  - a function that deletes `"$@"`, or loops over it
  - `trap … 0`, and the comment `keeps vm $ID`
- **An unknown name goes by its spelling.** Two `read NAME`s, each followed by `cloud vm create $NAME`, get "already created". `VM="web-$(whoami)"`, repeated before the cleanup, leaves the machine behind.
- **Paths are made up.** An `if [ -n "$A" ] … else` that creates and an `if [ -z "$A" ] … else` that deletes get four findings. MyST's tabs, and tabs with `value={"a"}`, get false ones too.
- **Output in a `bash` block is checked** after "You should see:", "The output is:" or "Here is some example output:".

A small tutorial can stall a whole run. Ten lines such as `if [ -n "$O1" ]; then FLAGS="$FLAGS --label a"; else FLAGS="$FLAGS --label b"; fi`, each with its own condition, and one command with `$FLAGS` took 5 to 7 s. Eleven took 41 s, and twelve didn't finish in two minutes.
