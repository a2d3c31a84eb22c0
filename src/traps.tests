import ./testing { command_count, findings_in, group, left_by, script }

test "a script's trap runs at the end of its block" {
  source = """
    ```bash
    #!/bin/bash
    GROUP="$\{GROUP:-demo}"
    cleanup() \{
      cloud group delete "$GROUP"
    }
    trap cleanup EXIT
    cloud group create "$GROUP"
    for i in 1 2; do
      cloud vm create "node-$i" --group "$GROUP"
    done
    cloud vm start node-2 --group demo
    ```

    Then make another.

    ```bash
    cloud group create demo
    cloud vm start node-1 --group demo
    ```
    """
  expect findings_in(source) == [
    `19:16: vm "node-1" in group "demo" was deleted with its container on line 5 [already-deleted]`,
  ]
  expect command_count(source) == 6
}

test "a trap in a block with no #! runs at the tutorial's end, unless it's replaced" {
  source = """
    ```sh
    tidy() \{ cloud vm delete db --force; }
    trap tidy EXIT
    trap 'cloud vm delete web --now' EXIT
    ```

    Create both machines.

    ```sh
    cloud vm create web
    cloud vm create db
    ```
    """
  expect findings_in(source) == [
    "2:29: cloud vm delete has no option --force [unknown-option]",
    "4:27: cloud vm delete has no option --now [unknown-option]",
    `11:17: vm "db" is billable, and is never deleted [left-behind]`,
  ]
  expect command_count(source) == 4
}

test "only the last trap on EXIT, or 0, runs" {
  (traps, is_deleted) = each(
    ("trap _ INT EXIT TERM", true),
    ("trap -- _ EXIT", true),
    ("trap _ EXIT; trap - INT; trap : ERR; trap -p EXIT", true),
    ("f() \{ trap _ EXIT; }; f", true),
    ("f() \{ trap _ EXIT; }", false),
    ("trap _ INT ERR", false),
    ("trap _ 1 10", false),
    ("trap _ EXIT; trap - EXIT", false),
    ("trap _ EXIT; trap '' EXIT", false),
    ("trap _ EXIT; trap EXIT", false),
  )
  spelled = traps.replace("_ EXIT", each("_ EXIT", "_ 0")).replace("EXIT", each("EXIT", "0"))
  commands =
    "{each("", "#!/bin/sh")}\n{spelled.replace("_", "'cloud vm delete a'")}\ncloud vm create a"
  expect left_by(commands).size == (if is_deleted { 0 } else { 1 })
  expect command_count(script(commands)) == 2
}

test "a script replaces a trap that's waiting, and doesn't run it" {
  start = script("trap 'cloud vm delete a' EXIT; cloud vm create a")
  end = script("cloud vm start a")
  expect findings_in(start + script("#!/bin/sh\nls") + end) == []
  expect findings_in(start + script("#!/bin/sh\ntrap ls EXIT") + end)
    == [`2:48: vm "a" is billable, and is never deleted [left-behind]`]
}

test "each reader has their own trap" {
  tabs = group([("A", script("trap - EXIT")), ("B", "")])
  expect findings_in(script("trap 'cloud vm delete a' EXIT; cloud vm create a") + tabs)
    == [`2:48: vm "a" is billable, and is never deleted (tabs: A) [left-behind]`]
}

test "a variable in double quotes is filled in when the trap is set" {
  (action, left) = each(
    (`'cloud vm delete "$V"'`, "a"),
    (`"cloud vm delete \"\$V\""`, "a"),
    (`"cloud vm delete $V"`, "b"),
    (`"cloud vm delete '${V:-c}'"`, "b"),
    (`'cloud vm delete '"$V"' || true'`, "b"),
    (`"for n in $V \$V; do cloud vm delete \$n; done"`, ""),
  )
  expect left_by("V=a; trap {action} EXIT; V=b; cloud vm create a; cloud vm create b").join("")
    == left
}

test "a finding points into the trap's quotes, whether it runs or not" {
  action = each(
    `'cloud login --x'`,
    `"echo \"é\" $A ${B:-c} $(date); cloud login --x"`,
    `'echo '\''a'\''; cloud login '"--x"`,
    "'\n  echo a\n  cloud login \\\n    --x\n'",
    "\"cloud \\\n login --x\"",
    `cloud\ login\ --x`,
    `'trap "cloud login --x" INT'`,
    `"trap 'echo é$A; cloud login -o $B --x' INT"`,
    `'cloud login --x' trap $A$B$C`,
  )
  typed = "trap {action} {each("EXIT", "INT")}"
  source = each(script(typed), "```console\n$ {typed.replace("\n", "\n> ")}\n```")
  before = source.cut_text("--x").0
  place = "{before.count("\n") + 1}:{(before.cut_last('\n').1 else "").char_count() + 1}"
  expect findings_in(source) == ["{place}: cloud login has no option --x [unknown-option]"]
}

test "a substitution in double quotes runs once, when the trap is set" {
  source = script(`trap "cloud vm delete a $(cloud vm create a)" EXIT; cloud vm start a`)
  expect findings_in(source) == [] and command_count(source) == 3
}

test "a quote that's never closed in a trap is reported if it hides the tool" {
  expect left_by(`trap 'cloud vm delete "a' EXIT`) == ["2:23: this quote is never closed [syntax]"]
  expect left_by(`trap "echo it's over" EXIT`) == []
}

test "a trap waits for the tutorial's end if its block begins with an ordinary comment" {
  source = """
    ```bash
    # Clean up afterward.
    trap 'cloud vm delete web' EXIT
    cloud vm create web
    ```

    Start it.

    ```bash
    cloud vm start web
    ```
    """
  expect findings_in(source) == []
  expect command_count(source) == 3
}
