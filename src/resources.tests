import ./testing { findings_in, findings_of_actions, group, script }

// Each command is on its own line, from line 2 on.
fn after(commands: [Str]) -> List<Text> {
  findings_in(script(commands.map(command => "cloud {command}").join("\n")))
}

test "a tutorial that cleans up has no findings" {
  expect after([
    "vm create a", "vm start a", "vm delete a", "vm create a", "vm create b", "vm delete b a",
  ]) == []
}

test "a step is reported if its resource is missing, deleted or already created" {
  expect after(["vm start a"]) == [`2:16: vm "a" was never created [never-created]`]
  expect after(["vm start a", "vm create a", "vm delete a"])
    == [`2:16: vm "a" isn't created until line 3 [out-of-order]`]
  expect after(["vm create a", "vm delete a", each("vm start  a", "vm delete a")])
    == [`4:17: vm "a" was deleted on line 3 [already-deleted]`]
  expect after(["vm create a", "vm create a", "vm delete a"])
    == [`3:17: vm "a" was already created on line 2 [already-exists]`]
  expect after(["group create g", "group create g"]) == []
}

test "only what's billable has to be deleted" {
  expect after(["network create a --range r", "bucket create a", "vm create a", "vm delete a"])
    == [`3:21: bucket "a" is billable, and is never deleted [left-behind]`]
}

test "some names exist from the start" {
  expect after([
    "vm create a --networks default,n",
    "vm delete a",
    "network create default --range r",
  ])
    == [
      `2:30: network "n" was never created [never-created]`,
      `4:22: network "default" already exists [already-exists]`,
    ]
}

test "a prefix marks the values that name a resource" {
  expect after(["bucket copy a.txt bucket://b/x/a.txt"])
    == [`2:25: bucket "b" was never created [never-created]`]
}

test "a dry run deletes nothing, but a command with a bad option still creates" {
  expect after(["vm create a --x", "vm delete a --dry-run"]) == [
    `2:17: vm "a" is billable, and is never deleted [left-behind]`,
    "2:19: cloud vm create has no option --x [unknown-option]",
  ]
}

test "a placeholder is followed by its spelling, or else is the reader's own" {
  name = each("<vm>", "MY_VM", "$VM", "$(pick)")
  expect after(["vm start {name}"]) == []
  expect after(["vm create {name}", "vm delete {name}"]) == []
  expect after(["vm start {name}", "vm create {name}"]) == [
    "2:16: vm \"{name}\" isn't created until line 3 [out-of-order]",
    "3:17: vm \"{name}\" is billable, and is never deleted [left-behind]",
  ]
}

test "a step that's expected to fail isn't out of order" {
  expect findings_in(script(each("cloud vm delete a || true", "if cloud vm start a; then :; fi")))
    == []
  expect findings_in(script("if true; then cloud vm start a; fi")).size == 1
}

test "deleting a container deletes all that's in it" {
  steps = ["group create g", "vm create a -g g", "vm snapshot a s -g g", "group delete g"]
  expect after(steps) == []
  expect after(steps + ["group create g", "vm start a -g g"])
    == [`7:16: vm "a" in group "g" was deleted with its container on line 5 [already-deleted]`]
}

test "the same name in two containers is two resources" {
  expect after([
    "group create g", "group create h", "vm create a -g g", "vm create a -g h", "group delete h",
  ]) == [`4:17: vm "a" in group "g" is billable, and is never deleted [left-behind]`]
}

test "nothing can be created in a selected group that was deleted" {
  start = ["group create demo", "group use demo", "group delete demo"]
  expect after(start + ["vm create web", "vm delete web"])
    == [`5:17: group "demo" was deleted on line 4 [already-deleted]`]
  expect after(start + ["group create demo", "vm create web", "vm delete web"]) == []
}

test "a selected group can be deleted in one tab" {
  source = """
    ```bash
    cloud group create demo
    cloud group use demo
    ```

    === "Keep"

        Nothing to do.

    === "Reset"

        ```bash
        cloud group delete demo
        ```

    ```bash
    cloud vm create \\
      web
    cloud vm delete web
    ```
    """
  expect findings_in(source)
    == [`18:3: group "demo" was deleted on line 13 (tabs: Reset) [already-deleted]`]
}

test "a creation in a tab that the reader doesn't open isn't a later step" {
  tabs = group([("A", script("cloud group use g")), ("B", script("cloud group create g"))])
  expect findings_in(tabs) == [`4:17: group "g" was never created (tabs: A) [never-created]`]
  expect findings_in(tabs + script("cloud group create g"))
    == [`4:17: group "g" isn't created until line 14 (tabs: A) [out-of-order]`]
}

test "a placeholder that one tab creates isn't the reader's own in another" {
  tabs = group([("A", script("cloud group create <name>")), ("B", "")])
  expect findings_in(tabs + script("cloud group use <name>"))
    == [`11:17: group "<name>" was never created (tabs: B) [never-created]`]
}

test "a command uses, then deletes, then creates, in whatever order it's written" {
  replace_it = each(
    "--creates-vm a --deletes-vm a --uses-vm a",
    "--uses-vm a --deletes-vm a --creates-vm a",
    "--ensures-vm a --deletes-vm a",
  )
  expect findings_of_actions("t --creates-vm a\nt {replace_it}\nt --deletes-vm a") == []
}

test "what exists from the start outlives its container, but what was put in it doesn't" {
  expect findings_of_actions("""
    t --creates-group g
    t --uses-group g --uses-vm default --creates-disk d
    t --deletes-group g
    t --creates-group g
    t --uses-group g --uses-vm default
    """)
    == []
}

test "a container doesn't take along what only another tab names" {
  start =
    script("cloud group create g") + group([("A", script("cloud vm create a -g g")), ("B", "")])
  expect findings_in(
    start + script("cloud group delete g\ncloud group create g\ncloud vm start a -g g")
  )
    == [
      `16:16: vm "a" in group "g" was never created (tabs: B) [never-created]`,
      `16:16: vm "a" in group "g" was deleted with its container on line 14 (tabs: A) [already-deleted]`,
    ]
}

test "deleting a container in many unrelated tabs doesn't multiply the paths" {
  reset = script("cloud group delete g\ncloud group create g")
  groups = List.filled_by(30, n => group([("a{n}", reset), ("b{n}", "")]))
  start =
    script("cloud group create g") + group([("A", script("cloud vm create a -g g")), ("B", "")])
  expect findings_in(start + groups.join("") + reset + script("cloud vm start a -g g")).size == 2
}

test "naming a container's contents in many nested tabs doesn't multiply the paths" {
  use = script("cloud vm start <vm> -g <group>")
  groups =
    List.filled_by(30, n => group([("a{n}", group([("x{n}", use), ("y{n}", "")])), ("b{n}", "")]))
  expect findings_in(groups.join("") + script("cloud group delete <group>") + use) == [
    `455:16: vm "<vm>" in group "<group>" was deleted with its container on line 452 [already-deleted]`,
    `455:24: group "<group>" was deleted on line 452 [already-deleted]`,
  ]
}

test "a pipeline that looks for a resource before creating it isn't out of order" {
  expect findings_in(
    script("cloud vm start a | grep -q up || cloud vm create a\ncloud vm delete a")
  ) == []
}

test "a step has to succeed if the script stops when it fails" {
  source = script("""
    cloud vm start a || exit 1
    cloud vm start b || \{ echo failed; exit 1; }
    cloud vm start c || exit 0
    cloud vm start d || true
    cloud vm start e || cloud vm start f || exit
    """)
  expect findings_in(source) == [
    `2:16: vm "a" was never created [never-created]`,
    `3:16: vm "b" was never created [never-created]`,
    `6:36: vm "f" was never created [never-created]`,
  ]
}

test "a step after ! may fail" {
  expect findings_in(script("cloud vm create web\ncloud vm delete web\n! cloud vm start web")) == []
}
