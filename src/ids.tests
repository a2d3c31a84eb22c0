import ./testing {
  command_count, findings_in, findings_of_actions, group, left_by, reported_in, script,
}

fn findings_of(commands: Str) -> List<Text> { findings_in(script(commands)) }

test "a resource that's deleted by its id isn't left behind" {
  source = script("ID=$(cloud vm create web)\ncloud vm start $ID")
    + "\nClean up:\n\n"
    + script(`cloud vm delete "$ID"`)
  expect findings_in(source) == []
  expect command_count(source) == 3
}

test "using the id of what was deleted by name is reported" {
  expect findings_of("""
    export ID="$(cloud vm create web --size small | jq -r .id)"
    cloud vm delete web
    cloud vm start "$ID"
    """)
    == [`4:16: vm "web" was deleted on line 3 [already-deleted]`]
}

test "an id can come from backticks, and be copied" {
  source = """
    ```console
    $ A=`cloud vm create web`
    $ B=$(cloud vm create db)
    $ OLD=$A
    $ cloud vm delete $\{OLD}
    Deleted.
    $ cloud vm start web
    ```
    """
  expect findings_in(source) == [
    `3:23: vm "db" is billable, and is never deleted [left-behind]`,
    `7:18: vm "web" was deleted on line 5 [already-deleted]`,
  ]
}

test "an id needs no container, and a finding gives the resource's own" {
  expect findings_of("""
    cloud group create demo
    ID=$(cloud vm create web --group demo)
    cloud vm delete $ID
    cloud vm start $ID
    """)
    == [`5:16: vm "web" in group "demo" was deleted on line 4 [already-deleted]`]
}

test "each call captures its own id" {
  expect findings_of("""
    #!/bin/bash
    try() \{
      local id=$(cloud vm create "$1")
      cloud vm start "$id"
      cloud vm delete "$id"
    }
    for n in a b; do try $n; done
    """)
    == []
  expect left_by(`for n in a b; do ID=$(cloud vm create $n); done; cloud vm delete $ID`) == ["a"]
}

test "a listing and a dry run print no id" {
  expect findings_of("""
    cloud vm create web
    A=$(cloud vm list)
    B=$(cloud vm create web --dry-run)
    cloud vm delete $A
    cloud vm delete $B
    """)
    == [`2:17: vm "web" is billable, and is never deleted [left-behind]`]
}

test "PowerShell neither captures nor follows an id" {
  expect findings_in("```powershell\n$id = $(cloud vm create web)\ncloud vm delete $id\n```\n")
    == [`2:25: vm "web" is billable, and is never deleted [left-behind]`]
  expect findings_in(script("id=$(cloud vm create web)") + "```pwsh\ncloud vm delete $id\n```\n")
    == [`2:22: vm "web" is billable, and is never deleted [left-behind]`]
}

test "a variable captures an id if its whole value is one step's output" {
  capture = each(
    "ID=$(cloud vm create web)",
    "ID=\"`cloud vm create web`\"",
    "readonly ID=$( sudo cloud vm create web 2>&1 | tee log | jq -r .id )",
    "ID=$(yes | cloud vm create web)",
    "ID=$(\n  cloud vm create web \\\n    --size small |\n  jq -r .id\n)",
    "ID=$(cloud vm create web --label $(cloud vm list))",
    "ID=$(cloud vm create web || true)",
    "ID=$(cloud vm create web) || exit 1",
    "if ! ID=$(cloud vm create web); then exit 1; fi",
    "A=$(cloud vm list) ID=$(cloud vm create web) B=$(date)",
    "N=web; ID=$(cloud vm create $N); N=db",
    "F='--size small'; ID=$(cloud vm create web $F)",
    "F=-q; ID=$(cloud $F vm create web)",
    "ID=$(cloud vm create web-$RANDOM)",
    "ID=$(cloud vm create <name>)",
  )
  expect left_by("{capture}\ncloud vm delete $ID") == []
}

test "a variable holds no id unless its value is just the output of one step that creates" {
  capture = each(
    "ID=x$(cloud vm create web)",
    "ID=$(cloud vm create web)$(date)",
    "ID+=$(cloud vm create web)",
    "ID=($(cloud vm create web))",
    "ID=<(cloud vm create web)",
    "ID=$\{ID:-$(cloud vm create web)}",
    "ID=$(cloud vm create web) make",
    "ID=$(cloud vm create web; echo done)",
    "ID=$(cloud vm create web && cloud vm start web)",
    "ID=$(cloud vm create web | cloud vm list)",
    "ID=$(cloud vm create web || echo none)",
    "ID=$(echo $(cloud vm create web))",
    "A=$(cloud vm create web) ID=$(date)",
    "cloud vm create web; ID=$()",
    "cloud vm create web; ID=$(cloud vm start web)",
    "cloud vm create web; F=--dry-run; ID=$(cloud vm create web $F)",
    "f() \{ cloud vm create web; }; ID=$(f)",
    "ID=$(cloud vm create web); read ID",
    "f() \{ local ID=$(cloud vm create web); }; f",
    "cloud vm create web; f() \{ ID=$(cloud vm create web); }",
    "for F in -q --dry-run; do ID=$(cloud vm create web $F); done",
  )
  expect left_by("{capture}\ncloud vm delete $ID") == ["web"]
}

test "a step only prints an id if it makes exactly one resource" {
  expect findings_of_actions("ID=$(t --ensures-vm a --ensures-vm a)\nt --deletes-vm $ID") == []
  expect findings_of_actions("ID=$(t --ensures-group g --creates-vm a)\nt --deletes-vm $ID")
    == [`2:39: vm "a" in group "g" is billable, and is never deleted [left-behind]`]
}

test "an id is passed on as any value is" {
  expect left_by(
    "ID=$(cloud vm create web)\n" + each(
      `f() { cloud vm delete "$1"; }; f $ID`,
      `trap "cloud vm delete $ID" EXIT; ID=other`,
      `trap 'cloud vm delete $ID' EXIT`,
      `cloud vm delete ${OTHER:-$ID}`,
      `for vm in "$ID"; do cloud vm delete $vm; done`,
      `F="-q $ID"; cloud vm delete $F`,
    )
  ) == []
  expect findings_in(script("ID=$(cloud vm create web)") + "<!-- doccheck: deletes vm $ID -->")
    == []
}

test "an id is an unknown value unless it's the whole name of an existing resource of its kind" {
  expect left_by(
    "ID=$(cloud vm create web)\n" + each(
      "cloud vm delete $ID-old",
      "cloud bucket delete $ID",
      "cloud vm list --output $ID",
      "cloud vm delete $(cloud vm list)",
    )
  ) == ["web"]
  expect left_by("ID=$(cloud vm create web)\ncloud vm create $ID")
    == ["web", "$(cloud vm create web)"]
  expect left_by("ID=$(cloud vm create web)\ncloud vm delete '$ID'")
    == ["web", `3:17: vm "$ID" was never created [never-created]`]
}

test "each reader has their own id" {
  tabs = group([
    ("A", script("ID=$(cloud vm create a)")),
    ("B", script("cloud vm create b; ID=$(cloud vm list)")),
  ])
  expect findings_in(tabs + script("cloud vm delete $ID"))
    == [`9:17: vm "b" is billable, and is never deleted (tabs: B) [left-behind]`]

  flags = group([("A", script("F=-q")), ("B", script("cloud vm create a; F=--dry-run"))])
  expect findings_in(flags + script("ID=$(cloud vm create a $F)\ncloud vm delete $ID"))
    == [`9:17: vm "a" is billable, and is never deleted (tabs: B) [left-behind]`]
}

test "tabs that capture ids of the same resource aren't named" {
  tabs =
    group([("A", script("ID=$(cloud vm create a)")), ("B", script("ID=$(cloud vm create a -q)"))])
  expect findings_in(tabs + script("cloud vm delete a\ncloud vm start $ID"))
    == [`15:16: vm "a" was deleted on line 14 [already-deleted]`]
}

test "an id names a container" {
  expect findings_of("""
    G=$(cloud group create demo)
    cloud vm create web --group "$G"
    cloud vm start web --group demo
    cloud group delete $G
    """)
    == []
  expect findings_of("""
    G=$(cloud group create demo)
    F="--group=$G"
    V=$(cloud vm create web $F)
    cloud vm snapshot $V nightly
    """)
    == [
      `4:21: vm "web" in group "demo" is billable, and is never deleted [left-behind]`,
      `5:22: snapshot "nightly" in vm "web" in group "demo" is billable, and is never deleted [left-behind]`,
    ]
}

test "an id's own containers win" {
  expect findings_of("""
    cloud group create a; cloud group create b; cloud group use a
    ID=$(cloud vm create web)
    cloud group use b
    cloud vm snapshot $ID s
    cloud vm delete $ID --group c
    """)
    == [`6:29: group "c" was never created [never-created]`]
}

const in_group = "t --creates-group g\nV=$(t --uses-group g --creates-vm v)\n"

test "a container that's selected by its id brings its own" {
  expect findings_of_actions(
    in_group + "t --selects-vm $V\nt --creates-disk d\nt --deletes-group g"
  ) == []
  expect findings_of_actions(
    in_group + "t --selects-vm $V\nt --deletes-group g\nt --creates-disk d"
  )
    == [
      `6:18: group "g" was deleted on line 5 [already-deleted]`,
      `6:18: vm "v" in group "g" was deleted with its container on line 5 [already-deleted]`,
      `6:18: disk "d" in vm "v" in group "g" is billable, and is never deleted [left-behind]`,
    ]
}

test "creating something in a deleted container is reported, if an id names that" {
  verb = each("uses", "ensures")
  source =
    in_group + "t --deletes-group g\nt --creates-disk d --{verb}-vm $V\nt --deletes-group g || true"
  expect findings_of_actions(source) == [
    "5:{26 + verb.size}: vm \"v\" in group \"g\" was deleted with its container on line 4 [already-deleted]",
  ]
}

test "creating in a deleted container is reported, even by the id of something that outlives it" {
  expect findings_of_actions("""
    t --creates-group g
    V=$(t --uses-group g --ensures-vm default)
    t --deletes-group g
    t --uses-vm $V --creates-disk d
    t --uses-vm $V --deletes-disk d
    """)
    == [`5:31: group "g" was deleted on line 4 [already-deleted]`]
}

test "a comment keeps a resource by its name or its id" {
  source = script("G=$(cloud group create demo)\nID=$(cloud vm create web -g $G)")
  expect findings_in(source + "<!-- doccheck: keeps vm web in group $G -->") == []
  expect findings_in(source + "<!-- doccheck: keeps vm $ID -->") == []
  expect findings_in(source + "<!-- doccheck: assumes vm $ID -->")
    == [`3:22: vm "web" in group "demo" is billable, and is never deleted [left-behind]`]
}

test "an id can be one of a list" {
  both = "A=$(cloud vm create a \\\n  -q)\nB=$(cloud vm create b)\ncloud vm create c\n"
  expect left_by(both + "ALL=\"$A c $B\"\ncloud vm delete $ALL") == []
  expect left_by(both + "ALL=\"$A c $B\"\ncloud vm delete \"$ALL\"") == ["a", "b", "c"]
  expect left_by(both + "cloud vm delete $A$B c") == ["a", "b"]
  expect findings_of("""
    N=$(cloud network create net --range 10.0.0.0/8)
    cloud network delete net
    cloud vm create web --networks default,$N,$N-2,other
    cloud vm delete web
    """)
    == [
      `4:32: network "net" was deleted on line 3 [already-deleted]`,
      `4:32: network "other" was never created [never-created]`,
    ]
}

test "an id can follow a prefix" {
  expect findings_of("""
    B=$(cloud bucket create site | sed s/a/b/)
    cloud bucket delete $B
    cloud bucket copy $B bucket://$B/index.html
    cloud bucket copy bucket://$B-old bucket://other/$B
    """)
    == [
      `4:22: bucket "site" was deleted on line 3 [already-deleted]`,
      `5:35: bucket "other" was never created [never-created]`,
    ]
}

test "a step that makes a list of resources prints no id" {
  tool = """
    \{"name": "t", "resources": \{"vm": \{"billable": true}}, "options": [
      \{"name": "--make", "takes": "many", "resource": "vm", "action": "creates"},
      \{"name": "--drop", "resource": "vm", "action": "deletes"}]}
    """
  tabs = group([("A", script("N=a")), ("B", script("N='a b'"))])
  expect findings_in(tabs + script("ID=$(t --make $N)\nt --drop $ID"), tool) == [
    `14:15: vm "a" is billable, and is never deleted (tabs: B) [left-behind]`,
    `14:15: vm "b" is billable, and is never deleted (tabs: B) [left-behind]`,
  ]
}

test "an id doesn't stand for a later resource with the same name" {
  again = "OLD=$(cloud vm create web)\ncloud vm delete web\nNEW=$(cloud vm create web)\n"
  expect findings_of(again + "cloud vm delete $NEW") == []
  expect findings_of(again + "cloud vm delete $OLD || true\ncloud vm delete $NEW") == []
  expect findings_of(again + "cloud vm delete $OLD") == [
    `4:23: vm "web" is billable, and is never deleted [left-behind]`,
    `5:17: vm "web" was deleted on line 3 [already-deleted]`,
  ]
  expect findings_of("for n in 1 2; do ID=$(cloud vm create web); cloud vm delete $ID; done") == []
}

test "an id doesn't stand for a resource with the same name in a later container" {
  expect findings_of("""
    G=$(cloud group create g); V=$(cloud vm create web -g g)
    cloud group delete g
    cloud group create g
    cloud vm create web -g $G
    cloud vm start $V
    cloud group delete g
    """)
    == [
      `5:24: group "g" was deleted on line 3 [already-deleted]`,
      `6:16: vm "web" in group "g" was deleted with its container on line 3 [already-deleted]`,
    ]
}

test "an id is only out of date for the readers who have replaced its resource" {
  tabs = group([
    ("A", script("cloud group create g")),
    ("B", script("cloud group delete g; cloud group create g")),
  ])
  expect findings_in(script("G=$(cloud group create g)") + tabs + script("cloud group use $G"))
    == [`17:17: group "g" was deleted on line 12 (tabs: B) [already-deleted]`]
}

test "an id is one word in a loop's list" {
  both = "A=$(cloud vm create a)\nB=$(cloud vm create b)\n"
  expect left_by(both + "for id in $A $B; do cloud vm delete $id; done") == []
  expect left_by(both + "f() \{ for id in $1 $2; do cloud vm delete $id; done; }; f $B") == ["a"]
  expect left_by("""
    ALL=
    for n in a b c; do ID=$(cloud vm create $n); ALL="$ALL $ID"; done
    for id in $ALL; do cloud vm delete $id; done
    """)
    == []
}

test "a loop over output that isn't an id is read once" {
  capture = each("A=$(cloud vm list)", "F=--dry-run; A=$(cloud vm create a $F)")
  expect left_by("{capture}\nfor n in $A b; do cloud vm create x-$n; done") == ["x-$n"]
}

test "a machine that's been dealt with isn't left behind" {
  source = script("""
    A=$(cloud vm create a)
    B=$(cloud vm create b)
    trap 'cloud vm delete c' 0
    cloud vm create c
    cloud vm create d
    cloud vm create "$\{VM:?set VM}"
    cloud vm delete "$\{A:?}"
    cloud vm delete "$VM"
    """)
    + "\n<!-- doccheck: keeps vm $B -->\n"
  expect findings_in(source) == [`6:17: vm "d" is billable, and is never deleted [left-behind]`]
  expect command_count(source) == 8
}

test "an id keeps just the machine that its step made, for the readers who see the comment" {
  keep = "<!-- doccheck: keeps vm $ID -->\n"
  again = script("cloud vm delete web\ncloud vm create web")
  (rest, tabs) = each<(Text, List<Text>)>(
    (keep, []),
    (keep + again, [""]),
    (again + keep, [""]),
    (keep + script("cloud vm delete web\nID=$(cloud vm create web)") + keep, []),
    (group([("A", keep), ("B", "")]), ["B"]),
    (keep + group([("A", again), ("B", "")]), ["A"]),
    (group([("A", script("ID=$(cloud vm list)")), ("B", "")]) + keep, ["A"]),
  )
  findings = reported_in(script("ID=$(cloud vm create web)") + rest)
  expect findings.all(finding => finding.code == "left-behind")
  expect findings.map(finding => finding.named("tabs").join(", ")) == tabs
}

test "a comment can't assume a resource by its id" {
  source = script("ID=$(cloud vm create web); cloud vm delete web")
    + "<!-- doccheck: assumes vm $ID -->\n"
    + script("cloud vm start web")
  expect findings_in(source) == [`6:16: vm "web" was deleted on line 2 [already-deleted]`]
}

test "ids are followed through a trap's quotes, a list and a prefix in one script" {
  source = """
    ```bash
    N=$(cloud network create net --range 10.0.0.0/8)
    B=$(cloud bucket create site)
    ID=$(cloud vm create web --networks default,$N)
    trap "cloud vm delete $ID" EXIT
    cloud network delete $N
    ID=$(cloud vm create db --networks default,$N)
    cloud bucket delete $B
    cloud bucket copy a.txt bucket://$B/a.txt
    ```
    """
  expect findings_in(source) == [
    `7:22: vm "db" is billable, and is never deleted [left-behind]`,
    `7:36: network "net" was deleted on line 6 [already-deleted]`,
    `9:25: bucket "site" was deleted on line 8 [already-deleted]`,
  ]
  expect command_count(source) == 8
}
