import ./testing { command_count, findings_in, group, left_by, script }

fn created_for(list: Str) -> Text {
  before = `AB="a b" E= N=2 R=r$RANDOM LS=$(ls) G='*.txt'; read IN`
  left_by("{before}\nfor n in {list}; do cloud vm create \"$n\"; done").join("|")
}

test "a loop runs its body for each word, and its commands count once" {
  source = script("""
    NAMES="a b"
    for n in $NAMES c; do
      cloud vm create "$n" --szie small
    done
    for n in a b; do cloud vm delete $n; done
    """)
  expect findings_in(source) == [
    `4:19: vm "c" is billable, and is never deleted [left-behind]`,
    "4:24: cloud vm create has no option --szie; did you mean --size? [unknown-option]",
  ]
  expect command_count(source) == 2
}

test "a session's loops are followed" {
  source = """
    ```console
    $ for i in \{1..3}; do
    >   cloud vm create node-$i
    > done
    created 3 machines
    $ for try in 1 2 3; do cloud vm create web && break; done
    $ for i in $(seq 1 4); do cloud vm delete node-$i; done
    $ cloud vm delete web
    ```
    """
  expect findings_in(source) == [`7:43: vm "node-4" was never created [never-created]`]
  expect command_count(source) == 4
}

test "a list has words, placeholders, ranges and assigned variables" {
  (list, names) = each(
    ("", ""),
    (`a "b c" '*'`, "a|b c|*"),
    (`<my vm> {vm} {{ vm }} MY_VM`, `<my vm>|{vm}|{{ vm }}|MY_VM`),
    (`{3..1} "{4..5}"`, `3|2|1|{4..5}`),
    (`n{09..10}-$N {1..2}{3..4}`, "n09-2|n10-2|13|14|23|24"),
    ("$(seq 3 4) `seq $N` $(seq 2 1)", "3|4|1|2"),
    (`$E $AB "$AB" x$AB-y`, "a|b|a b|xa|b-y"),
    (`$R "$LS" ${U:-c d}`, "r$RANDOM|$(ls)|c|d"),
  )
  expect created_for(list) == names
}

test "a loop's body is read once if its list can't be worked out" {
  other = each(
    "$(ls)",
    "*.txt",
    `{b,c}`,
    `{b..d}`,
    `{1..$N}`,
    `{1..9..2}`,
    "$(seq 1 2 9)",
    `"$(seq 1 3)"`,
    "$U",
    `"$U"`,
    "x$U",
    `"$IN"`,
    `"$@"`,
    `"${A[@]}"`,
    "$LS",
    "$G",
    `{1..100}`,
    "$(seq 100)",
    `{-9223372036854775808..9223372036854775807}`,
    `{1..99}{1..99}{1..99}{1..99}{1..99}`,
  )
  expect created_for("a {other}") == "$n"
}

test "a list can have a hundred words" {
  expect created_for(each(`{1..100}`, "$(seq 1 100)", `$AB {1..98}`)).count("|") == 99
}

test "a loop with its own break, or of another kind, is read once" {
  (frame, names) = each(
    ("for n in a b; do _; if x; then break; fi; done", "$n"),
    ("for n in a b; do _; while x; do break; done; done", "a|b"),
    ("for n in a b; do _; for m in c; do break 2; done; done", "$n"),
    ("for m in a; do for n in b c; do _; echo break; done; break; done", "b|c"),
    ("while read n; do _; done", "$n"),
    ("for n; do _; done", "$n"),
    ("for n in a b; do _; for((;;)); do :; done; done", "a|b"),
    ("for n in a b; do _", "$n"),
    ("echo $(for n in a b; do _; done)", "a|b"),
    ("time for n in a b; do A=$(_); done | cat", "a|b"),
  )
  expect left_by(frame.replace("_", "cloud vm create $n")).join("|") == names
}

test "a list is worked out before the body runs, and the variable keeps its last word" {
  expect left_by("A=a B=b; for n in $A $B; do B=c; cloud vm create $n; done; cloud vm delete $n")
    == ["a"]
  expect left_by("L='a b'; for n in $L; do for m in $n c$n; do cloud vm create $m; done; done")
    == ["a", "ca", "b", "cb"]
}

test "a name that's only known when it runs is the same in a list as outside it" {
  expect left_by("""
    A=a$RANDOM; cloud vm create $A; cloud vm delete $A
    B=b$RANDOM; ALL="$B c"
    for n in $ALL; do cloud vm create $n; done
    cloud vm delete $B c
    """)
    == []
}

test "each reader has their own list" {
  tabs = group([("A", script("L='a b'")), ("B", script("L=a")), ("C", "")])
  expect findings_in(
    tabs + script("for n in $L; do cloud vm create $n; cloud vm start x; done; cloud vm delete a")
  )
    == [
      `16:33: vm "$n" is billable, and is never deleted (tabs: C) [left-behind]`,
      `16:33: vm "b" is billable, and is never deleted (tabs: A) [left-behind]`,
      `16:52: vm "x" was never created [never-created]`,
      `16:77: vm "a" was never created (tabs: C) [never-created]`,
    ]
}

test "each word's options and values are checked" {
  expect findings_in(
    script(
      "for f in --x -q --x --y; do cloud login $f; done\nfor f in a id b a; do cloud login -o $f; done"
    )
  )
    == [
      "2:41: cloud login has no option --x [unknown-option]",
      "2:41: cloud login has no option --y [unknown-option]",
      `3:38: --output can't be "a"; choose from json, table, id [invalid-value]`,
      `3:38: --output can't be "b"; choose from json, table, id [invalid-value]`,
    ]
}

test "PowerShell's loops are read once" {
  expect findings_in("```pwsh\nforeach ($n in 1, 2) \{ cloud vm create a }\ncloud vm delete a\n```")
    == []
}

test "a word gets each of its different findings once" {
  source = script("""
    cloud vm create web
    for n in 1 2 3; do
      cloud vm create web
      cloud vm start db
    done
    cloud vm delete web
    """)
  expect findings_in(source) == [
    `4:19: vm "web" was already created on line 2 [already-exists]`,
    `4:19: vm "web" was already created on line 4 [already-exists]`,
    `5:18: vm "db" was never created [never-created]`,
  ]
}

test "a step is too early if an earlier line creates what it needs on a later turn" {
  expect findings_in(script("for n in 1 2; do\ncloud group create g$n\ncloud group use g2\ndone"))
    == [`4:17: group "g2" isn't created until line 3 [out-of-order]`]
}

test "a loop that returns on success is read once, and one that only gives up isn't" {
  source = script("""
    make() \{
      for i in 1 2 3; do
        cloud vm create "$1" && return 0
        sleep 5
      done
      return 1
    }
    for n in a b; do make $n || exit 1; done
    cloud vm delete a
    """)
  expect findings_in(source) == [`4:21: vm "b" is billable, and is never deleted [left-behind]`]
  expect command_count(source) == 2
}

test "leaving a loop with a success is the same as a break, and failing isn't" {
  (leaving, same) = each(
    ("x && return 0", "x && break 9"),
    ("x && exit 0", "x && break 9"),
    ("x && return", "x && break 9"),
    ("x && exit", "x && break 9"),
    ("x || return '0'", "x || break 9"),
    ("if x; then exit 0; fi", "if x; then break 9; fi"),
    ("x && \{ echo; return 0; }", "x && \{ echo; break 9; }"),
    (each("x || exit 1", "x || return", "x && exit 1", "x && \{ exit; }", "echo exit 0"), "x"),
  )
  commands = each(
    "for n in a b; do _; ~; done",
    "f() \{ for n in a b; do ~; _; done; }; f",
    "for n in a b; do for m in c; do _; ~; done; done",
    "for n in a b; do _; while y; do ~; done; done",
    "for n in a b; do _; f() \{ ~; }; f; done",
    "for n in a b; do _; (~); trap \"~\" INT; done; ~",
  ).replace("_", "cloud vm create $n")
  expect left_by(commands.replace("~", leaving)) == left_by(commands.replace("~", same))
}
