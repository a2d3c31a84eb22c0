import ./testing { command_count, findings_in, group, reported_in, script }

test "a name can be spelled with a variable in one place, and in full in another" {
  assignment = each("APP=web", `export X=w APP="${X}eb"`, "APP=a; declare -x APP='web'")
  expect findings_in(script("{assignment}\ncloud vm create $APP-1\ncloud vm delete web-1")) == []
}

test "a variable that changes names another resource" {
  expect findings_in(
    script("VM=a\ncloud vm create $VM\nVM=b\ncloud vm create $VM\ncloud vm delete $VM")
  ) == [`3:17: vm "a" is billable, and is never deleted [left-behind]`]
  expect findings_in(
    script(
      "VM=a$RANDOM\ncloud vm create $VM\nVM=a$RANDOM\ncloud vm create $VM\ncloud vm delete $VM"
    )
  ) == [`3:17: vm "a$RANDOM" is billable, and is never deleted [left-behind]`]
}

test "a variable's value is checked where it's used" {
  expect findings_in(script("F=xml\ncloud login -o $F"))
    == [`3:16: --output can't be "xml"; choose from json, table, id [invalid-value]`]
}

test "some assignments don't give a known value" {
  line = each(
    "F=xml cloud login",
    "F=xml; read -r F",
    "F=xml; for F in *; do :; done",
    "F=$(pick)",
    "F=<format>",
  )
  expect findings_in(script("{line}\ncloud login -o $F")) == []
}

test "an unquoted variable can hold several names" {
  expect findings_in(
    script("ALL='a b'\ncloud vm create a\ncloud vm create b\ncloud vm delete $ALL")
  ) == []
}

test "a variable can differ from tab to tab" {
  start =
    group([("Linux", script("VM=a")), ("Windows", script("VM=b"))]) + script("cloud vm create $VM")
  expect findings_in(
    start
      + group([("Linux", script("cloud vm delete a")), ("Windows", script("cloud vm delete b"))])
  ) == []
  expect findings_in(start + script("cloud vm delete a")) == [
    `14:17: vm "b" is billable, and is never deleted (tabs: Windows) [left-behind]`,
    `17:17: vm "a" was never created (tabs: Windows) [never-created]`,
  ]
}

test "a selected container is meant when none is named" {
  start = script("cloud group create g") + group([("A", script("cloud group use g")), ("B", "")])
  expect findings_in(start + script("cloud vm create a\ncloud group delete g"))
    == [`14:17: vm "a" is billable, and is never deleted (tabs: B) [left-behind]`]
}

test "a variable that nothing checked depends on costs nothing, however it varies" {
  groups = List.filled_by(40, n => group([("a{n}", script("PATH=$PATH:{n}")), ("b{n}", "")]))
  expect findings_in(groups.join("") + script("cloud vm ssh $VM -- echo $PATH")) == []
}

test "a variable is followed when it's added to, or spelled in another case in PowerShell" {
  expect findings_in(script("VM=a\nVM+=-1\ncloud vm create $VM\ncloud vm delete a-1")) == []
  expect findings_in("```pwsh\n$vmName = 'a'\ncloud vm create a\ncloud vm delete $VMName\n```")
    == []
}

// Each gives the word in the last column the value a-1.
const spellings: List<(Text, Text, Text)> = [
  ("sh", "V=a; V+=-1", "$V"),
  ("sh", `V=a W=1; export V+="-$W"`, `${V}`),
  ("sh", "export W V=a-1 X", "$V"),
  ("sh", "V=a-1; export V cloud X", "$V"),
  ("sh", "typeset -r V=a-1", "$V"),
  ("sh", "V=a-1; v=b", "$V"),
  ("pwsh", "$v = 'a'; $v += '-1'", "$v"),
  ("pwsh", "$v=''; $v+='a-1'", "$v"),
  ("pwsh", "$vm = 'b'; $VM = 'a-1'", "$vm"),
  ("pwsh", "$w = 'a'; $v = \"$W-1\"", "$V"),
  ("pwsh", "[string]$v = 'a'", `"$($v)-1"`),
  ("pwsh", "$ENV:V = 'a'", `"${env:V}-1"`),
]

test "a variable has the value that its shell would give it" {
  (info, assignments, word) = each(spellings)
  expect findings_in("```{info}\n{assignments}\ncloud vm start {word}\n```")
    == [`3:16: vm "a-1" was never created [never-created]`]
}

test "a variable's value is only judged for the readers who have it and use it" {
  bad = group([("A", script("F=xml")), ("B", script("F=id"))])
  (using, other, count) = each(("A", "B", 1), ("B", "A", 0), ("C", "D", 1))
  expect findings_in(bad + group([(using, script("cloud login -o $F")), (other, "")])).size == count
}

test "options in a variable are checked, and count in what a command does" {
  source = script("""
    FLAGS="--szie small"
    OPTS=--quiet
    TRY="$OPTS --dry-run"
    cloud $OPTS vm create web $FLAGS
    cloud vm delete web $\{TRY}
    cloud vm delete web
    """)
  expect findings_in(source)
    == ["5:27: cloud vm create has no option --szie; did you mean --size? [unknown-option]"]
  expect command_count(source) == 3
}

test "each reader has their own options in a variable" {
  source = """
    === "Linux"

        ```bash
        WHERE="--group demo"
        ```

    === "Mac"

        ```bash
        WHERE="--group test"
        ```

    Then run:

    ```bash
    cloud group create demo
    cloud vm create web $WHERE
    cloud group delete demo
    ```
    """
  expect findings_in(source) == [
    `17:17: vm "web" in group "test" is billable, and is never deleted (tabs: Mac) [left-behind]`,
    `17:21: group "test" was never created (tabs: Mac) [never-created]`,
  ]
  expect command_count(source) == 3
}

test "a placeholder among a variable's options stays whole, and an unknown part is one" {
  value = each("<your size>", `{{ size }}`, "$SIZE", "$(pick a size)", `${SIZE:+a b}`, "<a $B c>")
  expect findings_in(script("F=\"--size {value} --x\"\ncloud vm create a $F\ncloud vm delete a"))
    == ["3:19: cloud vm create has no option --x [unknown-option]"]
}

test "some values aren't read in their variable's place" {
  block = each(
    `sh|F="--x y"|cloud login "$F"`,
    `sh|F="y --x"|cloud vm create a --dry-run --label $F`,
    `sh|F=...|cloud login $F`,
    `sh|F="[OPTIONS]"|cloud login $F`,
    `pwsh|$F = @("--x", "y")|cloud login $F`,
    `sh|F=(--x y)|cloud login $F ${F[@]} "${F[@]}"`,
    `pwsh|$F = "--x y"|cloud login $F`,
    `console|PS> $F = "--x y"|PS> $a = cloud login $F`,
  )
  expect findings_in("```{block.replace("|", "\n")}\n```") == []
}

test "an empty variable is dropped where a subcommand is due" {
  expect findings_in(script("E=\ncloud $E vm $E list --x\ncloud vm $E")) == [
    "3:21: cloud vm list has no option --x [unknown-option]",
    "4:7: cloud vm needs a subcommand [missing]",
  ]
  expect findings_in(script("E=\ncloud \"$E\" vm list --x\ncloud vm start $E")) == []
}

test "options in a variable don't make an unchecked one cost anything" {
  (start, command) = each(("", "cloud $Q vm ssh $VM"), ("ALL=", "cloud vm ssh $VM $Q"))
  groups = List.filled_by(40, n => group([("a{n}", script("ALL=$ALL:{n}")), ("b{n}", "")]))
  source = script("Q=-q {start}") + groups.join("") + script("{command} -- echo $ALL")
  expect findings_in(source) == []
}

test "options that make no difference to a resource don't put their tabs in its finding" {
  tabs = group([("A", script("F='--size small'")), ("B", script("F='-q --size large'"))])
  expect findings_in(tabs + script("cloud vm create a $F"))
    == [`14:17: vm "a" is billable, and is never deleted [left-behind]`]
}

test "readers are followed apart if an option's value is empty for some, before a subcommand" {
  tabs = group([("A", script("G=")), ("B", script("G=<g>"))])
  (command, finding) = each(
    ("cloud vm -g $G create a", `14:36: network "n" was never created (tabs: A) [never-created]`),
    ("cloud vm create a -g $G", `14:36: network "n" was never created [never-created]`),
  )
  expect findings_in(tabs + script("{command} --networks n\ncloud vm delete a -g $G")) == [finding]
}

test "unset forgets a value" {
  source = script("""
    SIZE=tiny
    unset SIZE
    cloud vm create web --size "$\{SIZE}"
    cloud vm delete web
    """)
  expect findings_in(source) == []
}

test "a command can have any number of variables that hold options" {
  source = script("F='--label a'\ncloud vm create a{" $F".repeat(30_000)}\ncloud vm delete a")
  expect findings_in(source) == []
}

test "a default is used unless the path has given the variable a value" {
  (before, word, name) = each(
    ("", `${VM:-web}`, "web"),
    ("VM=db", `${VM:-web}`, "db"),
    ("VM=", `"${VM:-web}-1"`, "web-1"),
    ("VM=db; unset VM", `${VM:-web}`, "web"),
    ("read VM", `${VM:-web}`, "$VM"),
    ("VM=$(pick)", `${VM:-web}`, "$(pick)"),
    (`VM="${VM:-web}"`, `${VM:-db}`, "web"),
    ("B=b", `${A:-$B-${C:-'c'}}`, "b-c"),
    ("", `"${A:-"a" 'b'}"`, "a 'b'"),
    ("", `${A:-<vm>}${B:-{vm}}${C:-}`, "<vm>\{vm}"),
    ("", `${VM:=web}`, `${VM:=web}`),
  )
  expect findings_in(script("{before}\ncloud vm create {word}"))
    == ["3:17: vm \"{name}\" is billable, and is never deleted [left-behind]"]
}

test "each reader has their own value or the default" {
  tabs = group([("A", script("VM=db")), ("B", "")])
  expect findings_in(tabs + script(`cloud vm create ${VM:-web}; cloud vm delete db`)) == [
    `11:17: vm "web" is billable, and is never deleted (tabs: B) [left-behind]`,
    `11:45: vm "db" was never created (tabs: B) [never-created]`,
  ]
}

test "a default is checked as a variable's value is" {
  expect findings_in(script(`cloud login -o ${F:-xml} ${OPTS:--q --x}`)) == [
    `2:16: --output can't be "xml"; choose from json, table, id [invalid-value]`,
    "2:26: cloud login has no option --x [unknown-option]",
  ]
  expect findings_in(script(`cloud vm create a; cloud vm create b; cloud vm delete ${ALL:-a b}`))
    == []
}

test "PowerShell has no defaults" {
  expect findings_in("```pwsh\ncloud login -o $\{F:-xml}\n```") == []
}

test "a command in a default is checked, and runs if the default is used" {
  (before, left) = each(("", 1), ("ID=", 1), ("ID=a", 0), ("ID=$(pick)", 0), ("read ID", 0))
  source = script("{before}\necho \"$\{ID:-$(cloud vm create web --x)}\"")
  expect findings_in(source).last() == "3:35: cloud vm create has no option --x [unknown-option]"
  expect findings_in(source).size == 1 + left and command_count(source) == 1
}

test "beside a variable, the right word is taken for the name" {
  source = script("""
    VM=web
    QUIET=""
    cloud vm create $QUIET "$VM"
    cloud vm start "$VM" now
    cloud vm start $FLAGS "$VM"
    ID=$(cloud vm create db)
    cloud vm start "$ID" now
    cloud vm delete "$ID"
    """)
  expect findings_in(source) == [
    `4:24: vm "web" is billable, and is never deleted [left-behind]`,
    "5:22: cloud vm start doesn't expect the argument now [unexpected]",
    "8:22: cloud vm start doesn't expect the argument now [unexpected]",
  ]
  expect command_count(source) == 6
}

test "a variable can be empty for one reader, and an option for another" {
  source = group([("Linux", script("QUIET=")), ("Mac", script("QUIET=--quiet"))]) + script("""
    VM=web
    cloud vm create $QUIET "$VM"
    cloud vm delete "$VM"
    cloud vm start $QUIET $VM
    """)
  expect findings_in(source) == [`17:23: vm "web" was deleted on line 16 [already-deleted]`]
  expect command_count(source) == 3
}

fn messages(info: Str, commands: Str) -> List<Text> {
  reported_in("```{info}\n{commands}\n```").map(finding => finding.text).sorted()
}

test "among the arguments, a variable is its value written out" {
  (info, commands, written_out) = each(
    ("sh", `F="y --x"; cloud login $F`, "cloud login y --x"),
    ("sh", `F="$G --x"; cloud login $F`, "cloud login $G --x"),
    ("sh", `F="-q --x"; cloud bucket copy a b$F`, "cloud bucket copy a b-q --x"),
    ("sh", `D="a b"; cloud bucket copy $U/"$D" c\ $U`, `cloud bucket copy "$U/a b" "c $U"`),
    ("sh", `R=10/8; cloud network create n "$R"`, "cloud network create n 10/8"),
    ("sh", `E=; cloud network create n $E`, "cloud network create n"),
    ("sh", `E=; cloud vm create "$E" web`, `cloud vm create "" web`),
    ("sh", `E= V=web; cloud vm ssh $E $V uptime`, "cloud vm ssh web uptime"),
    ("sh", `A="web -g" G=g; cloud vm ssh $A $G`, "cloud vm ssh web -g g"),
    ("sh", `V=web-$RANDOM; cloud vm create $V small`, "cloud vm create web-$RANDOM small"),
    ("sh", `F=$(flags); cloud vm create $F web`, "cloud vm create $(flags) web"),
    ("sh", `f() { cloud vm create $2 "$1"; }; f web`, "cloud vm create web"),
    ("sh", `V=web; trap "cloud vm start $V now" EXIT`, "cloud vm start web now"),
    ("sh", `V=web; f() { cloud vm start $V now; }`, "cloud vm start web now --dry-run"),
    ("pwsh", `$v = "a b"; $e = ""; cloud vm create $e $V small`, "cloud vm create 'a b' small"),
  )
  expect messages(info, commands) == messages(info, written_out)
}

test "a surplus id is called by its variable" {
  expect findings_in(script("G=$(cloud group create g)\ncloud group use g $G"))
    == ["3:19: cloud group use doesn't expect the argument $G [unexpected]"]
}

test "arguments that differ between tabs don't multiply the paths, or name needless tabs" {
  (value, command, count) = each(("", "cloud vm delete -g g", 1), ("<y>", "cloud vm list -g g", 81))
  groups = List.filled_by(40, n => group([
    ("a{n}", script("V{n}=<x{n}>")),
    ("b{n}", script("V{n}={value}")),
  ]))
  words = List.filled_by(40, n => " $V{n}")
  findings = findings_in(groups.join("") + script(command + words.join("")))
  expect findings.size == count and findings.all(finding => not finding.contains("tabs:"))
}

test "a variable that's required is that variable, wherever it's used" {
  required =
    each(`${~:?}`, `${~?}`, `${~:?don't forget it}`, `${~?set ${U} or <name>}`, "$\{~:?$(a |\nb)}")
  commands = each(
    "cloud vm create _; cloud vm delete $V; cloud vm start \"_\"",
    "V=web; cloud vm create x-_ small",
    "V='-o xml'; cloud _ login",
    "V=$(cloud vm create a); W=_; cloud vm delete $W",
    "V='a b'; for n in _; do cloud vm create $n; done",
    "V=a; if [ _ = b ]; then cloud vm create b; fi; cloud vm create $\{U:-_}",
    "V=a; cloud vm create a; trap \"cloud vm delete _\" EXIT; V=b",
    "f() \{ cloud vm create _; }; f a",
  )
  name = if commands.starts_with("f(") { "1" } else { "V" }
  [actual, expected] = [required, `${~}`].map(word => {
    reported_in(script(commands.replace("_", word.replace("~", name))))
      .map(finding => finding.without_lines())
      .sorted()
  }) else panic("there are two")

  expect actual == expected
}

test "an empty variable excuses no option, an id is one argument, and ... stays unknown" {
  source = """
    ```bash
    E=
    cloud vm start $E
    cloud network create net $E
    G=$(cloud group create demo)
    cloud group use demo $G
    VM=...
    cloud vm ssh $VM uptime
    ```
    """
  expect findings_in(source) == [
    `4:15: cloud network create needs --range [missing]`,
    `6:22: cloud group use doesn't expect the argument $G [unexpected]`,
  ]
  expect command_count(source) == 5
}
