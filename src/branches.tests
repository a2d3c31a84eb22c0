import ./testing { command_count, findings_in, group, left_by, reported_in, script }

// A word such as +a creates that machine.
fn made_by(commands: Str) -> Text { left_by(commands.replace("+", "cloud vm create ")).join("") }

test "a case or a comparison is decided for each reader" {
  source = """
    === "Linux"

        ```sh
        OS=linux
        ```

    === "Mac"

        ```sh
        OS=darwin22
        ```

    ```sh
    case $OS in
      linux|bsd) cloud vm create a ;;
      darwin*) cloud vm create b ;;
      *) cloud vm create c ;;
    esac
    if [ "$OS" = linux ]; then cloud vm delete a; fi
    ```
    """
  expect findings_in(source)
    == [`16:28: vm "b" is billable, and is never deleted (tabs: Mac) [left-behind]`]
  expect command_count(source) == 4
}

// Returns y if the condition holds, n if it doesn't, and both if it isn't decided.
fn verdict(condition: Str) -> Text {
  start = "A=ab E= P=<name> C=MY_NAME U=$(pick) G='a*'"
  made_by("{start}\nif {condition}; then +y; fi\nif {condition}; then :; else +n; fi")
}

test "only a single comparison of known values is decided" {
  expect verdict(
    each(
      `[ "$A" = ab ]`,
      `[ ab == $A ]`,
      `test ${A}c != ab`,
      `[[ $A == a* ]]`,
      `[[ $A = $G ]]`,
      `[ "$E" = "" ]`,
      `[ "${X:-ab}" = "$A" ]`,
      `[ "$A" != PROD ]`,
    )
  ) == "y"
  expect verdict(each(`[ "$A" != ab ]`, `[ "$A" = a* ]`, `[[ $A == "a*" ]]`, `[ "$E" = a ]`)) == "n"
  expect verdict(
    each(
      `[ "$X" = a ]`,
      `[ $P = a ]`,
      `[ $C = a ]`,
      `[ $U = a ]`,
      `[ $A = <name> ]`,
      `[ MY_OS = a ]`,
      `[ -n "$A" ]`,
      `[ $A = ab ] && x`,
      `[ $A = ab -o $A = c ]`,
      `! [ $A = ab ]`,
      `[[ $A == a? ]]`,
      `[[ $A =~ ab ]]`,
      `[ 1 -eq 1 ]`,
    )
  ) == "yn"
}

test "the first branch that's known to fit is taken, however the statement is laid out" {
  statement = each(
    "if [ $A = a ]; then +x; elif [ $A = b ]; then +y; elif [ b = b ]; then +z; else +w; fi",
    "if [ $A = a ]\nthen\n+x\nelse\nif [ $A = b ]; then B=$(+y); fi\nfi",
    "case $A in a) +x;; c|b) +y;; b) +z;; *) +w;; esac",
    "case \"$A\" in\n  --a | -a)\n    +x\n    ;;\n  '*') ;;\n  *)\n    +y\nesac",
    "case $A in (a) +x;; (b|c) B=$(+y);; (*) +z;; esac",
    "case $A in cloud) +x;; b) case 1 in 2) +z;; 1) +y;; esac;; *) +w;; esac",
    "B=$(case $A in a) +x;; b) +y;; esac)",
    "case $A in b) +y;; [a-z]) +x;; esac",
    "case $A in\ndone) +x;;\nb) +y;;\nesac",
    "f() \{ case $1 in a) +x;; b) +y;; esac; }; f $A",
    "for n in a $A; do if [ $n != a ]; then +y; fi; done",
  )
  expect made_by("A=b\n{statement}") == "y"
  typed = statement.replace("+", "cloud vm create ").replace("\n", "\n> ")
  expect findings_in("```console\n$ A=b\n$ {typed}\n$ cloud vm delete y\n```") == []
}

test "a branch that ends by giving up never runs" {
  (end, runs) = each(
    ("exit 1", false),
    ("exit", false),
    ("return $code", false),
    ("echo no && exit 2", false),
    ("\{ echo; exit 1; } >&2", false),
    ("exit 0", true),
    ("return 0", true),
    ("exit 1; echo", true),
    ("x || exit 1", true),
    ("x || \{ echo; exit 1; }", true),
    ("[ -f x ] && exit 1", true),
    ("(exit 1)", true),
    ("if y; then exit 1; fi", true),
    ("for n in 1; do exit 1; done", true),
    ("f() \{ exit 1; }", true),
    ("throw", true),
  )
  frame = each(
    "if x; then _; fi",
    "if [ a = a ]; then _; fi",
    "if x; then :; else _; fi",
    "case $X in a) _;; esac",
    "if cloud login; then _; fi",
  )
  expect made_by(frame.replace("_", "+a; {end}")) == (if runs { "a" } else { "" })
}

test "a branch that never runs is checked, and assigns nothing" {
  frame = each(
    "if [ a = b ]; then\n_\nfi",
    "if x; then\n_; exit 1\nfi",
    "if [ a = a ]; then :; elif\n_; then :; fi",
  )
  source =
    script("F=id\n{frame.replace("_", "F=xml; cloud vm create a -o $F --x")}\ncloud login -o $F")
  expect findings_in(source) == [
    `4:29: --output can't be "xml"; choose from json, table, id [invalid-value]`,
    "4:32: cloud vm create has no option --x [unknown-option]",
  ]
  expect command_count(source) == 2
}

test "a value is only judged for the readers who take its branch" {
  tabs = group([("A", script("F=xml")), ("B", script("F=id"))])
  expect findings_in(tabs + script("if [ $F != xml ]; then cloud login -o $F; fi")) == []
}

test "a statement that isn't closed properly is read in a row" {
  expect made_by(
    each(
      "if [ a = b ]; then +x; else +y",
      "if [ a = b ]; +x; else +y; fi",
      "case a in b) +x;; c) +y;;",
    )
  ) == "xy"
}

test "a command between a case's arms is still checked" {
  expect made_by("case a in\n+x\na) ;;\n+y\nb) +z;;\nesac") == "x"
  expect left_by("case a in\ncloud --x\na) ;;\ncloud --x\nb) ;;\n(cloud --x)\nesac").size == 3
}

test "a local variable in a branch is only local for its readers" {
  tabs = group([("A", script("T=a")), ("B", script("T=b"))])
  expect findings_in(
    tabs + script("f() \{ if [ $T = a ]; then local V; fi; V=y; }\nV=x; f; cloud vm create $V")
  )
    == [
      `15:25: vm "x" is billable, and is never deleted (tabs: A) [left-behind]`,
      `15:25: vm "y" is billable, and is never deleted (tabs: B) [left-behind]`,
    ]
}

test "braces that only follow a failure never run, and are still checked" {
  source = script("""
    cloud vm create web
    cloud vm start web || \{ cloud vm delete web --now; exit 1; }
    [ -z "$KEY" ] && \{ cloud vm delete web; exit 2; }
    cloud vm start web
    """)
  expect findings_in(source) == [
    `2:17: vm "web" is billable, and is never deleted [left-behind]`,
    "3:45: cloud vm delete has no option --now [unknown-option]",
  ]
  expect command_count(source) == 5
}

test "cleanup in braces counts exactly if the same cleanup in an if does" {
  body = each("_", "undo", "for n in 1; do _; done", "V=db")
    + "; "
    + each(
      "exit 1",
      "exit",
      "return $code",
      "echo no && exit 2",
      "\{ echo; exit 1; } >&2",
      "exit 0",
      "return 0",
      "exit 1; echo",
      "y || exit 1",
      "y || \{ exit 1; }",
      "(exit 1)",
      "echo",
    )
  braces = each(
    "x || \{ ~; }",
    "x && \{ ~; }",
    "x ||\n\{\n~\n} >&2",
    "x && y || \{ ~; }",
    "x || \{ \{ ~; }; }",
    "A=$(x) || \{ echo $(y); ~; }",
  )
  frame = "undo() \{ _; }; V=web; cloud vm create web\n~\ncloud vm start $V"
  [actual, expected] = [braces, "if x; then ~; fi"].map(statement => {
    commands = frame.replace("~", statement.replace("~", body)).replace("_", "cloud vm delete web")
    reported_in(script(commands))
      .map(finding => if finding.code == "left-behind" { finding.name() } else { finding.code })
  }) else panic("there are two")

  expect actual == expected
}

test "braces that zsh closes without a semicolon go by their exit code" {
  expect made_by("x || \{ +a; exit 1 }\nx || \{ +b; exit 0 }") == "b"
}

test "braces can end in a failure without giving up, and then excuse no step but still run" {
  expect left_by(
    "cloud vm start a || \{ cloud vm create b; {each("[ -f x ] && exit 1", "throw")}; }"
  ) == [`2:16: vm "a" was never created [never-created]`, "b"]
}
