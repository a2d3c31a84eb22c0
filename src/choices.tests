import ./testing { command_count, findings_in, group, reported_in, script }

// A word such as +a creates that machine, and ~a deletes it. Each finding is cut down to its
// machine, its code and the path that it names.
fn outcome(commands: Str, before: Str = "") -> List<Text> {
  source =
    before + script(commands.replace("+", "cloud vm create ").replace("~", "cloud vm delete "))
  reported_in(source).map(finding => copy "{finding.name()} {finding.code} {finding.path}".trim())
}

test "each reader takes one alternative, and goes the same way later" {
  source = script("""
    if [ -n "$BIG" ]; then
      cloud vm create web --size large
      cloud vm create cache
      cloud vm create db
    else
      cloud vm create web
    fi
    if [ -n "$BIG" ]; then
      cloud vm delete cache
    fi
    cloud vm delete web
    """)
  expect findings_in(source)
    == [`5:19: vm "db" is billable, and is never deleted (branches: line 2) [left-behind]`]
  expect command_count(source) == 6
}

test "branches go by the first rule that fits" {
  source = """
    ```sh
    if cloud vm start web; then echo ready; else cloud vm create web; fi
    if [ ! -f key.pem ]; then
      cloud vm delete web
      exit 1
    fi
    cloud vm start web
    ```

    === "Clean up"

        ```sh
        case $ANSWER in
          y) cloud vm delete web ;;
          n) cloud vm list ;;
          *) echo "Say y or n." ;;
        esac
        ```

    === "Quick"

        ```sh
        cloud vm delete web
        ```
    """
  expect findings_in(source) == [
    `2:62: vm "web" is billable, and is never deleted (tabs: Clean up; branches: line 15) [left-behind]`,
  ]
  expect command_count(source) == 7
}

test "a branch is an alternative if it runs the tool or assigns, directly or by a call" {
  start = "f() \{ g; }; g() \{ cloud login; }; h() \{ echo; h; }\n"
  frame = "{start}if x; then +a\nelse _; fi; ~a"
  busy = each(
    "cloud login",
    "A=1",
    "read A",
    "f",
    "echo $(f)",
    "for n in 1; do f; done",
    "if y; then f; fi",
    "k() \{ f; }; k",
  )
  expect outcome(frame.replace("_", busy)) == ["a never-created branches: line 4"]
}

test "a branch is taken by everyone if no other in its statement runs the tool or assigns" {
  start = "f() \{ cloud login; }; h() \{ echo; h; }\n"
  idle = each(
    "echo",
    "h",
    "k() \{ f; }",
    "k() \{ k() \{ f; }; k; }; k",
    "trap f INT",
    "f; exit 1",
    "if y; then f; exit; fi",
    "for n in *; do :; done",
    "unset A",
    "A=1 ls",
  )
  expect outcome("{start}if x; then +a; else {idle}; fi; ~a") == []
}

test "what a call does depends on the reader's definition" {
  tabs = group([("A", script("f() \{ cloud login; }")), ("B", script("f() \{ echo; }"))])
  expect outcome("if x; then f\nelse +a; fi; ~a", tabs)
    == ["a never-created tabs: A; branches: line 14"]
}

test "an if whose condition runs the tool is read in a row" {
  condition = each("cloud login", "! f", `[ "$(f)" = a ]`, "x; then :; elif x | f")
  expect outcome("f() \{ cloud login; }; if {condition}; then +a; else +b; fi; ~a b") == []
}

test "alternatives can assign, and nest" {
  expect outcome(
    "if x; then V=a\nelif y; then V=b\nelse\nif z; then V=a\nelse V=c; fi; fi; +$V; ~a"
  )
    == [
      "b left-behind branches: line 3",
      "c left-behind branches: line 4, line 6",
      "a never-created branches: line 3",
    ]
}

test "only conditions that are written the same go the same way" {
  (first, second, is_same) = each(
    (`[ -n "$A" ]`, `[  -n ${A} ]`, true),
    ("x && y <f", "x &&\n y < f", true),
    (`[ -n "$A" ]`, `[ -n "$B" ]`, false),
    ("x && y", "x || y", false),
    ("x <f", "x <g", false),
  )
  found = outcome("if {first}; then +a; else +b; fi; if {second}; then ~a; else ~b; fi")
  expect found.size == (if is_same { 0 } else { 4 })
}

test "a lone branch goes the same way as an alternative, even if it comes first" {
  expect outcome("if x; then +a; fi\nif x; then ~a\nelse ~a; fi")
    == ["a never-created branches: line 4"]
  expect outcome("if x; then +a; else +b; fi\nif x; then :; else ~b; fi")
    == ["a left-behind branches: line 2"]
  expect outcome("if x; then +a; elif y; then +b; fi; if y; then ~b; fi; if x; then ~a; fi") == []
  expect outcome("if x; then +a; fi; ~a; f() \{ if x; then +b; else +c; fi; }") == []
}

test "a statement that no reader gets to has no alternatives" {
  unreachable = "if x; then if x; then :; else if y; then A=1; else A=2; fi; fi; fi"
  expect outcome("{unreachable}; if x; then A=1; else A=2; fi; if y; then +a; fi; ~a") == []
}

test "an alternative is named in the first statement that has it" {
  expect outcome("f() \{ if x; then A=1\nelse A=2; fi; }\nif x; then +a\nelse +b; fi; f")
    == ["a left-behind branches: line 2", "b left-behind branches: line 3"]
}

test "a loop's alternatives go the same way on each turn" {
  expect outcome("for n in a b; do if x; then +$n; else A=1; fi; done\nif x; then ~a b; fi") == []
}

test "statements can have different mixes of the same conditions" {
  (commands, found) = each<(Text, List<Text>)>(
    ("case $X in a) +a;; b) +b;; esac; case $X in b) ~b;; a) ~a;; esac", []),
    ("case $X in a) +a;; b) +b;; esac; case $X in c) ~b;; a) ~a;; esac", []),
    ("case $X in a) +a;; b) +b;; esac; case $X in a) ~a;; b) ~b;; *) ~c;; esac", []),
    (
      "case $X in a) +a;; b) +b;;\nc) +c;; esac; case $X in a) ~a;; b) ~b;; esac",
      ["c left-behind branches: line 3"],
    ),
    (
      "if [ $X = a ]; then +a; elif [ $X = b ]; then +b; fi; if [ $X = b ]; then ~b; else ~a; fi",
      [],
    ),
    ("if x; then +a; elif y; then +b; else +b; fi; if x; then ~a; else ~b; fi", []),
    (
      "if x; then +a\nelif y; then +b; fi; if y; then ~b; else ~a; fi",
      ["a left-behind branches: line 2, line 3", "b never-created branches: line 2, line 3"],
    ),
    ("if x; then +a; elif x; then +b; else +a; fi; ~a", []),
  )
  expect outcome(commands) == found
}

test "a statement in one tab doesn't limit the alternatives in another" {
  tabs = group([
    ("A", script("case $X in a) V=a;; b) V=a;; esac")),
    ("B", script("case $X in a) V=a;; b) V=a;; c) V=c;; esac")),
  ])
  expect outcome("+$V; ~a", tabs)
    == ["c left-behind tabs: B; branches: line 9", "a never-created tabs: B; branches: line 9"]
}

test "unrelated statements don't multiply the paths" {
  statements =
    List.filled_by(40, n => "if a{n}; then V=a; elif b{n}; then ~x; +x; else P=$P:{n}; fi")
  expect outcome("+x\n{statements.join("\n")}\n~x") == []
}

test "a local variable in an alternative doesn't multiply the paths" {
  calls = List.filled_by(
    40,
    n => "f{n}() \{ if a{n}; then local V=1; else W=1; fi; }; if b{n}; then f{n}; else W=2; fi",
  )
  expect outcome(calls.join("\n")) == []
}

test "a finding only names the alternatives that it needs, where statements share a condition" {
  (pair, triple) =
    ("if x; then A=1\nelse _; fi\n", "if x; then A=1\nelif y; then ?\nelse A=3; fi\n")
  expect outcome(pair.replace("_", "A=2") + triple.replace("?", "+a"))
    == ["a left-behind branches: line 5"]
  expect outcome(triple.replace("?", "A=2") + pair.replace("_", "+a"))
    == ["a left-behind branches: line 6"]
}

test "statements that share conditions don't multiply the paths" {
  (first, second) = each(("a#", "b"), ("a", "b#"), ("a#", "a%"))
  statements = List.filled_by(40, n => {
    "if {first}; then +v#; elif {second}; then +v#; else +v#; fi; ~v#"
      .replace("#", "{n}")
      .replace("%", "{n + 1}")
  })

  expect outcome(statements.join("\n")) == []
}
