import ./testing { command_count, findings_in, group, left_by, script }

// `make` creates the machine that it's given.
fn left_after(commands: Str) -> Text {
  left_by("make() \{ cloud vm create \"$1\"; }\n{commands}").join("|")
}

test "a function's steps happen at each call, even in a later block" {
  source = """
    ```sh
    name=db
    remove() \{ cloud vm delete "$1"; }
    make() \{
      local name=$1
      cloud vm create "$name" --size "$\{2:-small}"
    }
    ```

    Now use them.

    ```sh
    make db
    make web tiny
    remove $name
    remove web
    remove old || true
    cloud vm start web
    ```
    """
  expect findings_in(source) == [
    `6:34: --size can't be "tiny"; choose from small, medium, large [invalid-value]`,
    `18:16: vm "web" was deleted on line 3 [already-deleted]`,
  ]
  expect command_count(source) == 3
}

test "a function can be defined in any of the usual ways, in a script or a session" {
  definition = each(
    "f-1() \{ _; }",
    "f-1()\{ A=$(_); }",
    "f-1 () \{\n_\n}",
    "f-1()\n\{\n_\n} >&2",
    "function f-1 \{ _; }",
    "function f-1() \{ \{ _; }; }",
    "function f-1\n\{\n_\n}",
    "f-1() (\n_\n)",
    "f-1() \{ a || \{ b; exit 1 }\n_; }",
    "\{ f-1() \{ _; }; }",
  ).replace("_", "cloud vm create $1")
  expect left_by("{definition}\nf-1 a\nf-1 b") == ["a", "b"]
  session = "```console\n$ {definition.replace("\n", "\n> ")}\n$ f-1 a\n$ cloud vm delete a\n```"
  expect findings_in(session) == [] and command_count(session) == 2
}

test "what a session prints after a function's name isn't its body" {
  expect findings_in("```console\n$ {each("f()", "function f")}\ncloud is ready\n```") == []
}

test "a function's variables are the call's words" {
  (commands, names) = each(
    (`f() { make "$1-$2-$9_x"; }; f a; f 1 2 3 4 5 6 7 8 9 10`, "a--_x|1-2-9_x"),
    (`f() { make "$2"; }; A="a b" E=; f $A; f "$A" c; f $E x d; f "$E" e`, "b|c|d|e"),
    (`g() { make $1$2; }; f() { g $2 $1; make $1; }; f a b`, "ba|a"),
    (`f() { make $1; }; f a; make $1`, "a|$1"),
    (`f() { shift; make $1; shift 2; make $1; shift $n; make $1; }; f a b c d e`, "b|d|$1"),
    (`f() { make "$@"; }; f a; main() { make ${1:-b}; }; main "$@"`, "a|b"),
    (`f() { make $A; }; A=a; A=b f; f`, "b|a"),
    (`f() { for n in $1; do make $n; done; }; L="a b"; f "$L"`, "a|b"),
    (`make "$(pick)"; cloud vm delete $(pick); make "$(pick)"`, "$(pick)"),
  )
  expect left_after(commands) == names
}

test "a local variable is seen by the functions that are called, and ends with its call" {
  (commands, names) = each(
    (`g() { make $A; A=c; }; f() { local A=b; g; make $A; }; A=a; f; make $A`, "b|c|a"),
    (`f() { local -r A B=$B-1; make x$A$B; }; A=a B=b; f; make $A$B`, "xb-1|ab"),
    (`f() { A=b; local A=c; B=d; }; A=a; f; make $A$B`, "bd"),
    (`f() { local A=b; }; f; make ${A:-a}`, "a"),
    (`f() { A=b$RANDOM; }; A=a; make $A; f; make $A`, "a|b$RANDOM"),
  )
  expect left_after(commands) == names
}

test "only a call to a function that's defined, and isn't running, is followed" {
  (commands, names) = each(
    ("f; f() \{ make a; }", ""),
    ("f() \{ g; }; g() \{ make a; }; f; g() \{ make b; }; f", "a|b"),
    ("f() \{ make $1; g x$1; }; g() \{ f $1; make $1; }; f a", "a|xa"),
    ("f() \{ g() \{ make $1; }; }; g a; f; g b", "b"),
    ("sudo make a; echo make b; time make c; A=$(make d)", "c|d"),
    ("watch() \{ make $1; }; watch a", "a"),
    ("cloud() \{ make a; }; cloud vm create b", "b"),
    ("f() \{ make a", "a"),
  )
  expect left_after(commands) == names
}

test "if a call may fail, so may its steps" {
  start = "g() \{ cloud vm start a; }; f() \{ g; }\n"
  expect left_by(start + each("f || true", "! f", "if f; then :; fi", "A=$(f) || :")) == []
  expect left_by(start + each("f", "f || exit 1", "f || true; f"))
    == [`2:22: vm "a" was never created [never-created]`]
}

test "each reader has the last definition on their path" {
  tabs = group([("A", script("f() \{ cloud vm create b; }")), ("B", "")])
  expect findings_in(script("f() \{ cloud vm create a; }") + tabs + script("f")) == [
    `2:23: vm "a" is billable, and is never deleted (tabs: B) [left-behind]`,
    `7:23: vm "b" is billable, and is never deleted (tabs: A) [left-behind]`,
  ]
}

test "a word that differs between tabs doesn't put them in findings about a call's others" {
  tabs = group([("A", script("S=small")), ("B", script("S=large"))])
  expect findings_in(tabs + script(`f() { cloud vm create $2 --size $1; }; f $S a`))
    == [`14:23: vm "a" is billable, and is never deleted [left-behind]`]
}

test "a command that never runs is checked where it's written, and is no step" {
  frame = each("f() \{\n_\n}", "for n in; do\n_\ndone")
  body = "G=yaml; cloud vm create a -o $F $O\ncloud login -o $G --y"
  source = script("F=xml G=id O=--x\n{frame.replace("_", body)}\nF=id; cloud login -o $G")
  expect findings_in(source) == [
    `4:30: --output can't be "xml"; choose from json, table, id [invalid-value]`,
    "4:33: cloud vm create has no option --x [unknown-option]",
    `5:16: --output can't be "yaml"; choose from json, table, id [invalid-value]`,
    "5:19: cloud login has no option --y [unknown-option]",
  ]
  expect command_count(source) == 3
}

test "a command that runs is only checked with the values that it has then" {
  expect left_by("F=xml; f() \{ cloud login -o $F; }; F=id; f") == []
}

test "PowerShell's functions are read where they're written, and it calls no others" {
  expect findings_in("```pwsh\nfunction f \{ cloud vm create a }\ncloud vm delete a\n```") == []
  expect findings_in(script("f() \{ cloud vm create a; }") + "```pwsh\nf\n```") == []
}

test "calls in many unrelated tabs don't multiply the paths" {
  start = script("log() \{ echo $1; }; use() \{ local n=$1; cloud vm list -g \"<$n>\"; }")
  groups = List.filled_by(30, n => {
    group([
      ("a{n}", group([("x{n}", script("P=$P:{n}; log $P; use {n}")), ("y{n}", "")])),
      ("b{n}", ""),
    ])
  })

  expect findings_in(start + groups.join("")) == []
}

test "a session's function is followed past its here-document, and returns from both loops" {
  source = """
    ```console
    $ function make
    > \{
    >   for zone in a b; do
    >     for try in 1 2; do cloud vm create "$\{1:?no name}" && return 0; done
    >   done
    > }
    $ cat <<END
    $ cloud vm delete web
    END
    $ make web
    cloud is ready
    $ make $\{VM:-web}
    $ cloud vm delete web
    ```
    """
  expect findings_in(source) == [`5:42: vm "web" was already created on line 5 [already-exists]`]
  expect command_count(source) == 2
}

test "a body whose heading has no plain name is read where it's written" {
  heading = each("()", "$name()", "function $name")
  expect left_by("{heading} \{ cloud vm create a; }") == ["a"]
  expect left_by("f() \{ cloud vm create a; }") == []
}
