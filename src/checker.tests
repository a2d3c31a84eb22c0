import random
import ./testing { command_count, findings_in, group, script }

test "a finding points into a continued command, in a quote in a list" {
  source = """
    1. Look:

       > ```console
       > $ cloud vm \\
       > >   list "-q" --zone a
       > cloud vm list --bogus
       > ```
    """
  expect findings_in(source.replace("\n", each("\n", "\r\n")))
    == ["5:20: cloud vm list has no option --zone [unknown-option]"]
}

test "the tool is found wherever it's run" {
  line = each(
    "cloud login --x",
    "A=1 sudo -u ann -E cloud login --x",
    "sudo -n cloud login --x",
    "env -u A watch -n 5 cloud login --x",
    "time nohup exec cloud.exe login --x",
    "./bin/cloud login --x | jq --y",
    "if ! cloud login --x; then :; fi",
    "ID=\"$(cloud login --x)\"",
    "cd a && (cloud login --x)",
  )
  column = (line.find_bytes("--x") else panic("each has one")) + 1
  expect findings_in(script(line)) == ["2:{column}: cloud login has no option --x [unknown-option]"]
}

test "other programs aren't checked" {
  line =
    each("echo cloud --x", "sudo apt install cloud --x", "cloudy --x", "# cloud --x", "ls \\ \n -l")
  expect findings_in(script(line)) == []
}

test "a broken continuation is reported, and the rest is still checked" {
  expect findings_in(script("cloud vm list \\ \n  --x")) == [
    "2:15: this doesn't continue the line, because it isn't the last character [syntax]",
    "3:3: cloud vm list has no option --x [unknown-option]",
  ]
}

test "a lead-in only applies to the next block" {
  expect findings_in("Output:\n{script("cloud is ready")}{script("cloud --x")}")
    == ["6:7: cloud has no option --x [unknown-option]"]
}

const create = script("cloud vm create a")
const delete = script("cloud vm delete a")

test "tabs are alternatives, and not steps one after another" {
  expect findings_in(group([("Linux", create), ("Windows", create)]) + delete) == []
  expect findings_in(group([("Linux", create), ("Windows", "")]) + delete)
    == [`11:17: vm "a" was never created (tabs: Windows) [never-created]`]
}

test "a reader keeps to the tab that they chose" {
  start = group([("Linux", create), ("Windows", "")])
  expect findings_in(start + group([("Windows", ""), ("Linux", delete)])) == []
  expect findings_in(start + group([("Keep", ""), ("Remove", delete)])) == [
    `4:17: vm "a" is billable, and is never deleted (tabs: Linux, Keep) [left-behind]`,
    `15:17: vm "a" was never created (tabs: Windows, Remove) [never-created]`,
  ]
}

test "a tab that only a later group offers is checked too" {
  start = group([("Linux", create), ("Windows", create)])
  expect findings_in(start + group([("Linux", delete), ("Windows", delete), ("BSD", "")])) == [
    `4:17: vm "a" is billable, and is never deleted (tabs: BSD, Linux) [left-behind]`,
    `9:17: vm "a" is billable, and is never deleted (tabs: BSD, Windows) [left-behind]`,
  ]
}

test "a step that fails alike on several paths is reported once" {
  expect findings_in(create + group([("Linux", delete), ("Windows", delete)]) + delete)
    == [`17:17: vm "a" was deleted on line 7 (tabs: Linux) [already-deleted]`]
}

table Gap      | text: Str {
  space        | " "
  tabs         | "\t\t"
  continued    | " \\\n"
  indented     | " \\\n    "
  label        | " --label 'é\n€' "
  substitution | " --label \"$(\n date\n)\" "
  redirection  | " 2>&1 "
}

table Margin | text: Str {
  bare       | ""
  list       | "    "
  tab        | "\t"
  quote      | "  > > "
}

test "a finding is where the word is, however the command is laid out" (
  gaps: List<Gap>,
  margin: Margin,
  has_prompt: Bool,
  is_crlf: Bool,
) {
  command = "cloud vm create a --dry-run {gaps.map(gap => gap.text).join("")}--bogus \\\n -q"
  block = script(if has_prompt { "$ {command}" } else { command })
  lines = block.lines().map(line => "{margin.text}{line}")
  row = lines.find_where(line => line.contains("--bogus")) else panic("it's in the command")
  column = lines[row].cut_text("--bogus").0.char_count() + 1
  expect findings_in(lines.join(if is_crlf { "\r\n" } else { "\n" }))
    == ["{row + 1}:{column}: cloud vm create has no option --bogus [unknown-option]"]
}

const fragments = [
  "\n```sh\n", "\n```pwsh\n", "\n```\n", "\n", "\n    ", "\n$ ", "\ncloud ", "\ncloud vm create ",
  "\ncloud vm delete ", " ", "é", "a", "-", "-g", "-q", "-é", "--size", "=", "$A", "\nA=", "$(",
  ")", "'", "\"", "`", "\\", "<", ">", "[", "]", "...", "<Tabs>", "</Tabs>", "<Tab title=\"é\">",
  "</Tab>", "\n=== \"B\"\n", "\n# [C](#tab/c)\n", "\n---\n", "\n<!-- doccheck: ", "keeps vm ",
  "-->",
]

test "any mix of markup is checked, and each finding is at a character" (picks: List<u8>) {
  body = picks.map(pick => fragments[Int(pick) % fragments.size]).join("")
  source = "{each("", "```sh\ncloud vm create ", "```pwsh\n$A")}{body}\n```"
  for finding in check(description.parse(testing.cloud_json), source).findings {
    expect source.is_boundary(finding.at) and not source[finding.at].is_space()
  }
}

const script_fragments = [
  "\n",
  "; ",
  " ",
  ";;",
  " || ",
  " && ",
  " | ",
  "if ",
  "; then ",
  "; elif ",
  "; else ",
  "; fi",
  "[ $1 = a ]",
  "case $A in ",
  "a) ",
  "(*) ",
  "; esac",
  "for A in ",
  "\{1..2}",
  "$(seq $A)",
  "; do ",
  "; done",
  "while ",
  "break",
  "f() ",
  "function f ",
  "\{ ",
  "; }",
  "f ",
  "local A",
  "shift",
  "\"$@\"",
  "trap ",
  " EXIT",
  "exit 1",
  "'",
  "\"",
  "\\",
  "(",
  ")",
  "$(",
  "$\{A:-",
  "}",
  "$A",
  "A=",
  "é",
  "\u{0}0\u{0}",
  " >é",
  "cloud vm create ",
  "cloud --x",
  "\n$ ",
  "\n```\n```sh\n",
]

test "any mix of a script's forms is checked, and each finding is at a character" (seed: u64) {
  var rng = random.new(seed)
  tool = description.parse(testing.cloud_json)
  for _ in 0..100 {
    body =
      List.filled_by(rng.between(1, 40), _ => testing.pick(edit rng, script_fragments)).join("")
    source = "```sh\n{testing.pick(edit rng, ["", "$ ", "trap \"", "f() \{ "])}{body}\n```"
    for finding in check(tool, source).findings {
      expect source.is_boundary(finding.at) and not source[finding.at].is_space()
    }
  }
}

test "a tab of output is neither commands nor an alternative" {
  expect findings_in(group([("Command", create), ("Output", script("cloud is ready"))]) + delete)
    == []
}

test "a tab that's titled Output is output, whatever its id" {
  tabs = "# [Command](#tab/a)\n{create}# [Sample output](#tab/b)\n{script("cloud is ready")}---\n"
  expect findings_in(tabs + delete) == []
}

test "tabs whose labels are all in the group's tag are alternatives" {
  tabs = "<Tabs items=\{['A', 'B']}>\n<Tab>\n{create}</Tab>\n<Tab>\n</Tab>\n</Tabs>\n"
  expect findings_in(tabs + delete) == [`11:17: vm "a" was never created (tabs: B) [never-created]`]
}

test "a label can have an angle bracket" {
  start = group([("v > 2", create), ("v < 2", "")])
  expect findings_in(start + group([("v < 2", ""), ("v > 2", delete)])) == []
}

test "a longer rule ends a group of headings too" {
  expect findings_in("# [A](#tab/a)\n{create}# [B](#tab/b)\n{create}\n-----\n{delete}") == []
}

test "less common shell syntax isn't a mistake" {
  line = each(
    "cloud vm list `# All of them` \\\n  --quiet",
    `cloud bucket copy $'it\'s' out`,
    "cloud bucket copy <(date) out",
    `cloud login -o "$@"`,
    "cloud login 10>log",
  )
  expect findings_in(script(line)) == []
}

test "a command in braces or after a wrapper's value is checked" {
  (info, start, end) = each(
    ("pwsh", "if ($a) \{ ", " }"),
    ("bash", "cleanup() \{ ", "; }"),
    ("bash", "sudo --user ann ", ""),
  )
  expect findings_in("```{info}\n{start}cloud --x{end}\n```")
    == ["2:{start.size + 7}: cloud has no option --x [unknown-option]"]
}

test "an array isn't a command" { expect findings_in(script("PACKAGES=(cloud curl jq)")) == [] }

test "a tool is known by its name in a label or a hidden line, however it's spelled" {
  name = each("cloud", "Cloud", "cloud.sh", "my-cloud_2", "nuagé", "c++")
  tool = "\{\"name\": \"{name}\"}"
  expect findings_in("```{name}{each("", " title=a")}\n{name} --x\n```", tool)
    == ["2:{name.char_count() + 2}: {name} has no option --x [unknown-option]"]
  expect findings_in(script("echo 'a\n./{name} --x"), tool)
    == ["2:6: this quote is never closed [syntax]"]
  expect findings_in(script("echo 'a\nother --x"), tool) == []
}

test "three dashes below prose end a group of headings, and four don't" {
  source = """
    # [Linux](#tab/linux)

    ```bash
    cloud vm create web
    ```

    # [Mac](#tab/mac)

    ```bash
    cloud vm create web
    ```

    Clean up
    ----

    ```bash
    cloud vm delete web
    ```

    That is all.
    ---

    ```bash
    cloud vm start web
    ```
    """
  expect findings_in(source) == [
    `4:17: vm "web" is billable, and is never deleted (tabs: linux) [left-behind]`,
    `24:16: vm "web" was deleted on line 17 (tabs: mac) [already-deleted]`,
  ]
  expect command_count(source) == 4
}
