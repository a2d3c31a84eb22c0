// Groups in which each code block is a tab.
import random { Rng }
import ./testing { findings_in, group, pick, script }

test "a code group's blocks are alternatives, and their labels link groups" {
  source = """
    <CodeGroup>

    ```bash Linux
    cloud vm create web
    ```

    ```powershell title="Windows"
    cloud vm create web
    cloud vm create db
    ```

    </CodeGroup>

    ::: code-group

    ```sh [Linux]
    cloud vm delete web
    ```

    ```powershell [Windows]
    cloud vm delete db
    ```

    :::
    """
  expect findings_in(source)
    == [`8:17: vm "web" is billable, and is never deleted (tabs: Windows) [left-behind]`]
}

// A tutorial with code groups, and the same one with tags, line for line.
type Twins { grouped: Text = "", tagged: Text = "", margin: Text = "" }

fn Twins.add_each(edit self, grouped: Str, tagged: Str) {
  @grouped.add("{@margin}{grouped}\n")
  @tagged.add("{@margin}{tagged}\n")
}

fn Twins.add(edit self, lines: Str) {
  for line in lines.lines() { @add_each(line, line) }
}

const group_marks: List<(Text, Text)> = [
  ("<CodeGroup>", "</CodeGroup>"),
  ("Choose: <CodeGroup dropdown>", "</CodeGroup> Then:"),
  ("::: code-group", ":::"),
  ("::::code-group", "::::"),
]

const labels: List<Text> = ["A", "a", "B", "Cloud Shell", "sh", "Output", "Format the output"]

// A _ stands for the label.
const infos: List<Text> = [
  `sh title="_"`,
  `sh Other [Another] icon="a" title='_'`,
  "sh [_]",
  "sh[_]",
  `sh{1,2} Other lines=3 [_]`,
  "sh _",
  `sh  _ subtitle="a [b] c" lines=[1] wrap`,
  `sh _ {1, 2}`,
  `sh {1} _ title=""`,
  `{.sh title="_"}`,
]

const steps: List<Text> = [
  "cloud vm create $V",
  "cloud vm create a",
  "cloud vm start a --x",
  "cloud vm delete a",
  "cloud vm delete b",
  "V=a",
  "V=b",
]

const asides: List<Text> = [
  "<!-- doccheck: creates vm a -->",
  "Or click. <!-- doccheck: deletes vm a -->",
  `{/* doccheck: keeps vm a */}`,
  "<!-- doccheck: skip -->",
  "Press <Tab>, and don't write `</CodeGroup>`. <!-- </CodeGroup> -->",
  "::: tip\nBe patient.\n:::",
  "The output <!-- a -->\nlooks like this:",
]

fn Twins.add_block(edit self, edit rng: Rng, info: Str) {
  if rng.chance(0.3) { @add(pick(edit rng, asides)) }
  @add_each("```{info}", "```sh")
  @add("{pick(edit rng, steps)}\n```")
}

fn Twins.add_group(edit self, edit rng: Rng) {
  (start, end) = pick(edit rng, group_marks)
  for index in 0..rng.between(1, 3) {
    label = pick(edit rng, labels)
    tag = "<Tab title=\"{label}\">"
    if index == 0 { @add_each(start, "<Tabs>{tag}") } else { @add_each("", "</Tab>{tag}") }
    info: Text = if label == "sh" { "sh a=b" } else { pick(edit rng, infos).replace("_", label) }
    @add_block(edit rng, info)
  }

  if rng.chance(0.3) { @add(pick(edit rng, asides)) }
  @add_each(end, "</Tab></Tabs>")
}

// What a group can be inside.
table Setting  | start: Str              | margin: Str | end: Str {
  plain        | ""                      | ""          | ""
  quote        | ""                      | "> "        | ""
  callout      | "::: details"           | ""          | ":::"
  indented_tab | "Choose:\n=== \"A\""    | "    "      | "=== \"C\"\nThen:"
  heading_tab  | "# [B](#tab/B)"         | ""          | "# [A](#tab/A)\n---"
  tag          | `<Tabs><Tab title="C">` | ""          | `</Tab><Tab title="D"></Tab></Tabs>`
}

test "a code group gives the same findings as the same tabs written with tags" (seed: u64) {
  var rng = random.new(seed)
  for _ in 0..10 {
    var twins = Twins {}
    for _ in 0..rng.between(1, 4) {
      setting = pick(edit rng, Setting.all)
      twins.add(setting.start)
      twins.margin = setting.margin
      twins.add_group(edit rng)
      if rng.chance(0.5) { twins.add_block(edit rng, "sh") }
      twins.margin = ""
      twins.add(setting.end)
    }

    expect [twins.grouped] + findings_in(twins.grouped)
      == [twins.grouped] + findings_in(twins.tagged)
  }
}

test "a comment on the line of a code group's mark is on its own side of the mark" {
  (start, end, count) = each(("_ <", ">", 0), ("<_", ">", 1), ("<", "_>", 1), ("<", ">_", 0))
  blocks = "```sh A\n```\n```sh B\n```"
  source =
    "{start.replace("<", "<CodeGroup>")}\n{blocks}\n{end.replace(">", "</CodeGroup>")}\n".replace(
      "_",
      "{each("", "Click.")} <!-- doccheck: assumes vm a --> ",
    )
  expect findings_in(source + script("cloud vm start a")).size == count
}

test "a comment in a code group that has no blocks is for everyone" {
  source = "<CodeGroup>\n<!-- doccheck: assumes vm a -->\n</CodeGroup>\n"
  expect findings_in(source + script("cloud vm start a")) == []
}

test "a block that's in a tab of its own isn't a tab of the code group around it" {
  tabs = group([("A", script("cloud vm create a") + script("cloud vm delete a")), ("B", "")])
  expect findings_in("<CodeGroup>\n{tabs}</CodeGroup>") == []
}

test "blocks that have the same label, or none, are still alternatives" {
  block = "  ```{each("", "console")}\n  $ cloud vm create a\n  ```\n"
  expect findings_in("- ::: code-group\n{block}{block}  :::\n" + script("cloud vm delete a")) == []
}

test "a code group's marks have to pair up, and a callout's needn't" {
  expect findings_in(each("<CodeGroup>\n:::", "::: code-group", "::: code-group\n::: tip\n:::"))
    == ["1:1: this group of tabs is never closed [markup]"]
  expect findings_in("</CodeGroup>") == ["1:1: this isn't inside a group of tabs [markup]"]
  expect findings_in(
    each(":::", "::: code-groups", "<CodeGroup />", "<CodeGroupItem>", `{% codegroup %}`)
  ) == []
}
