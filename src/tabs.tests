import random { Rng }
import ./testing { findings_in, pick, script }

// Shows each line of prose that begins with @, with the tabs that lead to it.
fn paths(source: Str) -> List<Text> {
  (parts, _) = markdown.parse(source)
  layout = lay_out(source, parts)
  var shown = List<Text>()
  for index, part in parts {
    if part.content is :prose(line) and line.text.starts_with("@") {
      labels = routes.example(layout.route(index)).map(label => " {layout.labels[label]}")
      shown.push(line.text[1..] + labels.join(""))
    }
  }

  shown
}

fn problems(source: Str) -> List<(Int, Text)> {
  (parts, _) = markdown.parse(source)
  lay_out(source, parts).findings.map(finding => (Int(finding.at), finding.message))
}

test "each site's tabs are found" {
  source = each(
    `=== "A"|    @a||===+ "B"|    @b|@c`,
    `# [First](#tab/A)|@a|## [Second](#tab/B)|@b||---|@c`,
    `<Tabs>|<TabItem label="x" value='A'>|@a|</TabItem>|<TabItem|  label="B">|@b|</TabItem></Tabs>|@c`,
    `<Tabs|  id="x">|<Tab title="A">|@a|</Tab><Tab title="B">|@b|</Tab>|@c|</Tabs>`,
    `{{< tabs >}}|{{% tab name="A" %}}|@a|{{% /tab %}}|{{< tab "B" >}}|@b|{{< /tab >}}|{{< /tabs >}}|@c`,
    `{% tabs %}|{% tab title="A" %}|@a|{% endtab %}|{% tab title="B" %}|@b|{% endtab %}|{% endtabs %}|@c`,
  ).replace("|", "\n")
  expect paths(source) == ["a A", "b B", "c"]
  expect problems(source) == []
}

test "tabs nest, even with the same labels" {
  source =
    `=== "A"|    === "A"|        @a|    === "B"|        @b|    @c|=== "B"|    @d`.replace("|", "\n")
  expect paths(source) == ["a A A", "b A B", "c A", "d B"]
}

test "a tab with no alternative is seen by everyone" {
  expect paths(`=== "A"|    @a|===! "B"|    @b`.replace("|", "\n")) == ["a", "b"]
}

test "labels link groups, unless the groups say otherwise" {
  group = `><Tab title="Yes"></Tab><Tab title="no"></Tab></Tabs>`
  (second, count) = each(("", 2), (` groupId="other"`, 4))
  source = "<Tabs{group}\n<Tabs{second}{group.replace("Yes", "YES")}"
  (parts, _) = markdown.parse(source)
  expect lay_out(source, parts).labels.size == count
}

test "marks in code and in prose aren't tabs" {
  source =
    "Press <Tab>, or write `<Tabs>` or `` ` <Tabs>``.\n```\n<Tabs>\n=== \"A\"\n```\nTitle\n===\n@a"
  expect paths(source) == ["a"] and problems(source) == []
}

test "tags that don't pair up are reported" {
  expect problems("a <Tabs>") == [(2, "this group of tabs is never closed")]
  expect problems(each("a </Tabs>", `a <Tab title="A">`))
    == [(2, "this isn't inside a group of tabs")]
}

test "a quote doesn't end the indented tab that it's in" {
  source = `=== "A"|    > @a|    > === "X"|    >     > @x|    > === "Y"|=== "B"|    @b|> @c`
  expect paths(source.replace("|", "\n")) == ["a A", "x A X", "b B", "c"]
}

test "a tag in a comment isn't a tab" {
  expect problems(each("", "a ") + each("<!-- <Tabs> -->", `{/* b </Tab> */}`)) == []
}

// What a reader's liking is for: a label in lower case, within one link, and how many tabs around
// it or before it in its group have that label too.
type Choice { link: Text, label: Text, repeat: Int }

// A tab is its choice, among those of its group.
type Opened { choice: Choice, menu: List<Choice> }

// `places` has the tabs around each line that's only an @.
type Page { source: Text = "", places: List<List<Opened>> = [] }

const links: List<Text> = ["", "", "", ` groupId="os"`, ` syncKey="shell"`, ` group="editor"`]
const spellings: List<Text> = ["a", "A", "b", "B", "c"]

fn Page.add_group(edit self, edit rng: Rng, around: [Opened]) {
  link = pick(edit rng, links)
  labels = List.filled_by(rng.between(1, 3), _ => pick(edit rng, spellings))
  var menu = List<Choice>()
  for label in labels.map(written => written.lower_ascii()) {
    in_sight = around.flat_map(outer => outer.menu) + menu
    menu.push(Choice {
      link,
      label,
      repeat: in_sight.count(seen => seen.link == link and seen.label == label),
    })
  }

  @source.add("<Tabs{link}>\n")
  for index, label in labels {
    inside = around + [Opened { choice: menu[index], menu }]
    @source.add("<Tab title=\"{label}\">\n@\n")
    @places.push(inside)
    if around.size < 2 and rng.chance(0.25) { @add_group(edit rng, inside) }
    @source.add("</Tab>\n")
  }

  @source.add("</Tabs>\n")
}

// Whether some order of liking opens all of the tabs, which it does unless they ask for a cycle.
fn can_open(tabs: [Opened]) -> Bool {
  var above = Set.of(
    tabs.flat_map(
      tab => tab.menu.filter(other => other != tab.choice).map(other => (tab.choice, other))
    )
  )
  for tab in tabs {
    for (high, middle) in above.keys() {
      if middle != tab.choice { continue }
      for (start, low) in above.keys() {
        if start == middle { above.add((high, low)) }
      }
    }
  }

  above.all(((high, low)) => high != low)
}

test "two tabs are on one path unless their labels contradict each other" (seed: u64) {
  var rng = random.new(seed), page = Page {}
  for _ in 0..3 { page.add_group(edit rng, []) }
  (parts, _) = markdown.parse(page.source)
  layout = lay_out(page.source, parts)
  var found = List<Route>()
  for index, part in parts {
    if part.content is :prose(line) and line.text == "@" { found.push(layout.route(index)) }
  }

  expect found.size == page.places.size
  for i, first in page.places {
    for j, second in page.places[..=i] {
      expect (routes.both(found[i], found[j]) is not none) == can_open(first + second)
    }
  }
}

test "tabs with no label are alternatives, and link no groups" {
  group = "<Tabs>\n<Tab default>\n@a\n</Tab><Tab open>\n@b\n</Tab></Tabs>\n"
  expect paths(group + group) == ["a tab 1", "b tab 2", "a tab 3", "b tab 4"]
}

// The marks of a group and its tabs, with _ for a tab's title and ~ for its id.
table Markup | group: Str     | tab: Str                        | tab_end: Str   | group_end: Str {
  mkdocs     | ""             | `=== "_"`                       | ""             | ""
  learn      | ""             | "### [_](#tab/~)"               | ""             | "---"
  docusaurus | "<Tabs>"       | `<TabItem value="~" label="_">` | "</TabItem>"   | "</Tabs>"
  mintlify   | "<Tabs>"       | `<Tab title='_' value='~'>`     | "</Tab>"       | "</Tabs>"
  hugo       | `{{< tabs >}}` | `{{< tab "_" >}}`               | `{{< /tab >}}` | `{{< /tabs >}}`
  gitbook    | `{% tabs %}`   | `{% tab title="_" %}`           | `{% endtab %}` | `{% endtabs %}`
}

// Each tab has one line of prose, which is an @ and its id.
fn Markup.write(self, tabs: [(Str, Str)]) -> Text {
  items = tabs.map(((title, id)) => {
    "{@tab.replace("_", title).replace("~", id)}\n    @{id}\n{@tab_end}\n"
  })

  "{@group}\n{items.join("")}{@group_end}\nThen:\n"
}

test "in any markup, a tab is output if that's the title that a reader sees" {
  (title, is_output) =
    each(("Output", true), ("Sample output", true), ("Format the output", false), ("B", false))
  source = each(Markup.all).write([("A", "a"), (title, "b")])
  (parts, _) = markdown.parse(source)
  last = parts.find_where(part => part.first_line.text.ends_with("@b")) else panic("it's written")
  expect lay_out(source, parts).is_output(last) == is_output
}

// Each pair is a group's tag, and the start of a tab's. A _ is the tab's label.
const tag_spellings: List<(Text, Text)> = [
  ("<Tabs>", `Tab title="_"`),
  ("<Tabs>", `Tab title='_' hint="a > b"`),
  ("<Tabs>", `Tab icon={<Icon size={2} />} title="_"`),
  (`<Tabs onChange={x => x}>`, "TabItem\n  hint=\"it's <b>\"\n  value=\"_\"\n"),
  (`<Tabs items={['_', "B"]}>`, "Tab"),
  ("<Tabs\n  items=\{[\n    \"_\",\n    'B',\n  ]}\n>", "Tabs.Tab"),
]

test "tags give the same paths however they're spelled" {
  label = each("A", "v > 2", "<A>", "50%", "a, b")
  (group, tab) = each(tag_spellings)
  end = "</{tab.words().first() else ""}>"
  first = "<{tab}>\nPress <Tab>.\n@a\n{end}"
  source = "{group}\n{first}\n<{tab.replace("_", "B")}>\n@b\n{end}\n</Tabs>\n@c".replace("_", label)
  expect paths(source) == ["a {label}", "b B", "c"]
  expect problems(source) == []
}

test "any rule ends a group of headings, and a heading's underline doesn't" {
  rule = "{each("-", "*", "_")}{each("", " ")}".repeat(each(3..6))
  start = "# [A](#tab/A)\n# [B](#tab/B)\n@b\n"
  expect paths("{start}{each("\n", "```\n```\n")}{rule}\n@c") == ["b B", "c"]
  expect paths("{start}-----\n@c") == ["b B", "c B"]
}

test "a tabpane is a group of tabs" {
  tabs = ["Linux", "Mac"].map(label => {
    "\{\{% tab header=\"{label}\" %}}\n{script("cloud vm create web")}\{\{% /tab %}}\n"
  })

  pane = "\{\{< tabpane text=true >}}\n{tabs.join("")}\{\{< /tabpane >}}\n\n"
  expect findings_in(pane + script("cloud vm delete web")) == []
}
