// Shows each line of prose that begins with @, with the tabs that lead to it.
fn paths(source: Str) -> List<Text> {
  (parts, _) = markdown.parse(source)
  layout = lay_out(source, parts)
  var shown = List<Text>()
  for index, part in parts {
    if part.content is :prose(line) and line.text.starts_with("@") {
      labels = routes.example(layout.route(index)).map(label => " {layout.labels[label]}")
      shown.push(line.text[1..] + labels.join(""))
    }
  }

  shown
}

fn problems(source: Str) -> List<(Int, Text)> {
  (parts, _) = markdown.parse(source)
  lay_out(source, parts).findings.map(finding => (Int(finding.at), finding.message))
}

test "each site's tabs are found" {
  source = each(
    `=== "A"|    @a||===+ "B"|    @b|@c`,
    `# [First](#tab/A)|@a|## [Second](#tab/B)|@b||---|@c`,
    `<Tabs>|<TabItem label="x" value='A'>|@a|</TabItem>|<TabItem|  label="B">|@b|</TabItem></Tabs>|@c`,
    `<Tabs|  id="x">|<Tab title="A">|@a|</Tab><Tab title="B">|@b|</Tab>|@c|</Tabs>`,
    `{{< tabs >}}|{{% tab name="A" %}}|@a|{{% /tab %}}|{{< tab "B" >}}|@b|{{< /tab >}}|{{< /tabs >}}|@c`,
    `{% tabs %}|{% tab title="A" %}|@a|{% endtab %}|{% tab title="B" %}|@b|{% endtab %}|{% endtabs %}|@c`,
  ).replace("|", "\n")
  expect paths(source) == ["a A", "b B", "c"]
  expect problems(source) == []
}

test "tabs nest, even with the same labels" {
  source =
    `=== "A"|    === "A"|        @a|    === "B"|        @b|    @c|=== "B"|    @d`.replace("|", "\n")
  expect paths(source) == ["a A A", "b A B", "c A", "d B"]
}

test "a tab with no alternative is seen by everyone" {
  expect paths(`=== "A"|    @a|===! "B"|    @b`.replace("|", "\n")) == ["a", "b"]
}

test "labels link groups, unless the groups say otherwise" {
  group = `><Tab title="Yes"></Tab><Tab title="no"></Tab></Tabs>`
  (second, count) = each(("", 2), (` groupId="other"`, 4))
  source = "<Tabs{group}\n<Tabs{second}{group.replace("Yes", "YES")}"
  (parts, _) = markdown.parse(source)
  expect lay_out(source, parts).labels.size == count
}

test "marks in code and in prose aren't tabs" {
  source = "Press <Tab>, or write `<Tabs>`.\n```\n<Tabs>\n=== \"A\"\n```\nTitle\n===\n@a"
  expect paths(source) == ["a"] and problems(source) == []
}

test "tags that don't pair up are reported" {
  expect problems("a <Tabs>") == [(2, "this group of tabs is never closed")]
  expect problems(each("a </Tabs>", `a <Tab title="A">`))
    == [(2, "this isn't inside a group of tabs")]
}

test "a quote doesn't end the indented tab that it's in" {
  source = `=== "A"|    > @a|    > === "X"|    >     > @x|    > === "Y"|=== "B"|    @b|> @c`
  expect paths(source.replace("|", "\n")) == ["a A", "x A X", "b B", "c"]
}

test "a tag in a comment isn't a tab" {
  expect problems(each("", "a ") + each("<!-- <Tabs> -->", `{/* b </Tab> */}`)) == []
}
