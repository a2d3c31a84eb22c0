import ./testing { findings_in, group, script }

const stale = script("cloud vm list --wide")

test "a phrase that announces output can be wrapped" {
  expect findings_in("The output is similar to\nthe following:\n\n{script("cloud is ready")}") == []
}

test "an instruction can be wrapped" {
  expect findings_in("Run this to print the\noutput like a table:\n\n{stale}")
    == ["5:15: cloud vm list has no option --wide [unknown-option]"]
}

test "a heading or a list item isn't part of the sentence after it" {
  source = """
    ## Run it
    The output
    looks like this:

    ```bash
    cloud is ready
    ```

    - The output will be long
    - List the
      machines:

      ```bash
      cloud vm list --wide
      ```
    """
  expect findings_in(source) == ["14:17: cloud vm list has no option --wide [unknown-option]"]
}

// A ~ is a space that can't be a break: a comment at the start of a line isn't inline code in
// Markdown, and a directive has to be on one line.
table Sentence | hides_block: Bool | text: Str {
  similar      | true              | "The output is similar to the following:"
  title        | true              | "**Example output:**"
  numbers      | true              | "The output looks like this (as in step 2) for issue #7 too:"
  commented    | true              | "The output <!-- Ask Ann. Or Bo --> should be:"
  quoting      | true              | "With `a~<!--~doccheck:~skip~--> b` the output resembles this:"
  tagged       | true              | "The output looks like `a b` in `<Tab title=\"C\">` here:"
  spaced       | true              | "Your output  will be long."
  instruction  | false             | "Run this to print the output like a table:"
  purpose      | false             | "To see the following output, type this:"
  mention      | false             | "Choose the output:"
  plain        | false             | "List the machines."
  code         | false             | "Leave out `a~<!--~doccheck:~skip~--> b` here:"
  skipped      | true              | "Now `cloud vm list` fails: <!--~doccheck:~skip~-->"
}

// A sentence before the last one, which never has a say.
table Earlier | text: Str {
  instruction | "Run it."
  phrase      | "The output will be long."
  question    | "Does the output look like the following output?"
  exclamation | "Use it!"
  bold        | "**Run it.**"
  aside       | "(The output should be short.)"
}

// What comes just before the paragraph, with _ for words that never have a say.
table Boundary | text: Str {
  start        | ""
  blank        | "_\n\n"
  heading      | "## _\n"
  underlined   | "_\n=====\n"
  rule         | "_\n* * *\n"
  row          | "| _ | a |\n"
  callout      | "_\n:::note\n"
  element      | "_\n\n<Step title=\"a > b\">\n"
  comment      | "_\n\n<!-- a -->\n"
  block        | "_\n```text\n```\n"
  heading_tab  | "_\n# [A](#tab/a)\n"
  output_tab   | "_\n=== \"Output\"\n    _\n"
  tab_end      | "=== \"A\"\n    _\n"
}

// What a paragraph's first line begins with, what its other lines do, and what its block's do.
table Setting | first: Str                              | rest: Str | block: Str {
  plain       | ""                                      | ""        | ""
  bullet      | "- _\n- "                               | "  "      | "  "
  lazy_bullet | "* "                                    | ""        | "  "
  inner_list  | "- _\n  - "                             | "    "    | "    "
  numbered    | "1) _\n2) "                             | "   "     | "   "
  quote       | "_\n> "                                 | "> "      | "> "
  lazy_quote  | "> _\n>\n> "                            | ""        | "> "
  alert       | "> [!NOTE]\n> "                         | "> "      | "> "
  quoted_item | "> - _\n> - "                           | ">   "    | ">   "
  item_quote  | "- > "                                  | "  > "    | "  > "
  indented    | "_\n=== \"B\"\n    "                    | "    "    | "    "
  tag         | "_ <Tabs><Tab title=\"B\">"             | ""        | ""
  long_tag    | "<Tabs>\n_\n<TabItem\n  value=\"B\">\n" | ""        | ""
  shortcode   | "\{% tabs %}\n\{% tab title=\"B\" %}\n" | ""        | ""
}

// Breaks the line before each word for which `breaks`, repeated, is true.
fn wrapped(text: Str, breaks: [Bool], margin: Str) -> Text {
  var lines = ""
  for index, word in text.split_inclusive(' ') {
    is_break = index > 0 and word != " " and not breaks.is_empty() and breaks[index % breaks.size]
    if is_break { lines = "{lines.trim_end()}\n{margin}" }
    lines.add(word)
  }

  lines.replace("~", " ")
}

test "the last sentence before a block decides, wherever it is and however it's wrapped" (
  boundary: Boundary,
  earlier: List<Earlier>,
  breaks: List<Bool>,
  is_spaced: Bool,
  is_crlf: Bool,
) {
  last = each(Sentence.all)
  setting = each(Setting.all)
  var paragraph = earlier.map(sentence => "{sentence.text} ").join("") + last.text

  // Outside the list or the quote, a line that began with "2) " would be a new list item.
  if setting is :lazy_bullet | :lazy_quote { paragraph = paragraph.replace(" 2)", "~2)") }

  decoy = if last.hides_block { "Run it" } else { "The output will be long" }
  before = "{boundary.text}{setting.first}".replace("_", decoy)
  block =
    "{if is_spaced { "\n" } else { "" }}{stale}".lines().map(line => "{setting.block}{line}\n")
  source = "{before}{wrapped(paragraph, breaks, setting.rest)}\n{block.join("")}"
  findings = findings_in(if is_crlf { source.replace("\n", "\r\n") } else { source })
  expect findings.count(finding => finding.contains("--wide"))
    == if last.hides_block { 0 } else { 1 }
}

test "a hard line break is a space" {
  expect findings_in("Run it.{each("  ", "\\", "<br>", "<br />")}\nOutput:\n{stale}") == []
}

test "a sentence that goes on in lower case hasn't ended" {
  expect findings_in("The output looks like this (ids, etc.)\non Linux:\n{stale}") == []
}

test "a comment between a paragraph and its block changes nothing" {
  expect findings_in("Output:\n{each("", "\n")}<!-- a\nb -->\n\n{stale}") == []
}

test "a lead-in doesn't reach past a tab's mark" {
  tab = each("=== \"Output\"\n    ```\n    ```\n", "<Tabs><Tab title=\"A\"></Tab></Tabs>\n")
  expect findings_in("Output:\n{tab}{stale}").size == 1
}

test "a stray backtick hides no comment outside its paragraph" {
  start = "Press `.\n{each("", "\nNo: ", "- No: ")}"
  expect findings_in("{start}<!-- doccheck: skip -->\n{stale}") == []
}

test "a wrapped number isn't a list item in a quote in a list" {
  expect findings_in("- > The output looks like this (see step\n  > 2) here:\n\n{stale}") == []
}

test "a tab's tag in inline code isn't one, wherever the code is wrapped" {
  prose = "Put `a{each(" ", "\n")}b` in `<Tab title=\"Output\">`.\n"
  expect findings_in(group([("A", prose + stale)])).size == 1
}

test "a stray backtick doesn't hide a tag that begins its line" {
  expect findings_in(group([("A", "Press `.\n"), ("Output", stale)])) == []
}

test "a block that's folded under the title Output is output" {
  expect findings_in("<details><summary>Output</summary>\n\n{script("cloud is ready")}") == []
}

test "the words before a block count as a reader sees them, in any markup" {
  (words, hides_block) = each(
    ("Output", true),
    ("Sample output:", true),
    ("The output looks like this", true),
    ("Choose the output", false),
    ("Run this for output like a table", false),
    ("Set `--output` like this", false),
  )
  emphasis = each("~", "**~**", "_~_", "<b>~</b>", "<em>~</em>")
  wrapper = each(
    "~",
    "~\n=====",
    "~\n---",
    "<p class=\"a\">~</p>",
    "<details open>\n<summary>~</summary>",
    `??? example "~"`,
    ":::note[~]",
    "::: tip ~",
  )
  marked = words.words().map(word => emphasis.replace("~", word)).join(" ")
  expect findings_in("{wrapper.replace("~", marked)}\n\n{stale}").is_empty() == hides_block
}
