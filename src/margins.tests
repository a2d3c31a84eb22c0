import ./testing { command_count, findings_in, reported_in, script }

const skip = "<!-- doccheck: skip -->"

test "an indented block uses up a skip" {
  source = "{skip}\n\n    cloud vm create old\n\nNow run this:\n\n"
    + script("cloud vm create web --szie small")
  expect findings_in(source) == [
    `8:17: vm "web" is billable, and is never deleted [left-behind]`,
    "8:21: cloud vm create has no option --szie; did you mean --size? [unknown-option]",
  ]
  expect command_count(source) == 1
}

test "a fence that's left open ends at the next item of its list" {
  source = """
    1. Save this:

       ```json
       \{}

    2. Run this:

       ```sh
       cloud vm create web --szie small
       ```
    """
  expect findings_in(source) == [
    `9:20: vm "web" is billable, and is never deleted [left-behind]`,
    "9:24: cloud vm create has no option --szie; did you mean --size? [unknown-option]",
  ]
  expect command_count(source) == 1
}

// What its first line follows, what the others begin with, and what comes after it.
table Container | start: Str          | margin: Str | end: Str {
  bullet        | "- "                | "  "        | ""
  number        | "10. "              | "    "      | ""
  wide          | "1)  "              | "    "      | ""
  quote         | "> "                | "> "        | ""
  tab           | "=== \"A\"\n\n    " | "    "      | ""
  callout       | "!!! note\n    "    | "    "      | ""
  element       | "<Step>\n\n    "    | "    "      | "\n</Step>"
}

fn inside(containers: [Container], content: Str) -> Text {
  var text: Text = content
  for container in containers {
    text = container.start + text.replace("\n", "\n{container.margin}") + container.end
  }

  text
}

// A reader is meant to type each --typed, and no --text.
fn expect_only_typed(source: Str) {
  messages = reported_in(source).map(finding => finding.text)
  expected =
    List<Text>.filled(source.count("--typed"), "cloud has no option --typed [unknown-option]")
  expect (source, messages) == (source, expected)
}

const typed = "```sh\ncloud --typed\n```"
const skipped = "```sh\ncloud --text\n```"

test "a skip hides the next code block and no other, wherever it is" (containers: List<Container>) {
  following = each(
    "\n    cloud --text",
    "    cloud --text",
    "\nNot this:\n\n      cloud --text\n    more",
    "## Old\n    cloud --text",
    "\n    - name: a\n      size: b",
    "\n    # Old\n\n    $ cloud --text",
    "\n    $ cloud --text",
    "\n- Not this:\n\n      cloud --text",
    "\nThis is\n    wrapped:\n\n{skipped}",
    "\n   It fails:\n\n{skipped}",
    "\n1. One\nlazy line.\n\n    It fails:\n\n{skipped}",
    "\n- - a\n\n    b\n\n  c\n\n     It fails:\n\n{skipped}",
    "\n" + inside([each(Container.all)], "a\n\nIt fails:\n\n{skipped}"),
  )
  expect_only_typed(inside(containers, "a\n\n{skip}\n{following}\n\n{typed}") + "\n\n{typed}")
}

test "indentation never makes code in MDX's tabs" {
  (outer, inner) = each(("", ""), ("", "    "), ("  ", "    "), ("    ", "        "))
  tab = "{outer}<TabItem value=\"a\">\n{inner}{skip}\n\n{inner}{each("", "    ")}It fails:\n\n{skipped}\n"
  expect_only_typed("<Tabs>\n{tab}</TabItem>\n</Tabs>\n{typed}")
}

test "leaving a fence open before the next item changes nothing" (containers: List<Container>) {
  (bullet, margin) = each(("- ", "  "), ("1. ", "   "), ("1) ", "    "))
  open = each(
    "a\n\n```sh\ncloud --typed",
    "a\n```text\n- cloud --text\n1. cloud --text\n",
    "a\n~~~\n$ cloud --typed\ncloud --text",
    "a\n* ````sh\n  cloud --typed",
  )
  next =
    each("b\n{typed}", "cloud --text", "b\n\n```\n$ cloud --typed\ncloud --text\n```", "\n{typed}")
  list = [open, next].map(item => bullet + item.replace("\n", "\n{margin}")).join("\n")
  expect_only_typed(inside(containers, list) + each("", "\n\n{typed}"))
}

test "a fence that's closed doesn't end at a line that looks like an item" {
  expect_only_typed(
    each(
      "- a\n  ```text\n- cloud --text\n\n    $ cloud --text\n  ```",
      "- a\n  ```sh\ncat <<END\n- b\nEND\ncloud --typed\n```",
      "1. a\n   ````md\n2. b\n{skipped}\n   ````",
    ) + each("", "\n{typed}", "\n```\n$ cloud --typed\n```")
  )
}

test "a fence that's left open is reported if no item of its list follows" {
  source = each(
    "```sh\na\n- b",
    "- a\n```sh\n- b",
    "- ```sh\n  a\n\nb",
    "- ```sh\n  a\n  - b",
    "- ```sh\n  a\n1. b",
    "- ```sh\n  a\n\nb\n\n- c",
    "* ```sh\n  a\n* * *",
  )
  expect findings_in(source) is [finding] and finding.contains("this code block is never closed")
}

test "a callout's prose, a wrapped number and an open fence in an inner list lose no block" {
  source = """
    !!! note

        <!-- doccheck: skip -->

        This one fails:

        ```bash
        cloud vm list --old
        ```

    The output looks like this (as in step
    2) of the last page:

    ```bash
    cloud is ready
    ```

    1. Prepare.

       - Save this:

         ```json
         \{}

    2. List them:

       ```bash
       cloud vm list --wide
       ```
    """
  expect findings_in(source) == [`28:18: cloud vm list has no option --wide [unknown-option]`]
  expect command_count(source) == 1
}
