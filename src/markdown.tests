// Shows each code block as its info string and then its lines.
fn blocks(source: Str) -> List<Text> {
  parse(source).0.filter_map(part => {
    :code(block) = part.content else return none
    "{block.info}: {block.lines.map(line => line.text).join("|")}"
  })
}

fn comments(source: Str) -> List<Str> {
  parse(source).0.filter_map(part => if part.content is :comment(line) { line.text } else { none })
}

test "fenced blocks are found" {
  expect blocks("a\n```sh\nx\n\n  y\n```\nb\n~~~ text\nz\n~~~") == ["sh: x||  y", "text: z"]
  expect blocks("```sh\r\nx\r\n```\r\n") == ["sh: x"]
  expect blocks("```inline``` code\n``\nx\n``") == []
}

test "only a matching fence closes a block" {
  expect blocks("````md\n```sh\nx\n```\n````") == ["md: ```sh|x|```"]
  expect blocks("```\n~~~\n```sh\n    ```\n`````") == [": ~~~|```sh|    ```"]
}

test "blocks in lists and quotes lose their margins" {
  expect blocks("1. Run:\n\n    ```sh\n    x\n      y\n    ```") == ["sh: x|  y"]
  expect blocks("10. ```sh\n    x\n    ```") == ["sh: x"]
  expect blocks("\t```sh\n\tx\n\t```") == ["sh: x"]
  expect blocks("> ```sh\n> x\n> > y\n> ```") == ["sh: x|> y"]
  expect blocks("> ```sh\n> x\n\n```sh\ny\n```") == ["sh: x", "sh: y"]
}

test "an indented block is code if it begins with a prompt" {
  expect blocks("Run:\n\n    $ x\n      y\n\n    $ z\nDone.") == [": $ x|  y||$ z"]
  expect blocks("Run:\n\n    x\n") == []
  expect blocks("It costs\n    $ 5 a day.") == []
}

test "a comment hides the blocks in it" {
  expect blocks("<!--\n```sh\nx\n```\n-->\n```sh\ny\n```") == ["sh: y"]
  expect blocks("\{/*\n```sh\nx\n```\n*/}") == []
  expect blocks("Write <!-- to begin one.\n```sh\nx\n```") == ["sh: x"]
  expect comments("a <!-- b --> `<!-- c -->` \{/* d */}\n<!-- e\n  f -->") == ["b", "d", "e", "f"]
}

test "what's never closed is reported, and isn't code" {
  source = each("a\n```sh\nx\n", "a\n<!--\n```sh\nx\n```\n")
  expect blocks(source) == []
  expect parse(source).1.map(finding => (finding.at, finding.code)) == [(2, :markup)]
}

table Fragment | text: Str {
  fence        | "```"
  newline      | "\n"
  crlf         | "\r\n"
  quote        | "> "
  bullet       | "- "
  space        | "  "
  tab          | "\t"
  open         | "<!--"
  close        | "-->"
  word         | "né"
}

test "every line is where it says that it is" (fragments: List<Fragment>) {
  source = fragments.map(fragment => fragment.text).join("")
  for part in parse(source).0 {
    lines: List<Line> = match part.content {
      :prose(line) | :comment(line) => [line]
      :code(block) => block.lines
    }

    for line in lines { expect source[line.at..].starts_with(line.text) }
  }
}

test "a block is found after two bullets, and a session in a quote" {
  expect blocks("1. - ```sh\n     x\n     ```\n\n```sh\ny\n```") == ["sh: x", "sh: y"]
  expect blocks("> Run:\n>\n>     $ x \\\n>       y") == [": $ x \\|  y"]
}

test "a comment can follow a bullet, and isn't one between double backticks" {
  expect blocks("- <!--\n  ```sh\n  x\n  ```\n  -->") == []
  expect comments("Write ``<!-- a -->``.") == []
}

// What its first line begins with, and what the others do.
table Container | first: Str | rest: Str {
  bullet        | "- "       | "  "
  number        | "10. "     | "    "
  quote         | "> "       | "> "
}

test "blocks are the same in any lists and quotes, and hide nothing after them" (
  containers: List<Container>,
) {
  (content, block) = each(
    ("```sh\nx\n  y\n```", "sh: x|  y"),
    ("a\n\n    $ x\n      y\nb", ": $ x|  y"),
    ("a\n\n## b\n    $ x\nc", ": $ x"),
    ("<!--\n```sh\nx\n```\n-->\n~~~sh\ny\n~~~", "sh: y"),
  )
  first = containers.map(container => container.first).join("")
  rest = containers.map(container => container.rest).join("")
  expect blocks("{first}{content.replace("\n", "\n{rest}")}\n\n```sh\nz\n```") == [block, "sh: z"]
}

test "inline code ends at as many backticks as began it" {
  size = each(1..4)
  marks = "`".repeat(size)
  inner = "`".repeat(each(0, size - 1, size + 1))
  code = "{marks} a {inner}{each(" ", "\n")}b <!-- c --> {marks}"
  expect comments("Write {code} <!-- d -->") == ["d"]
}
