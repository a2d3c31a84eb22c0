fn listing_of(info: Str, body: Str, lead_in: Str = "") -> Listing {
  source = "```{info}\n{body}\n```"
  (parts, _) = markdown.parse(source)
  :code(block) = parts[0].content else panic("a fence begins a block")
  read(block, lead_in, "t")
}

fn commands(info: Str, body: Str, lead_in: Str = "") -> List<Text> {
  listing_of(info, body, lead_in).commands
    .map(command => command.words.map(word => word.text()).join(" "))
}

test "a script is all commands" {
  expect commands(
    each("sh", "Bash", `bash title="Format the output"`, "\{.bash}", "t"),
    "t a\n\nt b",
  ) == ["t a", "t b"]
}

test "a session has commands only after its prompts" {
  body = "$ t a \\\n> b\nt version 1\nit's done\n\n$ t c\nNext, run:\n  $ t d"
  expect commands(each("console", "bash", ""), body) == ["t a b", "t c"]
  expect commands("console", "t a") == []
  expect commands("console", "  $ t a\n  t b\n  $ t c") == ["t a", "t c"]
}

test "a second prompt's space doesn't split a word that's continued" {
  expect commands("console", "$ t a,\\\n> b \\\n> c") == ["t a,b c"]
}

test "the body of a loop in a session is commands" {
  expect commands("console", "$ for x in a; do\n> t a\n> done\nt b\n> t c")
    == ["for x in a", "do", "t a", "done"]
  expect commands("console", "$ t a\n> t b") == ["t a"]
}

test "a block that's neither a script nor a session has no commands" {
  expect commands(
    each("text", "output", "json", "python", `bash title="Output"`, "bash output"),
    each("t a", "$ t a"),
  ) == []
  expect commands("", each("t a", "Next, run:\n$ t a")) == []
}

test "a block that the prose calls output isn't commands" {
  lead_in = each("Output:", "**Example output:**", "Run it. The output is similar to this:")
  expect commands("bash", "t a", lead_in) == []
}

test "prose that only mentions output doesn't hide a command" {
  lead_in = each(
    "To see the following output, run:",
    "Choose the output:",
    "The output looks fine. Now run:",
  )
  expect commands("bash", "t a", lead_in) == ["t a"]
}

test "a script's output can follow a comment" {
  expect commands("bash", "t a\n# Output:\nt version 1") == ["t a"]
  expect commands("bash", "t a\n# Output:\n# t version 1\nt b") == ["t a", "t b"]
}

test "an open quote is reported if it hides the tool" {
  expect listing_of("bash", "t a\nIt's done").findings == []
  expect listing_of("bash", "echo 'a\nt b").findings.size == 1
  expect listing_of("console", "$ t 'a\n$ t b").findings.size == 1
  expect commands("console", "$ t 'a\n$ t b") == ["t b"]
}

test "whatever a session prints, only what was typed is read" (output: List<Text>) {
  // A printed line that begins with a prompt or a fence would be one.
  printed = output.map(text => "t {text.replace("\n", "\nt ")}\n").join("")
  expect commands(each("console", "bash", ""), "$ t a\n{printed}$ t b") == ["t a", "t b"]
}

test "a session's loop is read to its end, however it's broken into lines" {
  expect commands("console", "$ for x in a\n> do\n> t a\n> done").has("t a")
  expect commands("console", "$ for x in a; do\n  t a\ndone").has("t a")
  expect commands("console", "$ echo what to do\n> t a") == ["echo what to do"]
}

test "a redirection on a continued line isn't a second prompt" {
  expect commands("console", "$ t a \\\n    {each(">", ">>")} out") == ["t a"]
  expect commands("console", "$ t a \\\n  > --b") == ["t a --b"]
}

test "a session's loop that's never closed ends with its second prompts" {
  expect commands("console", "$ for x in a; do\n> t a\nt b") == ["for x in a", "do", "t a"]
  expect commands("console", "$ if t \\\n  a; then\nt b") == ["if t a", "then"]
}

test "a block's title says the same with or without quotes" {
  (title, is_output) =
    each(("Output", true), ("output.sh", false), ("bin/output", false), ("a.output", false))
  info = each("bash title=_", `bash title="_"`, "bash _", "bash:_", `{.bash ._}`, "bash [_]")
    .replace("_", title)
  expect commands(info, "t a").is_empty() == is_output
}
