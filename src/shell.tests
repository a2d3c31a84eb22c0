import shlex
import ./lines { lines_of }

// Shows each command as its words with commas between them.
fn shown(script: Script) -> List<Text> {
  script.commands.map(command => command.words.map(word => word.text()).join(","))
}

fn commands(source: Str) -> List<Text> { shown(read_script(lines_of(source))) }

fn slips(source: Str) -> List<Int> {
  read_script(lines_of(source)).commands
    .flat_map(command => command.slips.map(slip => Int(slip.at)))
}

test "quotes and escapes are taken off a word, and keep it whole" {
  expect commands(`a 'b c' "d \"e\" \n" f\ g h'i'"j" ''`) == [`a,b c,d "e" \n,f g,hij,`]
  expect commands("a 'b\nc' \"d\\\ne\"") == ["a,b\nc,de"]
  expect commands("a b#c # it's a comment\n# d") == ["a,b#c"]
}

test "a continued command keeps its words' places" {
  script = read_script(lines_of("a \\\n  b\\\nc \\\n\td"))
  expect shown(script) == ["a,bc,d"]
  expect script.commands[0].words.map(word => word.at) == [0, 6, 14]
  expect script.commands[0].slips == []
}

test "a continuation that wouldn't work is reported, and read as it was meant" {
  (source, at) = each(("a \\ \n b", 2), ("a \\ # why\n b", 2), ("a b \\", 4))
  expect commands(source) == ["a,b"] and slips(source) == [at]
  expect commands("a\n  --b") == ["a,--b"] and slips("a\n  --b") == [4]
  expect commands("a\n  -----") == ["a", "-----"]
}

test "operators separate commands, and redirections aren't words" {
  expect commands("a;b&&c|d&e||\n f") == ["a", "b", "c", "d", "e", "f"]
  expect commands("a >x 2>&1 b <in >>out &>/dev/null c <<<text") == ["a,b,c"]
  expect read_script(lines_of("a || b")).commands.map(c => c.is_tested()) == [true, false]
}

test "a here-document isn't commands" {
  expect commands("a <<-'END' b\n  c 'd\n\tEND\ne") == ["a,b", "e"]
  expect commands("a $((1 << 2))\nb").last() == "b"
}

test "substitutions are commands too, and run first" {
  expect commands("a \"$(b \"c d\")\" `e`") == ["b,c d", "e", "a,$(b \"c d\"),`e`"]
  expect commands("a $(\n b\n) c") == ["b", "a,$( b ),c"]
  expect read_script(lines_of(`x$A${B}'$C'${D:+1}${E:-1}$RANDOM`)).commands[0].words[0].pieces == [
    :literal("x"),
    :variable("A"),
    :variable("B"),
    :literal("$C"),
    :computed(`${D:+1}`),
    :defaulted(Frozen.of(Default { name: "E", fallback: [:literal("1")], written: `${E:-1}` })),
    :computed("$RANDOM"),
  ]
}

test "a default or a message ends at the matching brace, and any other expansion at the first" {
  expect commands(`a ${A:-{b} c} ${A:?{b} c} ${A:+{b} c} ${A#{} d`)
    == [`a,${A:-{b} c},$A,${A:+{b},c},${A#{},d`]
}

test "a placeholder is one word" {
  expect commands(`a <my name> --b=<c|d> {{ e }} [--f G] {h|i} 1<j>`)
    == [`a,<my name>,--b=<c|d>,{{ e }},[--f G],{h|i},1<j>`]
  expect commands("[ -f x ] && a") == ["[,-f,x,]", "a"]
}

test "what's never closed ends the script" {
  source = each("a\nb 'c\nd", "a\nb \"c", "a\nb $(c", "a\nb `c", "a\nb $\{c", "a\n<<END\nc")
  script = read_script(lines_of(source))
  expect shown(script) == ["a"]
  expect script.broken is some(broken) and broken.finding.at == 4 and broken.unread == 1
}

test "deep nesting is reported" {
  expect read_script(lines_of("$(".repeat(100_000))).broken?.finding.message
    == "this command is nested too deeply"
}

test "only the first command is read from a session" {
  expect shown(read_first(lines_of("a \\\n b |\n c\nd's output\n  --e"))) == ["a,b", "c"]
  expect shown(read_first(lines_of("a\n  --b"))) == ["a"]
}

test "words that the library quotes are read back" (words: List<Text>) {
  line = shlex.join(["a"] + words.map(word => word[..]))
  script = read_first(lines_of(line))
  expect script.commands.map(command => command.words.map(word => word.text())) == [["a"] + words]
}

const symbols = [
  "a",
  "é",
  " ",
  "\n",
  "\\",
  "'",
  "\"",
  "`",
  "$",
  "(",
  ")",
  "<",
  ">",
  "\{",
  "}",
  "[",
  "]",
  "&",
  "|",
  ";",
  "#",
  "2",
  "--b",
]

test "any text is read, and its words are in order" (picks: List<u8>) {
  source = picks.map(pick => symbols[Int(pick) % symbols.size]).join("")
  for command in read_script(lines_of(source)).commands {
    expect command.words.is_sorted_by(word => word.at)
    expect command.words.all(word => source.get(word.at) is some(byte) and not byte.is_space())
  }
}
