// Draws a tool, and writes a command for it a word at a time. Each word is marked with its mistakes
// as it's written, so what's expected comes from what was meant, and not from parsing it.
import json
import random { Rng }
import ./description { Arity, Command, Meaning, Parameter, Tool }
import ./findings { Code }
import ./testing { pick, reported_in, script }

// Every tool has this, for ending another option's values and for leading a run of letters.
const verbose = Parameter { name: "--verbose", aliases: ["-v"], takes: :nothing, repeatable: true }

const option_names: List<Text> = ["amber", "bronze", "cobalt", "denim", "écru", "fuchsia"]

fn with_values(edit rng: Rng, take parameter: Parameter) -> Parameter {
  if rng.chance(0.1) { parameter.deprecated = "don't" }
  if parameter.takes is :nothing { return parameter }
  if rng.chance(0.3) { parameter.separator = "," }
  match rng.below(5) {
    0 => parameter.choices = ["red", "7"]
    1 => parameter.integer = true
    2 => parameter.resource = "thing"
    else => {}
  }

  parameter
}

fn draw_option(edit rng: Rng, name: Str, others: [Parameter]) -> Parameter {
  rival = rng.choice(others).map(other => pick(edit rng, [other.name] + other.aliases))
  option = Parameter {
    name: "--{name}",
    aliases: ["-{name.first_chars(1)}"],
    takes: pick(edit rng, Arity.all),
    required: rng.chance(0.15),
    repeatable: rng.chance(0.5),
    conflicts: if rival is some(spelling) and rng.chance(0.3) { [spelling] } else { [] },
    means: if rng.chance(0.1) { pick(edit rng, Meaning.all) } else { none },
  }

  with_values(edit rng, option)
}

// `levels` has the options of the tool, and then of each subcommand on the way to the one that's
// run. Each of those has a sibling, which has the `elsewhere` options.
type Design {
  levels: List<List<Parameter>>,
  elsewhere: List<Parameter> = [],
  arguments: List<Parameter> = [],
  deprecated_level: Int,
}

fn draw_design(edit rng: Rng) -> Design {
  var design = Design { levels: [[]], deprecated_level: rng.below(10) }
  for name in option_names {
    if rng.chance(0.3) { design.levels.push([]) }
    if rng.chance(0.2) {
      design.elsewhere.push(draw_option(edit rng, name, []))
    } else {
      option = draw_option(edit rng, name, design.levels.join([]))
      design.levels[design.levels.size - 1].push(option)
    }
  }

  count = if design.levels.size == 1 { 0 } else { rng.below(3) }  // Only a subcommand has any.
  required_count = rng.below(3)
  for index in 0..count {
    takes: Arity = if index == count - 1 and rng.chance(0.3) { :many } else { :one }
    argument = Parameter { name: "ARG{index}", takes, required: index < required_count }
    design.arguments.push(with_values(edit rng, argument))
  }

  design
}

fn Design.commands(self, level: Int) -> Map<Text, Command> {
  options = @levels.get(level) else return Map()
  command = Command {
    aliases: ["alias{level}"],
    deprecated: if level == @deprecated_level { "don't" } else { none },
    options,
    arguments: if level == @levels.size - 1 { @arguments } else { [] },
    commands: @commands(level + 1),
  }

  Map.of_pairs([("sibling", Command { options: @elsewhere }), ("sub{level}", command)])
}

fn Design.tool(self) -> Tool {
  Tool {
    name: "t",
    resources: Map.of_pairs([("thing", description.Kind { existing: ["red", "7"] })]),
    options: [verbose] + @levels[0],
    commands: @commands(1),
  }
}

pub data Word { text: Text, mistakes: List<Code> = [], is_operand: Bool = false }

// Its index among the words. It's doubtful if it may be an unknown option's value.
type Operand { index: Size, is_doubtful: Bool }

// What the last option would make of a word that follows it.
type Appetite = full | needs_value | takes_more | unknown

type Writer {
  is_careful: Bool,  // It makes few mistakes, so that many commands have none.
  words: List<Word> = [Word { text: "t" }],
  options: List<Parameter> = [verbose],
  given: List<Parameter> = [],
  misspelled: List<Parameter> = [],
  operands: List<Operand> = [],
  appetite: Appetite = :full,
  is_abridged: Bool = false,
  is_synopsis: Bool = false,
  below: List<Parameter> = [],  // The options of the subcommands that could still come.
  has_gap: Bool = false,        // An ellipsis may stand for one of those.
  unplaced: Size? = none,       // The first word that needs it to.
}

const placeholders: List<Text> = ["<a value>", "<the vm's id (if any)>", "$UNSET", "YOUR_VALUE"]

// A _ stands for an option.
const synopses: List<Text> = [
  "[_]",
  "[_=X]",
  "[-v | _ -1]",
  "[-v, _]",
  "[ _ X ]",
  "[_ (a|b)]",
  `[_ "A B"]`,
  "[_ X [X ...]]",
  "[-v [_ X]]",
]

const values: List<Text> =
  placeholders + ["7", "7", "red", "-1", "-", "née", "7,red", "x,1.5", "a=b"]

fn value_mistakes(parameter: Parameter, value: Str) -> List<Code> {
  if placeholders.has(value) { return [] }
  items: List<Str> = if parameter.separator is none { [value] } else { value.split(',').list() }
  items.filter_map(item => {
    if parameter.integer {
      return if item is "7" | "-1" { none } else { Code.invalid_value }
    }

    if item is "red" | "7" { return none }
    if parameter.resource is not none { return Code.never_created }
    if parameter.choices.is_empty() { none } else { Code.invalid_value }
  })
}

fn Writer.draw_value(self, edit rng: Rng) -> Text {
  if @is_careful { "7" } else { pick(edit rng, values) }
}

// Adds a word that isn't meant as the last option's value.
fn Writer.add(edit self, text: Str, take mistakes: List<Code> = []) {
  is_plain_option = text.starts_with("--") or @options.any(option => option.aliases.has(text))
  is_value = not text.starts_with("[") and (not text.starts_with("-") or values.has(text))
  if (@appetite is :needs_value and not is_plain_option)
      or (@appetite is :takes_more and is_value) {
    @words.push(Word { text: verbose.name })
  }

  @words.push(Word { text, mistakes })
  @appetite = :full
}

fn excludes(option: Parameter, other: Parameter) -> Bool {
  if option == other { return not option.repeatable }
  option.conflicts.has(other.name) or option.conflicts.has(other.aliases[0])
}

fn Writer.add_option(edit self, edit rng: Rng, option: Parameter) {
  var mistakes = List<Code>()
  if option.deprecated is not none { mistakes.push(:deprecated) }
  if @given.any(other => excludes(option, other) or excludes(other, option)) {
    mistakes.push(:conflict)
  }

  if @is_careful and not mistakes.is_empty() { return }
  @given.push(option)

  short = option.aliases[0]
  in_run = "-v{short[1..]}"
  spelling = pick(edit rng, [option.name, short, in_run])
  value = @draw_value(edit rng)
  is_slip = not @is_careful and rng.chance(0.15)
  if option.takes is :nothing and is_slip {
    @add("{pick(edit rng, [option.name, short])}={value}", mistakes + [Code.unexpected])
  } else if option.takes is not :nothing and rng.chance(0.4) {
    joint = if spelling == option.name or value.has('=') or rng.chance(0.5) { "=" } else { "" }
    @add("{spelling}{joint}{value}", mistakes + value_mistakes(option, value))
  } else if option.takes is :nothing | :optional {
    @add(spelling, mistakes)
  } else if is_slip {
    @add(spelling, mistakes + [Code.missing])
    @appetite = :needs_value
  } else {
    @add(spelling, mistakes)
    more_count = if option.takes is :many { rng.below(3) } else { 0 }
    for text in [value] + List.filled_by(more_count, _ => @draw_value(edit rng)) {
      @words.push(Word { text, mistakes: value_mistakes(option, text) })
    }

    if option.takes is :many { @appetite = :takes_more }
  }
}

// Returns an option of a sibling, of a subcommand that's still to come, or of no command at all.
fn Writer.draw_unknown(self, edit rng: Rng) -> Text {
  pick(
    edit rng,
    option_names.filter(name => @options.all(option => option.name != "--{name}")) + ["zinc"],
  )
}

// Call this after adding a word that names the option.
fn Writer.note_if_unplaced(edit self, name: Str) {
  if @has_gap and @unplaced is none and @below.any(option => option.name == name) {
    @unplaced = @words.size - 1
  }
}

fn Writer.add_unknown(edit self, edit rng: Rng) {
  name = @draw_unknown(edit rng)
  letter = name.first_chars(1)
  meant = pick(edit rng, @options)
  typo = pick(edit rng, ["{meant.name}s", "{meant.name[..meant.name.size - 1]}"])
  spelling = pick(edit rng, ["--{name}", "-{letter}", "-v{letter}", typo])
  if spelling == typo { @misspelled.push(meant) }
  if rng.chance(0.3) {
    @add("{spelling}={@draw_value(edit rng)}", [:unknown_option])
  } else {
    @add(spelling, [:unknown_option])
    @appetite = :unknown
  }

  if spelling != typo { @note_if_unplaced("--{name}") }
}

fn Writer.add_options(edit self, edit rng: Rng) {
  for _ in 0..rng.below(3) {
    option = pick(edit rng, @options)
    match rng.below(20) {
      0..=2 if not @is_careful => @add_unknown(edit rng)
      3 => {
        is_known = @is_careful or rng.chance(0.5)
        name = if is_known { option.name } else { "--{@draw_unknown(edit rng)}" }
        form = pick(edit rng, synopses)
        @add(form.replace("_", name), if is_known { [] } else { [:unknown_option] })
        @note_if_unplaced(name)
        @is_synopsis = true
      }
      4 => {
        omission = pick(edit rng, ["...", "--<option>=7"])
        @add(omission)
        if omission == "..." { @has_gap = true }
        @is_abridged = true
      }
      5 if rng.chance(0.3) => {
        @add(pick(edit rng, ["[OPTIONS]", "[global flags...]"]))
        @is_synopsis = true
      }
      else => @add_option(edit rng, option)
    }
  }
}

fn Writer.add_operand(edit self, text: Str) {
  is_doubtful = @appetite is :unknown
  @add(text)
  @words[@words.size - 1].is_operand = true
  @operands.push(Operand { index: @words.size - 1, is_doubtful })
}

// Marks the mistakes that only the whole command shows. `last` is its last subcommand's word.
fn Writer.finish(edit self, arguments: [Parameter], last: Size) {
  required_count = arguments.count(argument => argument.required)
  while @operands.size > required_count
      and @operands.find_last_where(operand => operand.is_doubtful) is some(spare) {
    _ = @operands.remove(spare)
  }

  rest = arguments.first_where(argument => argument.takes is :many)
  while rest is none
      and @operands.size > arguments.size
      and @operands.find_last_where(operand => @words[operand.index].text == "$UNSET")
        is some(flags) {
    _ = @operands.remove(flags)
    @is_abridged = true
  }

  has_unknown = @words.any(word => word.mistakes.has(:unknown_option))
  for position, operand in @operands {
    edit word = @words[operand.index]
    if (arguments.get(position) else rest) is some(argument) {
      word.mistakes = value_mistakes(argument, word.text)
      if argument.deprecated is not none { word.mistakes.push(:deprecated) }
    } else if not has_unknown {
      word.mistakes = [:unexpected]
    }
  }

  if not (@is_abridged or @is_synopsis or @given.any(option => option.means == :help)) {
    unmet_count =
      @options.count(option => option.required and not (@given + @misspelled).has(option))
    @words[last].mistakes.grow_by(unmet_count + max(required_count - @operands.size, 0), :missing)
  }

  if @is_synopsis or @given.any(option => option.means is not none) { @take_no_step() }
}

fn Writer.take_no_step(edit self) {
  for edit word in @words { word.mistakes.retain(code => code is not :never_created) }
}

// Returns a tool's description, and the words of a command.
pub fn draw_command(edit rng: Rng) -> (Text, List<Word>) {
  design = draw_design(edit rng)
  (json.encode_deep(design.tool()), draw_words(edit rng, design))
}

fn draw_words(edit rng: Rng, design: Design) -> List<Word> {
  var writer = Writer { is_careful: rng.chance(0.3) }, last: Size = 0
  for level, options in design.levels {
    if level > 0 {
      if writer.appetite is :unknown and rng.chance(0.5) { writer.add("value") }

      // Nothing can be said of the words after an unknown subcommand. After a gap, it may be an
      // argument.
      if writer.appetite is not :unknown and not writer.is_careful and rng.chance(0.05) {
        writer.add("sub{level + 1}", if writer.has_gap { [] } else { [:unknown_command] })
        writer.add("--zinc")
        writer.take_no_step()
        return writer.words
      }

      mistakes: List<Code> = if level == design.deprecated_level { [:deprecated] } else { [] }
      writer.add("{pick(edit rng, ["sub", "alias"])}{level}", mistakes)
      last = writer.words.size - 1
    }

    later = design.levels[level + 1..]
    writer.below = if later.is_empty() { [] } else { later.join([]) + design.elsewhere }
    writer.has_gap = false
    writer.options.extend(options)
    writer.add_options(edit rng)

    // Nor can anything be said from the first word that needs a subcommand which was left out.
    if writer.unplaced is some(first) {
      for edit word in writer.words[first..] { word.mistakes.clear() }
      writer.take_no_step()
      return writer.words
    }
  }

  operand_count = if writer.is_careful { design.arguments.size } else { rng.below(4) }
  for _ in 0..operand_count {
    writer.add_operand(writer.draw_value(edit rng))
    writer.add_options(edit rng)
  }

  // Nothing is an option after this.
  if rng.chance(0.2) {
    writer.add("--")
    for _ in 0..rng.below(3) { writer.add_operand(pick(edit rng, ["--zinc", "-v", "--"])) }
    if rng.chance(0.2) {
      writer.add("[--zinc]")
      writer.is_synopsis = true
    }
  }

  writer.finish(design.arguments, last)
  writer.words
}

// Returns the place and the code of each finding, as in `2:3: missing`, sorted.
pub fn codes_in(source: Str, tool: Str) -> List<Text> {
  reported_in(source, tool)
    .map(finding => "{finding.line}:{finding.column}: {finding.code}")
    .sorted()
}

test "the findings are exactly the mistakes that were made, for any tool" (seed: u64) {
  var rng = random.new(seed)
  for _ in 0..40 {
    (tool, words) = draw_command(edit rng)
    var line = "", expected = List<Text>()
    for word in words {
      expected.append(word.mistakes.map(code => "2:{line.char_count() + 1}: {code.label}"))
      line.add("{word.text} ")
    }

    expect [line] + codes_in(script(line), tool) == [line] + expected.sorted()
  }
}

test "a correct command has no findings when ... stands for some subcommands" (seed: u64) {
  var rng = random.new(seed)
  for _ in 0..20 {
    (tool, words) = draw_command(edit rng)

    // An ellipsis that's there already may hide a mistake.
    if words.any(word => not word.mistakes.is_empty() or word.text == "...") { continue }
    texts = words.map(word => word.text)
    subcommands = List.filled_by(texts.size, index => index).filter(index => {
      texts[index].starts_with("sub") or texts[index].starts_with("alias")
    })

    for index, first in subcommands {
      var abridged = copy texts
      for last in subcommands[index..] {
        abridged[last] = if last == first { "..." } else { "" }
        line = abridged.join(" ")
        expect [line] + codes_in(script(line), tool) == [line]
      }
    }
  }
}
