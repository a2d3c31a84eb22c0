// Compares one command line with the tool's description.
import ./description { Command, Parameter, Tool }
import ./findings { Code, Finding }
import ./placeholders
import ./typos
import ./words { Word }

// How many words a word's variables come to, for the readers whose command is being checked. An
// empty one is no argument and no subcommand, since a shell would drop it.
pub type Width = unknown | empty | one

// `widths` has one for each of a command's words, or is empty if it's read as it's written.
pub fn width_at(widths: [Width], index: Size) -> Width {
  if widths.is_empty() { :unknown } else { widths[index] }
}

// A value, and the option or argument that it's for. Only an option's has a `width`, which is there
// to be compared: readers who differ in it are followed apart, so their findings name their tabs.
pub data Value { parameter: Parameter, word: Word, width: Width = :unknown }

// `is_step` is false if the command would leave the reader's resources as they are.
pub data Call {
  values: List<Value>,
  is_step: Bool,
  has_subcommand: Bool,
  leaf_at: Size?,  // The word after which no subcommand is due, if it gets that far.
  seating: Seating,
  findings: List<Finding>,
  surplus: List<Surplus>,  // Those whose findings have to wait for their variables' values.
}

// Which words were read where an argument would be, and how much room there is for them.
pub data Seating {
  indexes: List<Size> = [],
  is_crowded: Bool = false,  // There are more of them than arguments.
  tail: Tail? = none,
}

// From this position on, the words all go to the last argument, and their number doesn't matter.
pub data Tail { position: Int, is_checked: Bool }

// A word for which the command has no argument.
pub data Surplus { command: Text, word: Word }

pub fn Surplus.finding(self, value: Str) -> Finding {
  claim result.at == @word.at

  Finding {
    at: @word.at,
    code: :unexpected,
    message: "{@command} doesn't expect the argument {value}",
  }
}

// A word that follows an unknown option is doubtful, because it may be that option's value.
type Operand { word: Word, width: Width, is_doubtful: Bool }

type Parser {
  words: [Word],
  widths: [Width],
  next: Size = 1,
  name: Text,  // The command so far, such as "cloud vm", and where its last word is.
  name_at: Size,
  subcommands: read Map<Text, Command>,
  options: List<read Parameter>,
  arguments: [Parameter] = [],
  given: List<read Parameter> = [],
  guessed: List<Text> = [],  // The options that were probably meant by unknown ones.
  has_unknown_option: Bool = false,
  is_abridged: Bool = false,          // Something stands for words that may supply what's required.
  may_lack_subcommand: Bool = false,  // There's been such an omission since the last subcommand.
  is_synopsis: Bool = false,
  operands: List<Operand> = [],
  empty_count: Size = 0,  // Each empty word among the operands excuses a missing argument.
  seating: Seating = Seating {},
  values: List<Value> = [],
  findings: List<Finding> = [],
  surplus: List<Surplus> = [],
}
  // Every place that it holds is the start of one of the command's words.
  claim is_at_word(@words, @name_at)
  claim every operand in @operands { is_at_word(@words, operand.word.at) }
  claim every value in @values { is_at_word(@words, value.word.at) }
  claim every finding in @findings { is_at_word(@words, finding.at) }
  claim every surplus in @surplus { is_at_word(@words, surplus.word.at) }

  claim every method { (old @findings).is_prefix_of(@findings) }

// Whether the word is --name or --name=value, with nothing in its name left to fill in.
spec fn is_long_option(word: Word) -> Bool {
  word.pieces is [:literal(text)]
    and text.starts_with("--")
    and text.size > 2
    and not has_marked_name(word)
}

fn has_marked_name(word: Word) -> Bool { placeholders.is_marked(word.head().cut('=').0) }

spec fn spells(word: Word, option: Parameter) -> Bool {
  name = word.head().cut('=').0
  option.name == name or any alias in option.aliases { alias == name }
}

spec fn rejects(findings: [Finding], word: Word) -> Bool {
  any finding in findings { finding.at == word.at and finding.code is :unknown_option }
}

spec fn unknown_count(findings: [Finding]) -> Int {
  findings.count(finding => finding.code is :unknown_option)
}

// Whether any of these commands, or any below them, has the option.
spec fn offers(commands: Map<Text, Command>, word: Word) -> Bool {
  any _, command in commands {
    (any option in command.options { spells(word, option) }) or offers(command.commands, word)
  }
}

spec fn Parser.may_have(self, word: Word) -> Bool {
  (any option in @options { spells(word, option) }) or offers(@subcommands, word)
}

// Whether the word at this index is an unquoted long option that comes before any --.
spec fn is_option_at(words: [Word], index: Int) -> Bool {
  words.get(index) is some(word)
    and is_long_option(word)
    and not word.starts_quoted
    and every earlier in 0..index { words[earlier].text() != "--" }
}

spec fn Parser.accounts_for(self, index: Int) -> Bool {
  not is_option_at(@words, index)
    or rejects(@findings, @words[index])
    or any option in @options { spells(@words[index], option) }
}

spec fn is_at_word(words: [Word], at: Size) -> Bool {
  any word in words { word.at == at }
}

// `words` begins with the tool's name.
pub fn check(tool: Tool, words: [Word], widths: [Width] = []) -> Call {
  require not words.is_empty()

  claim every finding in result.findings { is_at_word(words, finding.at) }
  claim every value in result.values { is_at_word(words, value.word.at) }
  claim every surplus in result.surplus { is_at_word(words, surplus.word.at) }

  // In a step, a long option that the tool has nowhere is always reported.
  claim every index in 1..words.size {
    if result.is_step
        and is_option_at(words, index)
        and not rejects(result.findings, words[index]) {
      (any option in tool.options { spells(words[index], option) })
        or offers(tool.commands, words[index])
    }
  }

  var parser = Parser {
    words,
    widths,
    name: tool.name,
    name_at: words[0].at,
    subcommands: tool.commands,
    options: [],
  }

  for option in tool.options { parser.options.push(option) }
  is_understood = parser.read_words()
  if is_understood { parser.finish() }

  is_step =
    is_understood and not parser.is_synopsis and parser.given.all(given => given.means is none)
  has_subcommand = parser.name != tool.name
  leaf_at: Size? = if parser.subcommands.is_empty() { parser.name_at } else { none }
  Call {
    values: parser.values,
    is_step,
    has_subcommand,
    leaf_at,
    seating: parser.seating,
    findings: parser.findings,
    surplus: parser.surplus,
  }
}

fn Parser.report(edit self, at: Size, code: Code, take message: Text) {
  proved require is_at_word(@words, at)

  @findings.push(Finding { at, code, message })
}

fn suggestion(guess: Text?) -> Text {
  if guess is some(name) { "; did you mean {name}?" } else { "" }
}

// A lone - and a negative number are values.
pub fn looks_like_option(word: Word) -> Bool {
  word.head().starts_with("-") and word.head().get(1) is some(second) and not second.is_digit()
}

fn is_placeholder(word: Word) -> Bool {
  not word.is_literal()
    or placeholders.is_marked(word.head())
    or placeholders.is_capitals(word.head())
}

// Whether it's an option whose name is left to fill in, as in --<option> or --$FLAG.
fn has_blank_name(word: Word) -> Bool {
  (name, value) = word.head().cut('=')
  is_long = name.starts_with("--") or name == "-"
  is_long and (placeholders.is_marked(name) or (value is none and not word.is_literal()))
}

// Returns false if it can't tell which command this is, and so what the other words mean.
fn Parser.read_words(edit self) -> Bool {
  // A long option is reported, unless it's the tool's or that of a subcommand that was entered.
  claim if result {
    every index in old @next..@words.size { @accounts_for(index) }
  }

  claim every word: Word {
    if @may_have(word) { (old self).may_have(word) }
  }

  var takes_options = true, is_doubtful = false
  while @words.get(@next) is some(word) {
    invariant every index in old @next..@next { @accounts_for(index) }
    invariant takes_options
      or any index in 0..min(@next, @words.size) { @words[index].text() == "--" }

    width = width_at(@widths, @next)
    @next += 1
    follows_unknown = replace(edit is_doubtful, false)
    if takes_options and word.text() == "--" {
      takes_options = false
    } else if placeholders.is_omission(word.text()) {
      @is_abridged = true
      @may_lack_subcommand = true
    } else if @may_lack_subcommand and @is_option_below(word.text()) {
      return false
    } else if placeholders.is_synopsis(word.text()) {
      @is_synopsis = true
      if takes_options { @read_synopsis(word) }
    } else if takes_options and has_blank_name(word) {
      @is_abridged = true
      is_doubtful = not word.text().has('=')
    } else if takes_options and (looks_like_option(word) or @find_option(word.text()) is not none) {
      is_doubtful = not @read_option(word) and not word.head().has('=')
    } else if width is :empty {
      is_doubtful = follows_unknown
      if @subcommands.is_empty() { @empty_count += 1 }
    } else if @subcommands.is_empty() {
      @operands.push(Operand { word, width, is_doubtful: follows_unknown })
      @seating.indexes.push(@next - 1)
    } else if not @enter(word) and not follows_unknown {
      if is_placeholder(word) or @may_lack_subcommand { return false }
      guess = typos.nearest(word.text(), @subcommands.keys())
      @report(word.at, :unknown_command, "{@name} has no command {word.text()}{suggestion(guess)}")
      return false
    }
  }

  true
}

// Whether the word has an option of a subcommand that hasn't been entered.
fn Parser.is_option_below(self, word: Str) -> Bool {
  placeholders.options_in(word).any(spelling => any_has_option(@subcommands, spelling))
    or (@unknown_letter(word) is some(short) and any_has_option(@subcommands, short))
}

// Returns the first option in a run such as -qx that isn't in force, unless a value begins first.
fn Parser.unknown_letter(self, word: Str) -> Text? {
  for letter in (try word.strip_prefix("-")).chars {
    short = "-{letter}"
    index = @find_option(short) else return short
    if @options[index].takes is not :nothing { break }
  }

  none
}

fn any_has_option(commands: Map<Text, Command>, spelling: Str) -> Bool {
  commands.any((_, command) => {
    command.options.any(option => option.is_spelled(spelling))
      or any_has_option(command.commands, spelling)
  })
}

fn Parser.read_synopsis(edit self, word: Word) {
  proved require is_at_word(@words, word.at)

  text = word.text()
  for spelling in placeholders.options_in(text) {
    if @find_option(spelling) is none { _ = @reject(word.at, spelling) }
  }
}

// Goes into the subcommand that `word` names, if there is one.
fn Parser.enter(edit self, word: Word) -> Bool {
  proved require is_at_word(@words, word.at)

  claim (old @options).is_prefix_of(@options)
  claim every other: Word {
    if @may_have(other) { (old self).may_have(other) }
  }

  spelling = word.text()
  subcommands = @subcommands
  for name, command in subcommands {
    if name != spelling and not command.aliases.has(spelling) { continue }
    @name.add(" {spelling}")
    @name_at = word.at
    @may_lack_subcommand = false
    @subcommands = command.commands
    @arguments = command.arguments
    for option in command.options { @options.push(option) }
    @report_if_deprecated(word.at, copy @name, command.deprecated)
    return true
  }

  false
}

fn Parser.report_if_deprecated(edit self, at: Size, name: Str, advice: Text?) {
  proved require is_at_word(@words, at)

  if advice is some(text) { @report(at, :deprecated, "{name} is deprecated: {text}") }
}

fn Parser.find_option(self, spelling: Str) -> Int? {
  @options.find_where(option => option.is_spelled(spelling))
}

// Reads --name, --name=value, or letters as in -qo json and -ojson. Returns false if it's unknown.
fn Parser.read_option(edit self, word: Word) -> Bool {
  proved require is_at_word(@words, word.at)

  claim @next >= old @next and every index in old @next..@next { not is_option_at(@words, index) }

  // A long option is accepted exactly if the command has it.
  claim if is_long_option(word) {
    result == any option in @options { spells(word, option) }
  }

  claim result or rejects(@findings, word)
  claim if result { unknown_count(@findings) == unknown_count(old @findings) }

  (spelling, joined) = word.head().cut('=')
  is_whole_name = joined is not none or word.is_literal()
  if is_whole_name and @find_option(spelling) is some(index) {
    @give(@options[index], spelling, word.at, joined.map(_ => word.without_head(spelling.size + 1)))
    return true
  }

  if spelling.starts_with("--") or @find_option(spelling.first_chars(2)) is none {
    return @reject(word.at, spelling)
  }

  var done: Size = 1
  for letter in word.head()[1..].chars {
    short = "-{letter}"
    done += letter.utf8_size()
    option = @options[@find_option(short) else return @reject(word.at, short)]
    if option.takes is :nothing {
      @give(option, short, word.at, none)
    } else {
      rest = word.without_head(if word.head().get(done) == '=' { done + 1 } else { done })
      @give(option, short, word.at, if rest.pieces.is_empty() { none } else { rest })
      break
    }
  }

  true
}

fn Parser.reject(edit self, at: Size, spelling: Str) -> Bool {
  proved require is_at_word(@words, at)

  guess = typos.nearest(spelling, @options.flat_map(option => option.spellings()))
  @report(at, :unknown_option, "{@name} has no option {spelling}{suggestion(guess)}")
  if guess is some(name) { @guessed.push(name) }
  @has_unknown_option = true
  false
}

fn Parser.give(edit self, option: read Parameter, spelling: Str, at: Size, take joined: Word?) {
  from option

  proved require is_at_word(@words, at)
  proved require if joined is some(word) { word.at == at }

  claim unknown_count(@findings) == unknown_count(old @findings)

  // No long option is swallowed as a value.
  claim @next >= old @next and every index in old @next..@next { not is_option_at(@words, index) }

  @report_if_deprecated(at, spelling, option.deprecated)
  if @given.first_where(earlier => clash(earlier, option)) is some(earlier) {
    problem = if earlier.name == option.name {
      "is given twice"
    } else {
      "can't be used with {earlier.name}"
    }

    @report(at, :conflict, "{spelling} {problem}")
  }

  if @given.all(earlier => earlier.name != option.name) { @given.push(option) }

  if joined is some(word) {
    if option.takes is :nothing { return @report(at, :unexpected, "{spelling} takes no value") }
    @values.push(Value { parameter: copy option, word })
  } else if option.takes is :one | :many {
    if not @take_value(option) { return @report(at, :missing, "{spelling} needs a value") }
    while option.takes is :many
        and @words.get(@next) is some(word)
        and not looks_like_option(word)
        and not placeholders.is_synopsis(word.text()) {
      if not @take_value(option) { break }
    }
  }
}

// Whether the two can't be on one command line. Either may declare the conflict.
fn clash(a: Parameter, b: Parameter) -> Bool {
  if a.name == b.name { return not a.repeatable }
  a.conflicts.any(name => b.is_spelled(name)) or b.conflicts.any(name => a.is_spelled(name))
}

// Takes the next word as a value, unless it's plainly another option.
fn Parser.take_value(edit self, option: read Parameter) -> Bool {
  from option

  word = @words.get(@next) else return false
  is_option = word.head().starts_with("--") or @find_option(word.text()) is not none
  if is_option and not word.starts_quoted { return false }
  @values.push(Value { parameter: copy option, word, width: width_at(@widths, @next) })
  @next += 1
  true
}

// Gives the operands to the arguments, and reports what's missing or left over.
fn Parser.finish(edit self) {
  if @arguments.last() is some(last)
      and last.takes is :many
      and last.deprecated is none
      and not @operands.any(operand => operand.is_doubtful) {
    @seating.tail = Tail { position: @arguments.size - 1, is_checked: last.describes_value() }
  }

  @drop_doubtful_operands()
  @seating.is_crowded =
    not @operands.is_empty() and argument_at(@arguments, @operands.size - 1) is none
  @drop_spare_variables()
  var filled: Size = 0
  for operand in replace(edit @operands, []) {
    if argument_at(@arguments, filled) is some(argument) {
      @report_if_deprecated(operand.word.at, argument.name, argument.deprecated)
      @values.push(Value { parameter: argument, word: operand.word })
      filled += 1
    } else if not @has_unknown_option {
      surplus = Surplus { command: @name, word: operand.word }
      if operand.width is :one {
        @surplus.push(surplus)
      } else {
        @findings.push(surplus.finding(operand.word.text()))
      }
    }
  }

  if @is_abridged or @is_synopsis or @given.any(given => given.means == :help) { return }
  for need in @needs(filled) { @report(@name_at, :missing, "{@name} needs {need}") }
}

// Keeps only as many doubtful operands as the required arguments need.
fn Parser.drop_doubtful_operands(edit self) {
  required = @arguments.count(argument => argument.required)
  var wanted = required - @operands.count(operand => not operand.is_doubtful)
  @operands.retain(operand => {
    if not operand.is_doubtful { return true }
    wanted -= 1
    wanted >= 0
  })
}

// An unknown word for which there's no argument is taken to hold options, as $FLAGS would.
fn Parser.drop_spare_variables(edit self) {
  for index in reverse 0..@operands.size {
    if argument_at(@arguments, @operands.size - 1) is not none { return }
    if @operands[index].width is :unknown and @operands[index].word.is_unknown() {
      _ = @operands.remove(index)
      @is_abridged = true
    }
  }
}

fn argument_at(arguments: [Parameter], index: Size) -> read Parameter? {
  last = try arguments.last()
  if index >= arguments.size and last.takes is :many { last } else { arguments.get(index) }
}

// Lists what's required and wasn't given, when `filled` operands were.
fn Parser.needs(self, filled: Size) -> List<Text> {
  // The tool's name alone is how tutorials show that it's installed.
  if not @subcommands.is_empty() {
    return if @name.has(' ') { ["a subcommand"] } else { [] }
  }

  var needs = List<Text>()
  for index, argument in @arguments {
    if argument.required and index >= filled + @empty_count { needs.push(argument.name) }
  }

  for option in @options {
    is_given = @given.any(given => given.name == option.name)
    if option.required and not is_given and not @guessed.any(name => option.is_spelled(name)) {
      needs.push(option.name)
    }
  }

  needs
}
