// Works out what a shell command is for, as far as the checker cares.
import ./grammar
import ./shell
import ./variable_names { is_name }
import ./words { Output, Word }

pub type Statement =
  | run(Run)
  | assign(List<Assignment>)
  | ask(List<Text>)  // These variables get values that only the reader knows.
  | unset(List<Text>)
  | localize(List<Word>)  // The words after `local`.
  | shift(Size)
  | trap(action: Word, is_on_exit: Bool)
  | other

// A run of the tool. `words` begins with its name. It may fail if the script tests whether it did.
pub data Run { words: [Word], may_fail: Bool }

// With `is_trial`, it's in code that's being checked without being run.
pub data Assignment { name: Text, value: Word, ignores_case: Bool = false, is_trial: Bool = false }

pub fn Assignment.with_output(self, take output: Output) -> Assignment {
  Assignment { ..self, value: Word { at: @value.at, pieces: [:output(Frozen.of(output))] } }
}

// A command that may be a function's. The variables in `names` get the `words`, for that call.
pub data Call { function: Text, names: List<Text>, words: List<Word>, may_fail: Bool }

pub const positionals: List<Text> = ["1", "2", "3", "4", "5", "6", "7", "8", "9"]

const declarations = ["export", "local", "readonly", "declare", "typeset"]

// A program that runs the rest of its words, and those of its options that take a value.
table Wrapper | letters: Str | long_options: Str {
  sudo        | "CDgpu"      | "--chdir --close-from --group --prompt --user"
  env         | "Cu"         | "--chdir --unset"
  time        | "fo"         | "--format --output"
  nohup       | ""           | ""
  exec        | "a"          | ""
  watch       | "n"          | "--interval"
}

fn Wrapper.takes_next_word(self, option: Str) -> Bool {
  if option.starts_with("--") { return @long_options.words().has(option) }
  option.bytes.find_where(letter => @letters.bytes.has(letter)) == option.size - 1
}

// The words before `start` have been read as keywords.
pub fn classify(command: shell.Command, tool: Str, start: Size = 0) -> Statement {
  from command

  var assignments = List<Assignment>()
  var wrapper: Wrapper? = none, is_value = false
  words = grammar.after_heading(command.words[start..])
  for index, word in words {
    text = word.text()
    if replace(edit is_value, false) or grammar.keywords.has(text) { continue }

    if text == "local" and command.dialect is :posix {
      return :localize(copy words[index + 1..])
    } else if declarations.has(text) {
      return :assign(words[index..].filter_map(later => assignment(later, command.ignores_case)))
    } else if assignment(word, command.ignores_case) is some(found) {
      assignments.push(found)
    } else if program_name(text) == tool {
      // Assignments before a program are for that program alone.
      return :run(Run { words: words[index..], may_fail: may_fail(command, words.size - index) })
    } else if Wrapper.from_name(program_name(text)) is some(named) {
      wrapper = named
    } else if text.starts_with("-") and index > 0 {
      is_value = wrapper is some(outer) and outer.takes_next_word(text)
    } else {
      rest = words[index + 1..]
      return match text {
        "read" => :ask(rest.map(name => name.text()).filter(name => is_name(name)))
        "unset" => :unset(rest.map(name => name.text()))
        "set" if rest.any(option => option.text() == "--") => :unset(positionals)
        "trap" if command.dialect is :posix => trap(rest)
        "shift" => {
          count = if rest.first() is some(number) { number.text().to_int() else -1 } else { 1 }
          if 0 <= count < positionals.size { :shift(count) } else { :unset(positionals) }
        }
        else => :other
      }
    }
  }

  :assign(assignments)
}

// A trap that's canceled is replaced by one that does nothing.
fn trap(arguments: [Word]) -> Statement {
  words = if arguments.first()?.text() == "--" { arguments[1..] } else { arguments }
  action = words.first() else return :other
  if action.text() is "-p" | "-l" { return :other }
  is_on_exit = words.any(word => word.text() is "EXIT" | "0")
  :trap(if words.size == 1 { Word { at: action.at, pieces: [] } } else { action }, is_on_exit)
}

// Returns the index of the word that would name a function, if the command were a call.
pub fn function_index(command: shell.Command, start: Size) -> Size? {
  start + try command.words[start..].find_where(word => assignment(word) is none)
}

pub fn call(command: shell.Command, start: Size, function_index: Size) -> Call {
  settings = command.words[start..function_index].filter_map(word => assignment(word))
  given = command.words[function_index + 1..]
  var words = settings.map(setting => copy setting.value)
  for index, word in given {
    text = word.text()
    if text == "$@" and index == given.size - 1 {
      words.append(positional_words())
    } else if text == "$@" or text.contains("[@]") {
      // It's any number of words, so the rest aren't known.
      words.append(positionals.map(_ => Word { at: word.at, pieces: [:computed(text)] }))
    } else {
      words.push(word)
    }
  }

  Call {
    function: command.words[function_index].text(),
    names: settings.map(setting => copy setting.name) + positionals,
    words,
    may_fail: may_fail(command, given.size + 1),
  }
}

// Returns "$1" to "$9".
pub fn positional_words() -> List<Word> {
  positionals.map(name => Word { at: 0, pieces: [:variable(name)] })
}

// `own_count` is how many words the program has, with its name.
fn may_fail(command: shell.Command, own_count: Size) -> Bool {
  before = command.words[..command.words.size - own_count]
  command.is_tested() or before.any(word => word.text() == "!")
}

fn program_name(path: Str) -> Str {
  start = (path.bytes.find_last_where(byte => byte is '/' | '\\') else -1) + 1
  path[start..].trim_suffix(".exe")
}

pub fn assignment(word: Word, ignores_case: Bool = false) -> Assignment? {
  (target, some(_)) = word.head().cut('=') else return none
  name = target.trim_suffix("+")
  if not is_name(name) { return none }
  var value = word.without_head(target.size + 1)
  if name != target { value.pieces.insert(0, :variable(name)) }
  Assignment { name, value, ignores_case }
}
