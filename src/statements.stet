// Works out what a shell command is for, as far as the checker cares.
import ./shell { Word }

pub type Statement =
  | run(Run)
  | assign(List<Assignment>)
  | ask(List<Text>)  // These variables get values that only the reader knows.
  | unset(List<Text>)
  | other

// A run of the tool. `words` begins with its name. It may fail if the script tests whether it did.
pub data Run { words: [Word], may_fail: Bool }

pub data Assignment { name: Text, value: Word, ignores_case: Bool = false }

const declarations = ["export", "local", "readonly", "declare", "typeset"]

// A program that runs the rest of its words, and those of its options that take a value.
table Wrapper | letters: Str | long_options: Str {
  sudo        | "CDgpu"      | "--chdir --close-from --group --prompt --user"
  env         | "Cu"         | "--chdir --unset"
  time        | "fo"         | "--format --output"
  nohup       | ""           | ""
  exec        | "a"          | ""
  watch       | "n"          | "--interval"
}

fn Wrapper.takes_next_word(self, option: Str) -> Bool {
  if option.starts_with("--") { return @long_options.words().has(option) }
  option.bytes.find_where(letter => @letters.bytes.has(letter)) == option.size - 1
}

// The words before `start` have been read as keywords.
pub fn classify(command: shell.Command, tool: Str, start: Size = 0) -> Statement {
  from command

  var assignments = List<Assignment>()
  var wrapper: Wrapper? = none, is_value = false
  words = shell.without_function_name(command.words[start..])
  for index, word in words {
    text = word.text()
    if replace(edit is_value, false) or shell.keywords.has(text) { continue }

    if declarations.has(text) {
      return :assign(words[index..].filter_map(later => assignment(later, command.ignores_case)))
    } else if assignment(word, command.ignores_case) is some(found) {
      assignments.push(found)
    } else if program_name(text) == tool {
      // Assignments before a program are for that program alone.
      return :run(Run { words: words[index..], may_fail: may_fail(command, words.size - index) })
    } else if Wrapper.from_name(program_name(text)) is some(named) {
      wrapper = named
    } else if text.starts_with("-") and index > 0 {
      is_value = wrapper is some(outer) and outer.takes_next_word(text)
    } else {
      rest = words[index + 1..]
      return match text {
        "read" => :ask(rest.map(name => name.text()).filter(name => shell.is_name(name)))
        "unset" => :unset(rest.map(name => name.text()))
        else => :other
      }
    }
  }

  :assign(assignments)
}

// `own_count` is how many words the program has, with its name.
fn may_fail(command: shell.Command, own_count: Size) -> Bool {
  before = command.words[..command.words.size - own_count]
  command.is_tested() or before.any(word => word.text() == "!")
}

fn program_name(path: Str) -> Str {
  start = (path.bytes.find_last_where(byte => byte is '/' | '\\') else -1) + 1
  path[start..].trim_suffix(".exe")
}

fn assignment(word: Word, ignores_case: Bool) -> Assignment? {
  (target, some(_)) = word.head().cut('=') else return none
  name = target.trim_suffix("+")
  if not shell.is_name(name) { return none }
  var value = word.without_head(target.size + 1)
  if name != target { value.pieces.insert(0, :variable(name)) }
  Assignment { name, value, ignores_case }
}
