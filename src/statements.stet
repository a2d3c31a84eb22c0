// Works out what a shell command is for, as far as the checker cares.
import ./shell { Word }

pub type Statement =
  | run(Run)
  | assign(List<Assignment>)
  | forget(List<Text>)  // These variables get values that only the reader knows.
  | other

// A run of the tool. `words` begins with its name. It may fail if the script tests whether it did.
pub data Run { words: [Word], may_fail: Bool }

pub data Assignment { name: Text, value: Word }

const conditions = ["if", "elif", "while", "until", "!"]
const keywords = ["then", "else", "do", "\{"]
const declarations = ["export", "local", "readonly", "declare"]
const wrappers = ["sudo", "env", "time", "nohup", "exec", "watch"]

table takes_value(wrapper: Str, option: Str) -> Bool {
  "sudo" or "env" | "-u" => true
  "watch"         | "-n" => true
  _               | _    => false
}

pub fn classify(command: shell.Command, tool: Str) -> Statement {
  from command

  var assignments = List<Assignment>(), may_fail = command.has_fallback
  var wrapper = "", is_value = false
  for index, word in command.words {
    text = word.text()
    if replace(edit is_value, false) or keywords.has(text) or declarations.has(text) { continue }

    if assignment(word) is some(found) {
      assignments.push(found)
    } else if is_named(text, tool) {
      // Assignments before a program are for that program alone.
      return :run(Run { words: command.words[index..], may_fail })
    } else if conditions.has(text) {
      may_fail = true
    } else if wrappers.has(text) {
      wrapper = text
    } else if text.starts_with("-") and index > 0 {
      is_value = takes_value(wrapper, text)
    } else {
      rest = command.words[index + 1..]
      return match text {
        "for" => :forget(rest.first_items(1).map(name => name.text()))
        "read" | "unset" => :forget(rest.map(name => name.text()))
        else => :other
      }
    }
  }

  :assign(assignments)
}

fn is_named(program: Str, tool: Str) -> Bool {
  (whole, file) = program.cut_last('/')
  (file else whole).trim_suffix(".exe") == tool
}

fn assignment(word: Word) -> Assignment? {
  (name, some(_)) = word.head().cut('=') else return none
  if name.is_empty() or not name.bytes.all(b => shell.name_bytes.has(b)) { return none }
  Assignment { name, value: word.without_head(name.size + 1) }
}
