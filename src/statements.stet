// Works out what a shell command is for, as far as the checker cares.
import ./shell { Word }

// A run of the tool. `words` begins with its name. It may fail if the script tests whether it did.
pub data Run { words: [Word], may_fail: Bool }

const conditions = ["if", "elif", "while", "until", "!"]
const keywords = ["then", "else", "do", "\{"]
const wrappers = ["sudo", "env", "time", "nohup", "exec", "watch"]
const wrapper_options_with_values = ["-u", "-n"]

// Returns none if the command runs some other program, even one that's passed the tool's name.
pub fn run_of(command: shell.Command, tool: Str) -> Run? {
  from command

  var is_wrapped = false, is_value = false, may_fail = command.has_fallback
  for index, word in command.words {
    text = word.text()
    if replace(edit is_value, false) or assigned_name(word) is not none { continue }
    if is_named(text, tool) { return Run { words: command.words[index..], may_fail } }

    if wrappers.has(text) {
      is_wrapped = true
    } else if is_wrapped and text.starts_with("-") {
      is_value = wrapper_options_with_values.has(text)
    } else if conditions.has(text) {
      may_fail = true
    } else if not keywords.has(text) {
      break
    }
  }

  none
}

fn is_named(program: Str, tool: Str) -> Bool {
  (whole, file) = program.cut_last('/')
  (file else whole).trim_suffix(".exe") == tool
}

// Returns the NAME of NAME=value.
fn assigned_name(word: Word) -> Str? {
  (name, some(_)) = word.head().cut('=') else return none
  if not name.is_empty() and name.bytes.all(b => shell.name_bytes.has(b)) { name } else { none }
}
