// Checks the value of an option or an argument.
import ./description { Parameter }
import ./placeholders
import ./typos
import ./words { Word }

// Whether each word of the variable is one of the parameter's values.
pub fn is_split(parameter: Parameter, word: Word) -> Bool {
  parameter.takes is :many and not word.starts_quoted and word.is_variable()
}

// Splits what `word` came to, if it's declared to be a list or a shell would make it several words.
pub fn items(parameter: Parameter, word: Word, value: Str) -> List<Str> {
  from value

  fields: List<Str> = if is_split(parameter, word) {
    placeholders.split(value, [" ", "\t", "\n"]).filter(field => not field.is_empty())
  } else {
    [value]
  }

  separator = parameter.separator else return fields
  fields.flat_map(field => placeholders.split(field, [separator]))
}

// Says what's wrong with one item of a value, if anything is.
pub fn problem(parameter: Parameter, item: Str) -> Text? {
  if parameter.choices.has(item) or is_placeholder(parameter, item) { return none }

  if not parameter.choices.is_empty() {
    advice = if typos.nearest(item, parameter.choices) is some(guess) {
      "did you mean {guess}?"
    } else {
      "choose from {parameter.choices.join(", ")}"
    }

    return "{parameter.name} can't be \"{item}\"; {advice}"
  }

  digits = item.trim_prefix("-")
  is_integer = not digits.is_empty() and digits.bytes.all(b => b.is_digit())
  if parameter.integer and not is_integer {
    "{parameter.name} takes an integer, not \"{item}\""
  } else {
    none
  }
}

// Where the real choices are in capitals, capitals alone would hide every stale one. There a
// placeholder also has to begin with YOUR_ or MY_, or be the parameter's own name.
fn is_placeholder(parameter: Parameter, item: Str) -> Bool {
  if placeholders.is_marked(item) { return true }
  if not placeholders.is_capitals(item) { return false }
  own_name = parameter.name.trim_start_chars("-").upper_ascii().replace("-", "_")
  not parameter.choices.any(choice => placeholders.is_capitals(choice))
    or item == own_name
    or item.starts_with("YOUR_")
    or item.starts_with("MY_")
}
