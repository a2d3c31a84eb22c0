// Reads the label of a block in a code group from what follows its opening fence.
import ./lines { blanks }
import ./tab_marks

// `info` is what the block would have if its label were on a tab around it.
pub data Labeled { label: Text?, info: Text }

const braces = ascii_set("\{}")
const language_ends = ascii_set(":\{")

pub fn split_label(info: Str) -> Labeled {
  var words = words_in(info)
  (start, end, label) = find_label(words) else {
    // Such as bash{1,3} or bash:line-numbers.
    language = (words.first() else "").cut_in(language_ends).0
    return Labeled { label: if language.is_empty() { none } else { language }, info }
  }

  words.remove_range(start, end)
  Labeled { label, info: words.join(" ") }
}

// Returns the range of the words that give a label, and the label.
fn find_label(words: [Str]) -> (Int, Int, Text)? {
  for index, word in words {
    if title_in(word) is some(title) { return (index, index + 1, title) }

    // The rest of {.bash title="Linux"} is still needed.
    for inner in words_in(word.trim_chars(braces)) {
      if title_in(inner) is some(title) { return (index, index, title) }
    }
  }

  for index, word in words {
    inner = word.strip_prefix("[")?.strip_suffix("]") else continue
    if not inner.is_blank() { return (index, index + 1, inner) }
  }

  var end = 1, plain = List<Str>()
  while words.get(end) is some(word) and not word.has('=') {
    if not word.starts_with("\{") { plain.push(word) }
    end += 1
  }

  if plain.is_empty() { none } else { (1, end, plain.join(" ")) }
}

fn title_in(word: Str) -> Str? {
  value = try word.strip_prefix("title=")
  title = tab_marks.quoted_start(value) else value
  if title.is_blank() { none } else { title }
}

// Splits at blanks, apart from those in a [label], in {lines} or in a name="value". A [label] needs
// no blank after the language.
fn words_in(info: Str) -> List<Str> {
  var words = List<Str>(), start: Size = 0, closers = List<u8>()
  for at, byte in info.bytes {
    is_value = info.get(at - 1) == '='
    begins_label = byte == '[' and start == 0 and not is_value
    if closers.is_empty() and (blanks.has(byte) or begins_label) {
      words.push(info[start..at].trim())
      start = at
    }

    match byte {
      _ if closers.last() == byte => _ = closers.pop()
      _ if closers.last() is some('"' | '\'') => {}
      '[' => closers.push(']')
      '{' => closers.push('}')
      '"' | '\'' if is_value => closers.push(byte)
      else => {}
    }
  }

  words.push(info[start..].trim())
  words.filter(word => not word.is_empty())
}
