// Recognizes the text that a writer leaves for the reader to fill in.

const brackets = ascii_set("<>[]\{}")
const synopsis_edges = ascii_set("<>[]\{}. ")

// Whether it has <name>, [name], {name} or an ellipsis anywhere in it.
pub fn is_marked(text: Str) -> Bool {
  text.bytes.find_in(brackets) is not none or has_ellipsis(text)
}

pub fn has_ellipsis(text: Str) -> Bool { text.contains("...") or text.contains("…") }

// Whether it's written like PROJECT_ID.
pub fn is_capitals(text: Str) -> Bool {
  text.get(0) is some('A'..='Z') and text.bytes.all(b => b is 'A'..='Z' | '0'..='9' | '_' | '-')
}

// Whether the word stands for some words that were left out.
pub fn is_omission(text: Str) -> Bool { text is "..." | "…" | "[...]" | "$@" | "$*" }

// Whether the word is like [--size SIZE] or [OPTIONS]. A line that has one shows how a command is
// used, and isn't a step for the reader to take.
pub fn is_synopsis(text: Str) -> Bool {
  inner = text.trim_chars(synopsis_edges).lower_ascii()
  is_bracketed = text.get(0) is some(first) and brackets.has(first)
  is_options = inner is "option" | "args" or inner.words().last() is some("options" | "flags")
  is_bracketed and (inner.starts_with("-") or is_options)
}

pub fn is_gap(text: Str) -> Bool { is_omission(text) or is_synopsis(text) }

const synopsis_marks = ascii_set("<>[]\{}(),.=| ")

// Returns the options that are named in a word such as [--a=X | --b]. A lone - and a negative
// number are values.
pub fn options_in(synopsis: Str) -> List<Str> {
  synopsis.split_in(synopsis_marks).filter(part => {
    part.starts_with("-") and part != "--" and part.get(1) is some(second) and not second.is_digit()
  })
}

table closer(opener: u8) -> u8? {
  '<'  => '>'
  '['  => ']'
  '{'  => '}'
  '('  => ')'
  '`'  => '`'
  else => none
}

// Splits a value at each of the separators, apart from those inside a <placeholder> or a
// $(substitution).
pub fn split(text: Str, separators: [Str]) -> List<Str> {
  from text

  var items = List<Str>(), start: Size = 0, closers = List<u8>()
  for at, byte in text.bytes {
    if at < start { continue }
    if closers.is_empty()
        and separators.first_where(each_one => text.bytes[at..].starts_with(each_one))
          is some(separator) {
      items.push(text[start..at])
      start = at + separator.size
    } else if closers.last() == byte {
      _ = closers.pop()
    } else if closer(byte) is some(expected) {
      closers.push(expected)
    }
  }

  items.push(text[start..])
  items
}

const angles = ascii_set("<>")
const squares = ascii_set("[]")
const braces = ascii_set("\{}")

// Returns the size of the <placeholder>, [placeholder] or {{ placeholder }} that `text` begins
// with, or 0. It's kept in one word, whatever a shell would make of it. `<in >out` and `[ -f x ]`
// aren't placeholders, as their spaces show.
pub fn bracketed_size(text: Str) -> Size {
  // A synopsis such as [--tags "TAG" [TAG ...]] goes on to its matching bracket.
  if text.starts_with("[-") or text.starts_with("[ --") { return matched_size(text, '[', ']') }
  if text.strip_prefix("\{\{") is some(inner) {
    end = inner.bytes.find_in_or_end(braces)
    return if inner[end..].starts_with("}}") { end + 4 } else { 0 }
  }

  (set, closer) = match text.get(0) {
    some('<') => (angles, ">")
    some('[') => (squares, "]")
    some('{') => (braces, "}")
    else => return 0
  }

  (inner, _) = text[1..].cut_in(set)
  is_tight = not inner.is_empty() and inner == inner.trim()
  if is_tight and text[1 + inner.size..].starts_with(closer) and is_prose(inner) {
    inner.size + 2
  } else {
    0
  }
}

// Prose can have an apostrophe inside a word, or an aside, but none of a shell's other marks.
fn is_prose(text: Str) -> Bool {
  for at, byte in text.bytes {
    before = text.get(at - 1) else '<'
    is_apostrophe = before.is_letter() and text.get(at + 1) is some('a'..='z' | 'S')
    match byte {
      '"' | '$' | '`' | ';' => return false
      '\'' if not is_apostrophe => return false
      '(' if not (before == ' ' or before.is_letter()) => return false
      else => {}
    }
  }

  true
}

// This keeps a line of unclosed brackets from being searched once for each of them.
pub const max_bracket_depth = 20

// Returns the size of the brackets that `text` begins with, or 0 if they aren't closed.
pub fn matched_size(text: Str, opener: u8, closer: u8) -> Size {
  var depth = 0
  for at, byte in text.bytes {
    if byte == opener { depth += 1 }
    if byte == closer { depth -= 1 }
    if depth == 0 { return at + 1 }
    if depth > max_bracket_depth { break }
  }

  0
}
