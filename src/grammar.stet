// Recognizes the words that give a script its structure: its keywords and its functions' headings.
import ./words { Word }

// The words that a command can follow.
pub const keywords = ["if", "elif", "while", "until", "then", "else", "do", "!", "\{"]

// Returns the word's text, if a shell could take it for a keyword. `for((…))` is `for`.
pub fn keyword(word: Word) -> Str {
  if word.starts_quoted { return "" }
  if word.pieces is [_] | [_, :computed(_)] { word.head() } else { "" }
}

pub fn begins_condition(words: [Word]) -> Bool {
  for word in after_heading(words) {
    if word.head() is "if" | "elif" | "elseif" | "while" | "until" { return true }
    if not keywords.has(word.head()) { break }
  }

  false
}

// It's negative if the words close one. A keyword only counts where a command could begin.
pub fn blocks_opened(words: [Word]) -> Int {
  body = after_heading(words)
  var count = if body.size < words.size { 1 } else { 0 }
  for word in body {
    match word.head() {
      "if" | "while" | "until" | "\{" => count += 1
      "for" | "case" | "select" => return count + 1
      "fi" | "done" | "esac" | "}" => return count - 1
      other => if other != "time" and not keywords.has(other) { break }
    }
  }

  count
}

// Says whether the last of the words opens or closes a `case`.
pub fn cases_opened(words: [Word]) -> Int {
  if words is [only] and only.head() == "esac" { return -1 }
  [first, _, last] = words.last_items(3) else return 0
  is_opened = first.head() == "case"
    and last.head() == "in"
    and words[..words.size - 3].all(word => keywords.has(word.head()))
  if is_opened { 1 } else { 0 }
}

// The first `size` words of a function's definition, and whether they include its opening brace.
pub data Heading { name: Text, size: Size, has_brace: Bool }

// Reads `f()`, `function f` or `function f()`, however they're spaced.
pub fn heading(words: [Word]) -> Heading? {
  has_keyword = words.first()?.pieces is some([:literal("function")])
  start: Size = if has_keyword { 1 } else { 0 }
  name = (try words.get(start)).head().trim_suffix("\{")
  has_parentheses = words[start..].first_items(2).any(word => word.pieces.has(:computed("()")))
  if not (has_keyword or has_parentheses) or name.is_empty() or name.has('=') { return none }

  var text = "", found: Heading? = none
  for index, word in words[start..].first_items(3) {
    text.add(word.text())
    rest = text[name.size..]
    if rest is "()" | "()\{" or (has_keyword and rest is "" | "\{") {
      found = Heading { name, size: start + index + 1, has_brace: rest.ends_with("\{") }
    }
  }

  found
}

// Returns the words after an `f() {` or a `function f {`, where a function's first command can be.
//
// `heading` decides whether a function can be called, so it needs a plain name at the start. This
// only keeps a command from being missed, so it needs the brace and no name. It also passes over
// `then f() {`, `$name() {` and zsh's `() {`.
pub fn after_heading(words: [Word]) -> [Word] {
  brace = words.first_items(4).find_where(word => word.opens_braces()) else return words
  texts = words[..=brace].map(word => word.text())
  is_heading = texts[0] == "function" or texts.join("").ends_with("()\{")
  if is_heading { words[brace + 1..] } else { words }
}
