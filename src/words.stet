// A word of a command, with its quotes taken off and its variables still to be filled in.
import ./placeholders
import ./variable_names

pub type Piece =
  | literal(Text)
  | variable(Text)
  | computed(Text)  // Only known when it runs, like $(date). It holds what was written.
  | defaulted(Frozen<Default>)  // It's kept apart, so that the common pieces stay small.
  | input(Text)  // Whatever the reader gave this variable. It's only found in a variable's value.
  | output(Frozen<Output>)  // A substitution that's all of an assignment's value, and has one step.

// What one of the program's commands printed. In a variable's value, it always has an id's number.
pub data Output { written: Text, command: Size, id: Size? = none }

// As in ${name:-fallback}.
pub data Default { name: Text, fallback: List<Piece>, written: Text }

pub data Word {
  at: Size,
  pieces: List<Piece>,
  starts_quoted: Bool = false,
  has_quotes: Bool = false,          // Or escapes.
  has_bare_expansion: Bool = false,  // A variable or a substitution is outside its quotes.
  has_bare_mark: Bool = false,       // So is a wildcard or a bracket.
  places: Box<List<Place>>? = none,  // After `trap`, where each character is written.
}

// The text from `offset` on in one of a word's pieces is written at `at`.
pub data Place { piece: Size, offset: Size, at: Size }

pub fn Piece.text(self) -> Text {
  match self {
    :literal(text) | :computed(text) => text
    :variable(name) | :input(name) => "${variable_names.shown(name)}"
    :defaulted(default) => default.written
    :output(output) => output.written
  }
}

pub fn Piece.is_variable(self) -> Bool { self is :variable(_) | :defaulted(_) }

// Adds the names of the variables that the piece's value may come from.
fn Piece.add_variables(self, edit names: List<Text>) {
  match self {
    :variable(name) => names.push(name)
    :defaulted(default) => {
      names.push(default.name)
      for piece in default.fallback { piece.add_variables(edit names) }
    }
    :literal(_) | :computed(_) | :input(_) | :output(_) => {}
  }
}

pub fn Word.text(self) -> Text {
  if @pieces is [only] { only.text() } else { @pieces.map(piece => piece.text()).join("") }
}

pub fn Word.is_literal(self) -> Bool { @pieces.all(piece => piece is :literal(_)) }

pub fn Word.is_variable(self) -> Bool { @pieces is [piece] and piece.is_variable() }

pub fn Word.has_variables(self) -> Bool { @pieces.any(piece => piece.is_variable()) }

// Whether it's one variable or substitution, which may come to any number of words.
pub fn Word.is_unknown(self) -> Bool {
  @pieces is [piece] and piece is not (:literal(_) | :output(_))
}

pub fn Word.output(self) -> read Output? {
  if @pieces is [:output(output)] { output.value } else { none }
}

pub fn Word.variables(self) -> List<Text> {
  var names = List<Text>()
  for piece in @pieces { piece.add_variables(edit names) }
  names
}

// Returns the literal text that the word begins with.
pub fn Word.head(self) -> Str {
  if @pieces.first() is some(:literal(text)) { text } else { "" }
}

// Returns the word without `count` bytes of its head, as for the value in --size=small. It keeps
// the whole word's place, since quotes and continuations may lie between the two.
pub fn Word.without_head(self, count: Size) -> Word {
  rest = @head()[count..]
  start: List<Piece> = if rest.is_empty() { [] } else { [:literal(rest)] }
  Word { at: @at, pieces: start + @pieces[1..] }
}

// As in `{`, `else{` or `f(){`.
pub fn Word.opens_braces(self) -> Bool { not @starts_quoted and @text().ends_with("\{") }

pub fn Word.closes_braces(self) -> Bool { not @starts_quoted and @head().starts_with("}") }

pub fn Word.add(edit self, text: Str) {
  if edit @pieces.last() is some(:literal(last)) {
    last.add(text)
  } else {
    @pieces.push(:literal(text))
  }
}

// What's added next is written at `at`.
pub fn Word.note_place(edit self, at: Size) {
  edit places = @places else return
  places.push(
    if @pieces.last() is some(:literal(text)) {
      Place { piece: @pieces.size - 1, offset: text.size, at }
    } else {
      Place { piece: @pieces.size, offset: 0, at }
    }
  )
}

pub fn Word.push(edit self, piece: Piece) {
  if piece is :literal(text) { @add(text) } else { @pieces.push(piece) }
}

// Splits a variable's value at its blanks. Placeholders and unknown parts stay whole, and every
// word has the place of this one.
pub fn Word.split(self) -> List<Word> {
  // A letter stands for each unknown part, so that its spelling can't end a placeholder.
  outline = @pieces.map(piece => if piece is :literal(text) { copy text } else { "x" }).join("")
  var words: List<Word> = [Word { at: @at, pieces: [] }], at: Size = 0, placeholder_end: Size = 0
  for piece in @pieces {
    :literal(text) = piece else {
      words[words.size - 1].push(piece)
      at += 1
      continue
    }

    for char in text.chars {
      if at >= placeholder_end {
        placeholder_end = at + placeholders.bracketed_size(outline[at..])
      }

      if at >= placeholder_end and outline[at].is_space() {
        words.push(Word { at: @at, pieces: [] })
      } else {
        words[words.size - 1].add("{char}")
      }

      at += char.utf8_size()
    }
  }

  words.filter(word => not word.pieces.is_empty())
}
