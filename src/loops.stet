// Works out the words that a `for` loop runs its body for.
import ./lines { Line }
import ./routes { Case, Preference }
import ./shell
import ./variables { Variables }
import ./words { Piece, Word }

// Every turn is followed, so this keeps a list such as {1..1000000} from stalling a run. A longer
// list's body is read once.
const max_words = 100

// A part of a loop's list. A sequence is $(seq FIRST LAST).
pub type Item = word(Word) | sequence(first: Word, last: Word)

pub fn Item.variables(self) -> List<Text> {
  match self {
    :word(word) => word.variables()
    :sequence(first, last) => first.variables() + last.variables()
  }
}

// Returns none if no reader's list can be followed.
pub fn parse(list: [Word]) -> List<Item>? {
  var items = List<Item>()
  for word in list {
    if sequence_in(word) is some(sequence) {
      items.push(sequence)
      continue
    }

    if word.pieces.any(piece => piece is :computed(_)) { return none }
    if word.has_bare_mark and has_wildcard(word) { return none }
    for each_word in try with_ranges(word) { items.push(:word(each_word)) }
  }

  items
}

fn literal(at: Size, take text: Text) -> Word { Word { at, pieces: [:literal(text)] } }

fn has_wildcard(word: Word) -> Bool {
  word.pieces.any(piece => piece is :literal(text) and (text.has('*') or text.has('?')))
}

fn sequence_in(word: Word) -> Item? {
  [:computed(written)] = word.pieces else return none
  if not word.has_bare_expansion { return none }
  inner = try (written.strip_prefix("$(")?.strip_suffix(")")
    else written.strip_prefix("`")?.strip_suffix("`"))
  [command] = shell.read_first([Line { at: word.at, text: inner }]).commands else return none
  if command.words[0].text() != "seq" { return none }
  match command.words {
    [_, last] => :sequence(literal(word.at, "1"), last)
    [_, first, last] => :sequence(first, last)
    else => none
  }
}

// Returns the numbers from `first` up to `last`, or none if there are too many.
fn numbers(first: Int, last: Int, width: Size = 0) -> List<Text>? {
  if last < first { return [] }
  steps = try last.checked_sub(first)
  if steps >= max_words { return none }
  List.filled_by(steps + 1, step => (first + step).zero_pad(width))
}

// Returns the words that something like node-{1..3} stands for.
fn with_ranges(word: Word) -> List<Word>? {
  if not word.has_bare_mark { return [word] }
  var words: List<Word> = [Word { ..word, pieces: [] }]
  for piece in word.pieces {
    endings: List<Piece> = if piece is :literal(text) {
      (try spellings(text)).map(spelling => Piece.literal(spelling))
    } else {
      [piece]
    }

    if words.size * endings.size > max_words { return none }
    words =
      words.flat_map(start => endings.map(end => Word { ..start, pieces: start.pieces + [end] }))
  }

  words
}

fn spellings(text: Str) -> List<Text>? {
  var found: List<Text> = [""], rest = text
  while rest.cut('{') is (before, some(braced)) {
    (inner, some(after)) = braced.cut('}') else return none
    middles = try in_braces(inner)
    if found.size * middles.size > max_words { return none }
    found = found.flat_map(start => middles.map(middle => "{start}{before}{middle}"))
    rest = after
  }

  found.map(start => "{start}{rest}")
}

// A placeholder stays as it is. Of the forms that a shell expands, only numbers are followed.
fn in_braces(inner: Str) -> List<Text>? {
  if inner.has(',') { return none }
  (left, some(right)) = inner.cut_text("..") else return ["\{{inner}}"]
  (first, last) = (try left.to_int(), try right.to_int())
  is_padded = [left, right].any(bound => bound.size > 1 and bound.starts_with("0"))
  width: Size = if is_padded { max(left.size, right.size) } else { 0 }
  rising = try numbers(min(first, last), max(first, last), width)
  if first <= last { rising } else { rising.reversed() }
}

// The words still have their variables, and come to `count` words once those are filled in.
pub data Listed { words: List<Word> = [], count: Size = 0 }

// Returns each reader's list, or none for those whose loop is read once.
pub fn lists(items: [Item], variables: Variables, route: [Preference]) -> List<Case<Listed?>> {
  var cases: List<Case<Listed?>> = [Case { route: copy route, value: Listed {} }]
  for item in items {
    var longer = List<Case<Listed?>>()
    for start in take cases {
      if start.value is none {
        longer.push(start)
        continue
      }

      for end in routes.joined(item.lists(variables, start.route), start.route) {
        longer.push(Case { route: end.route, value: together(start.value, end.value) })
      }
    }

    cases = routes.joined(longer, route)
  }

  cases
}

fn together(start: Listed?, end: Listed?) -> Listed? {
  (first, second) = (try start, try end)
  count = first.count + second.count
  if count > max_words { none } else { Listed { words: first.words + second.words, count } }
}

fn Item.lists(self, variables: Variables, route: [Preference]) -> List<Case<Listed?>> {
  match self {
    :word(word) => variables.fields(word, route).map(case => {
      is_known = case.value.all(field => is_one_word(field, word))
      listed: Listed? = if is_known {
        Listed { words: [word], count: case.value.size }
      } else {
        none
      }

      Case { route: case.route, value: listed }
    })
    :sequence(first, last) => variables.expand(first, route).flat_map(low => {
      variables.expand(last, low.route).map(high => {
        Case { route: high.route, value: counted(low.value, high.value) }
      })
    })
  }
}

// Whether a shell is sure to keep `field`, which came from `written`, as one word.
fn is_one_word(field: Word, written: Word) -> Bool {
  if variables.lacks_value(field, written) { return false }
  not written.has_bare_expansion
    or field.output() is not none
    or (field.pieces.any(piece => piece is :literal(_)) and not has_wildcard(field))
}

fn counted(first: Word, last: Word) -> Listed? {
  found = try numbers(try first.text().to_int(), try last.text().to_int())
  Listed { words: found.map(number => literal(first.at, number)), count: found.size }
}
