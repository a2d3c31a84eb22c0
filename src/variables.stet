// The values that shell variables have, on every path at once.
import ./routes { Case, Preference, Varying }
import ./shell { Piece, Word }
import ./statements { Assignment }

// Where a part isn't known, `text` has what was written for it, such as $USER, and isn't exact.
pub data Expansion { text: Text, is_exact: Bool }

pub type Variables {
  values: Map<Text, Varying<Expansion>> = Map(),
  computations: Map<Text, Int> = Map(),  // How often each has been assigned.
  caseless: Map<Text, Text> = Map(),     // The names that PowerShell assigned, by their lower case.
}

pub fn Variables.new() -> Variables { Variables {} }

fn unknown(name: Str) -> Expansion { Expansion { text: "${name}", is_exact: false } }

// Returns the spelling under which the variable's value is kept.
fn Variables.spelling(self, name: Str) -> Text {
  if @values.has(name) { name } else { @caseless.get(name.lower_ascii()) else name }
}

// Returns what the word comes to for the readers on `route`.
pub fn Variables.expand(self, word: Word, route: [Preference]) -> List<Case<Expansion>> {
  var cases: List<Case<Expansion>> = [
    Case { route: copy route, value: Expansion { text: "", is_exact: true } },
  ]
  for piece in word.pieces {
    cases = cases.flat_map(start => @expand_piece(piece, start.route).map(end => Case {
      route: end.route,
      value: Expansion {
        text: start.value.text + end.value.text,
        is_exact: start.value.is_exact and end.value.is_exact,
      },
    }))
  }

  cases
}

fn Variables.expand_piece(self, piece: Piece, route: [Preference]) -> List<Case<Expansion>> {
  if piece is :variable(name) and @values.get(@spelling(name)) is some(varying) {
    return varying.on(route)
  }

  [
    Case {
      route: copy route,
      value: Expansion { text: piece.text(), is_exact: piece is :literal(_) },
    },
  ]
}

// The variable gets a value that only the reader knows, as from `read`.
pub fn Variables.forget(edit self, name: Str, route: [Preference]) {
  if edit @values.get(name) is some(varying) { varying.set(route, unknown(name)) }
}

pub fn Variables.assign(edit self, assignment: Assignment, route: [Preference]) {
  name: Text = if assignment.ignores_case { @spelling(assignment.name) } else { assignment.name }
  if assignment.ignores_case { @caseless[name.lower_ascii()] = name }

  var word = copy assignment.value
  for edit piece in word.pieces {
    // $RANDOM gives another name each time, so the second is told apart as $RANDOM#2.
    if edit piece is :computed(written) {
      @computations.increment(written)
      if @computations[written] > 1 { written.add("#{@computations[written]}") }
    }
  }

  cases = @expand(word, route)
  edit varying = @values.get_or_insert(name, routes.everywhere(unknown(name)))
  for case in cases { varying.set(case.route, case.value) }
}
