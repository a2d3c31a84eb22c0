// The values that shell variables have, on every path at once.
import ./routes { Case, Preference, Readers, Route, Varying }
import ./statements { Assignment }
import ./variable_names { NameMap }
import ./words { Default, Output, Piece, Word }

// A part that isn't known is computed, and has what was written for it, such as $USER. So a later
// assignment to USER doesn't change it.
type Expansion = List<Piece>

pub type Variables {
  values: Map<Text, Varying<Expansion>> = Map(),
  computations: Map<Text, Int> = Map(),  // How often each has been assigned.
  caseless: NameMap<Text> = NameMap(),   // The spellings of the names that PowerShell assigned.
  saved: List<Varying<Expansion>?> = [],
}

pub fn Variables.new() -> Variables { Variables {} }

fn unknown(name: Str) -> Expansion { [:computed("${name}")] }

// Returns the spelling under which the variable's value is kept.
fn Variables.spelling(self, name: Str) -> Text {
  if @values.has(name) { name } else { @caseless.get(name) else name }
}

// Returns what the word comes to for the readers on `route`.
pub fn Variables.expand(self, word: Word, route: [Preference]) -> List<Case<Word>> {
  if word.pieces is [:literal(_)] {
    return [Case { route: copy route, value: Word { at: word.at, pieces: word.pieces } }]
  }

  var cases: List<Case<Word>> = [
    Case { route: copy route, value: Word { at: word.at, pieces: [] } },
  ]
  for piece in word.pieces {
    cases = cases.flat_map(start => @expand_piece(piece, start.route).map(end => {
      var value = start.value
      for part in end.value { value.push(part) }
      Case { route: end.route, value }
    }))
  }

  cases
}

// Does the same, and splits the value at its blanks if a shell would.
pub fn Variables.fields(self, word: Word, route: [Preference]) -> List<Case<List<Word>>> {
  @expand(word, route).map(case => {
    fields: List<Word> = if word.has_bare_expansion { case.value.split() } else { [case.value] }
    Case { route: case.route, value: fields }
  })
}

// Whether `value`, which came from `written`, has one of its variables that wasn't assigned.
pub fn lacks_value(value: Word, written: Word) -> Bool {
  written.variables().any(name => value.pieces.any(piece => {
    piece is not :literal(_) and piece.text() == "${name}"
  }))
}

fn Variables.expand_piece(self, piece: Piece, route: [Preference]) -> List<Case<Expansion>> {
  match piece {
    :variable(name) => @value_of(name, route)
    :defaulted(default) => @value_or_default(default, route)
    :literal(_) | :computed(_) | :input(_) | :output(_) => [
      Case { route: copy route, value: [piece] },
    ]
  }
}

fn Variables.value_or_default(
  self,
  default: Default,
  route: [Preference],
) -> List<Case<Expansion>> {
  cases = @value_of(default.name, route).flat_map(case => {
    is_empty = case.value.all(piece => piece.text().is_empty())
    if not is_empty and case.value != unknown(default.name) { return [case] }
    @expand(Word { at: 0, pieces: copy default.fallback }, case.route)
      .map(other => Case { route: other.route, value: other.value.pieces })
  })

  routes.joined(cases, route)
}

fn Variables.value_of(self, name: Str, route: [Preference]) -> List<Case<Expansion>> {
  varying =
    @values.get(@spelling(name)) else return [Case { route: copy route, value: unknown(name) }]
  varying.on(route)
}

pub type Change =
  | assign(Assignment)
  // Each name gets the next of the words' fields, or is empty.
  | bind(names: List<Text>, words: List<Word>)
  | save(List<Text>)
  // Brings back the values that were saved last, apart from those of the readers in `kept_by`.
  | restore(names: List<Text>, kept_by: Readers)
  | forget(Text)  // The variable is as if the tutorial had never assigned it.

pub fn Variables.apply(edit self, change: Change, readers: [Route]) {
  match change {
    :assign(assignment) => @assign(assignment, readers)
    :bind(names, words) => for route in readers { @bind(names, words, route) }
    :save(names) => for name in names {
      @saved.push(@values.get(name).map(varying => copy varying))
    }
    :restore(names, kept_by) => for _, name in reverse names { @restore(name, kept_by) }
    :forget(name) => if edit @values.get(name) is some(varying) {
      for route in readers { varying.set(route, unknown(name)) }
    }
  }
}

fn Variables.assign(edit self, assignment: Assignment, readers: [Route]) {
  name: Text = if assignment.ignores_case { @spelling(assignment.name) } else { assignment.name }
  if assignment.ignores_case { @caseless.put(name, name) }

  var word = copy assignment.value
  for edit piece in word.pieces {
    if piece is not (:computed(_) | :output(_)) { continue }
    written = if assignment.is_trial { piece.text() } else { @numbered(piece.text()) }
    piece = if piece is :output(output) and output.id is not none {
      :output(Frozen.of(Output { ..output.value, written }))
    } else {
      :computed(written)
    }
  }

  cases = readers.flat_map(route => @expand(word, route))
  for case in cases { @set(name, case.route, case.value.pieces) }
}

// $RANDOM gives another name each time, so the second is told apart as $RANDOM#2.
fn Variables.numbered(edit self, take written: Text) -> Text {
  @computations.increment(written)
  if @computations[written] > 1 { "{written}#{@computations[written]}" } else { written }
}

fn Variables.restore(edit self, name: Str, kept_by: [Route]) {
  kept = kept_by.flat_map(route => @value_of(name, route))
  match take (@saved.pop() else panic("it was saved first")) {
    some(varying) => @values[name] = varying
    none => _ = @values.swap_remove(name)
  }

  // Setting a value that's the same would only multiply the cases.
  for case in kept {
    if @value_of(name, case.route) != [case] { @set(name, case.route, case.value) }
  }
}

fn Variables.set(edit self, name: Str, route: [Preference], take value: Expansion) {
  @values.get_or_insert_by(name, () => routes.everywhere(unknown(name))).set(route, value)
}

// A name only depends on the earlier words through how many fields they have. So one word that
// differs between tabs doesn't put those tabs in findings about the others.
fn Variables.bind(edit self, names: [Text], words: [Word], route: [Preference]) {
  var bound = List<(Size, Case<Expansion>)>()
  var counts: List<Case<Size>> = [Case { route: copy route, value: 0 }]
  for word in words {
    var longer = List<Case<Size>>()
    for start in counts {
      if start.value == names.size {
        longer.push(start)
        continue
      }

      for case in @fields(word, start.route) {
        fields = case.value.first_items(names.size - start.value)
        for index, field in fields {
          bound.push(
            (start.value + index, Case { route: copy case.route, value: copy field.pieces })
          )
        }

        longer.push(Case { route: case.route, value: start.value + fields.size })
      }
    }

    counts = routes.joined(longer, route)
  }

  for case in counts {
    for name in names[case.value..] { @set(name, case.route, []) }
  }

  for (index, case) in bound { @set(names[index], case.route, case.value) }
}
