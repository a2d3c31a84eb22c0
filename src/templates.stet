// Reads a command whose variables may hold options, or nothing, once for each reader's values.
import ./description { Tool }
import ./routes { Case, Preference }
import ./shell { Piece, Word }
import ./usage { Call }
import ./variables { Change, Variables }

// What the variables may have been given so far, on any path. Working out values can be slow, and
// this tells which are worth it. The names are in lower case, since PowerShell ignores it.
pub type Prospects { with_options: Set<Text> = Set(), empty: Set<Text> = Set() }

pub fn Prospects.new() -> Prospects { Prospects {} }

type Prospect { has_options: Bool, is_empty: Bool }

fn Prospects.of(self, pieces: [Piece]) -> Prospect {
  var has_options = false
  for piece in pieces {
    own = @of_piece(piece)
    if own.has_options { has_options = true }
    if not own.is_empty { return Prospect { has_options, is_empty: false } }
  }

  Prospect { has_options, is_empty: true }
}

fn Prospects.of_piece(self, piece: Piece) -> Prospect {
  match piece {
    :literal(text) => Prospect {
      has_options: text.trim_start().starts_with("-"),
      is_empty: text.is_blank(),
    }
    :variable(name) => @of_variable(name.lower_ascii())
    :defaulted(default) => {
      (own, other) = (@of_variable(default.name.lower_ascii()), @of(default.fallback))
      Prospect {
        has_options: own.has_options or other.has_options,
        is_empty: own.is_empty or other.is_empty,
      }
    }
    :computed(_) | :input(_) | :output(_) => Prospect { has_options: false, is_empty: false }
  }
}

fn Prospects.of_variable(self, name: Str) -> Prospect {
  Prospect { has_options: @with_options.has(name), is_empty: @empty.has(name) }
}

pub fn Prospects.note(edit self, change: Change) {
  match change {
    :assign(assignment) => @add(assignment.name, @of(assignment.value.pieces))
    :bind(names, words) => {
      has_options = words.any(word => word.has_bare_expansion or @of(word.pieces).has_options)
      for name in names { @add(name, Prospect { has_options, is_empty: true }) }
    }
    :forget(_) | :save(_) | :restore(_, _) => {}
  }
}

fn Prospects.add(edit self, name: Str, prospect: Prospect) {
  if prospect.has_options { @with_options.add(name.lower_ascii()) }
  if prospect.is_empty { @empty.add(name.lower_ascii()) }
}

pub fn may_be_slot(word: Word) -> Bool { word.is_variable() and not word.starts_quoted }

// Returns the indexes of the words that some reader may have to replace. `leaf_at` is that of the
// command as it's written.
pub fn Prospects.slots(self, words: [Word], leaf_at: Size?) -> List<Size> {
  var slots = List<Size>()
  for index, word in words {
    if not may_be_slot(word) { continue }

    // The words before the first slot are the same for every reader.
    first_slot = words[slots.first() else index]
    may_need_subcommand = not (leaf_at is some(at) and at < first_slot.at)
    prospect = @of(word.pieces)
    if prospect.has_options or (may_need_subcommand and prospect.is_empty) { slots.push(index) }
  }

  slots
}

// `words` begins with the tool's name, and `slots` are indexes in it.
pub data Template { words: [Word], slots: [Size] }

// Returns what the command is for the readers on `route`.
pub fn Template.calls(
  self,
  tool: Tool,
  variables: Variables,
  route: [Preference],
) -> List<Case<Call>> {
  var cases: List<Case<List<Word>>> = [Case { route: copy route, value: [] }]
  slots = Set.of(@slots)
  for index, word in @words {
    if slots.has(index) {
      cases = with_slot(cases, word, variables)
    } else {
      for edit case in cases { case.value.push(word) }
    }
  }

  cases.map(case => Case { route: case.route, value: usage.check(tool, case.value) })
}

// The words so far are only copied where readers part, so a long command takes linear time.
fn with_slot(
  take cases: List<Case<List<Word>>>,
  slot: Word,
  variables: Variables,
) -> List<Case<List<Word>>> {
  var longer = List<Case<List<Word>>>()
  for start in take cases {
    var ends = fillings(slot, variables, start.route)
    last = ends.pop() else continue
    for end in ends {
      longer.push(Case { route: end.route, value: start.value + end.value })
    }

    var words = take start.value
    words.extend(last.value)
    longer.push(Case { route: last.route, value: words })
  }

  longer
}

// Returns the words that are read in the place of a variable.
fn fillings(slot: Word, variables: Variables, route: [Preference]) -> List<Case<List<Word>>> {
  cases = variables.expand(slot, route).map(case => {
    words = case.value.split()
    holds_options = words.first() is some(first) and first.head().starts_with("-")
    kept: List<Word> = [Word { ..slot, is_empty_variable: words.is_empty() }]
    Case { route: case.route, value: if holds_options { words } else { kept } }
  })

  routes.joined(cases, route)
}
