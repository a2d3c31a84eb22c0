// Reads a command once for each reader's values, if its variables may change which word is which.
import ./description { Tool }
import ./placeholders
import ./program { Invocation }
import ./prospects { Prospect, Prospects }
import ./routes { Case, Preference }
import ./shell { Dialect }
import ./usage { Call, Seating }
import ./variables { Variables }
import ./words { Word }

// A word that has variables. An early one is filled in wherever it stands, since it may hold
// options or come before a subcommand. The others only are if they then turn out to be among the
// arguments.
pub data Slot { index: Size, prospect: Prospect, is_early: Bool }

// Returns no slots if the command can be read as it's written, whatever the reader's values.
pub fn slots(command: Invocation, known: Prospects) -> List<Slot> {
  var found = List<Slot>(), first_early: Size? = none
  for index, word in command.words {
    if not word.has_variables() { continue }

    // The words before the first early slot are the same for every reader.
    may_need_subcommand = not (command.leaf_at is some(at) and at < (first_early else word.at))
    prospect = known.of_word(word)
    is_early = command.dialect is :posix
      and word.is_variable()
      and not word.starts_quoted
      and (prospect.has_options or (may_need_subcommand and prospect.is_empty))
    if is_early and first_early is none { first_early = word.at }
    found.push(Slot { index, prospect, is_early })
  }

  if first_early is not none { return found }
  open = Template { command, slots: found }.open_arguments(command.words, command.seating)
  if open.is_empty() { [] } else { found }
}

pub data Template { command: read Invocation, slots: [Slot] }

// Returns what the command is for the readers on `route`.
pub fn Template.calls(
  self,
  tool: Tool,
  variables: Variables,
  route: [Preference],
) -> List<Case<Call>> {
  @with_options(variables, route).flat_map(start => {
    call = usage.check(tool, start.value)
    open = @open_arguments(start.value, call.seating)
    if open.is_empty() { return [Case { route: start.route, value: call }] }
    filled(
      start.value,
      open,
      variables,
      start.route,
      (word, value) => as_arguments(word, value, @command.dialect),
    ).map(case => Case { route: case.route, value: usage.check(tool, case.value) })
  })
}

// Returns the words whose values are needed to work out those calls and check them. It only needs
// the early slots' variables.
pub fn Template.inputs(self, tool: Tool, variables: Variables, route: [Preference]) -> List<Word> {
  @with_options(variables, route).flat_map(case => {
    call = usage.check(tool, case.value)
    open = @open_arguments(case.value, call.seating).map(index => copy case.value[index])
    open + program.Run(call).values.map(value => copy value.word)
  })
}

fn Template.with_options(
  self,
  variables: Variables,
  route: [Preference],
) -> List<Case<List<Word>>> {
  early = @slots.filter(slot => slot.is_early).map(slot => slot.index)
  filled(@command.words, early, variables, route, as_options)
}

// Returns the indexes of the words among the arguments that have to be filled in. Where the number
// of words doesn't matter they're left, or many variables in one list would multiply the cases.
fn Template.open_arguments(self, words: [Word], seating: Seating) -> List<Size> {
  if @slots.is_empty() { return [] }
  options_end = words.find_where(word => word.pieces is [:literal("--")]) else words.size
  var open = List<Size>(), rest = seating.rest, seated = 0, may_shift = seating.is_crowded
  for index in seating.indexes {
    word = words[index]
    if word.is_empty_variable { continue }
    prospect = @prospect(word) else {
      seated += 1
      continue
    }

    has_options = prospect.has_gaps
      or (index < options_end and (prospect.has_options or prospect.has_later_options))
    if has_options { rest = none }
    is_in_rest = rest is some(position) and seated >= position
    if is_in_rest and (word.is_variable() or not seating.is_rest_checked) { continue }
    if has_options or prospect.is_empty or prospect.has_blanks { may_shift = true }
    if not prospect.is_empty { seated += 1 }
    open.push(index)
  }

  if may_shift { open } else { [] }
}

fn Template.prospect(self, word: Word) -> Prospect? {
  if not word.has_variables() { return none }
  @slots[@slots.partition_point(slot => @command.words[slot.index].at < word.at)].prospect
}

// Replaces the words at these indexes. `reading` gets each with its value, and returns the words
// that are read in its place.
fn filled(
  words: [Word],
  indexes: [Size],
  variables: Variables,
  route: [Preference],
  reading: fn(Word, Word) -> List<Word>,
) -> List<Case<List<Word>>> {
  var cases: List<Case<List<Word>>> = [Case { route: copy route, value: [] }]
  chosen = Set.of(indexes)
  for index, word in words {
    if not chosen.has(index) {
      for edit case in cases { case.value.push(word) }
      continue
    }

    cases = with_slot(cases, readers => {
      values = variables.expand(word, readers)
      routes.joined(
        values.map(case => Case { route: case.route, value: reading(word, case.value) }),
        readers,
      )
    })
  }

  cases
}

// The words so far are only copied where readers part, so a long command takes linear time.
fn with_slot(
  take cases: List<Case<List<Word>>>,
  fillings: fn([Preference]) -> List<Case<List<Word>>>,
) -> List<Case<List<Word>>> {
  var longer = List<Case<List<Word>>>()
  for start in take cases {
    var ends = fillings(start.route)
    last = ends.pop() else continue
    for end in ends {
      longer.push(Case { route: end.route, value: start.value + end.value })
    }

    var words = take start.value
    words.extend(last.value)
    longer.push(Case { route: last.route, value: words })
  }

  longer
}

fn as_options(word: Word, value: Word) -> List<Word> {
  fields = value.split()
  holds_options = fields.first() is some(first) and first.head().starts_with("-")
  if holds_options { fields } else { [Word { ..word, is_empty_variable: fields.is_empty() }] }
}

// One plain argument keeps its variables, so that readers don't part over what its value is.
fn as_arguments(word: Word, value: Word, dialect: Dialect) -> List<Word> {
  is_split = not word.has_quotes and (dialect is :posix or value.text().is_empty())
  fields: List<Word> = if is_split { value.split() } else { [value] }
  match fields {
    [] => [Word { ..word, is_empty_variable: true }]
    [only] if is_opaque(only, dialect) => if word.is_variable() { [word] } else { fields }
    [only] if only == value and not only.head().starts_with("-") => [
      Word { ..word, is_one_argument: true },
    ]
    else => fields
  }
}

// Whether a value says no more than a variable that was never assigned.
fn is_opaque(value: Word, dialect: Dialect) -> Bool {
  text = value.text()
  usage.is_unknown(value) or placeholders.is_gap(text) or match dialect {
    :posix => usage.looks_like_option(value) and value.head().cut('=').0.words().count() > 1
    :powershell => usage.looks_like_option(value) or text.starts_with("@(")
  }
}
