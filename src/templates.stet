// Reads a command once for each reader's values, if its variables may change which word is which.
//
// Readers can multiply with each value that's worked out, so the work goes in three stages, and
// each asks for as few values as it can:
// 1. As runner.stet follows the script, prospects.stet notes what each variable may hold. From that
//    alone, `slots` tells which commands are templates. Any other is checked as it's written.
// 2. `events.with_inputs` works out just the early slots' values, and asks `Template.inputs` which
//    other variables matter. Assignments to the rest are then dropped.
// 3. checker.stet follows those that are left, and `Template.calls` gives it each reader's command.
//
// A template is filled in two passes, because its options decide which words are arguments.
// `with_options` fills the early slots, and usage.stet reads the result. If `open_arguments` then
// finds words that may move the arguments, `with_arguments` fills those, and it's read again.
import ./description { Tool }
import ./placeholders
import ./program { Invocation }
import ./prospects { Prospect, Prospects }
import ./routes { Case, Preference }
import ./shell { Dialect }
import ./usage { Call, Seating, Tail, Width }
import ./variables { Variables }
import ./words { Word }

// A word that has variables. An early one is filled in wherever it stands, since it may hold
// options or come before a subcommand. The others only are if they then turn out to be among the
// arguments.
pub data Slot { index: Size, prospect: Prospect, is_early: Bool }

// Returns no slots if the command can be read as it's written, whatever the reader's values.
pub fn slots(command: Invocation, known: Prospects) -> List<Slot> {
  var found = List<Slot>(), first_early: Size? = none
  for index, word in command.words {
    if not word.has_variables() { continue }

    // The words before the first early slot are the same for every reader.
    may_need_subcommand = not (command.leaf_at is some(at) and at < (first_early else word.at))
    prospect = known.of_word(word)
    is_early = command.dialect is :posix
      and word.is_variable()
      and not word.starts_quoted
      and (prospect.has_options or (may_need_subcommand and prospect.is_empty))
    if is_early and first_early is none { first_early = word.at }
    found.push(Slot { index, prospect, is_early })
  }

  if first_early is not none { return found }
  open = Template { command, slots: found }.open_arguments(command.words, command.seating)
  if open.is_empty() { [] } else { found }
}

pub data Template { command: read Invocation, slots: [Slot] }

// Some readers' words, with the slots so far filled in, and the width of each.
type Draft { words: List<Word> = [], widths: List<Width> = [] }

// What a slot comes to. A word that's kept still has its variables, so readers don't part over what
// its value is.
type Filling = kept(Width) | replaced(List<Word>)

fn Draft.add(edit self, word: Word, take filling: Filling) {
  match take filling {
    :kept(width) => {
      @words.push(word)
      @widths.push(width)
    }
    :replaced(fields) => {
      @widths.grow_by(fields.size, :unknown)
      @words.append(fields)
    }
  }
}

fn Draft.call(self, tool: Tool) -> Call { usage.check(tool, @words, @widths) }

// Returns what the command is for the readers on `route`.
pub fn Template.calls(
  self,
  tool: Tool,
  variables: Variables,
  route: [Preference],
) -> List<Case<Call>> {
  @with_options(variables, route).flat_map(start => {
    draft = start.value
    call = draft.call(tool)
    open = @open_arguments(draft.words, call.seating)
    if open.is_empty() { return [Case { route: start.route, value: call }] }
    @with_arguments(draft, open, variables, start.route)
      .map(case => Case { route: case.route, value: case.value.call(tool) })
  })
}

// Returns the words whose values are needed to work out those calls and check them. It only needs
// the early slots' variables.
pub fn Template.inputs(self, tool: Tool, variables: Variables, route: [Preference]) -> List<Word> {
  @with_options(variables, route).flat_map(case => {
    draft = case.value
    call = draft.call(tool)
    open = @open_arguments(draft.words, call.seating)
    open.map(index => copy draft.words[index])
      + program.Run(call).values.map(value => copy value.word)
  })
}

fn Template.with_options(self, variables: Variables, route: [Preference]) -> List<Case<Draft>> {
  early = @slots.filter(slot => slot.is_early).map(slot => slot.index)
  filled(@command.words, [], early, variables, route, (_, value) => as_options(value))
}

fn Template.with_arguments(
  self,
  draft: Draft,
  open: [Size],
  variables: Variables,
  route: [Preference],
) -> List<Case<Draft>> {
  filled(draft.words, draft.widths, open, variables, route, (word, value) => {
    as_arguments(word, value, @command.dialect)
  })
}

// Returns the indexes of the words among the arguments that have to be filled in. Where the number
// of words doesn't matter they're left, or many variables in one list would multiply the cases.
fn Template.open_arguments(self, words: [Word], seating: Seating) -> List<Size> {
  if @slots.is_empty() { return [] }
  var seats = @seats(words, seating)
  if seating.tail is some(tail) {
    // An option may take the words after it for its value, and so out of the tail.
    tail_end = seats.first_where(seat => seat.may_hold_options)?.index else words.size
    seats.retain(seat => seat.index >= tail_end or not seat.can_stay_in(tail))
  }

  // If there's room for them all and each is one word, the arguments are as they're written.
  is_needed = seating.is_crowded or seats.any(seat => seat.may_move_others())
  if is_needed { seats.map(seat => seat.index) } else { [] }
}

// A word with variables that was read where an argument would be.
type Seat {
  index: Size,
  lowest_position: Size,  // Among the arguments, if all that may be empty before it are.
  prospect: Prospect,
  is_variable: Bool,
  may_hold_options: Bool,
}

// values.stet splits a lone variable when it's checked, but not a word such as x$REST.
fn Seat.can_stay_in(self, tail: Tail) -> Bool {
  @lowest_position >= tail.position and (@is_variable or not tail.is_checked)
}

fn Seat.may_move_others(self) -> Bool {
  @may_hold_options or @prospect.is_empty or @prospect.has_blanks
}

fn Template.seats(self, words: [Word], seating: Seating) -> List<Seat> {
  options_end = words.find_where(word => word.pieces is [:literal("--")]) else words.size
  var seats = List<Seat>(), lowest_position: Size = 0
  for index in seating.indexes {
    prospect = @prospect(words[index]) else {
      lowest_position += 1
      continue
    }

    has_dashes = prospect.has_options or prospect.has_later_options
    seats.push(Seat {
      index,
      lowest_position,
      prospect,
      is_variable: words[index].is_variable(),
      may_hold_options: prospect.has_gaps or (has_dashes and index < options_end),
    })

    if not prospect.is_empty { lowest_position += 1 }
  }

  seats
}

fn Template.prospect(self, word: Word) -> Prospect? {
  if not word.has_variables() { return none }
  @slots[@slots.partition_point(slot => @command.words[slot.index].at < word.at)].prospect
}

// Fills in the words at these indexes, which are in order. `reading` gets each with its value.
fn filled(
  words: [Word],
  widths: [Width],
  indexes: [Size],
  variables: Variables,
  route: [Preference],
  reading: fn(Word, Word) -> Filling,
) -> List<Case<Draft>> {
  var cases: List<Case<Draft>> = [Case { route: copy route, value: Draft {} }], waiting = indexes
  for index, word in words {
    if waiting.first() != index {
      for edit case in cases { case.value.add(word, :kept(usage.width_at(widths, index))) }
      continue
    }

    waiting = waiting[1..]
    cases = with_slot(cases, word, readers => {
      values = variables.expand(word, readers)
      routes.joined(
        values.map(case => Case { route: case.route, value: reading(word, case.value) }),
        readers,
      )
    })
  }

  cases
}

// The words so far are only copied where readers part, so a long command takes linear time.
fn with_slot(
  take cases: List<Case<Draft>>,
  word: Word,
  fillings: fn([Preference]) -> List<Case<Filling>>,
) -> List<Case<Draft>> {
  var longer = List<Case<Draft>>()
  for start in take cases {
    var ends = fillings(start.route)
    last = ends.pop() else continue
    for end in take ends { longer.push(extended(start.value, word, end)) }
    longer.push(extended(take start.value, word, last))
  }

  longer
}

fn extended(take draft: Draft, word: Word, take end: Case<Filling>) -> Case<Draft> {
  draft.add(word, take end.value)
  Case { route: end.route, value: draft }
}

fn as_options(value: Word) -> Filling {
  fields = value.split()
  first = fields.first() else return :kept(:empty)
  if first.head().starts_with("-") { :replaced(fields) } else { :kept(:unknown) }
}

fn as_arguments(word: Word, value: Word, dialect: Dialect) -> Filling {
  is_split = not word.has_quotes and (dialect is :posix or value.text().is_empty())
  fields: List<Word> = if is_split { value.split() } else { [value] }
  match fields {
    [] => :kept(:empty)
    [only] if is_opaque(only, dialect) => if word.is_variable() {
      :kept(:unknown)
    } else {
      :replaced(fields)
    }
    [only] if only == value and not only.head().starts_with("-") => :kept(:one)
    else => :replaced(fields)
  }
}

// Whether a value says no more than a variable that was never assigned.
fn is_opaque(value: Word, dialect: Dialect) -> Bool {
  text = value.text()
  value.is_unknown() or placeholders.is_gap(text) or match dialect {
    :posix => usage.looks_like_option(value) and value.head().cut('=').0.words().count() > 1
    :powershell => usage.looks_like_option(value) or text.starts_with("@(")
  }
}
