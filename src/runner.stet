// Follows a program as a shell would, for every reader at once, and lists what happens in order.
import ./events { Effect, Event, Execution }
import ./loops { Listed }
import ./program { Loop, Node, Program, Span }
import ./routes { Case, Readers, Route }
import ./shell { Word }
import ./statements { Assignment }
import ./tabs { Layout }
import ./templates { Prospects }
import ./variables { Change, Variables }

type Runner {
  program: read Program,
  deciding: Set<Text>,
  variables: Variables = Variables(),  // Just the deciding ones.
  prospects: Prospects = Prospects(),
  events: List<Event> = [],
  // What's still to do, last first. Keeping it here lets a script nest to any depth.
  agenda: List<(Task, Context)> = [],
}

type Task = follow(Span) | change(Change)

// Who is running some nodes.
type Context { readers: Frozen<Readers> }

fn Context.only(self, take readers: Readers) -> Context {
  Context { ..self, readers: Frozen.of(readers) }
}

pub fn events_of(program: Program, layout: Layout) -> List<Event> {
  var runner = Runner { program, deciding: program.deciding_variables() }
  for block in program.blocks {
    context = Context { readers: Frozen.of([copy layout.route(block.part)]) }
    runner.finish([(:follow(block.nodes), context)])
  }

  runner.events
}

// Does the tasks in order, and all that they lead to.
fn Runner.finish(edit self, take tasks: List<(Task, Context)>) {
  @plan(tasks)
  while @agenda.pop() is some((task, context)) {
    match take task {
      :follow(span) => @follow(span, context)
      :change(change) => @change(change, context)
    }
  }
}

// These tasks are done next, in order.
fn Runner.plan(edit self, take tasks: List<(Task, Context)>) {
  while tasks.pop() is some(task) {
    if not task.1.readers.is_empty() { @agenda.push(task) }
  }
}

// Stops at the first node that leads to others, and leaves the rest on the agenda.
fn Runner.follow(edit self, span: Span, context: Context) {
  written = @program
  for index in span.start..span.end {
    match written.nodes[index] {
      :run(command) => @run(command, context)
      :assign(assignment) => @change(:assign(assignment), context)
      :ask(name) => @change(@asking(name), context)
      :unset(name) => @change(:forget(name), context)
      :repeat(repeat) => {
        @resume_at(repeat.body.end, span, context)
        return @repeat(repeat, context)
      }
    }
  }
}

fn Runner.resume_at(edit self, start: Size, span: Span, context: Context) {
  @agenda.push((:follow(Span { ..span, start }), context))
}

// Only a default tells a value that the reader gave from none at all. Elsewhere, keeping those two
// apart would split readers whose commands are the same.
fn Runner.asking(self, name: Str) -> Change {
  if not @program.defaulted.has(name) { return :forget(name) }
  :assign(Assignment { name, value: Word { at: 0, pieces: [:input(name)] } })
}

fn Runner.add(edit self, take effect: Effect, context: Context) {
  @events.push(Event { readers: context.readers, effect })
}

fn Runner.run(edit self, command: Size, context: Context) {
  written = @program.commands[command]
  slots = @prospects.slots(written.words, written.leaf_at)
  @add(:run(Execution { command, slots, may_fail: written.may_fail }), context)
}

fn Runner.change(edit self, take change: Change, context: Context) {
  @prospects.note(change)
  if @is_deciding(change) { @variables.apply(change, context.readers) }
  @add(:change(change), context)
}

fn Runner.is_deciding(self, change: Change) -> Bool {
  if @deciding.is_empty() { return false }
  match change {
    :assign(assignment) => @deciding.has(assignment.name.lower_ascii())
    :bind(names, _) => names.any(name => @deciding.has(name.lower_ascii()))
    :forget(_) => true
  }
}

// Readers whose lists differ still go through the body together, as far as each one's list goes.
fn Runner.repeat(edit self, repeat: Loop, context: Context) {
  var by_route = List<(Route, List<Case<List<Change>>>)>(), longest = 0
  for route in context.readers.value {
    var cases = List<Case<List<Change>>>()
    for case in loops.lists(repeat.items, @variables, route) {
      turns = @turns(repeat.variable, case.value, context.only([copy case.route]))
      longest = max(longest, turns.size)
      cases.push(Case { route: case.route, value: turns })
    }

    by_route.push((route, cases))
  }

  var tasks = List<(Task, Context)>()
  for turn in 0..longest {
    var readers = Readers()
    for (route, cases) in by_route {
      readers.append(routes.having(cases, route, turns => turn < turns.size))
      for case in cases {
        if case.value.get(turn) is some(change) {
          tasks.push((:change(copy change), context.only([copy case.route])))
        }
      }
    }

    tasks.push((:follow(repeat.body), context.only(readers)))
  }

  @plan(tasks)
}

// Returns what's done to the loop's variable before each turn.
fn Runner.turns(edit self, name: Str, list: Listed?, context: Context) -> List<Change> {
  listed = list else return [@asking(name)]
  values = if listed.words.all(word => word.is_literal()) {
    copy listed.words
  } else {
    // The body may change the list's variables, so its words are set aside first.
    spares = List.filled_by(listed.count, turn => "{name} {turn} {@events.size}")
    if @deciding.has(name.lower_ascii()) {
      @deciding.extend(spares.map(spare => spare.lower_ascii()))
    }

    @change(:bind(spares, listed.words), context)
    spares.map(spare => Word { at: 0, pieces: [:variable(spare)] })
  }

  values.map(value => Change.assign(Assignment { name, value }))
}
