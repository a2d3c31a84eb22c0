// Follows a program as a shell would, for every reader at once, and lists what happens in order.
import ./branches { Statement }
import ./choices { Choices }
import ./events { Effect, Event, Execution }
import ./functions { Functions, by_span, no_spans }
import ./loops { Listed }
import ./program { Branch, Loop, Program, Span, Trap }
import ./prospects { Prospects }
import ./routes { Case, Readers, Route, Varying }
import ./statements { Assignment, Call }
import ./tabs { Layout }
import ./templates
import ./variable_names { NameSet }
import ./variables { Change, Variables }
import ./words { Output, Word }

type Runner {
  program: read Program,
  choices: Choices,
  deciding: NameSet,
  id_commands: read Set<Size>,
  doubted: Set<Size> = Set(),
  variables: Variables = Variables(),  // Just the deciding ones.
  prospects: Prospects = Prospects(),
  events: List<Event> = [],
  functions: Functions = Functions(),
  frames: List<Frame> = [],  // Those of the running functions, outermost first.
  // The body of the trap that waits for the tutorial's end, and for that of a block with #!.
  last_trap: Varying<Span?> = no_spans(),
  block_trap: Varying<Span?>? = none,
  is_tried: List<Bool>,  // For each node.
  // What's still to do, last first. Keeping it here lets a script nest to any depth.
  agenda: List<(Task, Context)> = [],
}

type Task =
  | follow(Span)
  | change(Change)
  | enter(function: Text)
  | leave(function: Text)
  | try_out(Span)

// The variables that a running function has made local, and for whom.
type Frame { locals: List<(Text, Frozen<Readers>)> = [] }

// Who is running some nodes.
type Context { readers: Frozen<Readers>, may_fail: Bool = false }

fn Context.only(self, take readers: Readers) -> Context {
  Context { ..self, readers: Frozen.of(readers) }
}

// The `doubted` commands' output may decide what runs, and wasn't taken for an id.
pub data Trace { events: List<Event>, choices: Choices, doubted: Set<Size> }

// A branch goes the same way as an alternative that may only come later. So the program is followed
// again until that turns up no new alternatives, which is usually twice if it has any. An earlier
// try may have found some where no reader can get to, and those are dropped once.
// `id_commands` are those that are known to print an id.
pub fn trace(program: Program, layout: Layout, id_commands: Set<Size>) -> Trace {
  var choices = Choices(layout.labels.size), may_drop = true
  loop {
    known_count = choices.menu_count()
    is_tried = List.filled(program.nodes.size, false)
    var runner = Runner {
      program,
      choices,
      deciding: program.deciding_variables(),
      id_commands,
      is_tried,
    }

    runner.follow_blocks(layout)
    if runner.choices.menu_count() > known_count {
      choices = runner.choices.restarted(keeps_unmet: true)
    } else if may_drop and runner.choices.has_unmet() {
      choices = runner.choices.restarted(keeps_unmet: false)
      may_drop = false
    } else {
      events = without_needless_trials(take runner.events, program.commands.size)
      return Trace { events, choices: runner.choices, doubted: runner.doubted }
    }
  }
}

fn Runner.follow_blocks(edit self, layout: Layout) {
  written = @program
  for block in written.blocks {
    context = Context { readers: Frozen.of([copy layout.route(block.part)]) }
    @block_trap = if block.has_shebang { no_spans() } else { none }
    @finish([(:follow(block.nodes), context)])
    if copy @block_trap is some(bodies) { @run_traps(bodies, context) }
  }

  @run_traps(copy @last_trap, Context { readers: Frozen.of([[]]) })
}

fn without_needless_trials(take events: List<Event>, command_count: Size) -> List<Event> {
  var has_run = List.filled(command_count, false)
  for event in events {
    if event.effect is :run(execution) and not execution.is_trial {
      has_run[execution.command] = true
    }
  }

  events.retain(
    event => not (event.effect is :run(execution)
      and execution.is_trial
      and has_run[execution.command])
  )
  events
}

// Does the tasks in order, and all that they lead to.
fn Runner.finish(edit self, take tasks: List<(Task, Context)>) {
  @plan(tasks)
  while @agenda.pop() is some((task, context)) {
    match take task {
      :follow(span) => @follow(span, context)
      :change(change) => @change(change, context)
      :try_out(span) => @try_out(span, context)
      :enter(function) => @enter(function)
      :leave(function) => @leave(function, context)
    }
  }
}

// These tasks are done next, in order.
fn Runner.plan(edit self, take tasks: List<(Task, Context)>) {
  while tasks.pop() is some(task) {
    if not task.1.readers.is_empty() { @agenda.push(task) }
  }
}

// Stops at the first node that leads to others, and leaves the rest on the agenda.
fn Runner.follow(edit self, span: Span, context: Context) {
  written = @program
  for index in span.start..span.end {
    node = written.nodes[index]
    is_pause = node.end() is not none or node is :call(_)
    if is_pause {
      @agenda.push((:follow(Span { ..span, start: node.end() else index + 1 }), context))
    }

    match node {
      :run(command) => @run(command, context)
      :assign(assignment) => @change(:assign(assignment), context)
      :ask(name) => @change(@asking(name), context)
      :unset(name) => @change(:forget(name), context)
      :localize(name, is_emptied) => @localize(name, is_emptied, context)
      :shift(count) => if not @frames.is_empty() {
        @change(:bind(statements.positionals, copy statements.positional_words()[count..]), context)
      }
      :repeat(repeat) => @repeat(repeat, context)
      :define(function) => {
        @try_out(function.body, context)
        @functions.define(function, context.readers)
      }
      :call(call) => @call(call, context)
      :trap(trap) => @set_trap(trap, context)
      :branch(all) => @branch(all, context)
      :nothing => {}
    }

    if is_pause { return }
  }
}

// Only a default tells a value that the reader gave from none at all. Elsewhere, keeping those two
// apart would split readers whose commands are the same.
fn Runner.asking(self, name: Str) -> Change {
  if not @program.defaulted.has(name) { return :forget(name) }
  :assign(Assignment { name, value: Word { at: 0, pieces: [:input(name)] } })
}

fn Runner.add(edit self, take effect: Effect, context: Context) {
  @events.push(Event { readers: context.readers, effect })
}

fn Runner.run(edit self, command: Size, context: Context, is_trial: Bool = false) {
  written = @program.commands[command]
  slots = templates.slots(written, @prospects)
  may_fail = written.may_fail or context.may_fail
  @add(:run(Execution { command, slots, may_fail, is_trial }), context)
}

fn Runner.change(edit self, take change: Change, context: Context) {
  @prospects.note(change)
  if @is_deciding(change) { @decide_by(change, context.readers) }
  @add(:change(change), context)
}

fn Runner.decide_by(edit self, change: Change, readers: [Route]) {
  if change is :assign(assignment) and assignment.value.output() is some(output) {
    // Which id it is makes no difference to what runs.
    if @id_commands.has(output.command) {
      return @variables.apply(:assign(assignment.with_output(Output { ..output, id: 0 })), readers)
    }

    @doubted.add(output.command)
  }

  @variables.apply(change, readers)
}

fn Runner.is_deciding(self, change: Change) -> Bool {
  if @deciding.is_empty() { return false }
  match change {
    :assign(assignment) => @deciding.has(assignment.name)
    :bind(names, _) => names.any(name => @deciding.has(name))
    :forget(_) | :save(_) | :restore(_, _) => true
  }
}

// Readers whose lists differ still go through the body together, as far as each one's list goes.
fn Runner.repeat(edit self, repeat: Loop, context: Context) {
  var by_route = List<(Route, List<Case<List<Change>>>)>(), longest = 0
  for route in context.readers.value {
    var cases = List<Case<List<Change>>>()
    lists: List<Case<Listed?>> = if repeat.items is some(items) {
      loops.lists(items, @variables, route)
    } else {
      [Case { route, value: none }]
    }

    for case in lists {
      turns = @turns(repeat.variable, case.value, context.only([copy case.route]))
      longest = max(longest, turns.size)
      cases.push(Case { route: case.route, value: turns })
    }

    by_route.push((route, cases))
  }

  if longest == 0 { @try_out(repeat.body, context) }
  var tasks = List<(Task, Context)>()
  for turn in 0..longest {
    var readers = Readers()
    for (route, cases) in by_route {
      readers.append(routes.having(cases, route, turns => turn < turns.size))
      for case in cases {
        if case.value.get(turn) is some(change) {
          tasks.push((:change(copy change), context.only([copy case.route])))
        }
      }
    }

    tasks.push((:follow(repeat.body), context.only(readers)))
  }

  @plan(tasks)
}

// Returns what's done to the loop's variable before each turn.
fn Runner.turns(edit self, name: Str, list: Listed?, context: Context) -> List<Change> {
  listed = list else return [@asking(name)]
  values = if listed.words.all(word => word.is_literal()) {
    copy listed.words
  } else {
    // The body may change the list's variables, so its words are set aside first.
    spares = List.filled_by(
      listed.count,
      turn => variable_names.hidden(name, tag: "{turn} {@events.size}"),
    )
    if @deciding.has(name) { @deciding.extend(spares) }
    @change(:bind(spares, listed.words), context)
    spares.map(spare => Word { at: 0, pieces: [:variable(spare)] })
  }

  values.map(value => Change.assign(Assignment { name, value }))
}

fn Runner.branch(edit self, all: [Branch], context: Context) {
  statement = Statement {
    branches: all,
    nodes: @program.nodes,
    variables: @variables,
    functions: @functions,
  }

  ways = context.readers.map(route => statement.ways(edit @choices, route))
  var tasks = List<(Task, Context)>()
  for index, branch in all {
    var reaching = Readers(), taking = Readers()
    for number, route in context.readers.value {
      reaching.append(routes.having(ways[number], route, way => index < way.reached))
      taking.append(routes.having(ways[number], route, way => way.taken.has(Size(index))))
    }

    tasks.push(following(branch.heading, reaching, context))
    tasks.push(following(branch.body, taking, context))
  }

  @plan(tasks)
}

// Returns the task of running the nodes for these readers, or of checking them if there are none.
fn following(span: Span, take readers: Readers, context: Context) -> (Task, Context) {
  if readers.is_empty() {
    (:try_out(span), context)
  } else {
    (:follow(span), context.only(readers))
  }
}

fn Runner.call(edit self, call: Call, context: Context) {
  var tasks = List<(Task, Context)>()
  for body, readers in @functions.bodies(call.function, context.readers) {
    inner = Context {
      readers: Frozen.of(copy readers),
      may_fail: context.may_fail or call.may_fail,
    }

    steps: List<Task> = [
      :change(:save(copy call.names)),
      :change(:bind(copy call.names, copy call.words)),
      :enter(call.function),
      :follow(body),
      :leave(call.function),
      :change(:restore(copy call.names, [])),
    ]
    for task in take steps { tasks.push((task, inner)) }
  }

  @plan(tasks)
}

fn Runner.enter(edit self, function: Str) {
  @functions.enter(function)
  @frames.push(Frame {})
}

fn Runner.leave(edit self, function: Str, context: Context) {
  @functions.leave(function)
  frame = @frames.pop() else panic("the function was entered")
  for _, (name, readers) in reverse frame.locals {
    @change(:restore([name], routes.except(context.readers, readers)), context)
  }
}

fn Runner.localize(edit self, name: Str, is_emptied: Bool, context: Context) {
  edit frame = @frames.last() else return
  frame.locals.push((name, context.readers))
  @change(:save([name]), context)
  if is_emptied { @change(:bind([name], []), context) }
}

fn Runner.set_trap(edit self, trap: Trap, context: Context) {
  @plan([(:follow(trap.copies), context), (:try_out(trap.body), context)])
  if not trap.is_on_exit { return }
  for route in context.readers.value {
    if edit @block_trap is some(bodies) {
      bodies.set(route, trap.body)
      if @last_trap.on(route).any(case => case.value is not none) { @last_trap.set(route, none) }
    } else {
      @last_trap.set(route, trap.body)
    }
  }
}

fn Runner.run_traps(edit self, bodies: Varying<Span?>, context: Context) {
  @finish(
    by_span(bodies, context.readers)
      .map((body, readers) => (Task.follow(body), context.only(readers)))
  )
}

// Checks nodes that may never run, in a row and with the values that variables have here. It leaves
// those as they were.
fn Runner.try_out(edit self, span: Span, context: Context) {
  if span.start == span.end or @is_tried[span.start] { return }
  written = @program
  names = Set.of(written.nodes[span.start..span.end].filter_map(node => node.target())).keys()
  @change(:save(names), context)
  for index in span.start..span.end {
    @is_tried[index] = true
    match written.nodes[index] {
      :run(command) => @run(command, context, is_trial: true)
      :assign(assignment) => @change(:assign(Assignment { ..assignment, is_trial: true }), context)
      :unset(name) => @change(:forget(name), context)
      other => if other.target() is some(name) { @change(@asking(name), context) }
    }
  }

  @change(:restore(names, []), context)
}
