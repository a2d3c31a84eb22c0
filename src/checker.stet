// Checks one tutorial, from its text to its findings.
import ./choices { Choices }
import ./description { Tool }
import ./events { Event, Execution }
import ./findings { Finding, Tally }
import ./ids { Ids }
import ./markdown
import ./mentions { Scope, Selections }
import ./program { Program, Run }
import ./reading
import ./resources { Ledger }
import ./routes { Case, Preference, Route }
import ./runner
import ./statements { Assignment }
import ./tabs
import ./templates { Template }
import ./usage
import ./values
import ./variables { Variables }
import ./wording
import ./words { Output, Word }

// Both lists are in the order of the text. `unchecked` has an offset in each block that only the
// prose kept from being checked.
pub data Outcome { findings: List<Finding>, unchecked: List<Size>, command_count: Size }

// What the events so far have done, on every path.
type Checker {
  tool: read Tool,
  program: read Program,
  ledger: Ledger,
  variables: Variables = Variables(),
  selections: Selections = Selections(),
  ids: Ids = Ids(),
  tally: Tally = Tally(),
  turn: Size = 0,  // How many events there have been.
}

pub fn check(tool: Tool, source: Str) -> Outcome {
  (parts, markup_findings) = markdown.parse(source)
  layout = tabs.lay_out(source, parts)
  written = reading.read(tool, parts, layout)
  (checker, choices) = follow_program(tool, written.program, layout)
  resource_findings = wording.findings_of(checker.ledger.problems(), source, layout.labels, choices)
  all = markup_findings
    + layout.findings
    + written.findings
    + checker.tally.findings
    + resource_findings
  Outcome {
    findings: all.sorted_by(finding => finding.at),
    unchecked: written.unchecked,
    command_count: written.command_count,
  }
}

// An id is one word in a loop's list, where other output may be any number. Which commands print
// ids is only known once they've been checked, so if that may matter, the program is followed
// again.
fn follow_program(tool: Tool, program: Program, layout: tabs.Layout) -> (Checker, Choices) {
  from tool, program

  var id_commands = Set<Size>()
  loop {
    trace = runner.trace(program, layout, id_commands)
    all_events = events.with_inputs(tool, program, take trace.events)
    var checker = Checker { tool, program, ledger: Ledger(tool) }
    for event in events.without_idle_assignments(program, all_events) { checker.apply(event) }
    for step in checker.ids.keeping_steps() { checker.ledger.record(step) }

    learned = trace.doubted.filter(command => checker.ids.is_printed_by(command))
    if learned.is_empty() { return (checker, trace.choices) }
    id_commands.add_all(learned)
  }
}

fn Checker.apply(edit self, event: Event) {
  @turn += 1
  match event.effect {
    :change(:assign(assignment)) if assignment.value.output() is some(output) =>
      @capture(assignment, output, event.readers)
    :change(change) => @variables.apply(change, event.readers)
    :run(execution) => {
      for route in event.readers.value {
        if execution.slots.is_empty() {
          @run_as_written(execution, route)
        } else {
          @run_template(execution, route)
        }
      }

      if @program.commands[execution.command].is_captured { @ids.end_run(execution.command) }
    }
  }
}

fn Checker.capture(edit self, assignment: Assignment, output: Output, readers: [Route]) {
  id: Size? = if assignment.is_trial { none } else { @ids.latest(output.command) }
  @variables.apply(:assign(assignment.with_output(Output { ..output, id })), readers)
}

fn Checker.run_as_written(edit self, execution: Execution, route: [Preference]) {
  command = @program.commands[execution.command]
  @tally_run(command.findings, command.run, route)
  @follow(command.run, execution, route)
}

fn Checker.run_template(edit self, execution: Execution, route: [Preference]) {
  template = Template { command: @program.commands[execution.command], slots: execution.slots }
  var runs = List<Case<Run>>()
  for case in template.calls(@tool, @variables, route) {
    var run = Run(case.value)
    rejections = case.value.surplus.flat_map(surplus => @reject(surplus, case.route))
    @tally_run(case.value.findings + rejections, run, case.route)
    run.values.retain(value => value.parameter.resource is not none)
    runs.push(Case { route: case.route, value: run })
  }

  // Options that make no difference to resources don't put their tabs in a message.
  for case in routes.joined(runs, route) { @follow(case.value, execution, case.route) }
}

// Records what reading a command's words found, along with what's wrong with its values.
fn Checker.tally_run(edit self, take found: List<Finding>, run: Run, route: [Preference]) {
  for value in run.values { found.append(@check_value(value, route)) }
  @tally.add_run(found)
}

// An id has no value to show, so it's called what the command calls it.
fn Checker.reject(self, surplus: usage.Surplus, route: [Preference]) -> List<Finding> {
  texts = @variables.expand(surplus.word, route).map(case => {
    if case.value.output() is none { case.value.text() } else { surplus.word.text() }
  })

  Set.of(texts).map(text => surplus.finding(text))
}

fn Checker.check_value(self, value: usage.Value, route: [Preference]) -> List<Finding> {
  var messages = Set<Text>()
  for case in @variables.expand(value.word, route) {
    is_split = values.is_split(value.parameter, value.word)
    fields: List<Word> = if is_split { case.value.split() } else { [case.value] }
    for field in fields {
      if not field.is_literal() { continue }
      text = field.text()
      items = values.items(value.parameter, field, text)
      messages.extend(items.filter_map(item => values.problem(value.parameter, item)))
    }
  }

  messages.map(message => Finding { at: value.word.at, code: :invalid_value, message })
}

fn Checker.follow(edit self, run: Run, execution: Execution, route: [Preference]) {
  if not run.is_step or execution.is_trial { return }
  command = @program.commands[execution.command]
  scope = Scope {
    tool: @tool,
    given: run.values,
    variables: @variables,
    selections: @selections,
    ids: @ids,
    follows_ids: command.dialect is :posix,
  }

  for mention in scope.steps(route) {
    step = resources.Step { ..mention.step, may_fail: execution.may_fail, turn: @turn }
    if command.is_captured { @ids.note(step) }
    if step.action is :selects { @selections.select(mention) }
    if mention.ending is some(ending) {
      @ledger.record_too_late(step, ending)
    } else if mention.is_by_id and step.action is :keeps {
      @ids.keep(step)
    } else {
      @ids.retire(step, @ledger)
      @ledger.record(step)
    }
  }
}
