// Checks one tutorial, from its text to its findings.
import ./description { Tool }
import ./events { Effect, Run, Unfilled }
import ./findings { Finding }
import ./markdown
import ./mentions { Selections }
import ./resources { Ledger }
import ./routes { Case, Preference }
import ./tabs
import ./usage
import ./values
import ./variables { Variables }
import ./wording

// Both lists are in the order of the text. `unchecked` has an offset in each block that only the
// prose kept from being checked.
pub data Outcome { findings: List<Finding>, unchecked: List<Size>, command_count: Size }

// What the events so far have done, on every path.
type Checker {
  tool: read Tool,
  ledger: Ledger,
  variables: Variables = Variables(),
  selections: Selections = Selections(),
  findings: List<Finding> = [],
}

pub fn check(tool: Tool, source: Str) -> Outcome {
  (parts, markup_findings) = markdown.parse(source)
  layout = tabs.lay_out(source, parts)
  reading = events.read(tool, parts, layout)

  var checker = Checker { tool, ledger: Ledger(tool) }
  all_events = events.with_inputs(tool, take reading.events, layout)
  for event in events.without_idle_assignments(all_events) {
    checker.apply(event.effect, layout.route(event.part))
  }

  resource_findings = wording.findings_of(checker.ledger.problems(), source, layout.labels)
  all = markup_findings + layout.findings + reading.findings + checker.findings + resource_findings
  Outcome {
    findings: all.sorted_by(finding => finding.at),
    unchecked: reading.unchecked,
    command_count: reading.command_count,
  }
}

fn Checker.apply(edit self, effect: Effect, route: [Preference]) {
  match effect {
    :assign(assignment) => @variables.assign(assignment, route)
    :forget(name) => @variables.forget(name, route)
    :run(run) => {
      for value in run.values { @findings.append(@check_value(value, route)) }
      if run.is_step { @follow(run, route) }
    }
    :fill(unfilled) => @fill(unfilled, route)
  }
}

fn Checker.fill(edit self, unfilled: Unfilled, route: [Preference]) {
  var by_path = List<List<Finding>>(), runs = List<Case<Run>>()
  for case in unfilled.template.calls(@tool, @variables, route) {
    var run = Run(case.value, unfilled.may_fail)
    by_path.push(
      case.value.findings + run.values.flat_map(value => @check_value(value, case.route))
    )
    run.values.retain(value => value.parameter.resource is not none)
    runs.push(Case { route: case.route, value: run })
  }

  @findings.append(findings.merged(by_path))

  // Options that make no difference to resources don't put their tabs in a message.
  for case in routes.joined(runs, route) {
    if case.value.is_step { @follow(case.value, case.route) }
  }
}

fn Checker.check_value(self, value: usage.Value, route: [Preference]) -> List<Finding> {
  var messages = Set<Text>()
  for case in @variables.expand(value.word, route) {
    if not case.value.is_literal() { continue }
    text = case.value.text()
    items = values.items(value.parameter, value.word, text)
    messages.extend(items.filter_map(item => values.problem(value.parameter, item)))
  }

  messages.map(message => Finding { at: value.word.at, code: :invalid_value, message })
}

fn Checker.follow(edit self, run: Run, route: [Preference]) {
  for step in mentions.steps(@tool, run.values, @variables, @selections, route) {
    if step.action is :selects { @selections.select(step.resource.name, step.route) }
    @ledger.record(resources.Step { ..step, may_fail: run.may_fail })
  }
}
