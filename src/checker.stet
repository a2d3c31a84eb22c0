// Checks one tutorial, from its text to its findings.
import ./description { Tool }
import ./events { Effect, Run }
import ./findings { Finding }
import ./markdown
import ./mentions { Selections }
import ./resources { Ledger }
import ./routes { Preference }
import ./tabs
import ./usage
import ./values
import ./variables { Variables }
import ./wording

// Both lists are in the order of the text. `unchecked` has an offset in each block that only the
// prose kept from being checked.
pub data Outcome { findings: List<Finding>, unchecked: List<Size>, command_count: Size }

// What the events so far have done, on every path.
type Checker {
  tool: read Tool,
  ledger: Ledger,
  variables: Variables = Variables(),
  selections: Selections = Selections(),
  findings: List<Finding> = [],
}

pub fn check(tool: Tool, source: Str) -> Outcome {
  (parts, markup_findings) = markdown.parse(source)
  layout = tabs.lay_out(source, parts)
  reading = events.read(tool, parts, layout)

  var checker = Checker { tool, ledger: Ledger(tool) }
  for event in events.without_idle_assignments(take reading.events) {
    checker.apply(event.effect, layout.route(event.part))
  }

  resource_findings = wording.findings_of(checker.ledger.problems(), source, layout.labels)
  all = markup_findings + layout.findings + reading.findings + checker.findings + resource_findings
  Outcome {
    findings: all.sorted_by(finding => finding.at),
    unchecked: reading.unchecked,
    command_count: reading.command_count,
  }
}

fn Checker.apply(edit self, effect: Effect, route: [Preference]) {
  match effect {
    :assign(assignment) => @variables.assign(assignment, route)
    :forget(name) => @variables.forget(name, route)
    :run(run) => {
      for value in run.values { @check_value(value, route) }
      if run.is_step { @follow(run, route) }
    }
  }
}

fn Checker.check_value(edit self, value: usage.Value, route: [Preference]) {
  var messages = Set<Text>()
  for case in @variables.expand(value.word, route) {
    if not case.value.is_exact { continue }
    items = values.items(value.parameter, value.word, case.value.text)
    messages.extend(items.filter_map(item => values.problem(value.parameter, item)))
  }

  for message in messages {
    @findings.push(Finding { at: value.word.at, code: :invalid_value, message })
  }
}

fn Checker.follow(edit self, run: Run, route: [Preference]) {
  for step in mentions.steps(@tool, run.values, @variables, @selections, route) {
    if step.action is :selects { @selections.select(step.resource.name, step.route) }
    @ledger.record(resources.Step { ..step, may_fail: run.may_fail })
  }
}
