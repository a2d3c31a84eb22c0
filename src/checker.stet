// Checks one tutorial, from its text to its findings.
import ./description { Tool }
import ./findings { Finding }
import ./listings
import ./markdown
import ./mentions { Selections }
import ./resources { Ledger }
import ./routes { Preference }
import ./shell
import ./statements
import ./tabs
import ./usage
import ./values
import ./variables { Variables }
import ./wording

// The findings are in the order of the text.
pub data Outcome { findings: List<Finding>, command_count: Size }

type Checker {
  tool: read Tool,
  ledger: Ledger,
  variables: Variables = Variables(),
  selections: Selections = Selections(),
  findings: List<Finding>,
  command_count: Size = 0,
}

pub fn check(tool: Tool, source: Str) -> Outcome {
  (parts, findings) = markdown.parse(source)
  layout = tabs.lay_out(source, parts)
  var checker = Checker { tool, ledger: Ledger(tool), findings: findings + layout.findings }
  var lead_in: Str = ""
  for index, part in parts {
    match part.content {
      :prose(line) => lead_in = line.text
      :comment(_) => {}
      :code(block) => {
        listing = listings.read(block, lead_in, tool.name)
        checker.findings.extend(listing.findings)
        for command in listing.commands { checker.check_command(command, layout.route(index)) }
        lead_in = ""
      }
    }
  }

  checker.findings.append(wording.findings_of(checker.ledger.problems(), source, layout.labels))
  Outcome {
    findings: checker.findings.sorted_by(finding => finding.at),
    command_count: checker.command_count,
  }
}

fn Checker.check_command(edit self, command: shell.Command, route: [Preference]) {
  match statements.classify(command, @tool.name) {
    :run(run) => {
      @findings.extend(command.slips)
      @check_run(run, route)
    }
    :assign(assignments) => for assignment in assignments {
      @variables.assign(assignment.name, assignment.value, route)
    }
    :forget(names) => for name in names { @variables.forget(name, route) }
    :other => {}
  }
}

fn Checker.check_run(edit self, run: statements.Run, route: [Preference]) {
  call = usage.check(@tool, run.words)
  @command_count += 1
  @findings.extend(call.findings)
  for value in call.values { @check_value(value, route) }
  if call.is_step { @follow(call.values, route, run.may_fail) }
}

fn Checker.check_value(edit self, value: usage.Value, route: [Preference]) {
  var messages = Set<Text>()
  for case in @variables.expand(value.word, route) {
    if not case.value.is_exact { continue }
    items = values.items(value.parameter, value.word, case.value.text)
    messages.extend(items.filter_map(item => values.problem(value.parameter, item)))
  }

  for message in messages {
    @findings.push(Finding { at: value.word.at, code: :invalid_value, message })
  }
}

fn Checker.follow(edit self, given: [usage.Value], route: [Preference], may_fail: Bool) {
  for step in mentions.steps(@tool, given, @variables, @selections, route) {
    if step.action is :selects { @selections.select(step.resource.name, step.route) }
    @ledger.record(resources.Step { ..step, may_fail })
  }
}
