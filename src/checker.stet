// Checks one tutorial, from its text to its findings.
import ./description { Tool }
import ./directives
import ./findings { Finding }
import ./listings
import ./markdown { Block, Line }
import ./mentions { Selections }
import ./resources { Ledger }
import ./routes { Preference }
import ./shell
import ./statements
import ./tabs
import ./usage
import ./values
import ./variables { Variables }
import ./wording

// The findings are in the order of the text.
pub data Outcome { findings: List<Finding>, command_count: Size }

type Checker {
  tool: read Tool,
  ledger: Ledger,
  variables: Variables = Variables(),
  selections: Selections = Selections(),
  findings: List<Finding>,
  command_count: Size = 0,
  skips_next_block: Bool = false,
}

pub fn check(tool: Tool, source: Str) -> Outcome {
  (parts, findings) = markdown.parse(source)
  layout = tabs.lay_out(source, parts)
  var checker = Checker { tool, ledger: Ledger(tool), findings: findings + layout.findings }
  var lead_in: Str = ""
  for index, part in parts {
    match part.content {
      :prose(line) => lead_in = line.text
      :comment(line) => checker.check_comment(line, layout.route(index))
      :code(block) => checker.check_block(block, replace(edit lead_in, ""), layout.route(index))
    }
  }

  checker.findings.append(wording.findings_of(checker.ledger.problems(), source, layout.labels))
  Outcome {
    findings: checker.findings.sorted_by(finding => finding.at),
    command_count: checker.command_count,
  }
}

fn Checker.check_comment(edit self, comment: Line, route: [Preference]) {
  directive = directives.parse(comment, @tool) else return
  match directive {
    :skip => @skips_next_block = true
    :step(named) => @follow(
      named.map(mention => usage.Value { parameter: mention.parameter, word: mention.word }),
      route,
      may_fail: false,
    )
    :invalid(message) => @findings.push(Finding { at: comment.at, code: :directive, message })
  }
}

fn Checker.check_block(edit self, block: Block, lead_in: Str, route: [Preference]) {
  if replace(edit @skips_next_block, false) { return }
  listing = listings.read(block, lead_in, @tool.name)
  @findings.extend(listing.findings)
  for command in listing.commands { @check_command(command, route) }
}

fn Checker.check_command(edit self, command: shell.Command, route: [Preference]) {
  match statements.classify(command, @tool.name) {
    :run(run) => {
      @findings.extend(command.slips)
      @check_run(run, route)
    }
    :assign(assignments) => for assignment in assignments {
      @variables.assign(assignment.name, assignment.value, route)
    }
    :forget(names) => for name in names { @variables.forget(name, route) }
    :other => {}
  }
}

fn Checker.check_run(edit self, run: statements.Run, route: [Preference]) {
  call = usage.check(@tool, run.words)
  @command_count += 1
  @findings.extend(call.findings)
  for value in call.values { @check_value(value, route) }
  if call.is_step { @follow(call.values, route, run.may_fail) }
}

fn Checker.check_value(edit self, value: usage.Value, route: [Preference]) {
  var messages = Set<Text>()
  for case in @variables.expand(value.word, route) {
    if not case.value.is_exact { continue }
    items = values.items(value.parameter, value.word, case.value.text)
    messages.extend(items.filter_map(item => values.problem(value.parameter, item)))
  }

  for message in messages {
    @findings.push(Finding { at: value.word.at, code: :invalid_value, message })
  }
}

fn Checker.follow(edit self, given: [usage.Value], route: [Preference], may_fail: Bool) {
  for step in mentions.steps(@tool, given, @variables, @selections, route) {
    if step.action is :selects { @selections.select(step.resource.name, step.route) }
    @ledger.record(resources.Step { ..step, may_fail })
  }
}
