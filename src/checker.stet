// Checks one tutorial, from its text to its findings.
import ./description { Tool }
import ./findings { Finding }
import ./listings
import ./markdown
import ./mentions
import ./resources { Ledger }
import ./routes { Preference }
import ./shell
import ./statements
import ./tabs
import ./usage
import ./values
import ./wording

// The findings are in the order of the text.
pub data Outcome { findings: List<Finding>, command_count: Size }

type Checker { tool: read Tool, ledger: Ledger, findings: List<Finding>, command_count: Size = 0 }

pub fn check(tool: Tool, source: Str) -> Outcome {
  (parts, findings) = markdown.parse(source)
  layout = tabs.lay_out(source, parts)
  var checker = Checker { tool, ledger: Ledger(tool), findings: findings + layout.findings }
  var lead_in: Str = ""
  for index, part in parts {
    match part.content {
      :prose(line) => lead_in = line.text
      :comment(_) => {}
      :code(block) => {
        listing = listings.read(block, lead_in, tool.name)
        checker.findings.extend(listing.findings)
        for command in listing.commands { checker.check_command(command, layout.route(index)) }
        lead_in = ""
      }
    }
  }

  checker.findings.append(wording.findings_of(checker.ledger.problems(), source, layout.labels))
  Outcome {
    findings: checker.findings.sorted_by(finding => finding.at),
    command_count: checker.command_count,
  }
}

fn Checker.check_command(edit self, command: shell.Command, route: [Preference]) {
  run = statements.run_of(command, @tool.name) else return
  call = usage.check(@tool, run.words)
  @command_count += 1
  @findings.extend(command.slips)
  @findings.extend(call.findings)
  for value in call.values { @check_value(value) }
  if call.is_step {
    for step in mentions.steps(@tool, call.values, route, run.may_fail) { @ledger.record(step) }
  }
}

fn Checker.check_value(edit self, value: usage.Value) {
  if not value.word.is_literal() { return }
  text = value.word.text()
  for item in values.items(value.parameter, text) {
    message = values.problem(value.parameter, item) else continue
    @findings.push(Finding { at: value.word.at, code: :invalid_value, message })
  }
}
