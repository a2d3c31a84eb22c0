// Turns the commands of a code block into a program's nodes.
import ./description { Tool }
import ./findings { Finding }
import ./listings { Listing }
import ./program { Invocation, Program, Run }
import ./shell { Command }
import ./statements
import ./templates
import ./usage

type Builder { tool: read Tool, program: Program, slips: List<Finding> = [] }

// Returns the mistakes in how the tool's commands are continued.
pub fn add(edit into: Program, tool: Tool, listing: Listing) -> List<Finding> {
  var builder = Builder { tool, program: replace(edit into, Program {}) }
  for command in listing.commands { builder.add_statement(command) }
  into = take builder.program
  builder.slips
}

fn Builder.add_statement(edit self, command: Command) {
  for word in command.words { @program.note_defaults(word) }
  match statements.classify(command, @tool.name) {
    :run(run) => @add_run(run, command)
    :assign(assignments) => for assignment in assignments {
      @program.nodes.push(:assign(assignment))
    }
    :ask(names) => for name in names { @program.nodes.push(:ask(name)) }
    :unset(names) => for name in names { @program.nodes.push(:unset(name)) }
    :other => {}
  }
}

fn Builder.add_run(edit self, run: statements.Run, command: Command) {
  @slips.extend(command.slips)
  var call = usage.check(@tool, run.words)
  may_have_slots = command.dialect is :posix and run.words.any(templates.may_be_slot)
  @program.add_command(Invocation {
    findings: replace(edit call.findings, []),
    may_fail: run.may_fail,
    words: if may_have_slots { copy run.words } else { [] },
    leaf_at: call.leaf_at,
    run: Run(call),
  })
}
