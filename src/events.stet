// Reads a tutorial into the events that later ones depend on, and finds what's wrong with each
// command by itself.
import ./description { Tool }
import ./directives
import ./findings { Finding }
import ./listings
import ./markdown { Block, Line, Part }
import ./paragraphs { Paragraph }
import ./shell
import ./statements { Assignment }
import ./tabs
import ./usage { Value }

// `part` is the index of the code block or the comment that it's in.
pub data Event { part: Size, effect: Effect }

pub type Effect = assign(Assignment) | forget(Text) | run(Run)

pub data Run { values: List<Value>, is_step: Bool = true, may_fail: Bool = false }

pub data Reading {
  events: List<Event> = [],
  findings: List<Finding> = [],
  unchecked: List<Size> = [],  // For each block that only the prose hides, its first command.
  command_count: Size = 0,
}

pub fn read(tool: Tool, parts: [Part], layout: tabs.Layout) -> Reading {
  var reading = Reading {}, lead_in = Paragraph(), skips_next_block = false
  for index, part in parts {
    if layout.is_output(index) {
      if part.content is not :comment(_) { lead_in = Paragraph() }
      if part.content is :code(_) { skips_next_block = false }
      continue
    }

    if part.follows_blank or layout.changes_tab(index) { lead_in.end() }
    match part.content {
      :prose(line) => lead_in.add(part, line.text)
      :comment(line) => match directives.parse(line, tool) {
        none => {}
        some(:skip) => skips_next_block = true
        some(:step(values)) => reading.add(index, :run(Run { values }))
        some(:invalid(message)) =>
          reading.findings.push(Finding { at: line.at, code: :directive, message })
      }
      :code(block) => {
        if not skips_next_block { reading.read_block(tool, index, block, lead_in.text()) }
        skips_next_block = false
        lead_in = Paragraph()
      }
    }
  }

  reading
}

fn Reading.add(edit self, part: Size, take effect: Effect) { @events.push(Event { part, effect }) }

fn Reading.read_block(edit self, tool: Tool, part: Size, block: Block, lead_in: Str) {
  listing = listings.read(block, lead_in, tool.name)
  @findings.extend(listing.findings)
  if first_with_subcommand(tool, listing.unchecked) is some(at) { @unchecked.push(at) }
  for command in listing.commands {
    match statements.classify(command, tool.name) {
      :run(run) => {
        call = usage.check(tool, run.words)
        @command_count += 1
        @findings.extend(command.slips + call.findings)
        values = call.values.filter(value => value.parameter.describes_value())
        @add(part, :run(Run { values, is_step: call.is_step, may_fail: run.may_fail }))
      }
      :assign(assignments) => for assignment in assignments { @add(part, :assign(assignment)) }
      :forget(names) => for name in names { @add(part, :forget(name)) }
      :other => {}
    }
  }
}

// Returns where the text first runs the tool with a subcommand that it has, which output such as
// "cloud is ready" doesn't.
fn first_with_subcommand(tool: Tool, commands: [shell.Command]) -> Size? {
  places = commands.filter_map(command => {
    :run(run) = statements.classify(command, tool.name) else return none
    if usage.check(tool, run.words).has_subcommand { run.words[0].at } else { none }
  })

  places.min()
}

// Drops the assignments that no checked value depends on. Something like PATH=$PATH:… in each of
// many groups of tabs would otherwise have a different value on every path.
pub fn without_idle_assignments(take events: List<Event>) -> List<Event> {
  var needed = Set<Text>(), kept = List<Event>()
  while events.pop() is some(event) {
    match event.effect {
      :run(run) => for value in run.values { needed.extend(variables_in(value.word)) }
      :assign(assignment) => {
        if not needed.has(assignment.name.lower_ascii()) { continue }
        needed.extend(variables_in(assignment.value))
      }
      :forget(_) => {}
    }

    kept.push(event)
  }

  kept.reverse()
  kept
}

// They're in lower case, since PowerShell ignores it.
fn variables_in(word: shell.Word) -> List<Text> {
  word.pieces.filter_map(piece => if piece is :variable(name) { name.lower_ascii() } else { none })
}
