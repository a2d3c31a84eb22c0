// Reads a tutorial into the events that later ones depend on, and finds what's wrong with each
// command by itself.
import ./description { Tool }
import ./directives
import ./findings { Finding }
import ./listings
import ./markdown { Block, Line, Part }
import ./paragraphs { Paragraph }
import ./shell
import ./statements { Assignment }
import ./tabs
import ./templates { Prospects, Template }
import ./usage { Call, Value }
import ./variables { Variables }

// `part` is the index of the code block or the comment that it's in.
pub data Event { part: Size, effect: Effect }

pub type Effect = assign(Assignment) | forget(Text) | run(Run) | fill(Unfilled)

pub data Run { values: List<Value>, is_step: Bool = true, may_fail: Bool = false }

pub fn Run.new(call: Call, may_fail: Bool) -> Run {
  values = call.values.filter(value => value.parameter.describes_value())
  Run { values, is_step: call.is_step, may_fail }
}

// A command that can't be checked until its variables' values are known. `inputs` are the variables
// that its checked values turn out to have, on any path.
pub data Unfilled { template: Template, may_fail: Bool, inputs: List<Text> = [] }

pub data Reading {
  events: List<Event> = [],
  findings: List<Finding> = [],
  unchecked: List<Size> = [],  // For each block that only the prose hides, its first command.
  command_count: Size = 0,
  prospects: Prospects = Prospects(),
}

pub fn read(tool: Tool, parts: [Part], layout: tabs.Layout) -> Reading {
  var reading = Reading {}, lead_in = Paragraph(), skips_next_block = false
  for index, part in parts {
    if layout.is_output(index) {
      if part.content is not :comment(_) { lead_in = Paragraph() }
      if part.content is :code(_) { skips_next_block = false }
      continue
    }

    if part.follows_blank or layout.changes_tab(index) { lead_in.end() }
    match part.content {
      :prose(line) => lead_in.add(part, line.text)
      :comment(line) => match directives.parse(line, tool) {
        none => {}
        some(:skip) => skips_next_block = true
        some(:step(values)) => reading.add(index, :run(Run { values }))
        some(:invalid(message)) =>
          reading.findings.push(Finding { at: line.at, code: :directive, message })
      }
      :code(block) => {
        if not skips_next_block {
          reading.read_block(tool, index, block, lead_in.text(), layout.is_own_tab(index))
        }

        skips_next_block = false
        lead_in = Paragraph()
      }
    }
  }

  reading
}

fn Reading.add(edit self, part: Size, take effect: Effect) { @events.push(Event { part, effect }) }

fn Reading.read_block(edit self, tool: Tool, part: Size, block: Block, lead_in: Str, is_tab: Bool) {
  listing = listings.read(block, lead_in, tool.name, is_tab)
  @findings.extend(listing.findings)
  if first_with_subcommand(tool, listing.unchecked) is some(at) { @unchecked.push(at) }
  for command in listing.commands {
    match statements.classify(command, tool.name) {
      :run(run) => {
        @command_count += 1
        @findings.extend(command.slips)
        @read_run(tool, part, run, command.dialect)
      }
      :assign(assignments) => for assignment in assignments {
        @prospects.note(assignment)
        @add(part, :assign(assignment))
      }
      :forget(names) => for name in names { @add(part, :forget(name)) }
      :other => {}
    }
  }
}

fn Reading.read_run(
  edit self,
  tool: Tool,
  part: Size,
  run: statements.Run,
  dialect: shell.Dialect,
) {
  call = usage.check(tool, run.words)
  slots: List<Size> = if dialect is :posix { @prospects.slots(run.words, call) } else { [] }
  if slots.is_empty() {
    @findings.extend(call.findings)
    @add(part, :run(Run(call, run.may_fail)))
  } else {
    template = Template { words: copy run.words, slots }
    @add(part, :fill(Unfilled { template, may_fail: run.may_fail }))
  }
}

// Returns where the text first runs the tool with a subcommand that it has, which output such as
// "cloud is ready" doesn't.
fn first_with_subcommand(tool: Tool, commands: [shell.Command]) -> Size? {
  places = commands.filter_map(command => {
    :run(run) = statements.classify(command, tool.name) else return none
    if usage.check(tool, run.words).has_subcommand { run.words[0].at } else { none }
  })

  places.min()
}

// Which of a template's words are checked values is only known once it's filled. So this fills each
// one, following just the assignments that its slots need.
pub fn with_inputs(tool: Tool, take events: List<Event>, layout: tabs.Layout) -> List<Event> {
  if not events.any(event => event.effect is :fill(_)) { return events }

  is_idle = find_idle(events, slots_only: true)
  var variables = Variables()
  for index, edit event in events {
    route = layout.route(event.part)
    match edit event.effect {
      :assign(assignment) => if not is_idle[index] { variables.assign(assignment, route) }
      :forget(name) => variables.forget(name, route)
      :run(_) => {}
      :fill(unfilled) => for case in unfilled.template.calls(tool, variables, route) {
        for value in Run(case.value, unfilled.may_fail).values {
          unfilled.inputs.extend(variables_in(value.word))
        }
      }
    }
  }

  events
}

// Drops the assignments that no checked value depends on. Something like PATH=$PATH:… in each of
// many groups of tabs would otherwise have a different value on every path.
pub fn without_idle_assignments(take events: List<Event>) -> List<Event> {
  is_idle = find_idle(events, slots_only: false)
  var kept = List<Event>()
  for index, event in take events {
    if not is_idle[index] { kept.push(event) }
  }

  kept
}

// Says of each event whether it's an assignment that nothing later depends on.
fn find_idle(events: [Event], slots_only: Bool) -> List<Bool> {
  var needed = Set<Text>(), is_idle = List.filled(events.size, false)
  for index, event in reverse events {
    match event.effect {
      :run(run) => if not slots_only {
        for value in run.values { needed.extend(variables_in(value.word)) }
      }
      :fill(unfilled) => {
        template = unfilled.template
        for slot in template.slots { needed.extend(variables_in(template.words[slot])) }
        needed.extend(unfilled.inputs)
      }
      :assign(assignment) => {
        is_idle[index] = not needed.has(assignment.name.lower_ascii())
        if not is_idle[index] { needed.extend(variables_in(assignment.value)) }
      }
      :forget(_) => {}
    }
  }

  is_idle
}

// They're in lower case, since PowerShell ignores it.
fn variables_in(word: shell.Word) -> List<Text> {
  word.pieces.filter_map(piece => if piece is :variable(name) { name.lower_ascii() } else { none })
}
