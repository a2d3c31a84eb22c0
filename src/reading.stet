// Reads a tutorial's code blocks and comments into a program.
import ./description { Tool }
import ./directives
import ./findings { Finding }
import ./listings
import ./markdown { Block, Part }
import ./paragraphs { Paragraph }
import ./program { Invocation, Program, Run }
import ./shell
import ./statements
import ./structure
import ./tabs
import ./usage

pub data Reading {
  program: Program = Program {},
  findings: List<Finding> = [],
  unchecked: List<Size> = [],  // For each block that only the prose hides, its first command.
  command_count: Size = 0,
}

// How far a `skip` comment has got. An indented block may be several parts, and it covers them all.
type Skip = off | waiting | in_indented_block

pub fn read(tool: Tool, parts: [Part], layout: tabs.Layout) -> Reading {
  var reading = Reading {}, lead_in = Paragraph(), skip = Skip.off
  for index, part in parts {
    if skip is :in_indented_block and not part.is_indented_code { skip = :off }
    begins_block = part.is_indented_code and parts.get(index - 1)?.is_indented_code != true
    if skip is :waiting and begins_block and not layout.is_in_element(index) {
      skip = :in_indented_block
    }

    if layout.is_output(index) {
      if part.content is not :comment(_) { lead_in = Paragraph() }
      if part.content is :code(_) { skip = :off }
      continue
    }

    if part.follows_blank or layout.changes_tab(index) { lead_in.end() }
    match part.content {
      :prose(line) => lead_in.add(part, line.text)
      :comment(line) => match directives.parse(line, tool) {
        none => {}
        some(:skip) => skip = :waiting
        some(:step(values)) => {
          for value in values { reading.program.note_defaults(value.word) }
          reading.program.add_command(Invocation { run: Run { values } })
          reading.program.end_block(index)
        }
        some(:invalid(message)) =>
          reading.findings.push(Finding { at: line.at, code: :directive, message })
      }
      :code(block) => {
        if skip is :off {
          reading.read_block(tool, index, block, lead_in.text(), layout.is_own_tab(index))
        }

        skip = :off
        lead_in = Paragraph()
      }
    }
  }

  reading
}

fn Reading.read_block(edit self, tool: Tool, part: Size, block: Block, lead_in: Str, is_tab: Bool) {
  listing = listings.read(block, lead_in, tool.name, is_tab)
  @findings.extend(listing.findings)
  if first_with_subcommand(tool, listing.unchecked) is some(at) { @unchecked.push(at) }
  earlier_count = @program.commands.size
  @findings.append(structure.add(edit @program, tool, listing))
  first = block.lines.first_where(line => not line.text.is_blank())
  @program.end_block(
    part,
    has_shebang: first is some(line) and line.trimmed().text.starts_with("#!"),
  )
  @command_count += @program.commands.size - earlier_count
}

// Returns where the text first runs the tool with a subcommand that it has, which output such as
// "cloud is ready" doesn't.
fn first_with_subcommand(tool: Tool, commands: [shell.Command]) -> Size? {
  places = commands.filter_map(command => {
    :run(run) = statements.classify(command, tool.name) else return none
    if usage.check(tool, run.words).has_subcommand { run.words[0].at } else { none }
  })

  places.min()
}
