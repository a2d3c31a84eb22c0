// Follows a program as a shell would, for every reader at once, and lists what happens in order.
import ./events { Effect, Event, Execution }
import ./program { Node, Program }
import ./routes { Readers }
import ./shell { Word }
import ./statements { Assignment }
import ./tabs { Layout }
import ./templates { Prospects }
import ./variables { Change }

type Runner { program: read Program, events: List<Event> = [], prospects: Prospects = Prospects() }

// Who is running some nodes.
type Context { readers: Frozen<Readers> }

pub fn events_of(program: Program, layout: Layout) -> List<Event> {
  var runner = Runner { program }
  for block in program.blocks {
    context = Context { readers: Frozen.of([copy layout.route(block.part)]) }
    for node in program.nodes[block.nodes.start..block.nodes.end] { runner.follow(node, context) }
  }

  runner.events
}

fn Runner.follow(edit self, node: Node, context: Context) {
  match node {
    :run(command) => @run(command, context)
    :assign(assignment) => @change(:assign(assignment), context)
    :ask(name) => @change(@asking(name), context)
    :unset(name) => @change(:forget(name), context)
  }
}

// Only a default tells a value that the reader gave from none at all. Elsewhere, keeping those two
// apart would split readers whose commands are the same.
fn Runner.asking(self, name: Str) -> Change {
  if not @program.defaulted.has(name) { return :forget(name) }
  :assign(Assignment { name, value: Word { at: 0, pieces: [:input(name)] } })
}

fn Runner.add(edit self, take effect: Effect, context: Context) {
  @events.push(Event { readers: context.readers, effect })
}

fn Runner.run(edit self, command: Size, context: Context) {
  written = @program.commands[command]
  slots = @prospects.slots(written.words, written.leaf_at)
  @add(:run(Execution { command, slots, may_fail: written.may_fail }), context)
}

fn Runner.change(edit self, take change: Change, context: Context) {
  if change is :assign(assignment) { @prospects.note(assignment) }
  @add(:change(change), context)
}
