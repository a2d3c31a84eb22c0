// What happens as a tutorial is followed, and which of it later steps depend on.
import ./description { Tool }
import ./program { Program }
import ./routes { Readers }
import ./statements { positionals }
import ./templates { Slot, Template }
import ./variable_names { NameSet }
import ./variables { Change, Variables }

pub data Event { readers: Frozen<Readers>, effect: Effect }

pub type Effect = change(Change) | run(Execution)

// One run of one of the program's commands. If it has `slots`, it can't be checked until their
// values are known, and `inputs` are the variables that it then turns out to depend on. A
// trial only checks a command that never runs.
pub data Execution {
  command: Size,
  may_fail: Bool,
  is_trial: Bool,
  slots: List<Slot>,
  inputs: List<Text> = [],
}

// Which of a template's words matter is only known once its early slots are filled. So this fills
// them, following just the assignments that they need. It's the second of templates.stet's stages.
pub fn with_inputs(tool: Tool, program: Program, take events: List<Event>) -> List<Event> {
  if not events.any(event => event.effect is :run(execution) and not execution.slots.is_empty()) {
    return events
  }

  is_idle = find_idle(program, events, early_slots_only: true)
  var variables = Variables()
  for index, edit event in events {
    match edit event.effect {
      :change(change) => if not is_idle[index] { variables.apply(change, event.readers) }
      :run(execution) => if not execution.slots.is_empty() {
        template = Template { command: program.commands[execution.command], slots: execution.slots }
        words = event.readers.flat_map(route => template.inputs(tool, variables, route))
        execution.inputs = words.flat_map(word => word.variables())
      }
    }
  }

  events
}

// Drops the assignments that no checked value depends on. Something like PATH=$PATH:… in each of
// many groups of tabs would otherwise have a different value on every path.
pub fn without_idle_assignments(program: Program, take events: List<Event>) -> List<Event> {
  is_idle = find_idle(program, events, early_slots_only: false)
  var kept = List<Event>()
  for index, event in take events {
    if not is_idle[index] { kept.push(event) }
  }

  kept
}

// Says of each event whether it's an assignment that nothing later depends on.
fn find_idle(program: Program, events: [Event], early_slots_only: Bool) -> List<Bool> {
  var needed = NameSet(), is_idle = List.filled(events.size, false)
  var needed_outside = List<List<Text>>()
  for index, event in reverse events {
    match event.effect {
      :run(execution) => {
        command = program.commands[execution.command]
        for slot in execution.slots {
          if slot.is_early { needed.extend(command.words[slot.index].variables()) }
        }

        needed.extend(execution.inputs)
        if execution.slots.is_empty() and not early_slots_only {
          for value in command.run.values { needed.extend(value.word.variables()) }
        }
      }
      :change(:assign(assignment)) => {
        is_idle[index] = not needed.has(assignment.name)
        if not is_idle[index] { needed.extend(assignment.value.variables()) }
      }
      :change(:bind(names, words)) => {
        is_idle[index] = not names.any(name => needed.has(name))
        if not is_idle[index] { needed.extend(words.flat_map(word => word.variables())) }
      }
      // One function's $1 has nothing to do with another's.
      :change(:restore(names, _)) => {
        own = names.filter(name => positionals.has(name) and needed.has(name))
        for name in own { needed.remove(name) }
        needed_outside.push(own)
      }
      :change(:save(_)) => needed.extend(needed_outside.pop() else panic("it's restored later"))
      :change(:forget(_)) => {}
    }
  }

  is_idle
}
