// The description of a command-line tool: its subcommands, their options, and the kinds of resource
// that they work on. It's read from JSON, and README.md gives the format.
import json { Json }

pub data Tool {
  name: Text,
  resources: Map<Text, Kind> = Map(),
  options: List<Parameter> = [],
  commands: Map<Text, Command> = Map(),
}

Tool is Json

// A kind of resource, such as a virtual machine.
pub data Kind {
  billable: Bool = false,
  inside: Text? = none,       // The kind that contains this one, and takes it along when deleted.
  existing: List<Text> = [],  // The names that every reader has from the start.
}

// A command either has subcommands, which inherit its options, or can be run.
pub data Command {
  aliases: List<Text> = [],
  deprecated: Text? = none,  // What to use instead.
  options: List<Parameter> = [],
  arguments: List<Parameter> = [],
  commands: Map<Text, Command> = Map(),
}

// An option, such as --size, or a positional argument.
pub data Parameter {
  name: Text,
  aliases: List<Text> = [],
  takes: Arity = :one,
  required: Bool = false,
  repeatable: Bool = false,
  conflicts: List<Text> = [],
  deprecated: Text? = none,
  means: Meaning? = none,
  choices: List<Text> = [],
  integer: Bool = false,
  separator: Text? = none,  // A value is a list, with this between its items.
  resource: Text? = none,   // A value is the name of a resource of this kind.
  action: Action = :uses,
  prefix: Text? = none,  // A value names a resource only in the form PREFIX NAME[/PATH].
}

// How many values a parameter takes. An optional value has to be joined, as in --color=always.
pub type Arity = nothing | one | optional | many

// With either of these options, a command changes nothing. With help, nothing is required either.
pub type Meaning = help | dry_run

// What a command does to a resource that it names. `ensures` creates it unless it exists, and
// `selects` makes it the container for later commands that don't name one. `assumes` says that the
// reader has it already, and `keeps` that it's left behind on purpose.
pub type Action = uses | creates | ensures | deletes | selects | assumes | keeps

pub data Invalid { message: Text }

pub fn Parameter.is_spelled(self, spelling: Str) -> Bool {
  @name == spelling or @aliases.any(alias => alias == spelling)
}

pub fn Parameter.spellings(self) -> List<Text> { [@name] + @aliases }

// Whether there's anything to check in its values.
pub fn Parameter.describes_value(self) -> Bool {
  not @choices.is_empty() or @integer or @resource is not none
}

// Returns the kinds that a kind is inside, outermost first.
pub fn Tool.containers_of(self, kind: Str) -> List<Text> {
  container = @resources[kind].inside else return []
  @containers_of(container) + [container]
}

// Fails if the description is malformed or contradicts itself, since a mistake there would show up
// as false findings in every tutorial.
pub fn parse(source: [u8]) -> Tool {
  tool = json.decode_strict<Tool>(source) catch e { fail Invalid { message: e.public_message() } }
  if not is_word(tool.name) {
    fail Invalid { message: "the tool's name has to be one word" }
  }

  for name, _ in tool.resources { tool.check_kind(name) }
  tool.check_options(tool.name, [], tool.options)
  tool.check_commands(tool.name, tool.options, tool.commands)
  tool
}

fn is_word(name: Str) -> Bool {
  not name.is_empty() and not name.bytes.any(b => b.is_space())
}

fn invalid(place: Str, problem: Str) -> Invalid { Invalid { message: "{place}: {problem}" } }

fn Tool.check_kind(self, name: Str) {
  if not is_word(name) { fail invalid(name, "a kind of resource has to be one word") }
  var current: Text = name
  for _ in 0..=@resources.size {
    kind = @resources.get(current) else fail invalid(name, "{current} isn't among the resources")
    current = kind.inside else return
  }

  fail invalid(name, "its containers form a cycle")
}

fn Tool.check_commands(self, place: Str, inherited: [Parameter], commands: Map<Text, Command>) {
  var taken = Set<Text>()
  for name, command in commands {
    for spelling in [name] + command.aliases {
      if not is_word(spelling) or spelling.starts_with("-") {
        fail invalid(place, "\"{spelling}\" can't be the name of a command")
      }

      if not taken.add(spelling) { fail invalid(place, "two commands are named {spelling}") }
    }

    full_name = "{place} {name}"
    if not command.commands.is_empty() and not command.arguments.is_empty() {
      fail invalid(full_name, "a command can't have both subcommands and arguments")
    }

    @check_options(full_name, inherited, command.options)
    @check_arguments(full_name, command.arguments)
    @check_commands(full_name, inherited + command.options, command.commands)
  }
}

fn Tool.check_options(self, place: Str, inherited: [Parameter], options: [Parameter]) {
  var taken = Set.of(inherited.flat_map(option => option.spellings()))
  for option in options {
    for spelling in option.spellings() {
      is_option = spelling.starts_with("-") and not spelling.trim_chars("-").is_empty()
      if not is_option or not is_word(spelling) or spelling.has('=') {
        fail invalid(place, "\"{spelling}\" can't be the name of an option")
      }

      if not taken.add(spelling) { fail invalid(place, "two options are named {spelling}") }
    }

    @check_value("{place} {option.name}", option)
  }

  for option in options {
    for other in option.conflicts {
      if not taken.has(other) or option.is_spelled(other) {
        fail invalid(
          "{place} {option.name}",
          "it conflicts with {other}, which isn't another option",
        )
      }
    }
  }
}

fn Tool.check_arguments(self, place: Str, arguments: [Parameter]) {
  for index, argument in arguments {
    full_name = "{place} {argument.name}"
    is_last = index == arguments.size - 1
    if not (argument.takes is :one or (argument.takes is :many and is_last)) {
      fail invalid(full_name, "an argument takes one value, or many if it's the last")
    }

    if index > 0 and argument.required and not arguments[index - 1].required {
      fail invalid(full_name, "a required argument can't follow an optional one")
    }

    has_names = not argument.aliases.is_empty() or not argument.conflicts.is_empty()
    if has_names or argument.repeatable or argument.means is not none {
      fail invalid(full_name, "aliases, conflicts, repeatable and means are only for options")
    }

    @check_value(full_name, argument)
  }
}

fn Tool.check_value(self, place: Str, parameter: Parameter) {
  if parameter.resource is some(kind) {
    if not @resources.has(kind) { fail invalid(place, "{kind} isn't among the resources") }
  } else if parameter.action is not :uses or parameter.prefix is not none {
    fail invalid(place, "an action or a prefix needs a resource")
  }

  if parameter.separator == "" { fail invalid(place, "the separator is empty") }
  if parameter.takes is :nothing and parameter.describes_value() {
    fail invalid(place, "it takes nothing, so it can't describe a value")
  }
}
