import ./testing { Reported, findings_in, script }

// Each kind is inside the one before it, and has one resource, named x.
table Kind | fields: Str         | containers: Str {
  group    | ""                  | ""
  vm       | `"inside": "group"` | " --group x"
  disk     | `"inside": "vm"`    | " --group x --vm x"
}

type Verb = creates | ensures | uses | deletes | selects

// A tool with a command such as `t vm-creates NAME` for each kind and verb.
fn nested_tool() -> Text {
  kinds = Kind.all.map(kind => "\"{kind.name}\": \{{kind.fields}}")
  commands = Kind.all.flat_map(kind => Verb.all.map(verb => {
    argument = "\"name\": \"NAME\", \"resource\": \"{kind.name}\", \"action\": \"{verb.name}\""
    "\"{kind.name}-{verb.name}\": \{\"arguments\": [\{{argument}}]}"
  }))

  options = `[{"name": "--group", "resource": "group"}, {"name": "--vm", "resource": "vm"}]`
  """
    \{"name": "t", "options": {options}, "resources": \{{kinds.join(", ")}},
      "commands": \{{commands.join(", ")}}}
    """
}

type Move { kind: Kind, verb: Verb, may_fail: Bool }

fn Move.command(self) -> Text { "t {@kind.name}-{@verb.name} " }

const setup = "t group-creates x\nt group-selects x\nt vm-creates x\nt vm-selects x\n"

// The moves begin on line 6.
fn findings_for(moves: [Move], is_written_out: Bool) -> List<Text> {
  lines = moves.map(move => {
    containers = if is_written_out { move.kind.containers } else { "" }
    "{move.command()}x{containers}{if move.may_fail { " || true" } else { "" }}"
  })

  findings_in(script(setup + lines.join("\n")), nested_tool())
}

test "creating in a deleted container is reported alike, whether it's named or selected" (
  moves: List<Move>,
) {
  // What's said of a container that's written out moves to the new resource's name. Other steps
  // are only reported for their own resource.
  expected = findings_for(moves, is_written_out: true).filter_map(line => {
    finding = Reported(line)
    move = moves[finding.line - 6]
    is_kept = move.verb is :creates | :ensures or finding.text.starts_with(move.kind.name)
    if is_kept { "{finding.line}:{move.command().size + 1}: {finding.text}" } else { none }
  })

  expect findings_for(moves, is_written_out: false).sorted() == expected.sorted()
}
