// Moves some of a generated command's words into variables, and expects the findings that it has
// when they're written out.
import random { Rng }
import ./checker
import ./description { Tool }
import ./findings { Code }
import ./options { draw_command }
import ./testing { group, pick, script, split_path }

// What stands in the command, and the words that each of two readers gets for it.
type DrawnSlot { written: Text, words: [List<Text>; 2] }

fn is_subcommand(word: Str) -> Bool { word.starts_with("sub") or word.starts_with("alias") }

// The second reader lacks some of the first one's words.
fn draw_slots(edit rng: Rng, words: [Text]) -> List<DrawnSlot> {
  var slots = List<DrawnSlot>(), next = 0
  while words.get(next) is some(word) {
    name = pick(edit rng, ["$V{slots.size}", "$\{V{slots.size}}"])
    if word.starts_with("-") and rng.chance(0.5) {
      held = copy words[next..].first_items(rng.between(1, 5))
      slots.push(DrawnSlot { written: name, words: [held, copy held[..rng.between(1, held.size)]] })
      next += held.size
    } else {
      slots.push(DrawnSlot { written: word, words: [[word], [word]] })
      next += 1
    }

    // An empty variable goes where a subcommand is due for both readers.
    is_due = words.get(next) is some(later)
      and is_subcommand(later)
      and (next == 1 or is_subcommand(word))
      and slots.all(slot => slot.words[0] == slot.words[1])
    if is_due and rng.chance(0.5) {
      slots.push(DrawnSlot { written: "$V{slots.size}", words: [[], []] })
    }
  }

  slots
}

// Each variable stands where an argument would, and the second reader has other words in it.
fn draw_argument_slots(edit rng: Rng, words: [options.Word]) -> List<DrawnSlot> {
  var slots = List<DrawnSlot>(), next = 0
  while words.get(next) is some(word) {
    name = pick(edit rng, ["$V{slots.size}", "$\{V{slots.size}}", "$\{V{slots.size}:-}"])
    held = words[next..].first_items(rng.between(1, 4)).map(later => copy later.text)
    slot = match (if word.is_operand { rng.below(6) } else { 0 }) {
      0 => DrawnSlot { written: word.text, words: [[word.text], [word.text]] }
      1 => DrawnSlot { written: name, words: [[], pick<List<Text>>(edit rng, [[], ["-v"], ["x"]])] }
      2 => DrawnSlot { written: name, words: [[word.text], ["x"]] }
      3 => DrawnSlot { written: "\"{name}\"", words: [[word.text], [pick(edit rng, ["x", "-v"])]] }
      4 => DrawnSlot { written: "$\{NONE:-}{name}", words: [held, held] }
      else => DrawnSlot { written: name, words: [held, ["x"] + held[1..]] }
    }

    next += slot.words[0].size
    slots.push(slot)
  }

  slots
}

// A ~ stands for the variable, and a _ for its value.
const assignments: List<Text> = [
  `~="_"`,
  `export ~=" _ "`,
  `~=--old; ~="_"`,
  `~=; ~+=" _"`,
  `A="_"; ~=$A; A=--later`,
  `A=" "; ~="${A}_"`,
]

fn assign(edit rng: Rng, slots: [DrawnSlot], reader: Size) -> Text {
  var lines = List<Text>()
  for index, slot in slots {
    if slot.words[reader] == [slot.written] { continue }
    value = slot.words[reader].join(pick(edit rng, [" ", " \t", "\n  "])).replace("\"", "\\\"")
    form = if slot.written.starts_with("\"") { assignments[0] } else { pick(edit rng, assignments) }
    lines.push(form.replace("~", "V{index}").replace("_", value))
  }

  script(lines.join("\n"))
}

// A finding, with the index of the slot that it points to.
type Placed { slot: Int, code: Code, message: Text }

// Checks a command that has these texts for its slots. The model tests the tabs that are named.
fn placed(tool: Tool, before: Str, texts: [Text]) -> List<Placed> {
  source = before + script(texts.join(" "))
  var starts = List<Int>(), at = before.size + "```bash\n".size
  for text in texts {
    starts.push(at)
    at += text.size + 1
  }

  outcome = checker.check(tool, source)
  expect outcome.command_count == 1
  outcome.findings.map(finding => Placed {
    slot: starts.find_last_where(start => start <= finding.at) else -1,
    code: finding.code,
    message: split_path(finding.message).0,
  })
}

fn shown(findings: [Placed]) -> List<Text> {
  findings.map(finding => "{finding.slot}: {finding.message}").sorted()
}

test "options give the same findings in a variable as written out, for each reader" (seed: u64) {
  var rng = random.new(seed)
  for _ in 0..20 {
    (json, words) = draw_command(edit rng)
    tool = description.parse(json)
    slots = draw_slots(edit rng, words.map(word => word.text))

    // Each finding is given as often as one reader has it. One about a resource is given once.
    var expected = List<Placed>()
    for reader in 0..2 {
      own = placed(tool, "", slots.map(slot => slot.words[reader].join(" ")))
      for finding in own {
        count = if finding.code is :never_created {
          1
        } else {
          own.count(other => other == finding)
        }

        if expected.count(other => other == finding) < count { expected.push(finding) }
      }
    }

    tabs = group([("A", assign(edit rng, slots, 0)), ("B", assign(edit rng, slots, 1))])
    texts = slots.map(slot => slot.written)
    source = tabs + texts.join(" ")
    expect [source] + shown(placed(tool, tabs, texts)) == [source] + shown(expected)
  }
}

test "arguments give the same findings in a variable as written out, and an empty one is no word" (
  seed: u64,
) {
  var rng = random.new(seed)
  for _ in 0..20 {
    (json, words) = draw_command(edit rng)
    tool = description.parse(json)
    slots = draw_argument_slots(edit rng, words)

    var expected = List<Placed>()
    for reader in 0..2 {
      var excuses = slots.count(slot => slot.words[reader].is_empty())
      for finding in placed(tool, "", slots.map(slot => slot.words[reader].join(" "))) {
        if excuses > 0 and finding.message.contains("needs ARG") {
          excuses -= 1
        } else {
          expected.push(finding)
        }
      }
    }

    tabs = group([("A", assign(edit rng, slots, 0)), ("B", assign(edit rng, slots, 1))])
    texts = slots.map(slot => slot.written)
    source = tabs + texts.join(" ")
    expect (source, Set.of(shown(placed(tool, tabs, texts)))) == (source, Set.of(shown(expected)))
  }
}
