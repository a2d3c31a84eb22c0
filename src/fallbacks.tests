// Generated chains of || whose steps each need a missing machine. A step has to be reported unless
// the script copes with its failure.
import random { Rng }
import ./testing { Shell, pick, reported_in }

// A ~ stands for a line break.
const failures: List<Text> = [
  "exit",
  "exit 1",
  "exit 10 2>&1",
  "exit $?",
  "exit $(echo 0 || true)",
  "return",
  "return \"$code\"",
  "throw 'no machine'",
  "throw 0",
]

const others: List<Text> = [
  "true",
  "exit 0",
  "exit '0'",
  "return 0",
  "echo exit 1",
  "exit_later 1",
  "(exit 1)",
  "echo $(exit 1)",
]

fn Shell.failures(self) -> List<Text> {
  if @is_posix() { failures } else { failures + ["Exit 1", "exit(1)", "Throw $error"] }
}

fn Shell.others(self) -> List<Text> {
  if @is_posix() {
    others + ["if a; then exit 1; fi", "if a; then~exit 1~fi", "Exit 1"]
  } else {
    others + ["if ($a) \{ exit 1 }", "EXIT 0", "exit(0)"]
  }
}

// `gives_up` is whether the code ends the script with an error even if all of its steps succeed.
type Code { text: Text, gives_up: Bool = false, step: Int? = none }

// `is_needed` says of each step so far whether it has to succeed.
type Writer { shell: Shell, rng: Rng, is_needed: List<Bool> = [] }

fn Writer.step(edit self) -> Code {
  step = @is_needed.size
  @is_needed.push(true)
  frame = pick(edit @rng, ["_", "_", "_ | grep a", "echo $(_)"])
  Code { text: frame.replace("_", "cloud vm start m{step}"), step }
}

fn Writer.command(edit self, depth: Int) -> Code {
  match @rng.below(if depth < 2 { 4 } else { 3 }) {
    0 => @step()
    1 => Code { text: pick(edit @rng, @shell.failures()), gives_up: true }
    2 => Code { text: pick(edit @rng, @shell.others()) }
    else => @braces(depth + 1)
  }
}

fn Writer.braces(edit self, depth: Int) -> Code {
  var text: Text = pick(edit @rng, ["\{ ", "\{~", "\{ # exit 0~"]), gives_up = false, throws = false
  first_step = @is_needed.size
  for index in 0..@rng.between(1, 3) {
    code = if @rng.chance(0.3) { @chain(depth) } else { @command(depth: 2) }
    if index > 0 { text.add(pick(edit @rng, ["; ", "~"])) }
    text.add(code.text)
    gives_up = code.gives_up
    throws = code.text.starts_with("throw")
  }

  // Outside PowerShell, braces that give up by exit or return never run.
  if gives_up and not throws and @shell.is_posix() {
    for edit is_needed in @is_needed[first_step..] { is_needed = false }
  }

  end = pick(edit @rng, ["; }", ";}", "~}", if @shell.is_posix() { "; } >&2" } else { " }" }])
  Code { text: text + end, gives_up }
}

fn Writer.chain(edit self, depth: Int) -> Code {
  var last = @step()
  var text = copy last.text
  for _ in 0..@rng.between(1, 3) {
    fallback = @command(depth)
    if last.step is some(step) { @is_needed[step] = fallback.gives_up }
    text.add(pick(edit @rng, [" || ", "||", " ||~", " || # exit 1~"]) + fallback.text)
    last = fallback
  }

  Code { text }
}

test "a step is reported unless its fallback lets the reader carry on" (seed: u64) {
  var writer = Writer { shell: each(Shell.all), rng: random.new(seed) }
  var source = "```{writer.shell.info}\n"
  for _ in 0..5 {
    chain = writer.chain(depth: 0).text.replace("~", "\n")
    source.add("{writer.shell.typed(chain)}\n")
  }

  var expected = List<Text>()
  for step, is_needed in writer.is_needed {
    if is_needed {
      expected.push("vm \"m{step}\" was never created [never-created]")
    }
  }

  found = reported_in("{source}```").map(finding => finding.text)
  expect [source] + found == [source] + expected
}
