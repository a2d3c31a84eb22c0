// Compares the checker with a plain model, which takes one reader at a time through a generated
// script and writes out their steps. The checker then only has to judge those, in a row.
import random { Rng }
import ./testing { Reported, command_count, findings_in, pick, script }

// A word is a name such as `a`, a variable such as `$V` or `$1`, or one with a default.
type Form =
  | step(line: Int, verb: Text, word: Text, may_fail: Bool)
  | assign(name: Text, value: Text, is_local: Bool)
  | capture(line: Int, word: Text, is_local: Bool)  // It creates a machine, and I gets its id.
  | repeat(list: List<Text>, body: List<Form>)      // Its variable is V.
  | define(name: Text, body: List<Form>)
  | call(name: Text, words: List<Text>, may_fail: Bool)
  | trap(body: List<Form>, is_on_exit: Bool)
  | choose(List<Arm>)

// An `asks` is a condition that only the reader knows.
type Test = equals(word: Text, name: Text) | asks(Text) | otherwise

type Arm { test: Test, body: List<Form>, gives_up: Bool }

// A block with a `tab` is only seen by the readers who like that one.
type Listing { tab: Text?, has_shebang: Bool, body: List<Form> }

type Writer {
  rng: Rng,
  has_ids: Bool,
  lines: List<Text> = [],
  step_lines: List<Int> = [],
  meanings: Map<Int, List<Text>> = Map(),  // What's true of the readers who take the arm on a line.
  has_elif: Bool = false,
}

type Setting { depth: Int = 0, is_in_function: Bool = false, is_in_trap: Bool = false }

fn Writer.add(edit self, take line: Text) { @lines.push(line) }

fn Writer.word(edit self, setting: Setting) -> Text {
  words: List<Text> = ["a", "b", "$V", "$W", `${W:-c}`, "$1", `${2:-b}`]
  pick(edit @rng, words[..if setting.is_in_function { 7 } else { 5 }])
}

fn Writer.step(edit self, setting: Setting) -> Form {
  verb = pick(edit @rng, ["create", "delete", "start "])
  word: Text = if @has_ids and verb != "create" and @rng.chance(0.6) {
    "$I"
  } else {
    @word(setting)
  }

  may_fail = @rng.chance(0.1)
  @add("cloud vm {verb} \"{word}\" --x=1{if may_fail { " || true" } else { "" }}")
  @step_lines.push(@lines.size)
  :step(@lines.size, verb, word, may_fail)
}

fn Writer.capture(edit self, setting: Setting) -> Form {
  (word, is_local) = (@word(setting), setting.is_in_function and @rng.chance(0.5))
  @add("{if is_local { "local " } else { "" }}I=$(")
  @add("cloud vm create \"{word}\" --x=1)")
  @step_lines.push(@lines.size)
  :capture(@lines.size, word, is_local)
}

fn Writer.body(edit self, outer: Setting) -> List<Form> {
  var forms = List<Form>()
  for _ in 0..@rng.between(1, if outer.depth == 0 { 4 } else { 2 }) {
    forms.push(@form(Setting { ..outer, depth: outer.depth + 1 }))
  }

  forms
}

fn Writer.enclosed(edit self, take start: Text, setting: Setting, take end: Text) -> List<Form> {
  @add(start)
  body = @body(setting)
  @add(end)
  body
}

fn Writer.form(edit self, setting: Setting) -> Form {
  function: Text = pick(edit @rng, ["f", "g"])
  words = List.filled_by(@rng.between(0, 2), _ => @word(setting))
  match @rng.below(if setting.depth < 4 { 15 } else { 7 }) {
    0 | 1 => {
      (name, is_local) = (pick(edit @rng, ["V", "W"]), setting.is_in_function and @rng.chance(0.5))
      value: Text = if name == "W" and @rng.chance(0.2) { "" } else { @word(setting) }
      @add("{if is_local { "local " } else { "" }}{name}={value}")
      :assign(name, value, is_local)
    }
    2 | 3 => {
      may_fail = @rng.chance(0.1)
      @add("{if may_fail { "! " } else { "" }}{function} {words.join(" ")}")
      :call(function, words, may_fail)
    }
    7 => :repeat(words, @enclosed("for V in {words.join(" ")}; do", setting, "done"))
    8 | 9 => :define(
      function,
      @enclosed("{function}() \{", Setting { ..setting, is_in_function: true }, "}"),
    )
    10 if not setting.is_in_trap => {
      signal = pick(edit @rng, ["EXIT", "EXIT", "INT"])
      inner = Setting { depth: setting.depth, is_in_trap: true }
      if @rng.chance(0.8) {
        return :trap(@enclosed("trap '", inner, "' {signal}"), signal == "EXIT")
      }

      @add("trap - {signal}")
      :trap([], signal == "EXIT")
    }
    11 | 12 => @lone_or_pair(setting)
    13 => @full_menu(setting)
    14 => @braces(setting)
    4 if @has_ids => @capture(setting)
    else => @step(setting)
  }
}

// Its branches can do anything, or nothing.
fn Writer.lone_or_pair(edit self, setting: Setting) -> Form {
  (word, name, question) =
    (@word(setting), pick(edit @rng, ["a", "b"]), pick(edit @rng, ["p", "q"]))
  is_known = @rng.chance(0.4)
  is_case = is_known and @rng.chance(0.5)
  @add(
    if is_case {
      "case {word} in {name})"
    } else if is_known {
      "if [ \"{word}\" = {name} ]; then"
    } else {
      "if {question}; then"
    }
  )
  @meanings[@lines.size] = [question]
  var arms: List<Arm> = [
    @arm(if is_known { :equals(word, name) } else { :asks(question) }, setting),
  ]
  if @rng.chance(0.6) {
    @add(if is_case { ";; *)" } else { "else" })
    @meanings[@lines.size] = ["not {question}"]
    arms.push(@arm(:otherwise, setting))
  }

  @add(if is_case { "esac" } else { "fi" })
  :choose(arms)
}

// They're a branch that's taken unless it gives up.
fn Writer.braces(edit self, setting: Setting) -> Form {
  @add(pick(edit @rng, ["ls || \{", "[ -f x ] && \{"]))
  arm = @arm(:otherwise, setting)
  @add("}")
  :choose([arm])
}

fn Writer.arm(edit self, take test: Test, setting: Setting) -> Arm {
  body = @body(setting)
  gives_up = @rng.chance(0.1)
  if gives_up { @add("exit 1") }
  Arm { test, body, gives_up }
}

// Every branch is an alternative, and the conditions come in any order.
fn Writer.full_menu(edit self, setting: Setting) -> Form {
  is_case = @rng.chance(0.6)
  var questions: List<Text> = if is_case { ["x", "y", "z"] } else { ["r", "s"] }
  @rng.shuffle(edit questions)
  if not is_case { @has_elif = true }
  if not is_case and @rng.chance(0.3) { _ = questions.pop() }

  var arms = List<Arm>()
  for index, question in questions {
    opener = if is_case { ["case $U in", ";;"] } else { ["if", "elif"] }
    @add("{opener[min(index, 1)]} {question}{if is_case { ")" } else { "; then" }}")
    @meanings[@lines.size] = [question]
    arms.push(Arm {
      test: :asks(question),
      body: [@step(setting)] + @body(setting),
      gives_up: false,
    })
  }

  if not is_case {
    @add("else")
    @meanings[@lines.size] = questions.map(question => "not {question}")
    arms.push(Arm { test: :otherwise, body: [@step(setting)], gives_up: false })
  }

  @add(if is_case { "esac" } else { "fi" })
  :choose(arms)
}

fn Writer.listing(edit self, take tab: Text?) -> Listing {
  has_shebang = @rng.chance(0.3)
  @add("```sh")
  if has_shebang { @add("#!/bin/sh") }
  body = @body(Setting {})
  @add("```")
  Listing { tab, has_shebang, body }
}

fn Writer.tutorial(edit self) -> List<Listing> {
  @lines = ["```sh", "V=a W=b", "```"]
  var listings = List<Listing>()
  for _ in 0..@rng.between(1, 4) {
    if @rng.chance(0.6) {
      listings.push(@listing(none))
      continue
    }

    @add("<Tabs>")
    for tab in ["A", "B"] {
      @add("<Tab title=\"{tab}\">")
      listings.push(@listing(tab))
      @add("</Tab>")
    }

    @add("</Tabs>")
  }

  listings
}

// A reader is all that's true of them: their tab, and the answer to each question.
fn all_readers() -> List<List<Text>> {
  var readers: List<List<Text>> = [[]]
  menus: List<List<Text>> = [
    ["A", "B"],
    ["x", "y", "z"],
    ["p", "not p"],
    ["q", "not q"],
    ["r", "not r"],
    ["s", "not s"],
  ]
  for menu in menus {
    readers = readers.flat_map(reader => menu.map(fact => reader + [fact]))
  }

  readers
}

type Waiting { body: List<Form>, is_for_block: Bool }

// One reader's shell. `linked` has the questions that are some alternative's, for any reader.
type Shell {
  reader: List<Text>,
  linked: Set<Text>,
  met: Set<Text> = Set(),  // Those that are for this one.
  variables: Map<Text, Text> = Map.of_pairs([("V", "a"), ("W", "b"), ("I", "$I")]),
  functions: Map<Text, List<Form>> = Map(),
  running: List<Text> = [],
  hidden: Map<Text, Text> = Map(),  // The values that the running function's locals hide.
  trap: Waiting? = none,
  has_shebang: Bool = false,
  steps: List<(Int, Text)> = [],  // Each with the line that it's from.
}

fn Shell.value(self, word: Str) -> Text {
  name = word.strip_prefix("$") else return word
  own = @variables.get(name.trim_prefix("\{")[..1]) else ""
  if own.is_empty() { (name.trim_suffix("}").cut('-').1 else "") } else { own }
}

fn Shell.values(self, words: [Text]) -> List<Text> {
  words.map(word => @value(word)).filter(value => not value.is_empty())
}

fn Shell.run(edit self, forms: [Form], may_fail: Bool = false) {
  for form in forms {
    match form {
      :step(line, verb, word, own) => {
        fallback = if own or may_fail { " || true" } else { "" }
        @steps.push((line, "cloud vm {verb} \"{@value(word)}\"{fallback}"))
      }
      :assign(name, value, is_local) => {
        if is_local { _ = @hidden.get_or_insert(name, @variables[name]) }
        @variables[name] = @value(value)
      }
      :capture(line, word, is_local) => {
        if is_local { _ = @hidden.get_or_insert("I", @variables["I"]) }

        // Written out, each id has a variable of its own.
        @variables["I"] = "$I{@steps.size}"
        @steps.push((line - 1, "I{@steps.size}=$("))
        @steps.push(
          (line, "cloud vm create \"{@value(word)}\"){if may_fail { " || true" } else { "" }}")
        )
      }
      :repeat(list, body) => for value in @values(list) {
        @variables["V"] = value
        @run(body, may_fail)
      }
      :define(name, body) => @functions[name] = body
      :call(name, words, own) => @call(name, words, own or may_fail)
      :trap(body, is_on_exit) => if is_on_exit {
        @trap = Waiting { body, is_for_block: @has_shebang }
      }
      :choose(arms) => for arm in @taken(arms) { @run(arm.body, may_fail) }
    }
  }
}

fn Shell.call(edit self, name: Str, words: [Text], may_fail: Bool) {
  body = copy (@functions.get(name) else return)
  if @running.has(name) { return }
  values = @values(words)
  outer = replace(edit @hidden, Map.of_pairs([("1", @value("$1")), ("2", @value("$2"))]))
  @variables["1"] = values.get(0) else ""
  @variables["2"] = values.get(1) else ""
  @running.push(name)
  @run(body, may_fail)
  _ = @running.pop()
  for hidden, value in replace(edit @hidden, outer) { @variables[hidden] = value }
}

// `functions` gains those that the forms define.
fn is_busy(forms: [Form], edit functions: Map<Text, List<Form>>, running: [Text]) -> Bool {
  for form in forms {
    does_something = match form {
      :step(_, _, _, _) | :assign(_, _, _) | :capture(_, _, _) => true
      :repeat(_, body) => is_busy(body, edit functions, running)
      :define(name, body) => {
        functions[name] = body
        false
      }
      :call(name, _, _) => not running.has(name)
        and is_busy(copy (functions.get(name) else []), edit functions, running + [name])
      :choose(arms) =>
        arms.any(arm => not arm.gives_up and is_busy(arm.body, edit functions, running))
      :trap(_, _) => false
    }

    if does_something { return true }
  }

  false
}

fn Shell.taken(edit self, arms: [Arm]) -> List<Arm> {
  busy_count = arms.count(arm => {
    var functions = copy @functions
    not arm.gives_up and is_busy(arm.body, edit functions, @running)
  })

  for arm in arms {
    if busy_count >= 2 and arm.test is :asks(question) { @met.add(question) }
  }

  is_open = arms[0].test is :asks(question) and not @linked.has(question) and busy_count < 2
  fitting = arms.filter(
    arm => is_open or match arm.test {
      :equals(word, name) => @value(word) == name
      :asks(question) => @reader.has(question)
      :otherwise => true
    }
  )

  fitting.first_items(if is_open { arms.size } else { 1 }).filter(arm => not arm.gives_up)
}

// A trap that's set while one is running never runs.
fn Shell.run_trap(edit self) {
  waiting = @trap.take() else return
  @run(waiting.body)
  @trap = none
}

fn follow(listings: [Listing], reader: [Text], linked: Set<Text>) -> Shell {
  var shell = Shell { reader: copy reader, linked }
  for listing in listings {
    if listing.tab is some(tab) and not reader.has(tab) { continue }
    shell.has_shebang = listing.has_shebang
    shell.run(listing.body)
    if shell.trap?.is_for_block == true { shell.run_trap() }
  }

  shell.run_trap()
  shell
}

// Returns each reader's steps, once it's known which questions are linked. Linking one can put
// another's statement out of reach, so the first few tries start afresh.
fn written_out(listings: [Listing], readers: [List<Text>]) -> List<List<(Int, Text)>> {
  var linked = Set<Text>(), tries = 0
  loop {
    shells = readers.map(reader => follow(listings, reader, linked))
    tries += 1
    var met = if tries <= 4 { Set<Text>() } else { copy linked }
    for shell in shells { met.add_all(shell.met) }
    if met == linked { return shells.map(shell => copy shell.steps) }
    linked = met
  }
}

// Every step's word is in the same column.
type Trouble { line: Int, machine: Text, what: Text, code: Text }

fn trouble_in(finding: Reported) -> Trouble? {
  if finding.column != 17 { return none }
  (resource, what) = try finding.about_resource()
  spelling = (try resource.strip_prefix("vm \"")).trim_suffix("\"")

  // A step with an empty name prints no id. Its output is spelled as the step is, which differs
  // once that's written out.
  machine = if spelling.starts_with("$(") { "output" } else { spelling }
  Trouble { line: finding.line, machine, what, code: finding.code }
}

// Checks the steps in a row, and puts back the lines that they're from.
fn troubles_of(steps: [(Int, Text)]) -> List<Trouble> {
  findings_in(script(steps.map(step => step.1).join("\n"))).map(finding => {
    trouble = trouble_in(Reported(finding)) else panic("a finding about a machine: {finding}")
    (start, number) = trouble.what.cut_text("line ")
    what: Text = if number?.to_int() is some(line) {
      "{start}line {steps[line - 2].0}"
    } else {
      start
    }

    Trouble { ..trouble, line: steps[trouble.line - 2].0, what }
  })
}

// Says how the findings differ from those for the readers' steps, if they do.
fn disagreement(writer: Writer, listings: [Listing]) -> Text? {
  source = writer.lines.join("\n")
  readers = all_readers()
  var by_steps = Map<List<(Int, Text)>, List<Trouble>>()
  outcomes = written_out(listings, readers)
    .map(steps => copy by_steps.get_or_insert_by(steps, () => troubles_of(steps)))

  var reported = List<Trouble>(), option_lines = List<Int>(), said = Set<(Text, Trouble)>()
  for text in findings_in(source) {
    finding = Reported(text)
    if finding.code == "unknown-option" {
      option_lines.push(finding.line)
      continue
    }

    trouble = trouble_in(finding) else return "odd: {text}"
    if not said.add((finding.sentence, trouble)) { return "twice: {text}" }
    reported.push(trouble)

    // An `elif` is named without the conditions before it, so that says less about the reader.
    facts = finding.named("tabs") + finding.named("branches").flat_map(branch => {
      copy writer.meanings[branch.trim_prefix("line ").to_int() else panic("a branch has a line")]
    })

    var verdicts = List<Bool>()
    for index, reader in readers {
      if facts.all(fact => reader.has(fact)) { verdicts.push(outcomes[index].has(trouble)) }
    }

    if not verdicts.has(true) or (verdicts.has(false) and not writer.has_elif) {
      return "false: {text}"
    }
  }

  if option_lines != writer.step_lines or command_count(source) != option_lines.size {
    return "options"
  }

  // Where readers part, a step that's wrong in the same way for several is only reported for one.
  for trouble in by_steps.values().flat_map(troubles => troubles) {
    is_covered = by_steps.size > 1 and reported.any(other => {
      (other.line, other.machine) == (trouble.line, trouble.machine)
        and (other.code == trouble.code
          or (trouble.code, other.code) == ("never-created", "out-of-order"))
    })

    if not is_covered and not reported.has(trouble) {
      return "missed: {trouble.line}: {trouble.machine} {trouble.what}"
    }
  }

  none
}

test "a script has the findings of each reader's steps written out" (seed: u64) {
  var rng = random.new(seed)
  for _ in 0..5 {
    var writer = Writer { rng: random.new(u64(rng.below(1 << 60))), has_ids: false }
    listings = writer.tutorial()
    expect disagreement(writer, listings).map(how => "{how}\n{writer.lines.join("\n")}") == none
  }
}

test "a script that captures ids has the findings of each reader's steps written out" (seed: u64) {
  var rng = random.new(seed)
  for _ in 0..5 {
    var writer = Writer { rng: random.new(u64(rng.below(1 << 60))), has_ids: true }
    listings = writer.tutorial()
    expect disagreement(writer, listings).map(how => "{how}\n{writer.lines.join("\n")}") == none
  }
}
