// Compares the checker with a plain model, which follows one reader at a time through a generated
// tutorial. The model shares no code with the checker.
import random { Rng }
import ./testing { actions_json, findings_in, pick }

// Each kind is inside the one before it.
type Kind = group | vm | disk

// A command's effects come in the order of their turns.
table Verb | turn: Int {
  uses     | 0
  selects  | 0
  assumes  | 0
  keeps    | 0
  deletes  | 1
  creates  | 2
  ensures  | 2
}

// One that's held in the variable O has the name that it had when O was assigned.
type Mention { verb: Verb, kind: Kind, name: Text, column: Int = 0, is_held: Bool = false }

// `held_column` is where a command has $O, which is after its other mentions.
type Effect =
  | run(mentions: List<Mention>, may_fail: Bool, held_column: Int?)
  | assign(Text)
  | hold(List<Mention>)

fn Mention.option(self) -> Text { "--{@verb.name}-{@kind.name}" }

// A group of tabs at the top has one of these sets of labels, and one inside it has X and Y.
const menus: List<Text> = ["AB", "BA", "BC", "ABC"]

// A reader is an order of liking.
const readers = ["ABC", "ACB", "BAC", "BCA", "CAB", "CBA"].flat_map(top => ["{top}XY", "{top}YX"])

// The marks that begin and end a group and a tab, with _ for the label.
table Style  | group: Str     | tab: Str              | tab_end: Str   | group_end: Str {
  mintlify   | "<Tabs>"       | `<Tab title="_">`     | "</Tab>"       | "</Tabs>"
  docusaurus | "<Tabs>"       | `<TabItem value="_">` | "</TabItem>"   | "</Tabs>"
  hugo       | `{{< tabs >}}` | `{{% tab "_" %}}`     | `{{% /tab %}}` | `{{< /tabs >}}`
  gitbook    | `{% tabs %}`   | `{% tab title="_" %}` | `{% endtab %}` | `{% endtabs %}`
  mkdocs     | "Choose:"      | `=== "_"`             | ""             | ""
  learn      | ""             | "# [Title](#tab/_)"   | ""             | "---"
}

type OpenTab { style: Style, labels: Text, index: Size = 0 }
type Step { effect: Effect, line: Int, tabs: List<OpenTab> }

type Tutorial {
  lines: List<Text> = [],
  steps: List<Step> = [],
  open: List<OpenTab> = [],
  quote: Text = "",  // What the lines of the next step begin with.
}

fn Tutorial.margin(self) -> Text { "    ".repeat(@open.count(tab => tab.style is :mkdocs)) }

fn Tutorial.add(edit self, line: Str) { @lines.push(@margin() + line) }

// The column of what's added next to a step's line.
fn Tutorial.column_after(self, line: Str) -> Int { @margin().size + @quote.size + line.size + 1 }

fn Tutorial.begin_tab(edit self, take tab: OpenTab) {
  if tab.index == 0 { @add(tab.style.group) }
  @add(tab.style.tab.replace("_", "{Char(tab.labels[tab.index])}"))
  @open.push(tab)
}

// After a group's last tab, this closes the group. A tab that ends in prose is closed on that line.
fn Tutorial.next_tab(edit self) {
  tab = @open.pop() else return
  if edit @lines.last() is some(last) and last.contains(prose) {
    last.add(tab.style.tab_end)
  } else {
    @add(tab.style.tab_end)
  }

  if tab.index + 1 == tab.labels.size { return @add(tab.style.group_end) }
  @begin_tab(OpenTab { ..tab, index: tab.index + 1 })
}

fn Tutorial.add_step(edit self, line: Str, take effect: Effect) {
  @add(@quote + line)
  @steps.push(Step { effect, line: @lines.size, tabs: @open })
}

fn Tutorial.add_script(edit self, line: Str, take effect: Effect) {
  @add("{@quote}```sh")
  @add_step(line, effect)
  @add("{@quote}```")
}

fn Tutorial.add_command(edit self, take mentions: List<Mention>, may_fail: Bool, has_held: Bool) {
  var line = "t"
  for edit mention in mentions {
    line.add(" {mention.option()} ")
    mention.column = @column_after(line)
    line.add(mention.name)
  }

  held_column: Int? = if has_held { @column_after("{line} ") } else { none }
  if has_held { line.add(" $O") }
  @add_script(if may_fail { "{line} || true" } else { line }, :run(mentions, may_fail, held_column))
}

fn Tutorial.add_options(edit self, take mentions: List<Mention>) {
  options = mentions.map(mention => "{mention.option()} {mention.name}")
  @add_script("O=\"{options.join(" ")}\"", :hold(mentions))
}

const prose = "Click it. <!-- </Tab></Tabs> --> "

// The mentions after the first are its containers.
fn Tutorial.add_comment(edit self, take mentions: List<Mention>, follows_prose: Bool) {
  verb = mentions[0].verb
  var line = "{if follows_prose { prose } else { "" }}<!-- doccheck:"
  for index, edit mention in mentions {
    line.add(" {if index == 0 { verb.name } else { "in" }} {mention.kind.name} ")
    mention.verb = if index == 0 or verb is :assumes | :keeps { verb } else { :uses }
    mention.column = @column_after(line)
    line.add(mention.name)
  }

  @add_step("{line} -->", :run(mentions, false, none))
}

// Only a vm named default exists from the start.
const all_names: List<Text> = ["a", "b", "default", "<name>", "MY_NAME", "$V"]
const verbs: List<Verb> = Verb.all + [Verb.creates, :creates, :deletes, :deletes, :uses, :selects]

// Each tutorial has only a few names, so that its steps often meet.
fn draw_tutorial(edit rng: Rng) -> Tutorial {
  names = List.filled_by(rng.between(1, 3), _ => pick(edit rng, all_names))
  var tutorial = Tutorial {}
  for _ in 0..rng.between(1, 30) {
    mentions = List.filled_by(pick(edit rng, [1, 1, 2, 3]), _ => Mention {
      verb: pick(edit rng, verbs),
      kind: pick(edit rng, Kind.all),
      name: pick(edit rng, names),
    })

    first = mentions[0]
    tutorial.quote = if rng.chance(0.1) { "> " } else { "" }
    match rng.below(14) {
      0 | 1 if tutorial.open.size < 2 => {
        labels: Text = if tutorial.open.is_empty() { pick(edit rng, menus) } else { "XY" }

        // Headings have no way to nest in each other.
        styles =
          Style.all.filter(style => style is not :learn or tutorial.open.last()?.style != style)
        tutorial.begin_tab(OpenTab { style: pick(edit rng, styles), labels })
      }
      0..=4 if not tutorial.open.is_empty() => tutorial.next_tab()
      5 if first.name == "$V" => tutorial.add_script("read V", :assign("$V"))
      5 => tutorial.add_script("V={first.name}", :assign(first.name))
      6 => tutorial.add_comment(
        [first] + mentions.filter(outer => Int(outer.kind) < Int(first.kind)),
        follows_prose: rng.chance(0.5),
      )
      7 => tutorial.add_options(if rng.chance(0.2) { [] } else { mentions })
      else => tutorial.add_command(mentions, may_fail: rng.chance(0.1), has_held: rng.chance(0.3))
    }
  }

  while not tutorial.open.is_empty() { tutorial.next_tab() }
  tutorial
}

// A thing is named as in a finding, such as `vm "a" in group "g"`.
type Trouble { place: Text, thing: Text, what: Text, code: Text }

type Fate = missing | given | made(line: Int, column: Int) | gone(how: Text)

// What has become of each thing that one reader has come across, and what has gone wrong for them.
type Account {
  variable: Text = "$V",
  held: List<Mention> = [],
  selected: Map<Kind, Text> = Map(),
  fates: Map<Text, Fate> = Map(),
  ever_made: Set<Text> = Set(),
  kept: Set<Text> = Set(),
  troubles: List<Trouble> = [],
}

fn is_existing(thing: Str) -> Bool { thing.starts_with(`vm "default"`) }

// A thing that a step is about, or that it's in.
type Level { thing: Text, is_selected: Bool }

fn Account.name(self, mention: Mention) -> Text {
  if mention.name == "$V" and not mention.is_held { @variable } else { mention.name }
}

// Returns the containers of what's mentioned, outermost first, and then the thing itself.
fn Account.levels(self, mention: Mention, command: [Mention]) -> List<Level> {
  var levels = List<Level>()
  for kind in Kind.all[..=Int(mention.kind)] {
    named: Mention? = if kind == mention.kind {
      mention
    } else {
      command.first_where(other => other.kind == kind)
    }

    name: Text = if named is some(given) { @name(given) } else { @selected.get(kind) else continue }
    around = if levels.last() is some(outer) { " in {outer.thing}" } else { "" }
    levels.push(Level { thing: "{kind.name} \"{name}\"{around}", is_selected: named is none })
  }

  levels
}

fn Account.run(edit self, command: [Mention], line: Int) {
  in_turn = command.sorted_by(mention => mention.verb.turn)
  for (mention, levels) in in_turn.map(mention => (mention, @levels(mention, command))) {
    for level in levels {
      _ = @fates.get_or_insert(
        level.thing,
        if is_existing(level.thing) { :given } else { :missing },
      )
    }

    @judge(mention.verb, levels, "{line}:{mention.column}")
    @change(mention, levels[levels.size - 1].thing, line)
  }
}

fn Account.judge(edit self, verb: Verb, levels: [Level], place: Str) {
  for level in levels {
    if verb is :creates | :ensures and level.is_selected and @fates[level.thing] is :gone(how) {
      @troubles.push(Trouble { place, thing: level.thing, what: how, code: "already-deleted" })
    }
  }

  thing = levels[levels.size - 1].thing
  is_needed = verb is :uses | :selects | :deletes
  complaint: (Text, Text) = match @fates[thing] {
    :missing if is_needed => ("was never created", "never-created")
    :gone(how) if is_needed => (how, "already-deleted")
    :given if verb is :creates => ("already exists", "already-exists")
    :made(line, _) if verb is :creates => ("was already created on line {line}", "already-exists")
    else => return
  }

  @troubles.push(Trouble { place, thing, what: complaint.0, code: complaint.1 })
}

fn Account.change(edit self, mention: Mention, thing: Str, line: Int) {
  match mention.verb {
    :uses => {}
    :selects => @selected[mention.kind] = @name(mention)
    :assumes => if @fates[thing] is not :made(_, _) { @fates[thing] = :given }
    :keeps => @kept.add(thing)
    :deletes => {
      @fates[thing] = :gone("was deleted on line {line}")
      for inner in @fates.keys() {
        if inner.ends_with(" in {thing}") and not is_existing(inner) {
          @fates[inner] = :gone("was deleted with its container on line {line}")
        }
      }
    }
    :creates | :ensures => {
      @fates[thing] = :made(line, mention.column)
      @ever_made.add(thing)
      for edit trouble in @troubles {
        if trouble.thing != thing or trouble.code != "never-created" { continue }
        trouble.what = "isn't created until line {line}"
        trouble.code = "out-of-order"
      }
    }
  }
}

fn follow(reader: Str, steps: [Step]) -> Account {
  var account = Account {}
  for step in steps {
    is_seen = step.tabs.all(
      tab => reader.bytes.filter(label => tab.labels.has(label))[0] == tab.labels[tab.index]
    )
    if not is_seen { continue }
    match step.effect {
      :assign(name) => account.variable = name
      :hold(mentions) => account.held =
        mentions.map(mention => Mention { ..mention, name: account.name(mention), is_held: true })
      :run(mentions, may_fail, held_column) => {
        count = account.troubles.size
        held = account.held.filter_map(mention => Mention { ..mention, column: try held_column })
        account.run(mentions + held, step.line)
        if may_fail { account.troubles.truncate(count) }
      }
    }
  }

  account
}

// `made_anywhere` is what any reader of the tutorial creates.
fn Account.final_troubles(self, made_anywhere: Set<Text>) -> List<Trouble> {
  var troubles = @troubles.filter(trouble => {
    is_placeholder = trouble.thing.split('"').get(1) is some("<name>" | "MY_NAME" | "$V")
    is_own = is_placeholder and not made_anywhere.has(trouble.thing)
    not (is_own and trouble.code == "never-created")
  })

  for thing, fate in @fates {
    is_free = thing.starts_with("group") or is_existing(thing)
    if fate is :made(line, column) and not is_free and not @kept.has(thing) {
      what = "is billable, and is never deleted"
      troubles.push(Trouble { place: "{line}:{column}", thing, what, code: "left-behind" })
    }
  }

  troubles
}

// Reads a line of the report, and returns it with the labels of the tabs that it names.
fn read_finding(finding: Str) -> (Trouble, Text)? {
  (place, rest) = finding.cut_text(": ")
  (message, code) = (try rest).trim_suffix("]").cut_text(" [")
  (sentence, tabs) = message.trim_suffix(")").cut_text(" (tabs: ")
  (thing, what) = sentence.cut_last('"')
  trouble = Trouble { place, thing: "{thing}\"", what: (try what).trim(), code: try code }
  (trouble, (tabs else "").replace(", ", ""))
}

// Says how the findings differ from what goes wrong for the readers, if they do.
fn disagreement(tutorial: Tutorial) -> Text? {
  source = tutorial.lines.join("\n")
  accounts = readers.map(reader => follow(reader, tutorial.steps))
  made_anywhere = Set.of(accounts.flat_map(account => account.ever_made.keys()))

  // Each finding is true, word for word, for every reader who favors the tabs that it names.
  var reported = Set<(Text, Text, Text)>(), by_tabs = Map<Text, List<List<Trouble>>>()
  for finding in findings_in(source, actions_json()) {
    (trouble, tabs) = read_finding(finding) else panic("a finding about a resource: {finding}")
    if not reported.add((trouble.place, trouble.thing, trouble.code)) { return "twice: {finding}" }
    outcomes = by_tabs.get_or_insert_by(
      tabs,
      () => readers.map(
        reader => follow(tabs + reader, tutorial.steps).final_troubles(made_anywhere)
      ),
    )
    if not outcomes.all(troubles => troubles.has(trouble)) { return "false: {finding}" }
  }

  // Nothing is missed. A step that's too early in one tab needn't also be reported for another.
  for trouble in accounts.flat_map(account => account.final_troubles(made_anywhere)) {
    is_too_early = reported.has((trouble.place, trouble.thing, "out-of-order"))
    is_reported = reported.has((trouble.place, trouble.thing, trouble.code))
      or (trouble.code == "never-created" and is_too_early)
    if not is_reported {
      return "missed: {trouble.place}: {trouble.thing} {trouble.what}"
    }
  }

  none
}

test "the findings are exactly what goes wrong for some reader" (seed: u64) {
  var rng = random.new(seed)
  for _ in 0..20 {
    tutorial = draw_tutorial(edit rng)
    expect disagreement(tutorial).map(how => "{how}\n{tutorial.lines.join("\n")}") == none
  }
}
