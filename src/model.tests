// Compares the checker with a plain model, which follows one reader at a time through a generated
// tutorial. The model shares no code with the checker.
import random { Rng }
import ./testing { Reported, actions_json, findings_in, pick }

// Each kind is inside the one before it.
type Kind = group | vm | disk

// A command's effects come in the order of their turns.
table Verb | turn: Int {
  uses     | 0
  selects  | 0
  assumes  | 0
  keeps    | 0
  deletes  | 1
  creates  | 2
  ensures  | 2
}

// `things` are its containers and then itself, and `life` is how many had that name before it.
type Id { kind: Kind, things: List<Text>, life: Int }

// One that's held in the variable O has the name and the id that it had when O was assigned.
type Mention {
  verb: Verb,
  kind: Kind,
  name: Text,
  column: Int = 0,
  is_held: Bool = false,
  id: Id? = none,
}

// `held_column` is where a command has $O, which is after its other mentions. If it's
// captured in the variable I, `output` is how that's written.
type Effect =
  | run(mentions: List<Mention>, may_fail: Bool, held_column: Int?, output: Text?)
  | assign(Text)
  | hold(List<Mention>)

fn Mention.option(self) -> Text { "--{@verb.name}-{@kind.name}" }

// A group of tabs at the top has one of these sets of labels, and one inside it has X and Y.
const menus: List<Text> = ["AB", "BA", "BC", "ABC"]

// A reader is an order of liking.
const readers = ["ABC", "ACB", "BAC", "BCA", "CAB", "CBA"].flat_map(top => ["{top}XY", "{top}YX"])

// The marks that begin and end a group and a tab, with _ for the label.
table Style  | group: Str     | tab: Str              | tab_end: Str   | group_end: Str {
  mintlify   | "<Tabs>"       | `<Tab title="_">`     | "</Tab>"       | "</Tabs>"
  docusaurus | "<Tabs>"       | `<TabItem value="_">` | "</TabItem>"   | "</Tabs>"
  hugo       | `{{< tabs >}}` | `{{% tab "_" %}}`     | `{{% /tab %}}` | `{{< /tabs >}}`
  gitbook    | `{% tabs %}`   | `{% tab title="_" %}` | `{% endtab %}` | `{% endtabs %}`
  mkdocs     | "Choose:"      | `=== "_"`             | ""             | ""
  learn      | ""             | "# [Title](#tab/_)"   | ""             | "---"
}

type OpenTab { style: Style, labels: Text, index: Size = 0 }
type Step { effect: Effect, line: Int, tabs: List<OpenTab> }

type Tutorial {
  lines: List<Text> = [],
  steps: List<Step> = [],
  open: List<OpenTab> = [],
  quote: Text = "",  // What the lines of the next step begin with.
}

fn Tutorial.margin(self) -> Text { "    ".repeat(@open.count(tab => tab.style is :mkdocs)) }

fn Tutorial.add(edit self, line: Str) { @lines.push(@margin() + line) }

// The column of what's added next to a step's line.
fn Tutorial.column_after(self, line: Str) -> Int { @margin().size + @quote.size + line.size + 1 }

fn Tutorial.begin_tab(edit self, take tab: OpenTab) {
  if tab.index == 0 { @add(tab.style.group) }
  @add(tab.style.tab.replace("_", "{Char(tab.labels[tab.index])}"))
  @open.push(tab)
}

// After a group's last tab, this closes the group. A tab that ends in prose is closed on that line.
fn Tutorial.next_tab(edit self) {
  tab = @open.pop() else return
  if edit @lines.last() is some(last) and last.contains(prose) {
    last.add(tab.style.tab_end)
  } else {
    @add(tab.style.tab_end)
  }

  if tab.index + 1 == tab.labels.size { return @add(tab.style.group_end) }
  @begin_tab(OpenTab { ..tab, index: tab.index + 1 })
}

fn Tutorial.add_step(edit self, line: Str, take effect: Effect) {
  @add(@quote + line)
  @steps.push(Step { effect, line: @lines.size, tabs: @open })
}

fn Tutorial.add_script(edit self, line: Str, take effect: Effect) {
  @add("{@quote}```sh")
  @add_step(line, effect)
  @add("{@quote}```")
}

fn Tutorial.add_command(
  edit self,
  take mentions: List<Mention>,
  may_fail: Bool,
  has_held: Bool,
  is_captured: Bool = false,
) {
  var line: Text = if is_captured { "I=$(t" } else { "t" }
  for edit mention in mentions {
    line.add(" {mention.option()} ")
    mention.column = @column_after(line)
    line.add(mention.name)
  }

  held_column: Int? = if has_held { @column_after("{line} ") } else { none }
  if has_held { line.add(" $O") }
  if is_captured { line.add(" | jq .id{@lines.size})") }
  output: Text? = if is_captured { copy line[2..] } else { none }
  @add_script(
    if may_fail { "{line} || true" } else { line },
    :run(mentions, may_fail, held_column, output),
  )
}

fn Tutorial.add_options(edit self, take mentions: List<Mention>) {
  options = mentions.map(mention => "{mention.option()} {mention.name}")
  @add_script("O=\"{options.join(" ")}\"", :hold(mentions))
}

const prose = "Click it. <!-- </Tab></Tabs> --> "

// The mentions after the first are its containers.
fn Tutorial.add_comment(edit self, take mentions: List<Mention>, follows_prose: Bool) {
  verb = mentions[0].verb
  var line = "{if follows_prose { prose } else { "" }}<!-- doccheck:"
  for index, edit mention in mentions {
    line.add(" {if index == 0 { verb.name } else { "in" }} {mention.kind.name} ")
    mention.verb = if index == 0 or verb is :assumes | :keeps { verb } else { :uses }
    mention.column = @column_after(line)
    line.add(mention.name)
  }

  @add_step("{line} -->", :run(mentions, false, none, none))
}

// Only a vm named default exists from the start.
const all_names: List<Text> = ["a", "b", "default", "<name>", "MY_NAME", "$V"]
const verbs: List<Verb> = Verb.all + [Verb.creates, :creates, :deletes, :deletes, :uses, :selects]

// Each tutorial has only a few names, so that its steps often meet.
fn draw_tutorial(edit rng: Rng, has_ids: Bool) -> Tutorial {
  var names = List.filled_by(rng.between(1, 3), _ => pick(edit rng, all_names))
  if has_ids { names.push("$I") }
  var tutorial = Tutorial {}
  for _ in 0..rng.between(1, 30) {
    mentions = List.filled_by(pick(edit rng, [1, 1, 2, 3]), _ => Mention {
      verb: pick(edit rng, verbs),
      kind: pick(edit rng, Kind.all),
      name: pick(edit rng, names),
    })

    first = mentions[0]
    tutorial.quote = if rng.chance(0.1) { "> " } else { "" }
    match rng.below(14) {
      0 | 1 if tutorial.open.size < 2 => {
        labels: Text = if tutorial.open.is_empty() { pick(edit rng, menus) } else { "XY" }

        // Headings have no way to nest in each other.
        styles =
          Style.all.filter(style => style is not :learn or tutorial.open.last()?.style != style)
        tutorial.begin_tab(OpenTab { style: pick(edit rng, styles), labels })
      }
      0..=4 if not tutorial.open.is_empty() => tutorial.next_tab()
      5 if first.name == "$V" => tutorial.add_script("read V", :assign("$V"))
      5 if first.name != "$I" => tutorial.add_script("V={first.name}", :assign(first.name))
      6 => tutorial.add_comment(
        [first] + mentions.filter(outer => Int(outer.kind) < Int(first.kind)),
        follows_prose: rng.chance(0.5),
      )
      7 => tutorial.add_options(if rng.chance(0.2) { [] } else { mentions })
      8 | 9 if has_ids => tutorial.add_command(
        [Mention { ..first, verb: pick(edit rng, [Verb.creates, :ensures]), name: names[0] }]
          + mentions[1..],
        may_fail: rng.chance(0.1),
        has_held: rng.chance(0.3),
        is_captured: true,
      )
      else => tutorial.add_command(mentions, may_fail: rng.chance(0.1), has_held: rng.chance(0.3))
    }
  }

  while not tutorial.open.is_empty() { tutorial.next_tab() }
  tutorial
}

// A thing is named as in a finding, such as `vm "a" in group "g"`.
type Trouble { place: Text, thing: Text, what: Text, code: Text }

type Fate = missing | given | made(line: Int, column: Int) | gone(how: Text)

// What has become of each thing that one reader has come across, and what has gone wrong for them.
type Account {
  variable: Text = "$V",
  output: Text = "$I",
  id: Id? = none,
  held: List<Mention> = [],
  selected: Map<Kind, Mention> = Map(),
  fates: Map<Text, Fate> = Map(),
  endings: Map<Text, List<Text>> = Map(),  // How each went that has been replaced.
  ever_made: Set<Text> = Set(),
  kept: Set<Text> = Set(),
  kept_by_id: Set<Text> = Set(),  // Until each is replaced.
  troubles: List<Trouble> = [],
}

fn is_existing(thing: Str) -> Bool { thing.starts_with(`vm "default"`) }

// A thing that a step is about, or that it's in.
type Level { thing: Text, is_selected: Bool }

fn Account.filled(self, mention: Mention) -> Mention {
  if mention.is_held { return mention }
  match mention.name {
    "$V" => Mention { ..mention, name: @variable }
    "$I" => Mention {
      ..mention,
      name: @output,
      id: if @id?.kind == mention.kind { @id } else { none },
    }
    else => mention
  }
}

// An id counts where it's used, selected, deleted or kept, or names a container.
fn with_ids_that_count(take command: List<Mention>) -> List<Mention> {
  kinds = command.map(mention => mention.kind)
  for index, edit mention in command {
    is_container =
      kinds.find(mention.kind) == index and kinds.any(kind => Int(kind) > Int(mention.kind))
    if mention.verb is not (:uses | :selects | :deletes | :keeps) and not is_container {
      mention.id = none
    }
  }

  command
}

// Returns the containers of what's mentioned, outermost first, and then the thing itself.
fn Account.levels(self, mention: Mention, command: [Mention]) -> List<Level> {
  var levels = List<Level>()
  for kind in Kind.all[..=Int(mention.kind)] {
    named: Mention? = if kind == mention.kind {
      mention
    } else {
      command.first_where(other => other.kind == kind)
    }

    given = named else @selected.get(kind) else continue
    if given.id is some(id) {
      levels = id.things.map(thing => Level {
        thing,
        is_selected: named is none
          or (is_existing(id.things[id.things.size - 1]) and not is_existing(thing)),
      })
    } else {
      around = if levels.last() is some(outer) { " in {outer.thing}" } else { "" }
      levels.push(Level {
        thing: "{kind.name} \"{given.name}\"{around}",
        is_selected: named is none,
      })
    }
  }

  levels
}

// Returns the id that the command prints.
fn Account.run(edit self, written: [Mention], line: Int) -> Id? {
  command = with_ids_that_count(written.map(mention => @filled(mention)))
  in_turn = command
    .map(mention => if mention.id is not none and mention.verb is :creates | :ensures {
      Mention { ..mention, verb: :uses }
    } else {
      mention
    })
    .sorted_by(mention => mention.verb.turn)

  var made = Map<Text, Id>()
  for (mention, levels) in in_turn.map(mention => (mention, @levels(mention, command))) {
    for level in levels {
      _ = @fates.get_or_insert(
        level.thing,
        if is_existing(level.thing) { :given } else { :missing },
      )
    }

    (thing, place) = (levels[levels.size - 1].thing, "{line}:{mention.column}")
    if mention.verb is :selects { @selected[mention.kind] = mention }
    if mention.id is some(id) and @endings.get(thing)?.get(id.life) is some(how) {
      if mention.verb is :uses | :selects | :deletes {
        @troubles.push(Trouble { place, thing, what: how, code: "already-deleted" })
      }

      continue
    }

    @judge(mention.verb, levels, place)
    @change(mention, thing, line)
    if mention.verb is :creates | :ensures {
      things = levels.map(level => copy level.thing)
      made[thing] = Id { kind: mention.kind, things, life: @endings.get(thing)?.size else 0 }
    }
  }

  if made.values() is [only] { only } else { none }
}

fn Account.judge(edit self, verb: Verb, levels: [Level], place: Str) {
  for level in levels {
    if verb is :creates | :ensures and level.is_selected and @fates[level.thing] is :gone(how) {
      @troubles.push(Trouble { place, thing: level.thing, what: how, code: "already-deleted" })
    }
  }

  thing = levels[levels.size - 1].thing
  is_needed = verb is :uses | :selects | :deletes
  complaint: (Text, Text) = match @fates[thing] {
    :missing if is_needed => ("was never created", "never-created")
    :gone(how) if is_needed => (how, "already-deleted")
    :given if verb is :creates => ("already exists", "already-exists")
    :made(line, _) if verb is :creates => ("was already created on line {line}", "already-exists")
    else => return
  }

  @troubles.push(Trouble { place, thing, what: complaint.0, code: complaint.1 })
}

fn Account.change(edit self, mention: Mention, thing: Str, line: Int) {
  match mention.verb {
    :uses | :selects => {}
    :assumes => if @fates[thing] is not :made(_, _) { @fates[thing] = :given }
    :keeps if mention.id is not none => @kept_by_id.add(thing)
    :keeps => @kept.add(thing)
    :deletes => {
      @fates[thing] = :gone("was deleted on line {line}")
      for inner in @fates.keys() {
        if inner.ends_with(" in {thing}") and not is_existing(inner) {
          @fates[inner] = :gone("was deleted with its container on line {line}")
        }
      }
    }
    :creates | :ensures => {
      if @fates[thing] is :gone(how) {
        @endings.get_or_insert(thing, []).push(how)
        _ = @kept_by_id.swap_remove(thing)
      }

      @fates[thing] = :made(line, mention.column)
      @ever_made.add(thing)
      for edit trouble in @troubles {
        if trouble.thing != thing or trouble.code != "never-created" { continue }
        trouble.what = "isn't created until line {line}"
        trouble.code = "out-of-order"
      }
    }
  }
}

fn follow(reader: Str, steps: [Step]) -> Account {
  var account = Account {}
  for step in steps {
    is_seen = step.tabs.all(
      tab => reader.bytes.filter(label => tab.labels.has(label))[0] == tab.labels[tab.index]
    )
    if not is_seen { continue }
    match step.effect {
      :assign(name) => account.variable = name
      :hold(mentions) =>
        account.held = mentions.map(mention => Mention { ..account.filled(mention), is_held: true })
      :run(mentions, may_fail, held_column, output) => {
        count = account.troubles.size
        held = account.held.filter_map(mention => Mention { ..mention, column: try held_column })
        id = account.run(mentions + held, step.line)
        if output is some(written) {
          account.output = written
          account.id = id
        }

        if may_fail { account.troubles.truncate(count) }
      }
    }
  }

  account
}

// `made_anywhere` is what any reader of the tutorial creates.
fn Account.final_troubles(self, made_anywhere: Set<Text>) -> List<Trouble> {
  var troubles = @troubles.filter(trouble => {
    is_placeholder = trouble.thing.split('"').get(1) is some(name)
      and (name is "<name>" | "MY_NAME" or name.starts_with("$"))
    is_own = is_placeholder and not made_anywhere.has(trouble.thing)
    not (is_own and trouble.code == "never-created")
  })

  for thing, fate in @fates {
    is_free = thing.starts_with("group") or is_existing(thing)
    if fate is :made(line, column)
        and not is_free
        and not @kept.has(thing)
        and not @kept_by_id.has(thing) {
      what = "is billable, and is never deleted"
      troubles.push(Trouble { place: "{line}:{column}", thing, what, code: "left-behind" })
    }
  }

  troubles
}

// Reads a line of the report, and returns it with the labels of the tabs that it names.
fn read_finding(line: Str) -> (Trouble, Text)? {
  finding = Reported(line)
  (thing, what) = try finding.about_resource()
  trouble = Trouble { place: "{finding.line}:{finding.column}", thing, what, code: finding.code }
  (trouble, finding.named("tabs").join(""))
}

// Says how the findings differ from what goes wrong for the readers, if they do.
fn disagreement(tutorial: Tutorial) -> Text? {
  source = tutorial.lines.join("\n")
  accounts = readers.map(reader => follow(reader, tutorial.steps))
  made_anywhere = Set.of(accounts.flat_map(account => account.ever_made.keys()))

  // Each finding is true, word for word, for every reader who favors the tabs that it names.
  var reported = Set<(Text, Text, Text)>(), by_tabs = Map<Text, List<List<Trouble>>>()
  for finding in findings_in(source, actions_json()) {
    (trouble, tabs) = read_finding(finding) else panic("a finding about a resource: {finding}")
    if not reported.add((trouble.place, trouble.thing, trouble.code)) { return "twice: {finding}" }
    outcomes = by_tabs.get_or_insert_by(
      tabs,
      () => readers.map(
        reader => follow(tabs + reader, tutorial.steps).final_troubles(made_anywhere)
      ),
    )
    if not outcomes.all(troubles => troubles.has(trouble)) { return "false: {finding}" }
  }

  // Nothing is missed. A step that's too early in one tab needn't also be reported for another.
  for trouble in accounts.flat_map(account => account.final_troubles(made_anywhere)) {
    is_too_early = reported.has((trouble.place, trouble.thing, "out-of-order"))
    is_reported = reported.has((trouble.place, trouble.thing, trouble.code))
      or (trouble.code == "never-created" and is_too_early)
    if not is_reported {
      return "missed: {trouble.place}: {trouble.thing} {trouble.what}"
    }
  }

  none
}

test "the findings are exactly what goes wrong for some reader" (seed: u64) {
  var rng = random.new(seed)
  for _ in 0..20 {
    tutorial = draw_tutorial(edit rng, has_ids: false)
    expect disagreement(tutorial).map(how => "{how}\n{tutorial.lines.join("\n")}") == none
  }
}

test "with captured ids, the findings are exactly what goes wrong for some reader" (seed: u64) {
  var rng = random.new(seed)
  for _ in 0..20 {
    tutorial = draw_tutorial(edit rng, has_ids: true)
    expect disagreement(tutorial).map(how => "{how}\n{tutorial.lines.join("\n")}") == none
  }
}
