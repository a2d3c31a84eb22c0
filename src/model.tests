// Compares the checker with a plain model, which follows one reader at a time through a generated
// tutorial. The model shares no code with the checker.
import ./testing { findings_in }

table Name | text: Str {
  a        | "a"
  b        | "b"
  variable | "$VM"
}

type Command =
  | create_vm(Name, is_in_group: Bool)
  | start_vm(Name, is_in_group: Bool)
  | delete_vm(Name, is_in_group: Bool)
  | create_group
  | delete_group
  | select_group
  | assign(Name)

// A group of tabs at the top has these labels, and one inside it has X and Y.
table Menu | labels: Str {
  two      | "AB"
  reversed | "BA"
  other    | "BC"
  three    | "ABC"
}

type Move = run(Command) | open(Menu) | next_tab

// A reader is an order of liking.
const readers = ["ABC", "ACB", "BAC", "BCA", "CAB", "CBA"].flat_map(top => ["{top}XY", "{top}YX"])

type OpenTab { labels: Text, index: Size }
type Step { command: Command, line: Int, tabs: List<OpenTab> }
type Tutorial { lines: List<Text> = [], steps: List<Step> = [], open: List<OpenTab> = [] }

fn Command.text(self) -> Text {
  match self {
    :create_vm(name, is_in_group) => "cloud vm create {name.text}{group_option(is_in_group)}"
    :start_vm(name, is_in_group) => "cloud vm start {name.text}{group_option(is_in_group)}"
    :delete_vm(name, is_in_group) => "cloud vm delete {name.text}{group_option(is_in_group)}"
    :create_group => "cloud group create g"
    :delete_group => "cloud group delete g"
    :select_group => "cloud group use g"
    :assign(name) => "VM={name.text}"
  }
}

fn group_option(is_in_group: Bool) -> Str {
  if is_in_group { " -g g" } else { "" }
}

fn Tutorial.begin_tab(edit self, take tab: OpenTab) {
  @lines.push("<Tab title=\"{Char(tab.labels[tab.index])}\">")
  @open.push(tab)
}

// After a group's last tab, this closes the group.
fn Tutorial.next_tab(edit self) {
  tab = @open.pop() else return
  @lines.push("</Tab>")
  if tab.index + 1 == tab.labels.size { return @lines.push("</Tabs>") }
  @begin_tab(OpenTab { ..tab, index: tab.index + 1 })
}

fn write(moves: [Move]) -> Tutorial {
  var tutorial = Tutorial { lines: ["```sh", "VM=a", "```"] }
  for move in moves {
    match move {
      :run(command) => {
        tutorial.steps.push(Step { command, line: tutorial.lines.size + 2, tabs: tutorial.open })
        tutorial.lines.append(["```sh", command.text(), "```"])
      }
      :open(menu) if tutorial.open.size < 2 => {
        tutorial.lines.push("<Tabs>")
        tutorial.begin_tab(OpenTab {
          labels: if tutorial.open.is_empty() { menu.labels } else { "XY" },
          index: 0,
        })
      }
      :open(_) | :next_tab => tutorial.next_tab()
    }
  }

  while not tutorial.open.is_empty() { tutorial.next_tab() }
  tutorial
}

// What one reader has, each with the line that created it, and what has gone wrong for them.
type Account {
  variable: Text = "a",
  has_selected: Bool = false,
  has_deleted_group: Bool = false,
  things: Map<Text, Int> = Map(),
  troubles: Set<(Int, Text)> = Set(),
}

fn Account.need(edit self, thing: Str, line: Int) {
  if not @things.has(thing) { @troubles.add((line, "lacks {thing}")) }
}

fn Account.find_vm(edit self, name: Name, is_in_group: Bool, line: Int) -> Text {
  if is_in_group { @need(`group "g"`, line) }
  vm = "vm \"{if name is :variable { @variable[..] } else { name.text }}\""
  if is_in_group or @has_selected { "{vm} in group \"g\"" } else { vm }
}

fn Account.run(edit self, command: Command, line: Int) {
  match command {
    :create_vm(name, is_in_group) => {
      vm = @find_vm(name, is_in_group, line)
      if @has_selected and @has_deleted_group { @need(`group "g"`, line) }
      if @things.has(vm) { @troubles.add((line, "has {vm}")) }
      @things[vm] = line
    }
    :start_vm(name, is_in_group) | :delete_vm(name, is_in_group) => {
      vm = @find_vm(name, is_in_group, line)
      @need(vm, line)
      if command is :delete_vm(_, _) { @things.swap_remove(vm) }
    }
    :create_group => @things[`group "g"`] = line
    :assign(name) => if name is not :variable { @variable = name.text }
    :select_group => {
      @need(`group "g"`, line)
      @has_selected = true
    }
    :delete_group => {
      @need(`group "g"`, line)
      @has_deleted_group = true
      @things.retain((thing, _) => not thing.ends_with(`group "g"`))
    }
  }
}

fn troubles_of(reader: Str, steps: [Step]) -> Set<(Int, Text)> {
  var account = Account {}
  for step in steps {
    is_seen = step.tabs.all(
      tab => reader.bytes.filter(label => tab.labels.has(label))[0] == tab.labels[tab.index]
    )
    if is_seen { account.run(step.command, step.line) }
  }

  for thing, line in copy account.things {
    if thing.starts_with("vm") { account.troubles.add((line, "pays for {thing}")) }
  }

  account.troubles
}

// Reads a line of the report in the model's words.
fn trouble_in(finding: Str) -> (Int, Text) {
  line = finding.cut(':').0.to_int() else panic("a finding begins with its line")
  message = finding.cut(' ').1 else panic("a message follows the place")
  kind = if finding.ends_with("[left-behind]") {
    "pays for"
  } else if finding.ends_with("[already-exists]") {
    "has"
  } else {
    "lacks"
  }

  (line, "{kind} {message.cut_last('"').0}\"")
}

test "the findings are exactly what goes wrong for some reader" (moves: List<Move>) {
  tutorial = write(moves)
  var expected = Set<(Int, Text)>()
  for reader in readers { expected.add_all(troubles_of(reader, tutorial.steps)) }
  findings = findings_in(tutorial.lines.join("\n"))
  expect Set.of(findings.map(finding => trouble_in(finding))) == expected

  // The tabs that a finding names, favorite first, do lead to it.
  for finding in findings {
    named = (finding.cut_text("(tabs: ").1 else "").cut(')').0.replace(", ", "")
    for reader in readers {
      expect troubles_of(named + reader, tutorial.steps).has(trouble_in(finding))
    }
  }
}
