// Helpers for tests that check a whole tutorial against the example's tool.
import random { Rng }
import ./checker
import ./description
import ./report

pub const cloud_json: [u8] = embed "../examples/cloud.json"

// A tool with an option such as `--creates-vm NAME` for each action and kind, so that one command
// can do anything to any resources.
pub fn actions_json() -> Text {
  options = ["group", "vm", "disk"].flat_map(kind => description.Action.all.map(action => {
    effect = "\"resource\": \"{kind}\", \"action\": \"{action.name}\""
    "\{\"name\": \"--{action.name}-{kind}\", \"repeatable\": true, {effect}}"
  }))

  """
    \{"name": "t", "options": [{options.join(", ")}], "resources": \{
      "group": \{},
      "vm": \{"inside": "group", "billable": true, "existing": ["default"]},
      "disk": \{"inside": "vm", "billable": true}}}
    """
}

// Returns the lines of the report, without the file's name.
pub fn findings_in(source: Str, tool: [u8] = cloud_json) -> List<Text> {
  outcome = checker.check(description.parse(tool), source)
  report.format("", source, outcome.findings).lines().map(line => copy line[1..])
}

// One of those lines, taken apart. In `2:17: vm "a" was never created (tabs: A) [never-created]`,
// the sentence ends before the path, which is `tabs: A`.
pub data Reported {
  line: Int,
  column: Int,
  text: Text,  // All that follows the place.
  sentence: Text,
  path: Text,
  code: Text,
}

pub fn Reported.new(finding: Str) -> Reported {
  (place, some(text)) = finding.cut_text(": ") else panic("a message follows the place")
  [line, column] = place.split(':').filter_map(number => number.to_int()) else {
    panic("a place is a line and a column")
  }

  (message, some(code)) = text.trim_suffix("]").cut_last('[') else panic("a finding has a code")
  (sentence, path) = split_path(message.strip_suffix(" ") else panic("a space comes before it"))
  Reported { line, column, text, sentence, path, code }
}

// Returns a message's sentence, and the path that it names, if any.
pub fn split_path(message: Str) -> (Str, Str) {
  start = (message.find_bytes(" (tabs: ") else message.find_bytes(" (branches: "))
    else return (message, "")

  (message[..start], message[start + " (".size..].trim_suffix(")"))
}

// Returns what the path lists after "tabs" or "branches".
pub fn Reported.named(self, heading: Str) -> List<Text> {
  (_, some(rest)) = @path.cut_text("{heading}: ") else return []
  rest.cut(';').0.split_text(", ").map(name => copy name)
}

// Returns a resource's own name, or an empty text if the finding quotes nothing.
pub fn Reported.name(self) -> Text { @sentence.split('"').get(1) else "" }

// Returns a resource with its containers, such as `vm "a" in group "g"`, and what's said of it.
pub fn Reported.about_resource(self) -> (Text, Text)? {
  (start, complaint) = @sentence.cut_last('"')
  ("{start}\"", (try complaint).trim())
}

// Returns its text as far as any line that it names.
pub fn Reported.without_lines(self) -> Text { @text.cut_text(" on line ").0 }

pub fn reported_in(source: Str, tool: [u8] = cloud_json) -> List<Reported> {
  findings_in(source, tool).map(line => Reported(line))
}

pub fn command_count(source: Str) -> Int {
  checker.check(description.parse(cloud_json), source).command_count
}

// Returns a group of tabs, from their labels and contents. Each tag is on a line of its own.
pub fn group(tabs: [(Str, Text)]) -> Text {
  items = tabs.map(((label, content)) => "<Tab title=\"{label}\">\n{content}</Tab>\n")
  "<Tabs>\n{items.join("")}</Tabs>\n"
}

// The commands begin on line 2.
pub fn script(commands: Str) -> Text { "```bash\n{commands}\n```\n" }

// Checks a script whose commands are those of `actions_json`'s tool.
pub fn findings_of_actions(commands: Str) -> List<Text> {
  findings_in(script(commands), actions_json())
}

// Returns the machines that a script leaves behind. Any other finding is returned whole.
pub fn left_by(commands: Str) -> List<Text> {
  findings_in(script(commands)).map(line => {
    finding = Reported(line)
    if finding.code == "left-behind" { finding.name() } else { line }
  })
}

// The kinds of block that a command can be typed in.
pub table Shell      | info: Str | escape: Str | prompt: Str    | second_prompt: Str {
  bash               | "bash"    | "\\"        | ""             | ""
  sh                 | "sh"      | "\\"        | ""             | ""
  session            | "console" | "\\"        | "$ "           | ""
  full_session       | "console" | "\\"        | "$ "           | "> "
  unlabeled_session  | ""        | "\\"        | "zoé@host:~$ " | "> "
  powershell         | "pwsh"    | "`"         | ""             | ""
  powershell_session | "console" | "`"         | "PS> "         | ">> "
  windows_session    | "console" | "`"         | "PS C:\\Zoé> " | ">> "
}

pub fn Shell.is_posix(self) -> Bool { @escape == "\\" }

pub fn Shell.is_script(self) -> Bool { @prompt.is_empty() }

// Returns a command of any number of lines, with their prompts.
pub fn Shell.typed(self, command: Str) -> Text {
  @prompt + command.replace("\n", "\n{@second_prompt}")
}

pub fn pick<T: Copy>(edit rng: Rng, items: [T]) -> T { items[rng.below(items.size)] }
