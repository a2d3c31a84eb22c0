// Helpers for tests that check a whole tutorial against the example's tool.
import random { Rng }
import ./checker
import ./description
import ./report

pub const cloud_json: [u8] = embed "../examples/cloud.json"

// A tool with an option such as `--creates-vm NAME` for each action and kind, so that one command
// can do anything to any resources.
pub fn actions_json() -> Text {
  options = ["group", "vm", "disk"].flat_map(kind => description.Action.all.map(action => {
    effect = "\"resource\": \"{kind}\", \"action\": \"{action.name}\""
    "\{\"name\": \"--{action.name}-{kind}\", \"repeatable\": true, {effect}}"
  }))

  """
    \{"name": "t", "options": [{options.join(", ")}], "resources": \{
      "group": \{},
      "vm": \{"inside": "group", "billable": true, "existing": ["default"]},
      "disk": \{"inside": "vm", "billable": true}}}
    """
}

// Returns the lines of the report, without the file's name.
pub fn findings_in(source: Str, tool: [u8] = cloud_json) -> List<Text> {
  outcome = checker.check(description.parse(tool), source)
  report.format("", source, outcome.findings).lines().map(line => copy line[1..])
}

pub fn command_count(source: Str) -> Int {
  checker.check(description.parse(cloud_json), source).command_count
}

// Returns a group of tabs, from their labels and contents. Each tag is on a line of its own.
pub fn group(tabs: [(Str, Text)]) -> Text {
  items = tabs.map(((label, content)) => "<Tab title=\"{label}\">\n{content}</Tab>\n")
  "<Tabs>\n{items.join("")}</Tabs>\n"
}

// The commands begin on line 2.
pub fn script(commands: Str) -> Text { "```bash\n{commands}\n```\n" }

// Returns the machines that a script leaves behind. Any other finding is returned whole.
pub fn left_by(commands: Str) -> List<Text> {
  findings_in(script(commands)).map(finding => {
    if finding.ends_with("[left-behind]") {
      copy (finding.split('"').get(1) else "")
    } else {
      finding
    }
  })
}

pub fn pick<T: Copy>(edit rng: Rng, items: [T]) -> T { items[rng.below(items.size)] }
