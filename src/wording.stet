// Turns problems with resources into findings.
import scan
import ./choices { Choices }
import ./findings { Code, Finding }
import ./resources { Fault, Problem, Resource }
import ./routes { Preference }

// A step that goes wrong in the same way on several paths is reported once, with the first of them.
// A command that runs often is that many steps, but says nothing twice.
pub fn findings_of(
  problems: [Problem],
  source: Str,
  labels: [Text],
  choices: Choices,
) -> List<Finding> {
  lines = scan.LineIndex.new(source)
  var seen = Set<(Size, Size, Resource, Code)>(), said = Set<(Size, Text)>()
  var findings = List<Finding>()
  for problem in problems {
    (code, what) = describe(problem.fault, lines)
    if not seen.add((problem.turn, problem.at, problem.resource, code)) { continue }
    sentence = "{full_name(problem.resource)} {what}"
    if not said.add((problem.at, sentence)) { continue }
    message = sentence + path(problem.route, labels, choices, lines)
    findings.push(Finding { at: problem.at, code, message })
  }

  findings
}

// Names tabs that a writer can open, and branches that they can take, to see the problem.
fn path(route: [Preference], labels: [Text], choices: Choices, lines: scan.LineIndex) -> Text {
  if route.is_empty() { return "" }
  example = routes.example(route)
  tabs = example.filter_map(label => labels.get(label))
  var numbers = choices.places_of(example).map(at => lines.line_at(at)).sorted()
  numbers.dedup()

  var parts = List<Text>()
  if not tabs.is_empty() { parts.push("tabs: {tabs.join(", ")}") }
  if not numbers.is_empty() {
    parts.push("branches: {numbers.map(number => "line {number}").join(", ")}")
  }

  " ({parts.join("; ")})"
}

fn full_name(resource: Resource) -> Text {
  names = [resource.name] + resource.containers.reversed()
  names.map(name => "{name.kind} \"{name.text}\"").join(" in ")
}

fn describe(fault: Fault, lines: scan.LineIndex) -> (Code, Text) {
  match fault {
    :never_created => (:never_created, "was never created")
    :created_later(at) => (:out_of_order, "isn't created until line {lines.line_at(at)}")
    :deleted(at) => (:already_deleted, "was deleted on line {lines.line_at(at)}")
    :swept(at) => (:already_deleted, "was deleted with its container on line {lines.line_at(at)}")
    :created_earlier(at) => (:already_exists, "was already created on line {lines.line_at(at)}")
    :provided => (:already_exists, "already exists")
    :left_behind => (:left_behind, "is billable, and is never deleted")
  }
}
