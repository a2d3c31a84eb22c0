// What the checker reports.

pub table Code    | label: Str {
  markup          | "markup"
  directive       | "directive"
  syntax          | "syntax"
  unknown_command | "unknown-command"
  unknown_option  | "unknown-option"
  deprecated      | "deprecated"
  missing         | "missing"
  unexpected      | "unexpected"
  invalid_value   | "invalid-value"
  conflict        | "conflict"
  never_created   | "never-created"
  out_of_order    | "out-of-order"
  already_deleted | "already-deleted"
  already_exists  | "already-exists"
  left_behind     | "left-behind"
}

// `at` is an offset in the bytes of the tutorial. Every stage passes on such offsets, apart from
// traps.stet, which reads a text of its own and maps its offsets back.
pub data Finding { at: Size, code: Code, message: Text }

// Puts together the findings of commands that run often, or on several paths. Each is given as
// often as in any one run.
pub type Tally { pub readonly findings: List<Finding> = [], seen: Set<(Finding, Int)> = Set() }

pub fn Tally.new() -> Tally { Tally {} }

pub fn Tally.add_run(edit self, findings: [Finding]) {
  var counts = Map<Finding, Int>()
  for finding in findings {
    counts.increment(finding)
    if @seen.add((finding, counts[finding])) { @findings.push(finding) }
  }
}
