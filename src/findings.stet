// What the checker reports.

pub table Code    | label: Str {
  markup          | "markup"
  directive       | "directive"
  syntax          | "syntax"
  unknown_command | "unknown-command"
  unknown_option  | "unknown-option"
  deprecated      | "deprecated"
  missing         | "missing"
  unexpected      | "unexpected"
  invalid_value   | "invalid-value"
  conflict        | "conflict"
  never_created   | "never-created"
  out_of_order    | "out-of-order"
  already_deleted | "already-deleted"
  already_exists  | "already-exists"
  left_behind     | "left-behind"
}

// `at` is an offset in the bytes of the tutorial. Every stage keeps such offsets, and none works on
// a joined copy of the lines, so a finding needs no mapping back.
pub data Finding { at: Size, code: Code, message: Text }

// Puts together one command's findings on several paths. Each is given as often as on any one path.
pub fn merged(by_path: [List<Finding>]) -> List<Finding> {
  var seen = Set<(Finding, Int)>(), all = List<Finding>()
  for path in by_path {
    var counts = Map<Finding, Int>()
    for finding in path {
      counts.increment(finding)
      if seen.add((finding, counts[finding])) { all.push(finding) }
    }
  }

  all
}
