// What the checker reports.

pub table Code    | label: Str {
  markup          | "markup"
  syntax          | "syntax"
  unknown_command | "unknown-command"
  unknown_option  | "unknown-option"
  deprecated      | "deprecated"
  missing         | "missing"
  unexpected      | "unexpected"
  invalid_value   | "invalid-value"
  conflict        | "conflict"
}

// `at` is an offset in the bytes of the tutorial. Every stage keeps such offsets, and none works on
// a joined copy of the lines, so a finding needs no mapping back.
pub data Finding { at: Size, code: Code, message: Text }
