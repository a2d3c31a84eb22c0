// Decides the conditions that only compare two words, for the readers whose values are known.
import ./placeholders
import ./routes { Case, Preference }
import ./variables { Variables }
import ./words { Word }

// It holds if the subject matches any of the `others`, or with `is_negated`, if it matches none.
pub data Comparison {
  subject: Word,
  others: List<Word>,
  has_patterns: Bool = true,
  is_negated: Bool = false,
  is_by_spelling: Bool = false,  // So even values that aren't known are compared.
}

// Reads [ A = B ], [[ A = B ]] or test A = B, with =, == or !=.
pub fn parse(words: [Word]) -> Comparison? {
  [opener, subject, operator, other, ..] = words else return none
  frame = ([opener] + words[4..]).map(word => word.text())
  if frame is not (["[", "]"] | ["[[", "]]"] | ["test"]) { return none }
  if operator.text() is not ("=" | "==" | "!=") { return none }
  Comparison {
    subject,
    others: [other],
    has_patterns: opener.text() == "[[",
    is_negated: operator.text() == "!=",
  }
}

pub fn Comparison.variables(self) -> List<Text> {
  @subject.variables() + @others.flat_map(word => word.variables())
}

// Says whether it holds, or gives none for the readers for whom that isn't known.
pub fn Comparison.verdicts(self, variables: Variables, route: [Preference]) -> List<Case<Bool?>> {
  var cases = List<Case<Bool?>>()
  for subject in variables.expand(@subject, route) {
    var matches: List<Case<Bool?>> = [Case { route: copy subject.route, value: false }]
    for written in @others {
      matches = matches.flat_map(earlier => variables.expand(written, earlier.route).map(other => {
        Case {
          route: other.route,
          value: either(earlier.value, @matches(subject.value, written, other.value)),
        }
      }))
    }

    for case in take matches {
      cases.push(Case {
        route: case.route,
        value: case.value.map(is_match => is_match != @is_negated),
      })
    }
  }

  routes.joined(cases, route)
}

table either(a: Bool?, b: Bool?) -> Bool? {
  some(true)  | _           => true
  _           | some(true)  => true
  some(false) | some(false) => false
  _           | _           => none
}

// `other` is what `written` came to.
fn Comparison.matches(self, subject: Word, written: Word, other: Word) -> Bool? {
  if @is_by_spelling { return subject.text() == other.text() }
  if is_unknown(subject, @subject, written) or is_unknown(other, written, @subject) { return none }
  (text, pattern) = (subject.text(), other.text())
  is_pattern = @has_patterns and (written.has_bare_mark or written.has_bare_expansion)
  if not is_pattern { return text == pattern }
  if pattern.has('?') { none } else { fits(text, pattern) }
}

// A word in capitals is a placeholder, unless it's what a variable is compared with, as in $ENV =
// PROD.
fn is_unknown(value: Word, written: Word, counterpart: Word) -> Bool {
  is_constant = written.is_literal() and not counterpart.is_literal()
  not value.is_literal()
    or placeholders.is_marked(value.text())
    or (placeholders.is_capitals(value.text()) and not is_constant)
}

// A * in the pattern stands for any text.
fn fits(text: Str, pattern: Str) -> Bool {
  (start, some(wild)) = pattern.cut('*') else return text == pattern
  var rest = text.strip_prefix(start) else return false
  parts = wild.split('*').list()
  for part in parts[..parts.size - 1] {
    at = rest.find_bytes(part) else return false
    rest = rest[at + part.size..]
  }

  rest.ends_with(parts[parts.size - 1])
}

expect fits("darwin22", "dar*n*") and fits("", "*") and fits("abab", "*ab") and fits("éa", "**a")
expect not fits("a", "a*a") and not fits("ab", "*a") and not fits("ba", "*a*b*")
