// Rewrites PowerShell's assignments in the form that other shells have, so that later stages only
// need to know one.
import ./shell { Command }
import ./words { Piece, Word }

// `$name = "value"` becomes `name="value"`, and `$name = program …` becomes a run of the program
// and then `name=$(program …)`. A command that assigns nothing is returned as it is.
pub fn rewrite(take command: Command) -> List<Command> {
  words = without_type(command.words)
  first = words[0]
  [:variable(name), ..] = first.pieces else return [command]
  (operator, right) = right_side(words) else return [without_target(command)]
  [start, ..] = right else return [command]

  is_value = right.size == 1 and (start.starts_quoted or not start.is_literal())
  target: List<Piece> = [:literal("{name}{operator}")]
  value: List<Piece> = if is_value { start.pieces } else { [:computed("${name}")] }
  assignment = Command {
    words: [Word { at: first.at, pieces: target + value }],
    ignores_case: true,
  }

  if is_value { [assignment] } else { [Command { ..command, words: right }, assignment] }
}

// Drops the type from `[string]$name`.
fn without_type(take words: List<Word>) -> List<Word> {
  if words[0].pieces is [:literal(head), :variable(_), ..] and head.starts_with("[") {
    _ = words[0].pieces.remove(0)
  }

  words
}

// What's assigned to something like `$vm.id` isn't followed, but the program is still run.
fn without_target(take command: Command) -> Command {
  [_, operator, program, ..] = command.words else return command
  if operator.text() is not ("=" | "+=") or program.starts_quoted { return command }
  Command { ..command, words: copy command.words[2..] }
}

// Returns the = or += that follows the first word's variable, with or without spaces, and the
// words after it.
fn right_side(words: [Word]) -> (Text, List<Word>)? {
  var rest = copy words
  _ = rest[0].pieces.remove(0)
  if rest[0].pieces.is_empty() { _ = rest.remove(0) }
  operator = if (try rest.first()).head().starts_with("+") { "+=" } else { "=" }
  if not rest[0].head().starts_with(operator) { return none }

  // Whether the value was quoted is lost here, so it's taken to be if nothing follows it.
  rest[0] = Word { ..rest[0].without_head(operator.size), starts_quoted: rest.size == 1 }
  if rest[0].pieces.is_empty() and words.size > 1 { _ = rest.remove(0) }
  (operator, rest)
}
