// A tutorial's commands as they're written. The runner works out the order in which they run.
import ./comparisons { Comparison }
import ./findings { Finding }
import ./loops { Item }
import ./shell { Dialect }
import ./statements { Assignment, Call, positionals }
import ./usage { Seating, Value }
import ./variable_names { NameMap, NameSet }
import ./words { Word }

pub data Program {
  blocks: List<Block> = [],
  nodes: List<Node> = [],
  commands: List<Invocation> = [],
  functions: Set<Text> = Set(),  // The names that are defined anywhere.
  defaulted: Set<Text> = Set(),  // The variables that may be in a ${name:-fallback}.
}

// The nodes from `start` up to `end`.
pub data Span { start: Size, end: Size }

// A code block or a comment. `part` is its index in the document.
pub data Block { part: Size, nodes: Span, has_shebang: Bool }

pub type Node =
  | run(command: Size)
  | assign(Assignment)
  | ask(Text)  // The variable gets a value that only the reader knows.
  | unset(Text)
  | localize(name: Text, is_emptied: Bool)
  | shift(Size)
  | repeat(Loop)
  | define(Function)
  | call(Call)
  | trap(Trap)
  | branch(List<Branch>)
  | nothing  // It holds the place of something that's read in a row.

// A `for` loop. It has no items if every reader's is read once. Like every node that has others
// inside it, it comes just before them.
pub data Loop { variable: Text, items: List<Item>?, body: Span }

pub data Function { name: Text, body: Span }

// One branch of an `if` or a `case`, or braces after || or && that give up. `at` is its `if`,
// `elif`, `else`, pattern or brace, and `heading` has the commands of its condition.
pub data Branch {
  at: Size,
  heading: Span,
  body: Span,
  condition: Text? = none,  // As it's written. An `else` or a * has none.
  comparison: Comparison? = none,
  gives_up: Bool = false,  // It ends in an exit or a return that isn't a success.
}

// The `copies` are made when it's set, and come before its body.
pub data Trap { copies: Span, body: Span, is_on_exit: Bool }

// What's left to do of a command once its options have been read.
pub data Run { values: List<Value>, is_step: Bool = true }

pub fn Run.new(take call: usage.Call) -> Run {
  var values = take call.values
  values.retain(value => value.parameter.describes_value())
  Run { values, is_step: call.is_step }
}

// A run of the tool, read as it's written. Its `words` are only kept if they have variables.
pub data Invocation {
  run: Run,
  findings: List<Finding> = [],
  may_fail: Bool = false,
  words: List<Word> = [],
  leaf_at: Size? = none,
  seating: Seating = Seating {},
  is_captured: Bool = false,  // A variable is assigned its output.
  dialect: Dialect = :posix,
}

pub fn Program.add_command(edit self, take command: Invocation) {
  @nodes.push(:run(@commands.size))
  @commands.push(command)
}

pub fn Program.note_defaults(edit self, word: Word) {
  if word.pieces.any(piece => piece is :defaulted(_)) { @defaulted.extend(word.variables()) }
}

// The block has the nodes that were added since the last one.
pub fn Program.end_block(edit self, part: Size, has_shebang: Bool = false) {
  start = @blocks.last()?.nodes.end else 0
  @blocks.push(Block { part, nodes: Span { start, end: @nodes.size }, has_shebang })
}

// Returns the variables that can decide what runs. Working out any others' values could be slow,
// and isn't needed to follow the program.
pub fn Program.deciding_variables(self) -> NameSet {
  var waiting = @nodes.flat_map(node => node.deciding_variables()), found = NameSet()
  if waiting.is_empty() { return found }

  // Any word of a call may end up in any of $1 to $9, so they all come from "@".
  var sources = NameMap<List<Text>>()
  for name in positionals { sources.put(name, ["@"]) }
  for node in @nodes {
    if node is :assign(assignment) {
      sources.get_or_insert(assignment.name, []).append(assignment.value.variables())
    } else if node is :call(call) {
      sources.get_or_insert("@", []).append(call.words.flat_map(word => word.variables()))
      for name in call.names[..call.names.size - positionals.size] {
        sources.get_or_insert(name, []).push("@")
      }
    }
  }

  while waiting.pop() is some(name) {
    if found.add(name) and sources.get(name) is some(more) { waiting.extend(more) }
  }

  found
}

// If the node has others inside it, returns the index of the one that follows them.
pub fn Node.end(self) -> Size? {
  match self {
    :repeat(repeat) => repeat.body.end
    :define(function) => function.body.end
    :trap(trap) => trap.body.end
    :branch(branches) => branches[branches.size - 1].body.end
    else => none
  }
}

// Returns the variable that the node changes.
pub fn Node.target(self) -> Text? {
  match self {
    :assign(assignment) => assignment.name
    :ask(name) | :unset(name) | :localize(name, true) => name
    :repeat(repeat) => repeat.variable
    else => none
  }
}

fn Node.deciding_variables(self) -> List<Text> {
  match self {
    :branch(branches) => branches.flat_map(branch => branch.comparison?.variables() else [])
    :repeat(repeat) => (repeat.items else []).flat_map(item => item.variables())
    else => []
  }
}
