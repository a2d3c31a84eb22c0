// What a script does about a step that fails. `STEP || { CLEANUP; exit 1; }` raises two questions.
//
// May STEP fail? A fallback excuses it, unless that ends in a failure, as this one does.
// `Fallbacks` works that out while the commands are read, in either dialect.
//
// Does CLEANUP run? Not if its braces or its branch give up, since a reader who gets any further
// never went that way. structure.stet asks `gives_up`, and only of POSIX shells.
//
// Giving up is stricter than ending in a failure, because it drops steps. So `[ -f x ] && exit 1`
// and `throw` each leave STEP with no excuse, and yet CLEANUP runs.
import ./grammar
import ./shell { Command, Dialect }
import ./words { Word }

const code_edges = ascii_set(" ()")

// Whether the command ends the script or the function, and doesn't call that a success.
pub fn is_failure(words: [Word], dialect: Dialect) -> Bool {
  start = words.find_where(word => word.head() != "\{") else return false
  name = words[start].head()
  keyword: Text = if dialect is :powershell { name.lower_ascii() } else { name }
  if keyword is not ("exit" | "return") { return keyword == "throw" }
  line = words[start..].map(word => word.text()).join(" ")
  line[name.size..].trim_chars(code_edges).to_int() != 0
}

// Whether the command, which follows the `earlier` ones, is sure to exit or return with a failure.
pub fn gives_up(words: [Word], earlier: [Command]) -> Bool {
  words.first() is some(first)
    and grammar.keyword(first) is "exit" | "return"
    and is_failure(words, :posix)
    and not is_guarded(earlier)
}

// Whether what follows these commands only runs in some cases, as in `[ -f x ] && exit 1`.
pub fn is_guarded(earlier: [Command]) -> Bool {
  command = earlier.last() else return false
  command.joint is :or_else | :pipe
    or (command.joint is :and_then
      and command.words.any(word => word.text() is "]" | "]]" | "test"))
}

// A condition or a fallback copes with the failure of these commands.
pub fn excuse(edit commands: [Command]) {
  for edit command in commands { command.excuses += 1 }
}

// What follows a ||. It excuses the commands from `first` up to `end`, unless it turns out to end
// in a failure. `open_blocks` is how many were open at the ||.
type Fallback { first: Size, end: Size, open_blocks: Int, ends_in_failure: Bool = false }

// Those that are being read, outermost first.
pub type Fallbacks { open: List<Fallback> = [] }

pub fn Fallbacks.new() -> Fallbacks { Fallbacks {} }

// A || follows the commands from `first` on.
pub fn Fallbacks.begin(edit self, edit commands: [Command], first: Size, open_blocks: Int) {
  excuse(edit commands[first..])
  @open.push(Fallback { first, end: commands.size, open_blocks })
}

// Returns how many of the open blocks are inside the innermost fallback, if there is one.
pub fn Fallbacks.depth(self, open_blocks: Int) -> Int? {
  open_blocks - (try @open.last()).open_blocks
}

// The command is the innermost fallback's latest, at that depth. One that's deeper than the
// fallback's own braces may never be reached.
pub fn Fallbacks.note_command(edit self, words: [Word], dialect: Dialect, depth: Int) {
  @open[@open.size - 1].ends_in_failure = depth <= 1 and is_failure(words, dialect)
}

// A fallback ends with its first command, or with the block that this opens.
pub fn Fallbacks.end(edit self, edit commands: [Command], open_blocks: Int) {
  while @open.last() is some(fallback) and open_blocks <= fallback.open_blocks {
    if fallback.ends_in_failure {
      for edit command in commands[fallback.first..fallback.end] { command.excuses -= 1 }
    }

    _ = @open.pop()
  }
}
