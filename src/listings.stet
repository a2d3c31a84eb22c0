// Tells the commands in a code block from sample output. When in doubt, it's output.
import ./findings { Finding }
import ./markdown { Block, Line }
import ./powershell
import ./prompts
import ./shell { Dialect }

// A script is commands, unless it has prompts. A session has commands only after its prompts. A
// block with no language is a session if it begins with a prompt.
type Language = script(Dialect) | session | unlabeled | other

table language(name: Str) -> Language {
  "sh" or "bash" or "zsh" or "ksh" or "shell" or "shellscript" => :script(:posix)
  "azurecli" or "azurecli-interactive" => :script(:posix)
  "powershell" or "pwsh" or "ps1"      => :script(:powershell)
  "console" or "terminal" or "shell-session" or "shellsession" => :session
  "sh-session" or "bash-session"       => :session
  ""                                   => :unlabeled
  else                                 => :other
}

// The commands of a block, whichever program they run, and the faults that hide some of `tool`'s.
pub data Listing {
  commands: List<shell.Command> = [],
  findings: List<Finding> = [],
  unchecked: List<shell.Command> = [],  // These would be commands, if the prose didn't say output.
}

// `lead_in` is the paragraph before the block, if there is one, with single spaces.
pub fn read(block: Block, lead_in: Str, tool: Str) -> Listing {
  listing = read_alone(block, tool)
  if announces_output(lead_in) { Listing { unchecked: listing.commands } } else { listing }
}

fn read_alone(block: Block, tool: Str) -> Listing {
  var listing = Listing {}
  info = block.info.lower_ascii()
  name = words_of(info).first() else ""
  kind = if name == tool { Language.script(:posix) } else { language(name) }
  first = block.lines.first_where(line => not line.text.is_blank()) else return listing
  if kind is :other or is_labeled_output(info) { return listing }

  // Output that suggests a command usually indents it, so a prompt only counts at the margin.
  margin = first.indent()
  if kind is :unlabeled and typed_text(first, margin) is none { return listing }

  if kind is :script(dialect) and block.lines.all(line => typed_text(line, margin) is none) {
    lines = before_output(block.lines)
    listing.add(shell.read_script(lines, dialect), lines, dialect, tool)
  } else {
    is_powershell = kind is :script(:powershell)
      or block.lines.any(line => prompts.is_powershell(line.text.trim()))
    dialect = if is_powershell { Dialect.powershell } else { Dialect.posix }
    for entry in entries(block.lines, margin) {
      listing.add(entry.read(dialect), entry.lines, dialect, tool)
    }
  }

  listing
}

fn Listing.add(edit self, take script: shell.Script, lines: [Line], dialect: Dialect, tool: Str) {
  if script.broken is some(broken)
      and lines[broken.unread..].any(line => words_of(line.text).has(tool)) {
    @findings.push(broken.finding)
  }

  for command in take script.commands {
    match dialect {
      :posix => @commands.push(command)
      :powershell => @commands.append(powershell.rewrite(command))
    }
  }
}

const punctuation = ascii_set_where(c => c is not ('a'..='z' | 'A'..='Z' | '0'..='9' | '-' | '_'))

fn words_of(text: Str) -> List<Str> {
  text.split_in(punctuation).filter(word => not word.is_empty())
}

// Returns what follows the line's prompt, or none if it has none.
fn typed_text(line: Line, margin: Size) -> Line? {
  if line.indent() > margin { return none }
  start = line.after(line.text.bytes.skip(0, markdown.blanks))
  start.after(try prompts.size(start.text))
}

// A typed line, and the lines that follow it up to the next prompt. The first `prompted` of them
// all had a prompt of some kind.
type Entry { lines: List<Line>, prompted: Size = 1 }

fn entries(lines: [Line], margin: Size) -> List<Entry> {
  var found = List<Entry>()
  for line in lines {
    if typed_text(line, margin) is some(typed) {
      found.push(Entry { lines: [typed] })
    } else if edit found.last() is some(entry) {
      continued = after_second_prompt(line)
      if continued is not none and entry.prompted == entry.lines.size { entry.prompted += 1 }
      entry.lines.push(continued else line)
    }
  }

  found
}

// A shell prints `> ` before each line that continues a command, and PowerShell prints `>> `.
fn after_second_prompt(line: Line) -> Line? {
  start = line.trimmed()
  (mark, _) = start.text.cut(' ')
  if mark is ">" | ">>" { line.after(start.at - line.at + mark.size) } else { none }
}

// Output can begin with `> ` too, so those lines only start commands in the body of a loop or an
// if.
fn Entry.read(self, dialect: Dialect) -> shell.Script {
  opens_body = @lines[0].text.words().last() is some("do" | "then" | "\{")
  if opens_body {
    shell.read_script(@lines[..@prompted], dialect)
  } else {
    shell.read_first(@lines, dialect)
  }
}

// Cuts a script at a comment such as `# Output:`, unless the output is in comments too.
fn before_output(lines: [Line]) -> [Line] {
  for index in 1..lines.size {
    heading = lines[index - 1].text.trim()
    is_comment = lines[index].text.trim().starts_with("#")
    if heading.starts_with("#") and is_output_title(heading) and not is_comment {
      return lines[..index]
    }
  }

  lines
}

const decoration = ascii_set(" #*_:")

const output_titles = [
  "output", "example output", "sample output", "expected output", "command output",
]

pub fn is_output_title(text: Str) -> Bool {
  lower = text.lower_ascii()
  output_titles.has(lower.trim_chars(decoration))
}

const quotes = ascii_set("\"'")

// As in `bash output` or `bash title="Output"`, but not `bash title="Format the output"`.
fn is_labeled_output(info: Str) -> Bool {
  words_of(info.cut_in(quotes).0).has("output")
    or info.split_in(quotes).any(part => is_output_title(part))
}

const output_phrases = [
  "following output",
  "output is as follows",
  "output is similar",
  "output is the following",
  "output like",
  "output looks",
  "output resembles",
  "output should",
  "output similar",
  "output will",
]

// Whether the prose says that output comes next, and isn't telling the reader to run something.
fn announces_output(lead_in: Str) -> Bool {
  sentence = last_sentence(lead_in).lower_ascii()
  is_instruction = words_of(sentence).first() is some("run" | "enter" | "use" | "to")
  is_output_title(sentence)
    or (not is_instruction and output_phrases.any(phrase => sentence.contains(phrase)))
}

const closing_marks = ascii_set("*_)\"'")

// A sentence can also end as in "Ready?" or "**Run it.**", unless it goes on in lower case.
fn last_sentence(text: Str) -> Str {
  for at in reverse 1..text.size {
    if text[at - 1] != ' ' { continue }
    before = text[..at - 1]
    may_end = before.trim_end_chars(closing_marks).bytes.last() is some('.' | '?' | '!')
    if before.ends_with(".") or (may_end and text[at] is not 'a'..='z') { return text[at..] }
  }

  text
}
