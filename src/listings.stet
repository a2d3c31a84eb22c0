// Tells the commands in a code block from sample output. When in doubt, it's output.
import ./code_groups
import ./findings { Finding }
import ./lines { Line, blanks }
import ./markdown { Block }
import ./powershell
import ./prompts
import ./shell { Dialect }

// A script is commands, unless it has prompts. A session has commands only after its prompts. A
// block with no language is a session if it begins with a prompt.
type Language = script(Dialect) | session | unlabeled | other

table language(name: Str) -> Language {
  "sh" or "bash" or "zsh" or "ksh" or "shell" or "shellscript" => :script(:posix)
  "azurecli" or "azurecli-interactive" => :script(:posix)
  "powershell" or "pwsh" or "ps1"      => :script(:powershell)
  "console" or "terminal" or "shell-session" or "shellsession" => :session
  "sh-session" or "bash-session"       => :session
  ""                                   => :unlabeled
  else                                 => :other
}

// The commands of a block, whichever program they run, and the faults that hide some of `tool`'s.
pub data Listing {
  commands: List<shell.Command> = [],
  findings: List<Finding> = [],
  unchecked: List<shell.Command> = [],  // These would be commands, if the prose didn't say output.
}

// `lead_in` is the paragraph before the block, if there is one, with single spaces. If the block is
// a tab, its label has been judged as a tab's, so one such as [Format the output] doesn't hide it.
pub fn read(block: Block, lead_in: Str, tool: Str, is_tab: Bool = false) -> Listing {
  info: Text = if is_tab { code_groups.split_label(block.info).info } else { block.info }
  listing = read_alone(block, info.lower_ascii(), tool)
  if announces_output(lead_in) { Listing { unchecked: listing.commands } } else { listing }
}

fn read_alone(block: Block, info: Str, tool: Str) -> Listing {
  var listing = Listing {}
  name = words_of(info).first() else ""
  names_tool = [name, info.cut(' ').0].any(label => label.equals_no_case_ascii(tool))
  kind = if names_tool { Language.script(:posix) } else { language(name) }
  first = block.lines.first_where(line => not line.text.is_blank()) else return listing
  if kind is :other or is_labeled_output(info) { return listing }

  margin = Margin(first)
  is_prompted = typed_text(first, margin) is not none
  if kind is :unlabeled and not is_prompted { return listing }

  if kind is :script(dialect)
      and not is_prompted
      and read_script(block.lines, margin, dialect) is some((script, size)) {
    listing.add(script, block.lines[..size], dialect, tool)
  } else {
    listing.add_session(
      block.lines,
      margin,
      is_powershell: kind is :script(:powershell),
      tool: tool,
    )
  }

  listing
}

// Returns the script and how many lines it takes, or none if it turns out to be a session. The text
// of a here-document, a quote or a comment is neither a prompt nor a mark of output.
fn read_script(lines: [Line], margin: Margin, dialect: Dialect) -> (shell.Script, Size)? {
  whole = shell.read_script(lines, dialect)
  text_rows = Set.of(whole.text_rows)
  for row, line in lines {
    if text_rows.has(row) { continue }
    if typed_text(line, margin) is not none { return none }
    if marks_output(lines[row..]) { return (shell.read_script(lines[..=row], dialect), row + 1) }
  }

  (whole, lines.size)
}

fn Listing.add(edit self, take script: shell.Script, lines: [Line], dialect: Dialect, tool: Str) {
  if script.broken is some(broken)
      and lines[broken.unread..].any(line => mentions(line.text, tool)) {
    @findings.push(broken.finding)
  }

  match dialect {
    :posix if @commands.is_empty() => @commands = take script.commands
    :posix => @commands.append(take script.commands)
    :powershell => for command in take script.commands {
      @commands.append(powershell.rewrite(command))
    }
  }
}

const punctuation = ascii_set_where(c => c is not ('a'..='z' | 'A'..='Z' | '0'..='9' | '-' | '_'))

fn words_of(text: Str) -> List<Str> {
  text.split_in(punctuation).filter(word => not word.is_empty())
}

pub fn mentions(text: Str, tool: Str) -> Bool {
  words = words_of(text)
  text.contains(tool) and words_of(tool).all(part => words.has(part))
}

// What a block's first line says about its prompts. Output that suggests a command usually indents
// it, so a prompt only counts at the margin. A % only counts if that line has one.
type Margin { indent: Size, has_percent: Bool }

fn Margin.new(first: Line) -> Margin {
  Margin { indent: first.indent(), has_percent: prompts.find(first.text.trim())?.kind == :percent }
}

// Returns what follows the line's prompt, or none if it has none.
fn typed_text(line: Line, margin: Margin) -> Line? {
  if line.indent() > margin.indent { return none }
  start = line.after(line.text.bytes.skip(0, blanks))
  prompt = try prompts.find(start.text)
  if prompt.kind is :percent and not margin.has_percent { none } else { start.after(prompt.size) }
}

// A typed line, and the lines that follow it up to the next prompt. The first `prompted` of them
// all had a prompt of some kind.
type Entry { row: Size, size: Size = 1, prompted: Size = 1 }

// Returns the lines without their prompts, and the entries that they make.
fn entries(lines: [Line], margin: Margin) -> (List<Line>, List<Entry>) {
  var bare = List<Line>(), found = List<Entry>()
  for row, line in lines {
    typed = typed_text(line, margin)
    continued = if is_redirection(line, lines[..row], margin) {
      none
    } else {
      after_second_prompt(line)
    }

    bare.push(typed else continued else line)
    if typed is not none {
      found.push(Entry { row })
    } else if edit found.last() is some(entry) {
      if continued is not none and entry.prompted == entry.size { entry.prompted += 1 }
      entry.size += 1
    }
  }

  (bare, found)
}

fn Listing.add_session(edit self, lines: [Line], margin: Margin, is_powershell: Bool, tool: Str) {
  (bare, found) = entries(lines, margin)
  var unread: Size = 0, are_documents_closed = true
  for entry in found {
    if entry.row < unread { continue }
    has_its_prompt = prompts.find(lines[entry.row].text.trim())?.kind == :powershell
    dialect = if is_powershell or has_its_prompt { Dialect.powershell } else { Dialect.posix }
    rest = bare[entry.row..]
    var script = entry.read(rest[..entry.size], dialect)

    // What looked like the next prompt may be a here-document's text. Once a search for an end mark
    // has failed, the rest of the block isn't searched again.
    if are_documents_closed and script.lacks_end_mark {
      longer = shell.read_first(rest, dialect)
      are_documents_closed = longer.broken is none and not longer.lacks_end_mark
      if are_documents_closed and longer.text_rows.last() is some(last) {
        unread = entry.row + last + 1
        script = longer
      }
    }

    @add(script, rest[..entry.size], dialect, tool)
  }
}

// Whether the line is an indented `> file` that continues the one before it.
fn is_redirection(line: Line, earlier: [Line], margin: Margin) -> Bool {
  line.indent() > margin.indent
    and earlier.last() is some(last)
    and last.text.trim_end().bytes.last() is some('\\' | '`')
    and after_second_prompt(line) is some(rest)
    and not rest.text.trim_start().starts_with("-")
}

// A shell prints `> ` before each line that continues a command, and PowerShell prints `>> `.
fn after_second_prompt(line: Line) -> Line? {
  start = line.trimmed()
  (mark, _) = start.text.cut(' ')
  if mark is not (">" | ">>") { return none }
  rest = line.after(start.at - line.at + mark.size)
  if rest.text.starts_with(" ") { rest.after(1) } else { rest }
}

// A loop that's never closed can't be told from its output, so it ends with its second prompts.
fn Entry.read(self, lines: [Line], dialect: Dialect) -> shell.Script {
  script = shell.read_first_block(lines, dialect)
  if not script.is_in_block { return script }
  if @prompted > 1 {
    shell.read_script(lines[..@prompted], dialect)
  } else {
    shell.read_first(lines, dialect)
  }
}

// Whether the lines begin with a comment such as `# Output:`, and the output isn't in comments too.
fn marks_output(lines: [Line]) -> Bool {
  [line, next, ..] = lines else return false
  heading = line.text.trim()
  heading.starts_with("#") and is_output_title(heading) and not next.text.trim().starts_with("#")
}

const decoration = ascii_set(" #*_:")

const output_titles = [
  "output", "example output", "sample output", "expected output", "command output",
]

pub fn is_output_title(text: Str) -> Bool {
  lower = text.lower_ascii()
  output_titles.has(lower.trim_chars(decoration))
}

const quotes = ascii_set("\"'")
const label_marks = ascii_set(" \t,:=()[]\{}")

// As in `bash output` or `bash title="Output"`, but not `bash title="Format the output"`.
fn is_labeled_output(info: Str) -> Bool {
  info.cut_in(quotes).0.split_in(label_marks).any(word => word is "output" | ".output")
    or info.split_in(quotes).any(part => is_output_title(part))
}

const output_phrases = [
  "following output",
  "output is as follows",
  "output is similar",
  "output is the following",
  "output like",
  "output looks",
  "output resembles",
  "output should",
  "output similar",
  "output will",
]

const emphasis = ascii_set("*_")

// Whether the prose says that output comes next, and isn't telling the reader to run something.
fn announces_output(lead_in: Str) -> Bool {
  words = last_sentence(lead_in).words().map(word => word.trim_chars(emphasis))
  sentence = words.join(" ").lower_ascii()
  is_instruction = words_of(sentence).first() is some("run" | "enter" | "use" | "to")
  is_output_title(sentence)
    or (not is_instruction and output_phrases.any(phrase => sentence.contains(phrase)))
}

const closing_marks = ascii_set("*_)\"'")

// A sentence can also end as in "Ready?" or "**Run it.**", unless it goes on in lower case.
fn last_sentence(text: Str) -> Str {
  for at in reverse 1..text.size {
    if text[at - 1] != ' ' { continue }
    before = text[..at - 1]
    may_end = before.trim_end_chars(closing_marks).bytes.last() is some('.' | '?' | '!')
    if before.ends_with(".") or (may_end and text[at] is not 'a'..='z') { return text[at..] }
  }

  text
}
