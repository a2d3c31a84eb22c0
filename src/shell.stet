// Splits lines of shell into commands and words, as a shell would, and runs nothing.
part shell_blocks, shell_expansions, shell_redirections, shell_words

import ./failures { Fallbacks }
import ./findings { Finding }
import ./grammar
import ./lines { Line, blanks, digits }
import ./placeholders
import ./variable_names { is_name, name_bytes }
import ./words { Default, Piece, Word }

pub data Command {
  words: List<Word> = [],
  slips: List<Finding> = [],   // Mistakes in how its lines are continued.
  excuses: Int = 0,            // How many conditions and fallbacks cope with its failure.
  ignores_case: Bool = false,  // In the name of the variable that it assigns.
  closes_block: Bool = false,  // Its last word is a closing brace.
  redirections: Text = "",     // As they're written.
  joint: Joint = :end,
  // It stands for a default that has the nested commands, which only run if its word is empty.
  is_default: Bool = false,
  ends_arm: Bool = false,  // A ;; follows it, perhaps on a later line.
  dialect: Dialect = :posix,
  // How many of the commands just before it are in its words. Not for PowerShell.
  nested: Size = 0,
}

pub fn Command.is_tested(self) -> Bool { @excuses > 0 }

// What follows a command: |, &&, ||, a pattern's ), ;; or anything else.
pub type Joint = pipe | and_then | or_else | pattern_end | arm_end | end

fn Joint.needs_more(self) -> Bool { self is :pipe | :and_then | :or_else }

// Commands are in the order that they'd run, so one in $(…) comes before the one that it's in.
pub data Script {
  commands: List<Command>,
  broken: Broken?,
  text_rows: List<Size> = [],    // The lines that begin in a here-document, a quote or a comment.
  lacks_end_mark: Bool = false,  // A here-document has no end mark, or only an indented one.
  is_in_block: Bool = false,     // It ends inside a loop, an if or braces.
}

// Something is never closed, so the lines from `unread` on have no commands.
pub data Broken { finding: Finding, unread: Size }

// The escape also continues a line.
pub table Dialect | escape: u8 {
  posix           | '\\'
  powershell      | '`'
}

// Reads every line as a command.
pub fn read_script(lines: [Line], dialect: Dialect = :posix) -> Script {
  read(lines, dialect, :all)
}

// Reads the first line and those that continue it. The rest may be output, and isn't looked at.
pub fn read_first(lines: [Line], dialect: Dialect = :posix) -> Script {
  read(lines, dialect, :first_line)
}

// Does the same, but goes on to the end of a loop, an if or braces that the first line opens.
pub fn read_first_block(lines: [Line], dialect: Dialect) -> Script {
  read(lines, dialect, :first_block)
}

type Extent = all | first_line | first_block

type Reader {
  lines: [Line],
  dialect: Dialect,
  extent: Extent,
  row: Size = 0,
  rest: Line,  // What's left of the line at `row`.
  commands: List<Command> = [],
  here_documents: List<HereDocument> = [],  // Those that start on the next line.
  // After one search for a better mark has failed, there are no more.
  lacks_end_mark: Bool = false,
  text_rows: List<Size> = [],
  open_blocks: Int = 0,
  awaits_body: Bool = false,  // The last command was only a function's name.
  fallbacks: Fallbacks = Fallbacks(),
}

// What ends the commands that are being read.
type Closer = line_end | parenthesis | array_end | backtick

type Unclosed { at: Size, what: Text }

fn read(lines: [Line], dialect: Dialect, extent: Extent) -> Script {
  first = lines.first() else return Script { commands: [], broken: none }
  var reader = Reader { lines, dialect, extent, rest: first }
  loop {
    unread = reader.row
    complete = reader.commands.size
    at = reader.rest.trimmed().at
    reader.read_commands(:line_end, at) catch e {
      reader.commands.truncate(complete)
      finding = match e {
        Unclosed(open) => Finding {
          at: open.at,
          code: :syntax,
          message: "this {open.what} is never closed",
        }
        TooDeep(_) => Finding { at, code: :syntax, message: "this command is nested too deeply" }
      }

      return reader.into_script(Broken { finding, unread })
    }

    goes_on = extent is :all or (extent is :first_block and reader.is_in_block())
    if not goes_on or not reader.next_line() { break }
  }

  reader.into_script(none)
}

fn Reader.into_script(take self, take broken: Broken?) -> Script {
  is_in_block = @is_in_block()
  Script {
    commands: @commands,
    broken,
    text_rows: @text_rows,
    lacks_end_mark: @lacks_end_mark,
    is_in_block,
  }
}

fn Reader.next_line(edit self) -> Bool {
  @rest = @lines.get(@row + 1) else return false
  @row += 1
  true
}

fn Reader.peek(self, ahead: Size = 0) -> u8? { @rest.text.get(ahead) }

fn Reader.skip(edit self, count: Int) { @rest = @rest.after(count) }

fn Reader.skip_blanks(edit self) { @skip(@rest.text.bytes.skip(0, blanks)) }

fn Reader.eat(edit self, text: Str) -> Bool {
  if not @rest.text.starts_with(text) { return false }
  @skip(text.size)
  true
}

fn Reader.read_commands(edit self, closer: Closer, opened_at: Size) {
  max_depth 200  // Deeper input is reported, and can't overflow the stack.

  var command = Command {}, pipeline = Pipeline { first: @commands.size, latest: @commands.size }
  var needs_more = false, open_cases = 0
  loop {
    @skip_blanks()
    if @continue_line(edit command) or @skip_block_comment() or @skip_backtick_comment(closer) {
      continue
    }

    if @peek() is none | some('#') {
      if @continue_without_backslash(edit command) { continue }
      if not needs_more { @finish(edit command, edit pipeline) }
      @skip_here_documents()
      if closer is :line_end and not needs_more { return }
      if @next_line() { continue }
      if closer is :line_end { return }
      fail Unclosed {
        at: opened_at,
        what: if closer is :backtick { "backtick" } else { "parenthesis" },
      }
    }

    // Inside a `case`, a parenthesis ends a pattern.
    if (closer is :parenthesis | :array_end and open_cases <= 0 and @eat(")"))
        or (closer is :backtick and @eat("`")) {
      return @finish(edit command, edit pipeline)
    }

    before = @rest
    if @skip_redirection(closer) {
      command.redirections.add(before.text.first_bytes(@rest.at - before.at))
      continue
    }

    if @peek() is some(';' | '&' | '|' | ')') {
      joint = @read_joint()
      needs_more = joint.needs_more()
      @finish(edit command, edit pipeline, joint)
    } else {
      word = @read_word(closer, needs_places: @dialect is :posix and ends_with_trap(command.words))
      if @is_separating_brace(word) {
        @finish(edit command, edit pipeline)
      } else if closer is not :array_end {
        command.words.push(word)
        if closer is :parenthesis and @dialect is :posix {
          open_cases += grammar.cases_opened(command.words)
        }
      }

      @count_brace(word)
      needs_more = false
    }
  }
}

fn Reader.read_joint(edit self) -> Joint {
  if @eat("||") { return :or_else }
  if @eat("&&") { return :and_then }
  if @eat("|&") or @eat("|") { return :pipe }
  if @eat(")") { return :pattern_end }
  if @eat(";;&") or @eat(";;") or @eat(";&") { return :arm_end }
  @skip(1)
  :end
}

fn ends_with_trap(words: [Word]) -> Bool {
  last = words.last() else return false
  last.head() == "trap" or (last.head() == "--" and words.get(words.size - 2)?.head() == "trap")
}

// The commands in a substitution are no part of a fallback that's being read around it.
fn Reader.read_nested(edit self, closer: Closer, opened_at: Size) {
  outer = replace(edit @fallbacks, Fallbacks())
  @read_commands(closer, opened_at)
  @fallbacks = outer
}

// Goes on to the next line if this one has only an escape left. A shell wouldn't do so if there
// are spaces or a comment after it, but the writer meant it to, so that's reported and forgiven.
fn Reader.continue_line(edit self, edit command: Command) -> Bool {
  if not @is_at_continuation() { return false }
  at = @rest.at
  if @rest.text.size > 1 {
    message = "this doesn't continue the line, because it isn't the last character"
    command.slips.push(Finding { at, code: :syntax, message })
  }

  if not @next_line() {
    command.slips.push(Finding {
      at,
      code: :syntax,
      message: "the line is continued, but nothing follows",
    })

    @skip(@rest.text.size)
  }

  true
}

fn Reader.is_at_continuation(self) -> Bool {
  if @peek() != @dialect.escape { return false }
  after = @rest.text[1..]
  remark = after.trim_start()
  remark.is_empty() or (remark.size < after.size and remark.starts_with("#"))
}

// In a script, an indented line that begins with a long option was meant to continue the last one.
fn Reader.continue_without_backslash(edit self, edit command: Command) -> Bool {
  next = @lines.get(@row + 1) else return false
  start = next.trimmed()
  is_option = start.text.starts_with("--") and start.text.get(2) is some('a'..='z')
  is_open = @extent is :all and not command.words.is_empty() and @here_documents.is_empty()
  if not (is_open and is_option and next.indent() > 0) { return false }

  message = "this is cut off from its command, because the line before isn't continued"
  command.slips.push(Finding { at: start.at, code: :syntax, message })
  @next_line()
}

fn Reader.skip_block_comment(edit self) -> Bool {
  at = @rest.at
  if @dialect is not :powershell or not @eat("<#") { return false }
  first_row = @row
  loop {
    if @rest.text.find_bytes("#>") is some(end) {
      @skip(end + 2)
      @note_text_after(first_row)
      return true
    }

    if not @next_line() { fail Unclosed { at, what: "comment" } }
  }
}

// `# …` comes to nothing, which makes it the way to comment on one line of a continued command.
fn Reader.skip_backtick_comment(edit self, closer: Closer) -> Bool {
  if @dialect is not :posix or closer is :backtick { return false }
  comment = @rest.text.strip_prefix("`#") else return false
  size = comment.find('`') else return false
  @skip(size + 3)
  true
}
