// Splits lines of shell into commands and words, as a shell would, and runs nothing.
import ./failures { Fallbacks }
import ./findings { Finding }
import ./grammar
import ./markdown { Line, blanks, digits }
import ./placeholders
import ./words { Default, Piece, Word }

pub data Command {
  words: List<Word> = [],
  slips: List<Finding> = [],   // Mistakes in how its lines are continued.
  excuses: Int = 0,            // How many conditions and fallbacks cope with its failure.
  ignores_case: Bool = false,  // In the name of the variable that it assigns.
  closes_block: Bool = false,  // Its last word is a closing brace.
  redirections: Text = "",     // As they're written.
  joint: Joint = :end,
  // It stands for a default that has the nested commands, which only run if its word is empty.
  is_default: Bool = false,
  ends_arm: Bool = false,  // A ;; follows it, perhaps on a later line.
  dialect: Dialect = :posix,
  // How many of the commands just before it are in its words. Not for PowerShell.
  nested: Size = 0,
}

pub fn Command.is_tested(self) -> Bool { @excuses > 0 }

// Commands are in the order that they'd run, so one in $(…) comes before the one that it's in.
pub data Script {
  commands: List<Command>,
  broken: Broken?,
  text_rows: List<Size> = [],    // The lines that begin in a here-document, a quote or a comment.
  lacks_end_mark: Bool = false,  // A here-document has no end mark, or only an indented one.
  is_in_block: Bool = false,     // It ends inside a loop, an if or braces.
}

// Something is never closed, so the lines from `unread` on have no commands.
pub data Broken { finding: Finding, unread: Size }

// The escape also continues a line.
pub table Dialect | escape: u8 {
  posix           | '\\'
  powershell      | '`'
}

// Reads every line as a command.
pub fn read_script(lines: [Line], dialect: Dialect = :posix) -> Script {
  read(lines, dialect, :all)
}

// Reads the first line and those that continue it. The rest may be output, and isn't looked at.
pub fn read_first(lines: [Line], dialect: Dialect = :posix) -> Script {
  read(lines, dialect, :first_line)
}

// Does the same, but goes on to the end of a loop, an if or braces that the first line opens.
pub fn read_first_block(lines: [Line], dialect: Dialect) -> Script {
  read(lines, dialect, :first_block)
}

type Extent = all | first_line | first_block

const name_bytes = ascii_set_where(c => c is 'a'..='z' | 'A'..='Z' | '0'..='9' | '_')
const redirection_bytes = ascii_set("<>&")
const special_variables = ascii_set("@*#?$!")

pub fn is_name(text: Str) -> Bool {
  not text.is_empty() and text.bytes.all(b => name_bytes.has(b))
}

type Reader {
  lines: [Line],
  dialect: Dialect,
  extent: Extent,
  row: Size = 0,
  rest: Line,  // What's left of the line at `row`.
  commands: List<Command> = [],
  here_documents: List<HereDocument> = [],  // Those that start on the next line.
  // After one search for a better mark has failed, there are no more.
  lacks_end_mark: Bool = false,
  text_rows: List<Size> = [],
  open_blocks: Int = 0,
  awaits_body: Bool = false,  // The last command was only a function's name.
  fallbacks: Fallbacks = Fallbacks(),
}

// `margin` is how far its end mark may be indented, if there's a limit.
type HereDocument { end_mark: Word, margin: Size? }

// What ends the commands that are being read.
type Closer = line_end | parenthesis | array_end | backtick

type Unclosed { at: Size, what: Text }

fn read(lines: [Line], dialect: Dialect, extent: Extent) -> Script {
  first = lines.first() else return Script { commands: [], broken: none }
  var reader = Reader { lines, dialect, extent, rest: first }
  loop {
    unread = reader.row
    complete = reader.commands.size
    at = reader.rest.trimmed().at
    reader.read_commands(:line_end, at) catch e {
      reader.commands.truncate(complete)
      finding = match e {
        Unclosed(open) => Finding {
          at: open.at,
          code: :syntax,
          message: "this {open.what} is never closed",
        }
        TooDeep(_) => Finding { at, code: :syntax, message: "this command is nested too deeply" }
      }

      return reader.into_script(Broken { finding, unread })
    }

    goes_on = extent is :all or (extent is :first_block and reader.is_in_block())
    if not goes_on or not reader.next_line() { break }
  }

  reader.into_script(none)
}

fn Reader.into_script(take self, take broken: Broken?) -> Script {
  is_in_block = @is_in_block()
  Script {
    commands: @commands,
    broken,
    text_rows: @text_rows,
    lacks_end_mark: @lacks_end_mark,
    is_in_block,
  }
}

fn Reader.is_in_block(self) -> Bool {
  @open_blocks > 0
    or (@awaits_body and @lines.get(@row + 1)?.trimmed().text.get(0) is some('{' | '('))
}

fn Reader.next_line(edit self) -> Bool {
  @rest = @lines.get(@row + 1) else return false
  @row += 1
  true
}

fn Reader.peek(self, ahead: Size = 0) -> u8? { @rest.text.get(ahead) }

fn Reader.skip(edit self, count: Int) { @rest = @rest.after(count) }

fn Reader.skip_blanks(edit self) { @skip(@rest.text.bytes.skip(0, blanks)) }

fn Reader.eat(edit self, text: Str) -> Bool {
  if not @rest.text.starts_with(text) { return false }
  @skip(text.size)
  true
}

fn Reader.move_to(edit self, edit word: Word, count: Int) {
  word.add(@rest.text[..count])
  @skip(count)
}

fn Reader.move_char_to(edit self, edit word: Word) {
  @move_to(edit word, @rest.text.first_chars(1).size)
}

// What follows a command: |, &&, ||, a pattern's ), ;; or anything else.
pub type Joint = pipe | and_then | or_else | pattern_end | arm_end | end

fn Joint.needs_more(self) -> Bool { self is :pipe | :and_then | :or_else }

// `first` is the index of its first command, counting those in substitutions, and `latest` is the
// same for the command that's being read.
type Pipeline { first: Size, latest: Size, is_condition: Bool = false }

fn Reader.read_joint(edit self) -> Joint {
  if @eat("||") { return :or_else }
  if @eat("&&") { return :and_then }
  if @eat("|&") or @eat("|") { return :pipe }
  if @eat(")") { return :pattern_end }
  if @eat(";;&") or @eat(";;") or @eat(";&") { return :arm_end }
  @skip(1)
  :end
}

fn Reader.finish(edit self, edit command: Command, edit pipeline: Pipeline, joint: Joint = :end) {
  done = replace(edit command, Command {})
  is_pattern = joint is :pattern_end and done.words.size == 1
  if @dialect is :posix and not is_pattern { @open_blocks += grammar.blocks_opened(done.words) }
  if grammar.begins_condition(done.words) { pipeline.is_condition = true }
  if not done.words.is_empty() {
    @awaits_body = @dialect is :posix
      and grammar.heading(done.words) is some(found)
      and found.size == done.words.size
      and not found.has_brace
    closes_block = @add_to_fallback(done.words)
    nested: Size = if @dialect is :posix { @commands.size - pipeline.latest } else { 0 }
    @commands.push(Command { ..done, dialect: @dialect, nested, closes_block, joint })
  }

  if joint is :arm_end and edit @commands.last() is some(last) { last.ends_arm = true }
  pipeline.latest = @commands.size
  if joint is :pipe { return }

  if pipeline.is_condition { failures.excuse(edit @commands[pipeline.first..]) }
  if joint is :or_else {
    @fallbacks.begin(edit @commands, pipeline.first, @open_blocks)
  }

  pipeline = Pipeline {
    first: @commands.size,
    latest: @commands.size,
    is_condition: pipeline.is_condition and joint.needs_more(),
  }
}

// Returns whether the last word closes the fallback's braces. zsh needs no ; before that.
fn Reader.add_to_fallback(edit self, words: [Word]) -> Bool {
  depth = @fallbacks.depth(@open_blocks) else return false
  is_closed = depth > 0 and not words[0].closes_braces() and words[words.size - 1].closes_braces()
  if not words[0].closes_braces() {
    if is_closed { @open_blocks -= 1 }
    own_words = if is_closed { words[..words.size - 1] } else { words }
    @fallbacks.note_command(own_words, @dialect, depth)
  }

  @fallbacks.end(edit @commands, @open_blocks)
  is_closed
}

fn Reader.read_commands(edit self, closer: Closer, opened_at: Size) {
  max_depth 200  // Deeper input is reported, and can't overflow the stack.

  var command = Command {}, pipeline = Pipeline { first: @commands.size, latest: @commands.size }
  var needs_more = false, open_cases = 0
  loop {
    @skip_blanks()
    if @continue_line(edit command) or @skip_block_comment() or @skip_backtick_comment(closer) {
      continue
    }

    if @peek() is none | some('#') {
      if @continue_without_backslash(edit command) { continue }
      if not needs_more { @finish(edit command, edit pipeline) }
      @skip_here_documents()
      if closer is :line_end and not needs_more { return }
      if @next_line() { continue }
      if closer is :line_end { return }
      fail Unclosed {
        at: opened_at,
        what: if closer is :backtick { "backtick" } else { "parenthesis" },
      }
    }

    // Inside a `case`, a parenthesis ends a pattern.
    if (closer is :parenthesis | :array_end and open_cases <= 0 and @eat(")"))
        or (closer is :backtick and @eat("`")) {
      return @finish(edit command, edit pipeline)
    }

    before = @rest
    if @skip_redirection(closer) {
      command.redirections.add(before.text.first_bytes(@rest.at - before.at))
      continue
    }

    if @peek() is some(';' | '&' | '|' | ')') {
      joint = @read_joint()
      needs_more = joint.needs_more()
      @finish(edit command, edit pipeline, joint)
    } else {
      word = @read_word(closer, needs_places: @dialect is :posix and ends_with_trap(command.words))
      if @is_separating_brace(word) {
        @finish(edit command, edit pipeline)
      } else if closer is not :array_end {
        command.words.push(word)
        if closer is :parenthesis and @dialect is :posix {
          open_cases += grammar.cases_opened(command.words)
        }
      }

      @count_brace(word)
      needs_more = false
    }
  }
}

fn ends_with_trap(words: [Word]) -> Bool {
  last = words.last() else return false
  last.head() == "trap" or (last.head() == "--" and words.get(words.size - 2)?.head() == "trap")
}

// In PowerShell, every brace but a table's @{ separates commands.
fn Reader.is_separating_brace(self, word: Word) -> Bool {
  if @dialect is not :powershell { return false }
  word.closes_braces() or (word.opens_braces() and not word.text().ends_with("@\{"))
}

fn Reader.count_brace(edit self, word: Word) {
  if @dialect is not :powershell { return }
  if word.opens_braces() { @open_blocks += 1 }
  if word.closes_braces() {
    @open_blocks -= 1
    @fallbacks.end(edit @commands, @open_blocks)
  }
}

// The commands in a substitution are no part of a fallback that's being read around it.
fn Reader.read_nested(edit self, closer: Closer, opened_at: Size) {
  outer = replace(edit @fallbacks, Fallbacks())
  @read_commands(closer, opened_at)
  @fallbacks = outer
}

// Goes on to the next line if this one has only an escape left. A shell wouldn't do so if there
// are spaces or a comment after it, but the writer meant it to, so that's reported and forgiven.
fn Reader.continue_line(edit self, edit command: Command) -> Bool {
  if not @is_at_continuation() { return false }
  at = @rest.at
  if @rest.text.size > 1 {
    message = "this doesn't continue the line, because it isn't the last character"
    command.slips.push(Finding { at, code: :syntax, message })
  }

  if not @next_line() {
    command.slips.push(Finding {
      at,
      code: :syntax,
      message: "the line is continued, but nothing follows",
    })

    @skip(@rest.text.size)
  }

  true
}

fn Reader.is_at_continuation(self) -> Bool {
  if @peek() != @dialect.escape { return false }
  after = @rest.text[1..]
  remark = after.trim_start()
  remark.is_empty() or (remark.size < after.size and remark.starts_with("#"))
}

// In a script, an indented line that begins with a long option was meant to continue the last one.
fn Reader.continue_without_backslash(edit self, edit command: Command) -> Bool {
  next = @lines.get(@row + 1) else return false
  start = next.trimmed()
  is_option = start.text.starts_with("--") and start.text.get(2) is some('a'..='z')
  is_open = @extent is :all and not command.words.is_empty() and @here_documents.is_empty()
  if not (is_open and is_option and next.indent() > 0) { return false }

  message = "this is cut off from its command, because the line before isn't continued"
  command.slips.push(Finding { at: start.at, code: :syntax, message })
  @next_line()
}

fn Reader.skip_block_comment(edit self) -> Bool {
  at = @rest.at
  if @dialect is not :powershell or not @eat("<#") { return false }
  first_row = @row
  loop {
    if @rest.text.find_bytes("#>") is some(end) {
      @skip(end + 2)
      @note_text_after(first_row)
      return true
    }

    if not @next_line() { fail Unclosed { at, what: "comment" } }
  }
}

// `# …` comes to nothing, which makes it the way to comment on one line of a continued command.
fn Reader.skip_backtick_comment(edit self, closer: Closer) -> Bool {
  if @dialect is not :posix or closer is :backtick { return false }
  comment = @rest.text.strip_prefix("`#") else return false
  size = comment.find('`') else return false
  @skip(size + 3)
  true
}

// As in <(date), which is a word and not a redirection.
fn Reader.is_at_process(self) -> Bool { @peek() is some('<' | '>') and @peek(1) == '(' }

fn Reader.skip_redirection(edit self, closer: Closer) -> Bool {
  if @is_at_process() { return false }
  descriptor = if @peek() == '&' { 1 } else { @rest.text.bytes.skip(0, digits) }
  if @rest.text[descriptor..].starts_with("<<") { @skip(descriptor) }
  if @eat("<<") {
    if @eat("<") {
      @skip_blanks()
      _ = @read_word(closer)
      return true
    }

    margin: Size? = if @eat("-") { none } else { @lines[@row].indent() }
    @skip_blanks()
    end_mark = @read_word(closer)

    // 1 << 2 is a shift.
    if end_mark.text().get(0) is some(first) and not first.is_digit() {
      @here_documents.push(HereDocument { end_mark, margin })
    }

    return true
  }

  if @peek(descriptor) is not some('<' | '>')
      or placeholders.bracketed_size(@rest.text[descriptor..]) > 0 {
    return false
  }

  @skip(@rest.text.bytes.skip(descriptor, redirection_bytes))
  _ = @eat("|")
  @skip_blanks()
  _ = @read_word(closer)
  true
}

fn Reader.skip_here_documents(edit self) {
  for document in replace(edit @here_documents, []) {
    end = @find_end(document) else fail @never_ends(document.end_mark.at)
    @skip_text(end + 1)
    @skip(@rest.text.size)
  }
}

fn Reader.never_ends(edit self, at: Size) -> Unclosed {
  @lacks_end_mark = true
  Unclosed { at, what: "here-document" }
}

// Returns how many lines of text come before the end mark. A shell takes an indented mark for text,
// but tutorials often indent theirs, so that's forgiven if there's no other.
fn Reader.find_end(edit self, document: HereDocument) -> Int? {
  mark = document.end_mark.text()
  later = @lines[@row + 1..]
  if not @lacks_end_mark and document.margin is some(margin) {
    end = later.find_where(line => line.text.trim() == mark and line.indent() <= margin)
    if end is not none { return end }
    @lacks_end_mark = true
  }

  later.find_where(line => line.text.trim() == mark)
}

// Goes to the start of the last of the next `count` lines.
fn Reader.skip_text(edit self, count: Int) {
  first_row = @row
  for _ in 0..count { _ = @next_line() }
  @note_text_after(first_row)
}

fn Reader.note_text_after(edit self, first_row: Size) {
  for row in first_row + 1..=@row { @text_rows.push(row) }
}

// PowerShell's here-document is a word, from @' at the end of a line to '@ at the start of one.
fn Reader.read_here_string(edit self, edit word: Word) {
  opener = @rest.trimmed()
  closer = "{opener.text[1..]}@"
  end = @lines[@row + 1..].find_where(line => line.trimmed().text.starts_with(closer))
    else fail @never_ends(opener.at)
  text = @lines[@row + 1..][..end].map(line => line.text).join("\n")
  word.pieces.push(:computed(text))
  @skip_text(end + 1)
  @skip_blanks()
  @skip(closer.size)
}

fn Reader.read_word(edit self, closer: Closer, needs_places: Bool = false) -> Word {
  var word = Word { at: @rest.at, pieces: [], starts_quoted: @peek() is some('"' | '\'') }
  if needs_places { word.places = Box.of([]) }
  while @peek() is some(byte) {
    bracketed = placeholders.bracketed_size(@rest.text)
    word.note_place(@rest.at)
    if byte is '*' | '?' | '[' | '{' { word.has_bare_mark = true }
    match byte {
      _ if bracketed > 0 => @move_to(edit word, bracketed)
      _ if @is_at_process() => @read_expansion(edit word)
      ' ' | '\t' | ';' | '&' | '|' | ')' | '<' | '>' => break
      '`' if closer is :backtick => break
      '}' if @dialect is :powershell and @open_blocks > 0 and @rest.at > word.at => break
      _ if byte == @dialect.escape => {
        // A word goes on across a proper continuation. Any other is left to be reported.
        if @rest.text.size == 1 and @next_line() { continue }
        if @is_at_continuation() { break }
        word.has_quotes = true
        @skip(1)
        @move_char_to(edit word)
      }
      '\'' | '"' => @read_quoted(edit word, byte, has_escapes: byte == '"')
      '$' if @dialect is :posix and @peek(1) == '\'' => {
        @skip(1)
        @read_quoted(edit word, '\'', has_escapes: true)
      }
      '@'
        if @dialect is :powershell
          and @peek(1) is some('\'' | '"')
          and @rest.text[2..].is_blank() => @read_here_string(edit word)
      '$' | '`' | '(' => {
        word.has_bare_expansion = true
        @read_expansion(edit word)
      }
      else => @move_char_to(edit word)
    }
  }

  word
}

fn Reader.read_quoted(edit self, edit word: Word, quote: u8, has_escapes: Bool) {
  opened_at = @rest.at
  first_row = @row
  expands = quote == '"'
  word.has_quotes = true
  @skip(1)
  loop {
    word.note_place(@rest.at)
    is_escape = has_escapes and @peek() == @dialect.escape
    can_be_escaped = @peek(1) is some(next)
      and (next == quote or next is '$' | '`' | '\\' or @dialect is :powershell)
    match @peek() {
      some(byte) if byte == quote => break
      _ if is_escape and can_be_escaped => {
        @skip(1)
        @move_char_to(edit word)
      }
      _ if is_escape and @peek(1) is none => {
        if not @next_line() { fail Unclosed { at: opened_at, what: "quote" } }
      }
      some('$' | '`') if expands => @read_expansion(edit word, is_quoted: true)
      some(_) => @move_char_to(edit word)
      none => {
        if not @next_line() { fail Unclosed { at: opened_at, what: "quote" } }
        word.add("\n")
      }
    }
  }

  @skip(1)
  @note_text_after(first_row)
}

// Reads what begins with $, a backtick or a parenthesis.
fn Reader.read_expansion(edit self, edit word: Word, is_quoted: Bool = false) {
  if @dialect is :posix and @read_default(is_quoted) is some(default) {
    return word.pieces.push(:defaulted(Frozen.of(default)))
  }

  if @dialect is :posix and @read_required(is_quoted) is some(name) {
    return word.pieces.push(:variable(name))
  }

  start = @rest
  row = @row
  if @dialect is :powershell and wrapped_variable(start.text) is some(name) {
    @skip("$($)".size + name.size)
    return word.pieces.push(:variable(name))
  }

  if @eat("$(") or @eat("(") or @eat("<(") or @eat(">(") {
    is_arithmetic = @peek() == '('
    document_count = @here_documents.size
    is_array = @dialect is :posix
      and start.text.starts_with("(")
      and word.pieces is [:literal(head)]
      and head.ends_with("=")
    @read_nested(if is_array { :array_end } else { :parenthesis }, start.at)
    if is_arithmetic { @here_documents.truncate(document_count) }  // $((1 << n)) begins none.
  } else if @eat("`") {
    @read_nested(:backtick, start.at)
  } else if @eat("$\{") {
    (inner, after) = @rest.text.cut('}')
    if after is not none {
      @skip(inner.size + 1)
    } else if @dialect is not :posix or @read_to_brace(0, is_quoted) is none {
      fail Unclosed { at: start.at, what: "brace" }
    }

    name = inner[@scope_size(inner)..]
    if is_name(name) { return word.pieces.push(:variable(name)) }
    if inner.starts_with("\{") { _ = @eat("}") }
  } else {
    @skip(1)
    @skip(@scope_size(@rest.text))
    is_special = @peek() is some(byte)
      and (special_variables.has(byte) or (byte.is_digit() and @dialect is :posix))
    name = @rest.text[..if is_special { 1 } else { @rest.text.bytes.skip(0, name_bytes) }]
    @skip(name.size)
    if name.is_empty() { return word.add("$") }
    if name != "RANDOM" { return word.pieces.push(:variable(name)) }
  }

  word.pieces.push(:computed(@written_since(start, row)))
}

// Returns what's been read since `start`, which is in the line at `row`, as if it were one line.
fn Reader.written_since(self, start: Line, row: Size) -> Text {
  if row == @row { return start.text[..@rest.at - start.at] }
  last = @lines[@row]
  var parts =
    ([start] + @lines[row + 1..@row]).map(line => without_continuation(line.text, @dialect))
  parts.push(last.text[..@rest.at - last.at].trim_start())
  parts.filter(part => not part.is_empty()).join(" ")
}

fn without_continuation(line: Str, dialect: Dialect) -> Str {
  text = line.trim()
  escapes = text.size - 1 - (text.bytes.find_last_where(byte => byte != dialect.escape) else -1)
  text[..text.size - escapes % 2].trim_end()
}

// Returns the name, if the text begins with ${, a name and the operator.
fn name_before(operator: Str, text: Str) -> Str? {
  from text

  inner = try text.strip_prefix("$\{")
  name = inner[..inner.bytes.skip(0, name_bytes)]
  if name.is_empty() or not inner[name.size..].starts_with(operator) { none } else { name }
}

// Reads a ${name:?message} or ${name?message}, if one comes next, and returns the name.
fn Reader.read_required(edit self, is_quoted: Bool) -> Text? {
  text = @rest.text
  name = try (name_before(":?", text) else name_before("?", text))
  size = placeholders.matched_size(text[1..], '{', '}')
  if size > 0 { @skip(1 + size) } else { _ = try @read_to_brace("$\{".size, is_quoted) }
  name
}

// Reads a ${name:-fallback}, if one comes next.
fn Reader.read_default(edit self, is_quoted: Bool) -> Default? {
  (start, row) = (@rest, @row)
  name = try name_before(":-", start.text)
  (fallback, commands) = try @read_to_brace("$\{:-".size + name.size, is_quoted)
  if not commands.is_empty() { @add_default_commands(name, commands) }
  Default { name, fallback, written: @written_since(start, row) }
}

// Reads the rest of a ${…}, from `offset` on, and returns its pieces and the commands in them. If
// it can't, it reads nothing.
fn Reader.read_to_brace(edit self, offset: Size, is_quoted: Bool) -> (List<Piece>, List<Command>)? {
  lines = try up_to_brace(@rest.after(offset), @lines[@row + 1..])
  var reader = Reader { lines, dialect: :posix, extent: :first_line, rest: lines[0] }
  pieces = reader.read_fallback(is_quoted) catch _ { return none }

  // Only a substitution or a quote goes on to another line.
  if reader.row < lines.size - 1 { return none }
  for row in reader.text_rows { @text_rows.push(@row + row) }
  for _ in 0..reader.row { _ = @next_line() }
  @skip(reader.rest.at + 1 - @rest.at)
  (pieces, reader.commands)
}

// Returns the text before the brace that closes one which is open.
fn up_to_brace(first: Line, later: [Line]) -> List<Line>? {
  var lines = List<Line>(), line = first, depth = 1
  loop {
    for at, byte in line.text.bytes {
      if byte == '{' { depth += 1 }
      if byte == '}' { depth -= 1 }
      if depth == 0 { return lines + [Line { at: line.at, text: line.text[..at] }] }
      if depth > placeholders.max_bracket_depth { return none }
    }

    lines.push(line)
    line = try later.get(lines.size - 1)
  }
}

fn Reader.add_default_commands(edit self, name: Str, commands: [Command]) {
  bare = Default { name, fallback: [], written: "$\{{name}:-}" }
  word = Word { at: @rest.at, pieces: [:defaulted(Frozen.of(bare))] }
  @commands.extend(commands)
  @commands.push(Command { words: [word], nested: commands.size, is_default: true })
}

fn Reader.read_fallback(edit self, is_quoted: Bool) -> List<Piece> {
  var word = Word { at: @rest.at, pieces: [] }
  while @peek() is some(byte) {
    bracketed = placeholders.bracketed_size(@rest.text)
    match byte {
      _ if bracketed > 0 => @move_to(edit word, bracketed)
      '"' => @read_quoted(edit word, byte, has_escapes: true)
      '\'' if not is_quoted => @read_quoted(edit word, byte, has_escapes: false)
      '$' | '`' => @read_expansion(edit word, is_quoted)
      '\\' if @peek(1) is some(next) and (not is_quoted or next is '$' | '`' | '\\' | '"') => {
        @skip(1)
        @move_char_to(edit word)
      }
      else => @move_char_to(edit word)
    }
  }

  word.pieces
}

// Returns the name in PowerShell's $($name).
fn wrapped_variable(text: Str) -> Str? {
  rest = try text.strip_prefix("$($")
  size = rest.bytes.skip(0, name_bytes)
  if size > 0 and rest.get(size) == ')' { rest[..size] } else { none }
}

// PowerShell's $env:NAME is taken for $NAME.
fn Reader.scope_size(self, name: Str) -> Size {
  if @dialect is :powershell and name.starts_with_no_case_ascii("env:") { 4 } else { 0 }
}
