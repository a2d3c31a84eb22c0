// Reads variables and substitutions.
part of shell

const special_variables = ascii_set("@*#?$!")

// Reads what begins with $, a backtick or a parenthesis.
fn Reader.read_expansion(edit self, edit word: Word, is_quoted: Bool = false) {
  (start, row) = (@rest, @row)
  known: Piece? = if start.text.starts_with("$\{") {
    @read_braced(is_quoted)
  } else if @dialect is :powershell and wrapped_variable(start.text) is some(name) {
    @skip("$($)".size + name.size)
    :variable(name)
  } else if @read_substitution(word) {
    none
  } else {
    @read_variable()
  }

  match take known {
    some(:literal(text)) => word.add(text)
    some(piece) => word.pieces.push(piece)
    none => word.pieces.push(:computed(@written_since(start, row)))
  }
}

// Reads the commands in parentheses or backticks, if those come next. `before` is the word so far.
fn Reader.read_substitution(edit self, before: Word) -> Bool {
  start = @rest
  if @eat("`") {
    @read_nested(:backtick, start.at)
    return true
  }

  if not (@eat("$(") or @eat("(") or @eat("<(") or @eat(">(")) { return false }
  is_arithmetic = @peek() == '('
  document_count = @here_documents.size
  is_array = @dialect is :posix
    and start.text.starts_with("(")
    and before.pieces is [:literal(head)]
    and head.ends_with("=")
  @read_nested(if is_array { :array_end } else { :parenthesis }, start.at)
  if is_arithmetic { @here_documents.truncate(document_count) }  // $((1 << n)) begins none.
  true
}

// Reads a $ and any name after it. Returns none for $RANDOM, which is computed each time.
fn Reader.read_variable(edit self) -> Piece? {
  @skip(1)
  @skip(@scope_size(@rest.text))
  is_special = @peek() is some(byte)
    and (special_variables.has(byte) or (byte.is_digit() and @dialect is :posix))
  name = @rest.text[..if is_special { 1 } else { @rest.text.bytes.skip(0, name_bytes) }]
  @skip(name.size)
  match name {
    "" => :literal("$")
    "RANDOM" => none
    else => :variable(name)
  }
}

// Returns the name in PowerShell's $($name).
fn wrapped_variable(text: Str) -> Str? {
  rest = try text.strip_prefix("$($")
  size = rest.bytes.skip(0, name_bytes)
  if size > 0 and rest.get(size) == ')' { rest[..size] } else { none }
}

// PowerShell's $env:NAME is taken for $NAME.
fn Reader.scope_size(self, name: Str) -> Size {
  if @dialect is :powershell and name.starts_with_no_case_ascii("env:") { 4 } else { 0 }
}

// Returns what's been read since `start`, which is in the line at `row`, as if it were one line.
fn Reader.written_since(self, start: Line, row: Size) -> Text {
  if row == @row { return start.text[..@rest.at - start.at] }
  last = @lines[@row]
  var parts =
    ([start] + @lines[row + 1..@row]).map(line => without_continuation(line.text, @dialect))
  parts.push(last.text[..@rest.at - last.at].trim_start())
  parts.filter(part => not part.is_empty()).join(" ")
}

fn without_continuation(line: Str, dialect: Dialect) -> Str {
  text = line.trim()
  escapes = text.size - 1 - (text.bytes.find_last_where(byte => byte != dialect.escape) else -1)
  text[..text.size - escapes % 2].trim_end()
}

// Reads a ${…}. Returns none if its value is only known when it runs.
fn Reader.read_braced(edit self, is_quoted: Bool) -> Piece? {
  inner = @rest.text["$\{".size..]
  name = inner[..inner.bytes.skip(0, name_bytes)]
  operator = inner[name.size..]
  if @dialect is :posix and not name.is_empty() {
    if operator.starts_with(":-") and @read_default(name, is_quoted) is some(default) {
      return :defaulted(Frozen.of(default))
    }

    is_required = operator.starts_with(":?") or operator.starts_with("?")
    if is_required and @skip_braced(:matching, is_quoted) { return :variable(name) }
  }

  if not @skip_braced(:first, is_quoted) { fail Unclosed { at: @rest.at, what: "brace" } }
  if inner.starts_with("\{") { _ = @eat("}") }  // As in ${{ name }}.
  plain = inner[@scope_size(inner)..].cut('}').0
  if is_name(plain) { :variable(plain) } else { none }
}

// Which brace ends a ${…}. A default or a message can hold another ${…}, so braces are counted
// there. Any other form isn't looked into, and a stray { in it doesn't hide the rest of the script.
type Brace = matching | first

// Returns the text before that brace, if it's in these lines. Quotes make no difference.
fn up_to_brace(brace: Brace, first: Line, later: [Line]) -> List<Line>? {
  var lines = List<Line>(), line = first, depth = 1
  loop {
    for at, byte in line.text.bytes {
      if byte == '{' and brace is :matching { depth += 1 }
      if byte == '}' { depth -= 1 }
      if depth == 0 {
        lines.push(Line { at: line.at, text: line.text[..at] })
        return lines
      }

      if depth > placeholders.max_bracket_depth { return none }
    }

    lines.push(line)
    line = try later.get(lines.size - 1)
  }
}

// Passes over a ${…}, or returns false if it isn't closed. One that goes on to another line has to
// be read, to tell whether the brace there is its own.
fn Reader.skip_braced(edit self, brace: Brace, is_quoted: Bool) -> Bool {
  if up_to_brace(brace, @rest.after("$\{".size), []) is some([inner]) {
    @skip("$\{}".size + inner.text.size)
    return true
  }

  @dialect is :posix and @read_to_brace("$\{".size, is_quoted) is not none
}

// Reads the ${name:-fallback} that comes next, if it's closed.
fn Reader.read_default(edit self, name: Str, is_quoted: Bool) -> Default? {
  (start, row) = (@rest, @row)
  (fallback, commands) = try @read_to_brace("$\{:-".size + name.size, is_quoted)
  if not commands.is_empty() { @add_default_commands(name, commands) }
  Default { name, fallback, written: @written_since(start, row) }
}

fn Reader.add_default_commands(edit self, name: Str, commands: [Command]) {
  bare = Default { name, fallback: [], written: "$\{{name}:-}" }
  word = Word { at: @rest.at, pieces: [:defaulted(Frozen.of(bare))] }
  @commands.extend(commands)
  @commands.push(Command { words: [word], nested: commands.size, is_default: true })
}

// Reads the rest of a ${…}, from `offset` on, and returns its pieces and the commands in them. If
// it can't, it reads nothing.
fn Reader.read_to_brace(edit self, offset: Size, is_quoted: Bool) -> (List<Piece>, List<Command>)? {
  lines = try up_to_brace(:matching, @rest.after(offset), @lines[@row + 1..])
  var reader = Reader { lines, dialect: :posix, extent: :first_line, rest: lines[0] }
  pieces = reader.read_pieces(is_quoted) catch _ { return none }

  // Only a substitution or a quote goes on to another line.
  if reader.row < lines.size - 1 { return none }
  for row in reader.text_rows { @text_rows.push(@row + row) }
  for _ in 0..reader.row { _ = @next_line() }
  @skip(reader.rest.at + 1 - @rest.at)
  (pieces, reader.commands)
}

// Reads the rest of the line as one word, in which blanks and operators are ordinary.
fn Reader.read_pieces(edit self, is_quoted: Bool) -> List<Piece> {
  var word = Word { at: @rest.at, pieces: [] }
  while @peek() is some(byte) {
    bracketed = placeholders.bracketed_size(@rest.text)
    match byte {
      _ if bracketed > 0 => @move_to(edit word, bracketed)
      '"' => @read_quoted(edit word, byte, has_escapes: true)
      '\'' if not is_quoted => @read_quoted(edit word, byte, has_escapes: false)
      '$' | '`' => @read_expansion(edit word, is_quoted)
      '\\' if @peek(1) is some(next) and (not is_quoted or next is '$' | '`' | '\\' | '"') => {
        @skip(1)
        @move_char_to(edit word)
      }
      else => @move_char_to(edit word)
    }
  }

  word.pieces
}
