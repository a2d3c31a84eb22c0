// Reads variables and substitutions.
part of shell

const special_variables = ascii_set("@*#?$!")

// Reads what begins with $, a backtick or a parenthesis.
fn Reader.read_expansion(edit self, edit word: Word, is_quoted: Bool = false) {
  if @dialect is :posix and @read_default(is_quoted) is some(default) {
    return word.pieces.push(:defaulted(Frozen.of(default)))
  }

  if @dialect is :posix and @read_required(is_quoted) is some(name) {
    return word.pieces.push(:variable(name))
  }

  start = @rest
  row = @row
  if @dialect is :powershell and wrapped_variable(start.text) is some(name) {
    @skip("$($)".size + name.size)
    return word.pieces.push(:variable(name))
  }

  if @eat("$(") or @eat("(") or @eat("<(") or @eat(">(") {
    is_arithmetic = @peek() == '('
    document_count = @here_documents.size
    is_array = @dialect is :posix
      and start.text.starts_with("(")
      and word.pieces is [:literal(head)]
      and head.ends_with("=")
    @read_nested(if is_array { :array_end } else { :parenthesis }, start.at)
    if is_arithmetic { @here_documents.truncate(document_count) }  // $((1 << n)) begins none.
  } else if @eat("`") {
    @read_nested(:backtick, start.at)
  } else if @eat("$\{") {
    (inner, after) = @rest.text.cut('}')
    if after is not none {
      @skip(inner.size + 1)
    } else if @dialect is not :posix or @read_to_brace(0, is_quoted) is none {
      fail Unclosed { at: start.at, what: "brace" }
    }

    name = inner[@scope_size(inner)..]
    if is_name(name) { return word.pieces.push(:variable(name)) }
    if inner.starts_with("\{") { _ = @eat("}") }
  } else {
    @skip(1)
    @skip(@scope_size(@rest.text))
    is_special = @peek() is some(byte)
      and (special_variables.has(byte) or (byte.is_digit() and @dialect is :posix))
    name = @rest.text[..if is_special { 1 } else { @rest.text.bytes.skip(0, name_bytes) }]
    @skip(name.size)
    if name.is_empty() { return word.add("$") }
    if name != "RANDOM" { return word.pieces.push(:variable(name)) }
  }

  word.pieces.push(:computed(@written_since(start, row)))
}

// Returns what's been read since `start`, which is in the line at `row`, as if it were one line.
fn Reader.written_since(self, start: Line, row: Size) -> Text {
  if row == @row { return start.text[..@rest.at - start.at] }
  last = @lines[@row]
  var parts =
    ([start] + @lines[row + 1..@row]).map(line => without_continuation(line.text, @dialect))
  parts.push(last.text[..@rest.at - last.at].trim_start())
  parts.filter(part => not part.is_empty()).join(" ")
}

fn without_continuation(line: Str, dialect: Dialect) -> Str {
  text = line.trim()
  escapes = text.size - 1 - (text.bytes.find_last_where(byte => byte != dialect.escape) else -1)
  text[..text.size - escapes % 2].trim_end()
}

// Returns the name, if the text begins with ${, a name and the operator.
fn name_before(operator: Str, text: Str) -> Str? {
  from text

  inner = try text.strip_prefix("$\{")
  name = inner[..inner.bytes.skip(0, name_bytes)]
  if name.is_empty() or not inner[name.size..].starts_with(operator) { none } else { name }
}

// Reads a ${name:?message} or ${name?message}, if one comes next, and returns the name.
fn Reader.read_required(edit self, is_quoted: Bool) -> Text? {
  text = @rest.text
  name = try (name_before(":?", text) else name_before("?", text))
  size = placeholders.matched_size(text[1..], '{', '}')
  if size > 0 { @skip(1 + size) } else { _ = try @read_to_brace("$\{".size, is_quoted) }
  name
}

// Reads a ${name:-fallback}, if one comes next.
fn Reader.read_default(edit self, is_quoted: Bool) -> Default? {
  (start, row) = (@rest, @row)
  name = try name_before(":-", start.text)
  (fallback, commands) = try @read_to_brace("$\{:-".size + name.size, is_quoted)
  if not commands.is_empty() { @add_default_commands(name, commands) }
  Default { name, fallback, written: @written_since(start, row) }
}

// Reads the rest of a ${…}, from `offset` on, and returns its pieces and the commands in them. If
// it can't, it reads nothing.
fn Reader.read_to_brace(edit self, offset: Size, is_quoted: Bool) -> (List<Piece>, List<Command>)? {
  lines = try up_to_brace(@rest.after(offset), @lines[@row + 1..])
  var reader = Reader { lines, dialect: :posix, extent: :first_line, rest: lines[0] }
  pieces = reader.read_fallback(is_quoted) catch _ { return none }

  // Only a substitution or a quote goes on to another line.
  if reader.row < lines.size - 1 { return none }
  for row in reader.text_rows { @text_rows.push(@row + row) }
  for _ in 0..reader.row { _ = @next_line() }
  @skip(reader.rest.at + 1 - @rest.at)
  (pieces, reader.commands)
}

// Returns the text before the brace that closes one which is open.
fn up_to_brace(first: Line, later: [Line]) -> List<Line>? {
  var lines = List<Line>(), line = first, depth = 1
  loop {
    for at, byte in line.text.bytes {
      if byte == '{' { depth += 1 }
      if byte == '}' { depth -= 1 }
      if depth == 0 { return lines + [Line { at: line.at, text: line.text[..at] }] }
      if depth > placeholders.max_bracket_depth { return none }
    }

    lines.push(line)
    line = try later.get(lines.size - 1)
  }
}

fn Reader.add_default_commands(edit self, name: Str, commands: [Command]) {
  bare = Default { name, fallback: [], written: "$\{{name}:-}" }
  word = Word { at: @rest.at, pieces: [:defaulted(Frozen.of(bare))] }
  @commands.extend(commands)
  @commands.push(Command { words: [word], nested: commands.size, is_default: true })
}

fn Reader.read_fallback(edit self, is_quoted: Bool) -> List<Piece> {
  var word = Word { at: @rest.at, pieces: [] }
  while @peek() is some(byte) {
    bracketed = placeholders.bracketed_size(@rest.text)
    match byte {
      _ if bracketed > 0 => @move_to(edit word, bracketed)
      '"' => @read_quoted(edit word, byte, has_escapes: true)
      '\'' if not is_quoted => @read_quoted(edit word, byte, has_escapes: false)
      '$' | '`' => @read_expansion(edit word, is_quoted)
      '\\' if @peek(1) is some(next) and (not is_quoted or next is '$' | '`' | '\\' | '"') => {
        @skip(1)
        @move_char_to(edit word)
      }
      else => @move_char_to(edit word)
    }
  }

  word.pieces
}

// Returns the name in PowerShell's $($name).
fn wrapped_variable(text: Str) -> Str? {
  rest = try text.strip_prefix("$($")
  size = rest.bytes.skip(0, name_bytes)
  if size > 0 and rest.get(size) == ')' { rest[..size] } else { none }
}

// PowerShell's $env:NAME is taken for $NAME.
fn Reader.scope_size(self, name: Str) -> Size {
  if @dialect is :powershell and name.starts_with_no_case_ascii("env:") { 4 } else { 0 }
}
