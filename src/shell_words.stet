// Reads one word, with its quotes and escapes.
part of shell

fn Reader.read_word(edit self, closer: Closer, needs_places: Bool = false) -> Word {
  var word = Word { at: @rest.at, pieces: [], starts_quoted: @peek() is some('"' | '\'') }
  if needs_places { word.places = Box.of([]) }
  while @peek() is some(byte) {
    bracketed = placeholders.bracketed_size(@rest.text)
    word.note_place(@rest.at)
    if byte is '*' | '?' | '[' | '{' { word.has_bare_mark = true }
    match byte {
      _ if bracketed > 0 => @move_to(edit word, bracketed)
      _ if @is_at_process() => @read_expansion(edit word)
      ' ' | '\t' | ';' | '&' | '|' | ')' | '<' | '>' => break
      '`' if closer is :backtick => break
      '}' if @dialect is :powershell and @open_blocks > 0 and @rest.at > word.at => break
      _ if byte == @dialect.escape => {
        // A word goes on across a proper continuation. Any other is left to be reported.
        if @rest.text.size == 1 and @next_line() { continue }
        if @is_at_continuation() { break }
        word.has_quotes = true
        @skip(1)
        @move_char_to(edit word)
      }
      '\'' | '"' => @read_quoted(edit word, byte, has_escapes: byte == '"')
      '$' if @dialect is :posix and @peek(1) == '\'' => {
        @skip(1)
        @read_quoted(edit word, '\'', has_escapes: true)
      }
      '@'
        if @dialect is :powershell
          and @peek(1) is some('\'' | '"')
          and @rest.text[2..].is_blank() => @read_here_string(edit word)
      '$' | '`' | '(' => {
        word.has_bare_expansion = true
        @read_expansion(edit word)
      }
      else => @move_char_to(edit word)
    }
  }

  word
}

fn Reader.read_quoted(edit self, edit word: Word, quote: u8, has_escapes: Bool) {
  opened_at = @rest.at
  first_row = @row
  expands = quote == '"'
  word.has_quotes = true
  @skip(1)
  loop {
    word.note_place(@rest.at)
    is_escape = has_escapes and @peek() == @dialect.escape
    can_be_escaped = @peek(1) is some(next)
      and (next == quote or next is '$' | '`' | '\\' or @dialect is :powershell)
    match @peek() {
      some(byte) if byte == quote => break
      _ if is_escape and can_be_escaped => {
        @skip(1)
        @move_char_to(edit word)
      }
      _ if is_escape and @peek(1) is none => {
        if not @next_line() { fail Unclosed { at: opened_at, what: "quote" } }
      }
      some('$' | '`') if expands => @read_expansion(edit word, is_quoted: true)
      some(_) => @move_char_to(edit word)
      none => {
        if not @next_line() { fail Unclosed { at: opened_at, what: "quote" } }
        word.add("\n")
      }
    }
  }

  @skip(1)
  @note_text_after(first_row)
}

fn Reader.move_to(edit self, edit word: Word, count: Int) {
  word.add(@rest.text[..count])
  @skip(count)
}

fn Reader.move_char_to(edit self, edit word: Word) {
  @move_to(edit word, @rest.text.first_chars(1).size)
}
