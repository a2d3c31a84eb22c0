// Lines of text that know where they're written.

// A piece of one line of the document, and the offset at which it starts.
pub data Line { at: Size, text: Str }

// A carriage return stays in its line.
pub fn lines_of(source: Str) -> List<Line> {
  var lines = List<Line>(), at: Size = 0
  for text in source.split('\n') {
    lines.push(Line { at, text })
    at += text.size + 1
  }

  lines
}

pub const blanks = ascii_set(" \t")
pub const digits = ascii_set("0123456789")

pub fn Line.after(self, count: Int) -> Line { Line { at: @at + count, text: @text[count..] } }

pub fn Line.trimmed(self) -> Line {
  rest = @after(@text.bytes.skip(0, blanks))
  Line { at: rest.at, text: rest.text.trim_end() }
}

fn column_after(column: Size, blank: u8) -> Size {
  if blank == '\t' { column + 4 - column % 4 } else { column + 1 }
}

// Returns the column where its blanks end, if it begins in column `start`.
pub fn Line.indent(self, start: Size = 0) -> Size {
  var column = start
  for blank in @text.bytes.span(blanks) { column = column_after(column, blank) }
  column
}

// Removes at most `columns` of indentation.
pub fn Line.dedented(self, columns: Size) -> Line {
  var column: Size = 0, count = 0
  while column < columns and @text.get(count) is some(byte) and blanks.has(byte) {
    column = column_after(column, byte)
    count += 1
  }

  @after(count)
}

// Removes the marks of at most `limit` levels of block quote, and says how many there were.
pub inline fn Line.unquoted(self, limit: Size) -> (Line, Size) {
  var line = self, depth: Size = 0
  while depth < limit {
    start = line.text.bytes.skip(0, blanks)
    if line.text.get(start) != '>' { break }
    line = line.after(start + 1).dedented(1)
    depth += 1
  }

  (line, depth)
}

// Returns the `-` or `1.` that begins a list item, even an empty one.
pub inline fn bullet_of(text: Str) -> Str? {
  number = text.bytes.skip(0, digits)
  mark = try text.get(number)
  is_mark = if number == 0 { mark is '-' | '*' | '+' } else { mark is '.' | ')' }
  if is_mark and text.get(number + 1) is none | some(' ' | '\t') { text[..=number] } else { none }
}

// Whether a trimmed line begins a list item that isn't empty. A bullet alone counts for
// indentation, but in prose it may be the wrapped end of a sentence, as "2." is.
pub fn begins_filled_item(text: Str) -> Bool {
  bullet_of(text) is some(bullet) and bullet.size < text.size
}

// The start of a list item. `after` follows its bullet, and `inside` follows any quote marks there.
pub data Item { bullet: Str, after: Line, quote_depth: Size, inside: Line }

pub inline fn Line.item(self) -> Item? {
  bullet = try bullet_of(@text)
  after = @after(bullet.size)
  (inside, quote_depth) = after.unquoted(after.text.size)
  Item { bullet, after, quote_depth, inside }
}

// Returns what follows the bullets that begin a line and any quote marks among them, with its
// column inside those quotes, and how many of them there are. An empty item's bullet stays.
pub fn Line.without_markers(self) -> (Line, Size, Size) {
  var rest = @trimmed(), column = @indent(), quote_depth: Size = 0
  while rest.item() is some(item) and not item.after.text.is_empty() {
    content = item.inside.trimmed()
    column = if item.quote_depth > 0 { item.inside.indent() } else { column + content.at - rest.at }
    quote_depth += item.quote_depth
    rest = content
  }

  (rest, column, quote_depth)
}
