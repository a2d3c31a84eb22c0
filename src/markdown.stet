// Splits a Markdown document into code blocks, comments and lines of prose.
import ./findings { Finding }
import ./prompts

// A piece of one line of the document, and the offset at which it starts.
pub data Line { at: Size, text: Str }

pub data Block {
  at: Size,
  info: Str,          // What follows the opening fence, such as `bash title="x"`.
  lines: List<Line>,  // Without the block's own indentation and quote marks.
}

pub data Part {
  first_line: Line,  // All of the line on which it begins.
  indent: Size,      // Inside its quotes.
  quote_depth: Size,
  follows_blank: Bool,
  starts_in_code: Bool,  // It's prose that goes on with the last line's `inline code`.
  content: Content,
}

// A line of prose is trimmed, is never blank, and doesn't begin with a comment.
pub type Content = prose(Line) | comment(Line) | code(Block)

pub const blanks = ascii_set(" \t")
pub const digits = ascii_set("0123456789")

pub fn Line.after(self, count: Int) -> Line { Line { at: @at + count, text: @text[count..] } }

pub fn Line.trimmed(self) -> Line {
  rest = @after(@text.bytes.skip(0, blanks))
  Line { at: rest.at, text: rest.text.trim_end() }
}

fn column_after(column: Size, blank: u8) -> Size {
  if blank == '\t' { column + 4 - column % 4 } else { column + 1 }
}

pub fn Line.indent(self) -> Size {
  var column: Size = 0
  for blank in @text.bytes.span(blanks) { column = column_after(column, blank) }
  column
}

// Removes at most `columns` of indentation.
fn Line.dedented(self, columns: Size) -> Line {
  var column: Size = 0, count = 0
  while column < columns and @text.get(count) is some(byte) and blanks.has(byte) {
    column = column_after(column, byte)
    count += 1
  }

  @after(count)
}

// Removes the marks of at most `limit` levels of block quote, and says how many there were.
fn Line.unquoted(self, limit: Size) -> (Line, Size) {
  var line = self, depth: Size = 0
  while depth < limit {
    start = line.text.bytes.skip(0, blanks)
    if line.text.get(start) != '>' { break }
    line = line.after(start + 1).dedented(1)
    depth += 1
  }

  (line, depth)
}

// Returns the part's indentation inside its first `depth` quotes, which is that of any deeper
// quote.
pub fn Part.indent_inside(self, depth: Size) -> Size {
  if depth >= @quote_depth { @indent } else { @first_line.unquoted(depth).0.indent() }
}

fn split_lines(source: Str) -> List<Line> {
  var lines = List<Line>(), at: Size = 0
  for text in source.split('\n') {
    lines.push(Line { at, text: text.trim_suffix("\r") })
    at += text.size + 1
  }

  lines
}

// Returns the size of the `- ` or `1. ` that begins a list item, or 0 if there's none.
pub fn bullet_size(text: Str) -> Size {
  number = text.bytes.skip(0, digits)
  mark = text.get(number) else return 0
  is_mark = if number == 0 { mark is '-' | '*' | '+' } else { mark is '.' | ')' }
  end = text.bytes.skip(number + 1, blanks)
  if is_mark and end > number + 1 { end } else { 0 }
}

type Fence { at: Size, marks: Str, info: Str, indent: Size }

fn opening_fence(line: Line) -> Fence? {
  item = line.trimmed()
  bullet = bullet_size(item.text)
  rest = item.after(bullet)
  info = match try rest.text.get(0) {
    '`' => rest.text.trim_start_chars("`")
    '~' => rest.text.trim_start_chars("~")
    else => return none
  }

  marks = rest.text[..rest.text.size - info.size]
  is_inline_code = marks.starts_with("`") and info.has('`')
  if marks.size < 3 or is_inline_code { return none }

  Fence { at: rest.at, marks, info: info.trim(), indent: line.indent() + bullet }
}

fn Fence.is_closed_by(self, line: Line) -> Bool {
  text = line.text.trim()
  text.starts_with(@marks) and text.bytes.all(b => b == text[0]) and line.indent() < @indent + 4
}

type Reader {
  lines: List<Line>,
  next: Size = 0,
  first: Size = 0,              // The line that began what's being read.
  quote_depth: Size = 0,        // Of that line.
  follows_blank: Bool = false,  // There's been a blank line since the last part.
  is_in_code: Bool = false,     // The last part left `inline code` open.
  parts: List<Part> = [],
  findings: List<Finding> = [],
}

// A fence counts at any indentation, since lists and tabs indent the blocks that are in them.
pub fn parse(source: Str) -> (List<Part>, List<Finding>) {
  var reader = Reader { lines: split_lines(source) }
  while reader.next < reader.lines.size {
    (line, depth) = reader.lines[reader.next].unquoted(source.size)
    reader.first = reader.next
    reader.next += 1
    reader.quote_depth = depth
    if opening_fence(line) is some(fence) {
      reader.read_fenced(fence, line.indent())
    } else if reader.starts_indented_session(line) {
      reader.read_indented(line)
    } else if line.text.is_blank() {
      reader.follows_blank = true
    } else {
      reader.read_prose(line)
    }
  }

  (reader.parts, reader.findings)
}

fn Reader.add(edit self, indent: Size, take content: Content, starts_in_code: Bool = false) {
  from content

  @parts.push(Part {
    first_line: @lines[@first],
    indent,
    quote_depth: @quote_depth,
    follows_blank: @follows_blank,
    starts_in_code,
    content,
  })

  @follows_blank = false
  @is_in_code = false
}

fn Reader.read_fenced(edit self, fence: Fence, indent: Size) {
  from fence

  var lines = List<Line>()
  loop {
    // The rest of the document is probably prose, so none of it is taken for code.
    whole = @lines.get(@next) else return @never_closed(fence.at, "code block")
    (line, depth) = whole.unquoted(@quote_depth)
    if depth < @quote_depth { break }  // A block ends with the quote that it's in.
    @next += 1
    if fence.is_closed_by(line) { break }
    lines.push(line.dedented(fence.indent))
  }

  @add(indent, :code(Block { at: fence.at, info: fence.info, lines }))
}

// Indentation alone may also mean a list or a tab, so it's only code if it begins with a prompt.
fn Reader.starts_indented_session(self, line: Line) -> Bool {
  follows_blank = @next == 1 or @lines[@next - 2].text.is_blank()
  follows_blank and line.indent() >= 4 and prompts.size(line.trimmed().text) is not none
}

fn Reader.read_indented(edit self, first: Line) {
  from first

  indent = first.indent()
  var lines: List<Line> = [first.dedented(indent)]
  while @lines.get(@next) is some(line) and (line.text.is_blank() or line.indent() >= indent) {
    if opening_fence(line) is not none { break }
    lines.push(line.dedented(indent))
    @next += 1
  }

  @add(indent, :code(Block { at: lines[0].at, info: "", lines }))
}

fn Reader.never_closed(edit self, at: Size, what: Str) {
  message = "this {what} is never closed, so the rest of the file isn't checked"
  @findings.push(Finding { at, code: :markup, message })
}

// MDX has the second kind of comment in place of HTML's.
table Comment | opener: Str | closer: Str {
  html        | "<!--"      | "-->"
  mdx         | "\{/*"      | "*/}"
}

// Finds the first comment in a line that isn't inside `inline code`.
fn find_comment(text: Str, starts_in_code: Bool = false) -> (Size, Comment)? {
  var is_in_code = starts_in_code
  for at, byte in text.bytes {
    if byte == '`' { is_in_code = not is_in_code }
    if is_in_code or byte is not ('<' | '{') { continue }
    for kind in Comment.all {
      if text[at..].starts_with(kind.opener) { return (at, kind) }
    }
  }

  none
}

pub fn without_comments(text: Str) -> Text {
  var kept = "", rest = text
  while find_comment(rest) is some((start, kind))
      and rest[start + kind.opener.size..].cut_text(kind.closer) is (_, some(after)) {
    kept.add(rest[..start])
    rest = after
  }

  kept + rest
}

// Only a comment that begins its line can go on to later ones, and hide the blocks there.
fn Reader.read_prose(edit self, whole: Line) {
  from whole

  line = whole.trimmed()
  indent = whole.indent()

  // Inline code can be wrapped, but a blank line, a list item or a line's opening comment ends it.
  var is_in_code = @is_in_code
    and not @follows_blank
    and bullet_size(line.text) == 0
    and find_comment(line.text) is not some((0, _))
  var rest = line, has_prose = false
  loop {
    comment = find_comment(rest.text, is_in_code)
    if not has_prose and not rest.text.is_empty() and comment is not some((0, _)) {
      @add(indent, :prose(rest), is_in_code)
      has_prose = true
    }

    (start, kind) = comment else break
    is_in_code = false
    opened_at = rest.at + start
    rest = rest.after(start + kind.opener.size)
    loop {
      (text, after) = rest.text.cut_text(kind.closer)
      if after is none and opened_at != line.at { return }
      @add(indent, :comment(Line { at: rest.at, text }.trimmed()))
      if after is not none {
        rest = rest.after(text.size + kind.closer.size).trimmed()
        break
      }

      rest = @lines.get(@next) else return @never_closed(opened_at, "comment")
      @next += 1
    }
  }

  @is_in_code = is_in_code != (rest.text.count("`") % 2 == 1)
}
