// Splits a Markdown document into code blocks, comments and lines of prose.
import ./findings { Finding }
import ./lines { Line, begins_filled_item, blanks, lines_of }
import ./margins { Margins }
import ./markup
import ./prompts

pub data Block {
  at: Size,
  info: Str,          // What follows the opening fence, such as `bash title="x"`.
  lines: List<Line>,  // Without the block's own indentation and quote marks.
}

pub data Part {
  first_line: Line,  // All of the line on which it begins.
  indent: Size,      // Inside its quotes.
  quote_depth: Size,
  follows_blank: Bool,
  is_indented_code: Bool,  // It's shown as code, although it's read as prose if it has no prompt.
  code_span: CodeSpan,     // For prose, the `inline code` that the last line left open.
  content: Content,
}

// A line of prose is trimmed, is never blank, and doesn't begin with a comment.
pub type Content = prose(Line) | comment(Line) | code(Block)

// Follows `inline code` through prose. It ends at a run of as many backticks as began it.
pub data CodeSpan { backticks: Size = 0 }

pub fn CodeSpan.is_open(self) -> Bool { @backticks > 0 }

// Call this for each byte of the text in turn.
pub fn CodeSpan.pass(edit self, text: Str, at: Size) {
  if text[at] != '`' or text.get(at - 1) == '`' { return }
  run = text[at..].bytes.skip(0, "`")
  if not @is_open() { @backticks = run } else if run == @backticks { @backticks = 0 }
}

// Returns the part's indentation inside its first `depth` quotes, which is that of any deeper
// quote.
pub fn Part.indent_inside(self, depth: Size) -> Size {
  if depth >= @quote_depth { @indent } else { @first_line.unquoted(depth).0.indent() }
}

// `quote_depth` only counts the quotes that begin after a bullet on its line.
type Fence { at: Size, marks: Str, info: Str, indent: Size, quote_depth: Size }

fn opening_fence(line: Line) -> Fence? {
  (rest, indent, quote_depth) = line.without_markers()
  info = match try rest.text.get(0) {
    '`' => rest.text.trim_start_chars("`")
    '~' => rest.text.trim_start_chars("~")
    else => return none
  }

  marks = rest.text[..rest.text.size - info.size]
  is_inline_code = marks.starts_with("`") and info.has('`')
  if marks.size < 3 or is_inline_code { return none }

  Fence { at: rest.at, marks, info: info.trim(), indent, quote_depth }
}

fn Fence.is_closed_by(self, line: Line) -> Bool {
  text = line.text.trim()
  text.starts_with(@marks) and text.bytes.all(b => b == text[0]) and line.indent() < @indent + 4
}

type Reader {
  lines: List<Line>,
  next: Size = 0,
  first: Size = 0,                    // The line that began what's being read.
  quote_depth: Size = 0,              // Of that line.
  follows_blank: Bool = false,        // There's been a blank line since the last part.
  code_span: CodeSpan = CodeSpan {},  // As the last part left it.
  margins: Margins = Margins(),
  parts: List<Part> = [],
  findings: List<Finding> = [],
}

// A fence counts at any indentation, since lists and tabs indent the blocks that are in them.
pub fn parse(source: Str) -> (List<Part>, List<Finding>) {
  var reader = Reader { lines: lines_of(source) }
  for edit line in reader.lines { line.text = line.text.trim_suffix("\r") }
  while reader.next < reader.lines.size {
    (line, depth) = reader.lines[reader.next].unquoted(source.size)
    reader.first = reader.next
    reader.next += 1
    reader.quote_depth = depth
    if line.text.is_blank() {
      reader.follows_blank = true
      continue
    }

    reader.margins.enter(reader.lines[reader.first], reader.follows_blank)
    if opening_fence(line) is some(fence) {
      reader.read_fenced(fence, line.indent())
    } else if reader.starts_indented_session(line) {
      reader.read_indented(line)
    } else {
      reader.read_prose(line)
    }
  }

  (reader.parts, reader.findings)
}

fn Reader.add(edit self, indent: Size, take content: Content, code_span: CodeSpan = CodeSpan {}) {
  from content

  @parts.push(Part {
    first_line: @lines[@first],
    indent,
    quote_depth: @quote_depth,
    follows_blank: @follows_blank,
    is_indented_code: @margins.is_in_code(),
    code_span,
    content,
  })

  @follows_blank = false
  @code_span = CodeSpan {}
}

fn Reader.read_fenced(edit self, fence: Fence, indent: Size) {
  from fence

  quote_depth = @quote_depth + fence.quote_depth
  var lines = List<Line>(), held = @margins.depth()
  loop {
    // The rest of the document is probably prose, so none of it is taken for code.
    whole = @lines.get(@next) else return @never_closed(fence.at, "code block")
    (line, depth) = whole.unquoted(quote_depth)
    if depth < quote_depth { break }  // A block ends with the quote that it's in.
    if held > 0 and not line.text.is_blank() {
      before = replace(edit held, @margins.depth_of(whole, held))
      if held < before and @margins.is_next_item(whole, held) and @is_left_open(fence, held) {
        break
      }
    }

    @next += 1
    if fence.is_closed_by(line) { break }
    lines.push(line.dedented(fence.indent))
  }

  @add(indent, :code(Block { at: fence.at, info: fence.info, lines }))
}

// The next line looks like the item after the one whose margin has this index, but it may be code
// that isn't indented. Then the fence is closed further on, by one that has no partner of its own.
fn Reader.is_left_open(self, fence: Fence, item: Size) -> Bool {
  var closers = 0
  for whole in @lines[@next..] {
    line = whole.unquoted(@quote_depth + fence.quote_depth).0
    if fence.is_closed_by(line) {
      closers += 1
    } else if opening_fence(line)?.marks.starts_with(fence.marks) == true
        or (closers > 0 and @margins.is_next_item(whole, item)) {
      break
    }
  }

  closers % 2 == 0
}

// Indentation alone may also mean a list or a tab, so it's only code if it begins with a prompt.
fn Reader.starts_indented_session(self, line: Line) -> Bool {
  if line.indent() < 4 or prompts.find(line.trimmed().text) is none { return false }
  previous = (@lines.get(@first - 1) else return true).unquoted(@quote_depth).0.text.trim()
  previous.is_empty() or markup.is_heading(previous)
}

fn Reader.read_indented(edit self, first: Line) {
  from first

  indent = first.indent()
  var lines: List<Line> = [first.dedented(indent)]
  while @lines.get(@next) is some(whole) {
    (line, depth) = whole.unquoted(@quote_depth)
    is_inside = depth == @quote_depth and (line.text.is_blank() or line.indent() >= indent)
    if not is_inside or opening_fence(line) is not none { break }
    lines.push(line.dedented(indent))
    @next += 1
  }

  @add(indent, :code(Block { at: lines[0].at, info: "", lines }))
}

fn Reader.never_closed(edit self, at: Size, what: Str) {
  message = "this {what} is never closed, so the rest of the file isn't checked"
  @findings.push(Finding { at, code: :markup, message })
}

// MDX has the second kind of comment in place of HTML's.
table Comment | opener: Str | closer: Str {
  html        | "<!--"      | "-->"
  mdx         | "\{/*"      | "*/}"
}

// Finds the first comment in a line that isn't inside `inline code`.
fn find_comment(text: Str, start: CodeSpan = CodeSpan {}) -> (Size, Comment)? {
  var code_span = start
  for at, byte in text.bytes {
    code_span.pass(text, at)
    if code_span.is_open() or byte is not ('<' | '{') { continue }
    for kind in Comment.all {
      if text[at..].starts_with(kind.opener) { return (at, kind) }
    }
  }

  none
}

pub fn without_comments(text: Str) -> Text {
  var kept = "", rest = text
  while find_comment(rest) is some((start, kind))
      and rest[start + kind.opener.size..].cut_text(kind.closer) is (_, some(after)) {
    kept.add(rest[..start])
    rest = after
  }

  kept + rest
}

// Only a comment that begins its line can go on to later ones, and hide the blocks there.
fn Reader.read_prose(edit self, whole: Line) {
  from whole

  line = whole.trimmed()
  indent = whole.indent()

  // Inline code can be wrapped, but a blank line, a list item or a line's opening comment ends it.
  is_wrapped = not @follows_blank
    and not begins_filled_item(line.text)
    and find_comment(line.text) is not some((0, _))
  var code_span = if is_wrapped { @code_span } else { CodeSpan {} }
  var rest = line, has_prose = false
  loop {
    comment = find_comment(rest.text, code_span)
    if not has_prose and not rest.text.is_empty() and comment is not some((0, _)) {
      @add(indent, :prose(rest), code_span)
      has_prose = true
    }

    (start, kind) = comment else break
    code_span = CodeSpan {}
    opened_at = rest.at + start
    begins_line = rest.at == line.at and opened_at == line.without_markers().0.at
    rest = rest.after(start + kind.opener.size)
    loop {
      (text, after) = rest.text.cut_text(kind.closer)
      if after is none and not begins_line { return }
      @add(indent, :comment(Line { at: rest.at, text }.trimmed()))
      if after is not none {
        rest = rest.after(text.size + kind.closer.size).trimmed()
        break
      }

      rest = @lines.get(@next) else return @never_closed(opened_at, "comment")
      @next += 1
    }
  }

  for at in 0..rest.text.size { code_span.pass(rest.text, at) }
  @code_span = code_span
}
