// Gathers the paragraph before a code block, so that nothing later sees where its lines broke.
import ./lines { Line }
import ./markdown { Part }
import ./markup
import ./tab_marks

// The latest paragraph. It's still the latest after it ends, until another begins.
pub type Paragraph {
  lines: List<Str> = [],
  is_open: Bool = false,
  margin: Size = 0,  // The column where its text begins, inside any quote.
  quote_depth: Size = 0,
}

pub fn Paragraph.new() -> Paragraph { Paragraph {} }

pub fn Paragraph.end(edit self) { @is_open = false }

// `line` is the prose of `part`.
pub fn Paragraph.add(edit self, part: Part, line: Str) {
  from line

  if @is_open and markup.is_underline(line) { return @end() }
  if @is_continued_by(part, line) { return @lines.push(line) }

  text = text_of(line)
  markers = line[..line.size - text.size]
  (_, in_quote) = markers.cut_last('>')
  self = Paragraph {
    lines: [text],
    is_open: not (markup.stands_alone(line) or markup.stands_alone(text) or is_wrapper(text)),
    margin: if in_quote is some(rest) {
      rest.trim_prefix(" ").size
    } else {
      part.indent + markers.size
    },
    quote_depth: part.quote_depth + markers.count(">"),
  }
}

// Returns what follows a line's bullets and quote marks. Only its words matter here, so this also
// passes over quote marks that a comment left at its start, and any white space after a marker.
fn text_of(line: Str) -> Str {
  var text = line
  loop {
    (unquoted, _) = Line { at: 0, text }.unquoted(text.size)
    rest = unquoted.without_markers().0.text
    if rest.size == text.size { return text }
    text = rest.trim_start()
  }
}

// A deeper quote's words are another paragraph's, and a bullet with no words can't begin one.
fn Paragraph.is_continued_by(self, part: Part, text: Str) -> Bool {
  if not @is_open or part.quote_depth > @quote_depth { return false }
  is_inside = part.indent >= @margin and part.quote_depth == @quote_depth
  lines.bullet_of(text) == text or markup.continues_paragraph(text, is_inside)
}

// Whether a first line such as <Note> or [!NOTE] only wraps the paragraph that follows it.
fn is_wrapper(text: Str) -> Bool {
  tab_marks.tag_size(text) == text.size
    or (text.starts_with("[!") and text.find(']') == text.size - 1)
}

const hard_breaks = ["\\ ", "<br>", "<br/>", "<br />"]

// Returns its words with one space between them, and without its comments or formatting tags.
pub fn Paragraph.text(self) -> Text {
  var text = markdown.without_comments("{@lines.join(" ")} ")
  for mark in hard_breaks { text = text.replace(mark, " ") }
  without_formatting(callout_title(text) else after_tabs(text)).words().list().join(" ")
}

const callout_bytes = ascii_set(":!?+ ")
const title_marks = ascii_set(" \"[]")

// Returns the title in `!!! note "Title"` or `:::note[Title]`.
fn callout_title(text: Str) -> Str? {
  if not markup.is_callout(text) { return none }
  (kind, rest) = text.trim_start_chars(callout_bytes).cut_in(title_marks)
  title = (rest else "").trim_chars(title_marks)
  if title.is_empty() { kind } else { title }
}

const formatting_tags = ["b", "details", "em", "i", "p", "strong", "summary"]

fn without_formatting(text: Str) -> Text {
  var kept = ""
  for index, piece in text.split('<') {
    (tag, after) = piece.cut('>')
    if index == 0 {
      kept.add(piece)
    } else if after is some(rest) and formatting_tags.has(tag.trim_prefix("/").cut(' ').0) {
      kept.add(rest)
    } else {
      kept.add("<{piece}")
    }
  }

  kept
}

// A tab's tag begins a paragraph even in the middle of a line, and may itself take several lines.
fn after_tabs(text: Str) -> Str {
  marks = tab_marks.find(text, Line { at: 0, text })
  (at, _) =
    marks.last_where(((start, mark)) => start == 0 or mark is not :bare_tab) else return text
  tag = text[at..]
  size = tab_marks.tag_size(tag) else return tag
  if tag[size..].is_blank() { tag } else { tag[size..] }
}
