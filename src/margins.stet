// Follows the list items, tabs and callouts that indent a document's lines, to tell what a line's
// own indentation means.
import ./lines { Item, Line }
import ./markdown
import ./markup
import ./tab_marks

// Where the lines inside something begin. The column is inside that many quotes.
type Margin {
  quote_depth: Size = 0,
  column: Size = 0,
  mark: u8? = none,  // The last character of a list item's bullet, which its whole list shares.
  is_code: Bool = false,  // It's an indented code block, or is inside one.
}

pub type Margins {
  open: List<Margin> = [],  // Outermost first.
  is_in_paragraph: Bool = false,
}

pub fn Margins.new() -> Margins { Margins {} }

fn Margins.innermost(self) -> Margin { @open.last() else Margin {} }

pub fn Margins.is_in_code(self) -> Bool { @innermost().is_code }

fn Margin.holds(self, whole: Line) -> Bool {
  (line, depth) = whole.unquoted(@quote_depth)
  depth == @quote_depth and line.indent() >= @column
}

pub fn Margins.depth(self) -> Size { @open.size }

// Returns how many of the outermost `depth` margins the line is inside.
pub fn Margins.depth_of(self, whole: Line, depth: Size) -> Size {
  (@open[..depth].find_last_where(margin => margin.holds(whole)) else -1) + 1
}

// Whether the margin at this index is a list item's, and the line begins another item of that list.
pub fn Margins.is_next_item(self, whole: Line, index: Size) -> Bool {
  margin = @open[index]
  item = item_in(whole.unquoted(margin.quote_depth).0.trimmed()) else return false
  margin.mark == item.bullet.bytes.last() and not margin.holds(whole)
}

// Call this with each line that isn't blank, or inside a code block or a comment that's being read.
pub fn Margins.enter(edit self, whole: Line, follows_blank: Bool) {
  (line, quote_depth) = whole.unquoted(whole.text.size)
  follows_prose = @is_in_paragraph and not follows_blank
  if follows_prose and @is_wrapped(whole, line.trimmed().text) { return }
  while @open.last() is some(margin) and not margin.holds(whole) { _ = @open.pop() }

  outer = @innermost()
  if not outer.is_code and not follows_prose {
    code = Margin { quote_depth: outer.quote_depth, column: outer.column + 4, is_code: true }
    if code.holds(whole) {
      @open.push(code)
    } else if quote_depth > outer.quote_depth and line.indent() >= 4 {
      @open.push(Margin { quote_depth, column: 4, is_code: true })
    }
  }

  @open_margins(line, quote_depth)
}

// A line that goes on with a paragraph changes no margins. Unlike paragraphs.stet, this also sees
// fences and comments, and can't pass over a tag whose content is indented.
fn Margins.is_wrapped(self, whole: Line, text: Str) -> Bool {
  not is_fence_or_comment(text)
    and markup.continues_paragraph(text, is_inside: @innermost().holds(whole))
    and not indents_content(text)
}

// Adds the margins of all that the line begins. Later lines' indentation is compared with them, so
// a tab after a bullet goes to the next tab stop. To `Line.without_markers` it's one column.
fn Margins.open_margins(edit self, line: Line, quote_depth: Size) {
  var rest = line.trimmed()
  var margin = Margin { quote_depth, column: line.indent(), is_code: @is_in_code() }
  while item_in(rest) is some(item) {
    bullet_end = margin.column + item.bullet.size
    margin.column = max(item.after.indent(bullet_end), bullet_end + 1)
    @open.push(Margin { ..margin, mark: item.bullet.bytes.last() })
    if item.quote_depth > 0 { margin.column = item.inside.indent() }
    margin.quote_depth += item.quote_depth
    rest = item.inside.trimmed()
  }

  if not margin.is_code and indents_content(rest.text) {
    @open.extend([margin, Margin { ..margin, column: margin.column + 4 }])
  }

  @is_in_paragraph =
    not margin.is_code and not is_fence_or_comment(rest.text) and not markup.stands_alone(rest.text)
}

// A rule such as `* * *` is no item. Its end is tested first, or a line with many bullets would be
// searched once for each.
fn item_in(line: Line) -> Item? {
  item = try line.item()
  if line.text.ends_with(item.bullet) and markup.is_rule(line.text) { none } else { item }
}

fn is_fence_or_comment(text: Str) -> Bool {
  if text.get(0) is some('<' | '{') { return markdown.without_comments(text).is_blank() }
  text.starts_with("```") or text.starts_with("~~~")
}

// Shortcodes, definitions and footnotes.
const openers = ["\{\{<", "\{\{%", "\{%", ": ", "[^"]

// Whether what follows the line may be indented to show that it's inside.
fn indents_content(text: Str) -> Bool {
  if text.starts_with("<") {
    is_opening = text.get(1) is some(first) and first.is_letter() and not text.ends_with("/>")
    return is_opening and (text.ends_with(">") or not text.has('>'))
  }

  openers.any(opener => text.starts_with(opener))
    or markup.is_indenting_callout(text)
    or tab_marks.whole_line_mark(text) is some(:indented_tab(_, _))
}
