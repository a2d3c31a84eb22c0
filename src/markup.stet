// Tells a trimmed line of Markdown's markup from one of prose, and so where a paragraph ends.
import ./lines { blanks }
import ./tab_marks

pub fn is_heading(text: Str) -> Bool {
  text.cut_in(blanks).0 is "#" | "##" | "###" | "####" | "#####" | "######"
}

const divider_bytes = ascii_set("-=*_ ")

// A line with no words ends a paragraph, whether it's a rule, an underline or just `-=-=`.
fn is_divider(text: Str) -> Bool {
  text.size >= 3 and text.bytes.all(byte => divider_bytes.has(byte))
}

// Returns the character that the line has three or more of, if it has nothing else but spaces.
fn repeated_mark(text: Str) -> u8? {
  mark = try text.get(0)
  is_repeated = text.bytes.all(byte => byte == mark or byte == ' ')
    and text.bytes.count(byte => byte == mark) >= 3
  if is_repeated { mark } else { none }
}

// Only what the page shows as a rule ends a group of tabs, or keeps `* * *` from being a list.
pub fn is_rule(text: Str) -> Bool { repeated_mark(text) is some('-' | '*' | '_') }

// It makes a heading of the paragraph above it.
pub fn is_underline(text: Str) -> Bool {
  repeated_mark(text) is some('-' | '=') and not text.has(' ')
}

const mkdocs_callouts = ["!!! ", "??? ", "???+ "]

// MkDocs indents a callout's content. Other sites put it between two lines of colons.
pub fn is_indenting_callout(text: Str) -> Bool {
  mkdocs_callouts.any(mark => text.starts_with(mark))
}

pub fn is_callout(text: Str) -> Bool { text.starts_with(":::") or is_indenting_callout(text) }

// Whether the line is a heading or other markup that never shares a paragraph.
pub fn stands_alone(text: Str) -> Bool {
  is_row = text.starts_with("|") and text.ends_with("|")
  is_row
    or is_heading(text)
    or is_divider(text)
    or is_callout(text)
    or tab_marks.whole_line_mark(text) is not none
}

// Whether the line goes on with the paragraph above it. `is_inside` says that it repeats that
// paragraph's indentation and quote marks. Prose needn't, but a number such as "2) " that doesn't
// is the next item of a list.
pub fn continues_paragraph(text: Str, is_inside: Bool) -> Bool {
  bullet = lines.bullet_of(text) else return not stands_alone(text)
  is_inside and bullet is not ("-" | "*" | "+" | "1." | "1)")
}
