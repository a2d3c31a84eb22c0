// Recognizes the marks that documentation sites put around tabs.
import ./lines { Line, blanks }
import ./markdown { CodeSpan }
import ./markup

// A tab's label links it to tabs in other groups. Its title is what a reader sees, and may differ.
pub type Mark =
  // Tags, as in Docusaurus, Starlight, Mintlify, Nextra, Hugo and GitBook. Groups with different
  // links are independent, whatever their labels. `items` are the labels of tabs that have none.
  | open_group(link: Str, items: List<Str>)
  | close_group
  | open_tab(label: Str?, title: Str)
  | bare_tab  // With no attributes, <Tab> may be the key.
  | close_tab
  // MkDocs: === "Label", with the content indented below it. ===! begins a new group.
  | indented_tab(label: Str, begins_group: Bool)
  // Microsoft Learn: # [Title](#tab/label), with a rule after the last tab.
  | heading_tab(label: Str, title: Str)
  | rule
  // <CodeGroup>, in which each code block is a tab.
  | open_code_group(link: Str)
  | close_code_group
  // VitePress: ::: code-group is the same. A bare ::: ends it, or a callout such as ::: tip.
  | open_container(is_code_group: Bool)
  | close_container

// Returns the marks in a line of `source`'s prose, each with its offset. A tag that begins the line
// always counts, since the backtick before it may have been a stray one.
pub fn find(source: Str, line: Line, start: CodeSpan = CodeSpan {}) -> List<(Size, Mark)> {
  if whole_line_mark(line.text) is some(mark) { return [(line.at, mark)] }

  var marks = List<(Size, Mark)>()
  content = line.without_markers().0
  if container_mark(content.text) is some(mark) { marks.push((content.at, mark)) }

  var code_span = if tag(source[line.at..]) is none | some(:bare_tab) { start } else { CodeSpan {} }
  for index, byte in line.text.bytes {
    code_span.pass(line.text, index)

    // A tag's attributes may go on to later lines, so it's read from the source.
    if not code_span.is_open()
        and byte is '<' | '{'
        and tag(source[line.at + index..]) is some(mark) {
      is_repeat = index > 0 and line.text[index - 1] == '{'  // {{< has matched already.
      if not is_repeat { marks.push((line.at + index, mark)) }
    }
  }

  marks
}

const mkdocs_flags = ascii_set("!+")

pub fn whole_line_mark(text: Str) -> Mark? {
  if markup.is_rule(text) { return :rule }
  if text.starts_with("#") and text.cut_text("](#tab/") is (start, some(id)) {
    return :heading_tab(id.cut(')').0, start.cut('[').1 else "")
  }

  rest = try text.strip_prefix("===")
  quoted = rest.trim_start_chars(mkdocs_flags).trim_start()
  label = try (try quoted.strip_prefix("\"")).strip_suffix("\"")
  :indented_tab(label, rest.cut('"').0.has('!'))
}

fn container_mark(text: Str) -> Mark? {
  rest = markdown.without_comments((try text.strip_prefix(":::")).trim_start_chars(":"))
  name = rest.words().first() else return :close_container
  if rest.ends_with(":::") { none } else { :open_container(name == "code-group") }
}

const tag_openers = ["\{\{<", "\{\{%", "\{%", "<"]
const name_bytes = ascii_set_where(c => c is 'a'..='z' | 'A'..='Z' | '/' | '-' | '_' | '.')
const quotes = ascii_set("\"'")

type Tag = group | group_end | tab | tab_end | code_group | code_group_end

table tag_named(name: Str) -> Tag? {
  "tabs" or "tabpane"                => :group
  "/tabs" or "/tabpane" or "endtabs" => :group_end
  "tab" or "tabitem" or "tabs.tab"   => :tab
  "/tab" or "/tabitem" or "/tabs.tab" or "endtab" => :tab_end
  "codegroup"                        => :code_group
  "/codegroup"                       => :code_group_end
  else                               => none
}

// Returns the tag that `text` begins with, and all that follows its name.
fn tag_start(text: Str) -> (Tag, Str)? {
  opener = try tag_openers.first_where(each_opener => text.starts_with(each_opener))
  inner = if opener == "<" { text[1..] } else { text[opener.size..].trim_start_chars(blanks) }
  name = inner[..inner.bytes.skip(0, name_bytes)]
  kind = try tag_named(name.lower_ascii())
  if kind is :code_group | :code_group_end and opener != "<" { return none }
  (kind, inner[name.size..])
}

fn tag(text: Str) -> Mark? {
  (kind, rest) = try tag_start(text)
  attributes = attributes_in(rest)
  match kind {
    :group | :code_group if attributes.ends_with("/") => none
    :group => :open_group(link_in(attributes), items_in(attributes))
    :group_end => :close_group
    :code_group => :open_code_group(link_in(attributes))
    :code_group_end => :close_code_group
    :tab if attributes.is_blank() => :bare_tab
    :tab => {
      title = title_in(attributes)
      :open_tab(attribute(attributes, ["value"]) else title, title else "")
    }
    :tab_end => :close_tab
  }
}

// Cuts what follows a tag's name at the tag's end, which isn't in a "value" or a {value}. One
// that's never closed only reaches the next tab's tag, so that no text is searched twice.
fn attributes_in(rest: Str) -> Str {
  var quote: u8? = none, depth = 0
  for at, byte in rest.bytes {
    match byte {
      '<' | '{' if tag_start(rest[at..]) is not none => return rest[..at]
      _ if quote is not none => if quote == byte { quote = none }
      '{' => depth += 1
      _ if depth > 0 => if byte == '}' { depth -= 1 }
      '"' | '\'' => quote = byte
      '<' | '>' => return rest[..at]
      '%' if rest.get(at + 1) == '}' => return rest[..at]
      else => {}
    }
  }

  rest
}

fn link_in(attributes: Str) -> Str {
  attribute(attributes, ["groupId", "syncKey", "group"]) else ""
}

// Returns the labels in items={['npm', 'yarn']}.
fn items_in(attributes: Str) -> List<Str> {
  (_, some(list)) = attributes.cut_text("items=\{[") else return []
  var items = List<Str>(), rest = list.cut_text("]}").0
  while rest.bytes.find_in(quotes) is some(at)
      and rest[at + 1..].bytes.find(rest[at]) is some(size) {
    items.push(rest[at + 1..][..size])
    rest = rest[at + size + 2..]
  }

  items
}

// Returns the size of the tag that `text` begins with, whether or not it's a tab's.
pub fn tag_size(text: Str) -> Size? {
  opener = try tag_openers.first_where(each_opener => text.starts_with(each_opener))
  closer = if opener == "<" { ">" } else if opener == "\{%" { "%}" } else { "}}" }
  var is_quoted = false
  for at, byte in text.bytes {
    if byte == '"' { is_quoted = not is_quoted }
    if not is_quoted and text.bytes[at..].starts_with(closer) { return at + closer.size }
  }

  none
}

fn title_in(attributes: Str) -> Str? {
  quoted_start(attributes.trim_start())
    else attribute(attributes, ["label", "title", "name", "header", "tabName"])
}

// Returns the value of the first of `names` that's there.
fn attribute(attributes: Str, names: [Str]) -> Str? {
  from attributes

  for name in names {
    for at in attributes.bytes.find_all_bytes("{name}=") {
      is_whole_name = at > 0 and attributes[at - 1].is_space()
      if is_whole_name and quoted_start(attributes[at + name.size + 1..]) is some(value) {
        return value
      }
    }
  }

  none
}

pub fn quoted_start(text: Str) -> Str? {
  if text.starts_with("'") {
    text[1..].cut('\'').0
  } else {
    (try text.strip_prefix("\"")).cut('"').0
  }
}
