// Works out which readers see each part of a tutorial.
import ./code_groups
import ./findings { Finding }
import ./listings
import ./markdown { Part }
import ./routes { Label, Labels, Preference, Route }
import ./tab_marks { Mark }

pub type Layout {
  pub readonly labels: List<Text>,  // The text of each Label.
  pub readonly findings: List<Finding>,
  tabs: List<Tab>,
  tab_routes: List<Route>,
  part_tabs: List<Size?>,
  tab_changes: List<Bool>,
  elements: List<Bool>,  // Whether each group is one of MDX's elements.
}

// Returns the readers who see the part at this index.
pub fn Layout.route(self, part: Size) -> [Preference] {
  if @part_tabs[part] is some(tab) { @tab_routes[tab] } else { [] }
}

// Whether the part is in a tab such as "Output", which shows the result of the one beside it.
pub fn Layout.is_output(self, part: Size) -> Bool {
  @part_tabs[part] is some(tab) and @tabs[tab].is_output
}

// Whether the block at this index is a tab of a code group.
pub fn Layout.is_own_tab(self, part: Size) -> Bool {
  @part_tabs[part] is some(tab) and @tabs[tab].block == part
}

// Whether the part is in a tab such as <TabItem>, where indentation never makes code.
pub fn Layout.is_in_element(self, part: Size) -> Bool {
  @part_tabs[part] is some(tab) and @elements[@tabs[tab].group]
}

// Whether the part's line ends in another tab than the one before it.
pub fn Layout.changes_tab(self, part: Size) -> Bool { @tab_changes[part] }

type Style = tags | indented(margin: Size, quote_depth: Size) | headings | code_tag | code_container

// Tabs and groups refer to each other by index. A group comes after the one that it's inside.
type Group {
  at: Size,
  style: Style,
  link: Text,
  items: List<Text>,  // Labels for the tabs that are still to come, last first.
  parent: Size?,
  tabs: List<Size> = [],  // Only those that are alternatives.
  current: Size? = none,
  blocks: List<Size> = [],  // All of a code group's tabs.
  open_callouts: Int = 0,
}

// In a code group, `block` is the index of the tab's part.
type Tab { group: Size, label: Text, is_output: Bool, block: Size? }

// In a code group, which tab something is in depends on whether another block follows.
type Place = in_tab(Size?) | in_code_group(group: Size, earlier_blocks: Size)

type Reader {
  groups: List<Group> = [],
  tabs: List<Tab> = [],
  open: List<Size> = [],             // The groups around the current part, outermost first.
  passed: List<(Size, Place)> = [],  // Where each mark so far is, and the place just before it.
  findings: List<Finding> = [],
}

pub fn lay_out(source: Str, parts: [Part]) -> Layout {
  var reader = Reader {}, places = List<Place>(), tab_changes = List<Bool>()
  for index, part in parts {
    previous = reader.place()
    marks = if is_heading_dashes(part, parts[..index]) {
      []
    } else {
      marks_in(source, part, parts[index + 1..])
    }

    reader.close_indented(part, marks.first()?.1 is some(:indented_tab(_, false)))
    for (at, mark) in marks { reader.apply(at, mark, part) }
    tab_changes.push(reader.place() != previous)

    // A comment comes after the whole line of prose that it's in, and so after that line's marks.
    places.push(
      if part.content is :comment(line) { reader.place_at(line.at) } else { reader.place() }
    )

    if part.content is :code(block) and reader.place() is :in_code_group(group, _) {
      tab = reader.add_tab(group, code_groups.split_label(block.info).label, block: index)
      reader.groups[group].blocks.push(tab)
    }
  }

  for index in copy reader.open {
    group = reader.groups[index]
    if group.style is :tags | :code_tag | :code_container {
      reader.report(group.at, "this group of tabs is never closed")
    }
  }

  (labels, tab_routes) = reader.find_routes()
  Layout {
    labels,
    findings: reader.findings,
    tabs: reader.tabs,
    tab_routes,
    part_tabs: places.map(place => reader.tab_of(place)),
    tab_changes,
    elements: reader.groups.map(group => source[group.at] == '<'),
  }
}

// Dashes just below prose make it a heading, so their line has no marks, whatever else is on it.
// `markup.is_underline` takes three as well, but that's how a group of Microsoft Learn's tabs ends,
// so here they're still a rule.
fn is_heading_dashes(part: Part, earlier: [Part]) -> Bool {
  part.content is :prose(line)
    and line.text.starts_with("----")
    and not part.follows_blank
    and earlier.last()?.content is some(:prose(_))
}

// Leaves out the marks in the line's comments, which are the first of the `later` parts.
fn marks_in(source: Str, part: Part, later: [Part]) -> List<(Size, Mark)> {
  :prose(line) = part.content else return []
  var marks = tab_marks.find(source, line, part.code_span), next = 0
  marks.retain(((at, _)) => {
    while later.get(next)?.content is some(:comment(comment)) and comment.at <= at {
      if at < comment.at + comment.text.size { return false }
      next += 1
    }

    true
  })

  marks
}

fn Reader.report(edit self, at: Size, take message: Text) {
  @findings.push(Finding { at, code: :markup, message })
}

fn Reader.style(self) -> Style? { @groups[try @open.last()].style }

fn Reader.is_between_tabs(self) -> Bool {
  @open.last() is some(group) and @groups[group].current is none
}

// Between two tabs of a group, that's the tab that the group is in.
fn Reader.current_tab(self) -> Size? {
  group = @groups[try @open.last()]
  group.current else group.parent
}

fn Reader.place(self) -> Place {
  if @open.last() is some(group) and @groups[group].style is :code_tag | :code_container {
    return :in_code_group(group, @groups[group].blocks.size)
  }

  :in_tab(@current_tab())
}

fn Reader.place_at(self, offset: Size) -> Place {
  next_mark = @passed.partition_point(((at, _)) => at < offset)
  if @passed.get(next_mark) is some((_, place)) { place } else { @place() }
}

// Call this once every part has been read.
fn Reader.tab_of(self, place: Place) -> Size? {
  match place {
    :in_tab(tab) => tab
    :in_code_group(index, earlier_blocks) => {
      group = @groups[index]
      group.blocks.get(earlier_blocks) else group.blocks.last() else group.parent
    }
  }
}

fn Reader.close_indented(edit self, part: Part, is_next_tab: Bool) {
  while @style() is some(:indented(margin, quote_depth)) {
    indent = part.indent_inside(quote_depth)
    is_sibling = is_next_tab and indent == margin and part.quote_depth == quote_depth
    if indent > margin or is_sibling { return }
    _ = @open.pop()
  }
}

fn Reader.apply(edit self, at: Size, mark: Mark, part: Part) {
  @passed.push((at, @place()))
  style = @style()
  match mark {
    :open_group(link, items) => @open_group(at, :tags, link, items)
    :open_tab(label, title) if style == :tags => @open_tab(label, title)
    :bare_tab => if style == :tags and @is_between_tabs() { @open_tab(none, "") }
    :close_tab if style == :tags => @groups[@open[@open.size - 1]].current = none
    :close_group if style == :tags => _ = @open.pop()
    :close_code_group if style == :code_tag => _ = @open.pop()
    :open_tab(_, _) | :close_tab | :close_group | :close_code_group =>
      @report(at, "this isn't inside a group of tabs")
    :indented_tab(label, _) => {
      own_style: Style = :indented(part.indent, part.quote_depth)
      if style != own_style { @open_group(at, own_style) }
      @open_tab(label, label)
    }
    :heading_tab(label, title) => {
      if style != :headings { @open_group(at, :headings) }
      @open_tab(label, title)
    }
    :rule => if style == :headings { _ = @open.pop() }
    :open_code_group(link) => @open_group(at, :code_tag, link)
    :open_container(true) => @open_group(at, :code_container)
    :open_container(false) | :close_container => if style == :code_container {
      edit group = @groups[@open[@open.size - 1]]
      group.open_callouts += if mark is :close_container { -1 } else { 1 }
      if group.open_callouts < 0 { _ = @open.pop() }
    }
  }
}

fn Reader.open_group(edit self, at: Size, style: Style, link: Str = "", items: [Str] = []) {
  parent = @current_tab()
  @open.push(@groups.size)
  @groups.push(Group { at, style, link, items: items.reversed().map(item => copy item), parent })
}

fn Reader.open_tab(edit self, label: Str?, title: Str) {
  group = @open[@open.size - 1]
  @groups[group].current = @add_tab(group, label, title)
}

fn Reader.add_tab(
  edit self,
  group: Size,
  own_label: Str?,
  title: Str = "",
  block: Size? = none,
) -> Size {
  item = @groups[group].items.pop()
  label: Text = if own_label is some(text) { text } else { item else "tab {@tabs.size + 1}" }
  is_in_output = @groups[group].parent is some(parent) and @tabs[parent].is_output
  is_output = is_in_output or listings.is_output_title(label) or listings.is_output_title(title)
  if not is_output { @groups[group].tabs.push(@tabs.size) }
  @tabs.push(Tab { group, label, is_output, block })
  @tabs.size - 1
}

// Numbers the labels, and returns their texts and each tab's route. A label that's repeated in a
// group, or in one inside it, counts as another label, or no reader would ever open its tab.
fn Reader.find_routes(self) -> (List<Text>, List<Route>) {
  var numbers = Map<(Text, Text, Size), Label>(), texts = List<Text>()
  var tab_routes = List<Route>.filled(@tabs.size, [])

  // For each group, its labels and those of the groups around it.
  var in_sight = List<Set<Label>>()
  for group in @groups {
    var taken = if group.parent is some(tab) {
      copy in_sight[@tabs[tab].group]
    } else {
      Set<Label>()
    }

    var menu = List<Label>()
    for tab in group.tabs {
      text = @tabs[tab].label
      for repeat in 0..=taken.size {
        label = numbers.get_or_insert((group.link, text.trim().lower_ascii(), repeat), texts.size)
        if label == texts.size { texts.push(text) }
        if taken.add(label) {
          menu.push(label)
          break
        }
      }
    }

    for index, tab in group.tabs {
      var route: Route = if group.parent is some(parent) { copy tab_routes[parent] } else { [] }

      // Sorted, so that two groups with the same labels give equal preferences.
      if Labels.of(menu.filter(label => label != menu[index]).sorted()) is some(passed) {
        route.push(Preference { chosen: [menu[index]], passed })
      }

      tab_routes[tab] = route
    }

    in_sight.push(taken)
  }

  (texts, tab_routes)
}
