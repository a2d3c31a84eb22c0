// Has each reader take one of a statement's alternatives, and go the same way wherever the same
// condition comes up.
//
// Alternatives are labels, as tabs are. Most statements share their conditions only with exact
// repeats, and there a reader simply takes their favorite. Where conditions come in different
// company, each reader's outcomes are recorded, and they choose among what's still open to them.
import ./routes { Case, Label, Preference, Readers, Varying }

// Alternatives with the same name are the same. `at` is its `if`, `elif`, `else` or pattern.
pub data Alternative { name: Text, at: Size }

// A statement's alternatives. If it's exclusive, no two of their conditions can hold at once.
pub data Menu { alternatives: List<Alternative>, has_else: Bool, is_exclusive: Bool }

fn Menu.names(self) -> List<Text> { @alternatives.map(alternative => copy alternative.name) }

fn Menu.conditions(self) -> List<Text> { copy @names()[..@alternatives.size - Int(@has_else)] }

// Two menus with the same shape are repeats.
fn Menu.shape(self) -> List<Text> {
  if @is_exclusive { @names().sorted() } else { @names() }
}

pub type Choices {
  first_label: Label,
  labeled: List<Text> = [],  // The alternative that each label from that one on stands for.
  first_labels: Map<List<Text>, Label> = Map(),  // For each set that's been chosen from, sorted.
  places: Map<Text, Size> = Map(),  // Where each alternative is first written.
  shapes: Set<List<Text>> = Set(),
  menus: List<Menu> = [],  // One of each shape.
  met: Set<List<Text>> = Set(),
  menus_with: Map<Text, List<Size>> = Map(),
  outcomes: Map<Text, Varying<Outcome>> = Map(),
}

// A free condition has two labels of its own, and the reader's favorite says whether it holds. That
// keeps it from depending on the other conditions of the statement where it first came up.
type Outcome = unseen | free | fixed(Bool)

// With this before it, a condition's name is that of the label for its being false.
const negation = "not "

pub fn Choices.new(first_label: Label) -> Choices { Choices { first_label } }

pub fn Choices.menu_count(self) -> Size { @menus.size }

// Whether some menu that it knows hasn't come up since it last started.
pub fn Choices.has_unmet(self) -> Bool { @met.size < @menus.size }

// Forgets which way readers went, but not which menus there are.
pub fn Choices.restarted(self, keeps_unmet: Bool) -> Choices {
  var fresh = Choices(@first_label)
  for menu in @menus {
    if keeps_unmet or @met.has(menu.shape()) { fresh.learn(menu) }
  }

  fresh
}

// Returns where the alternatives that these labels lead to are first written. Tabs' are left out.
pub fn Choices.places_of(self, labels: [Label]) -> List<Size> {
  names = labels.filter_map(label => @labeled.get(label - @first_label))
  taken = names.filter_map(name => {
    if name.strip_prefix(negation) is some(condition) {
      @instead_of(condition, Set.of(names))
    } else {
      copy name
    }
  })

  taken.map(name => @places[name])
}

// Returns an alternative for a reader who finds the condition false. The best is one that's among
// the `known` names anyway, and the next best is an `else` that they imply.
fn Choices.instead_of(self, condition: Str, known: Set<Text>) -> Text? {
  candidates = @menus_with[condition].filter_map(number => {
    menu = @menus[number]
    name = try menu.names().first_where(own => not known.has(negation + own))
    (if known.has(name) { 0 } else if menu.conditions().has(name) { 2 } else { 1 }, copy name)
  })

  candidates.min_by(candidate => candidate.0)?.1
}

fn Choices.learn(edit self, menu: Menu) {
  is_new = @shapes.add(menu.shape())
  for alternative in menu.alternatives {
    edit place = @places.get_or_insert(alternative.name, alternative.at)
    place = min(place, alternative.at)
    if is_new {
      @menus_with.get_or_insert(alternative.name, []).push(@menus.size)
    }
  }

  if is_new { @menus.push(menu) }
}

fn Choices.has_only_repeats(self, menu: Menu) -> Bool {
  menu.alternatives.all(alternative => @menus_with[alternative.name].size == 1)
}

// Returns the name of the alternative that each reader takes. They take none only if they've
// already found every condition false.
pub fn Choices.choose(edit self, menu: Menu, route: [Preference]) -> List<Case<Text?>> {
  @learn(menu)
  @met.add(menu.shape())
  @pick(menu, route)
}

fn Choices.pick(edit self, menu: Menu, route: [Preference]) -> List<Case<Text?>> {
  if @has_only_repeats(menu) { return @favorites(menu.names(), route) }

  var chosen = List<Case<Text?>>()
  for open in @still_open(menu, route) {
    chosen.append(
      if menu.is_exclusive {
        @favorites(open.value, open.route)
      } else {
        @first_true(open.value, open.route)
      }
    )
  }

  for name in menu.conditions() {
    if menu.is_exclusive {
      for case in chosen { @record(name, case.route, :fixed(case.value == name)) }
    } else {
      @record(name, route, :free)
    }
  }

  chosen
}

// Tries each condition in turn. Whoever gets to the last takes it.
fn Choices.first_true(edit self, names: [Text], route: [Preference]) -> List<Case<Text?>> {
  last = names.last() else return [Case { route: copy route, value: none }]
  var chosen = List<Case<Text?>>(), rest: Readers = [copy route]
  for name in names[..names.size - 1] {
    for case in replace(edit rest, []).flat_map(own => @free_outcome(name, own)) {
      if case.value == true {
        chosen.push(Case { route: case.route, value: name })
      } else {
        rest.push(case.route)
      }
    }
  }

  for own in rest {
    @record(last, own, :fixed(true))
    chosen.push(Case { route: own, value: last })
  }

  chosen
}

fn Choices.favorites(edit self, names: [Text], route: [Preference]) -> List<Case<Text?>> {
  if names.size < 2 {
    return [Case { route: copy route, value: names.first().map(name => copy name) }]
  }

  unused = @first_label + @labeled.size
  first = @first_labels.get_or_insert(names.sorted(), unused)
  if first == unused { @labeled.extend(names) }
  routes.by_favorite(route, first, names.size).map(case => {
    name: Text? = @labeled[case.value - @first_label]
    Case { route: case.route, value: name }
  })
}

// Returns the alternatives that each reader can take, given the way that they've gone so far.
fn Choices.still_open(edit self, menu: Menu, route: [Preference]) -> List<Case<List<Text>>> {
  var settled = List<Case<List<Text>>>()
  var unsettled: List<Case<List<Text>>> = [Case { route: copy route, value: [] }]
  for name in menu.conditions() {
    for earlier in replace(edit unsettled, []) {
      for outcome in @outcome(name, earlier.route) {
        names: List<Text> = match outcome.value {
          some(false) => earlier.value
          some(true) if menu.is_exclusive => [name]
          else => earlier.value + [name]
        }

        case = Case { route: outcome.route, value: names }
        if outcome.value == true { settled.push(case) } else { unsettled.push(case) }
      }
    }
  }

  if menu.has_else {
    for edit case in unsettled {
      case.value.push(menu.alternatives[menu.alternatives.size - 1].name)
    }
  }

  settled + unsettled
}

fn Choices.outcome(edit self, name: Str, route: [Preference]) -> List<Case<Bool?>> {
  outcomes = @outcomes.get(name) else return [Case { route: copy route, value: none }]
  var found = List<Case<Bool?>>()
  for case in take outcomes.on(route) {
    match case.value {
      :unseen => found.push(Case { route: case.route, value: none })
      :free => found.append(@free_outcome(name, case.route))
      :fixed(holds) => found.push(Case { route: case.route, value: holds })
    }
  }

  found
}

fn Choices.free_outcome(edit self, name: Str, route: [Preference]) -> List<Case<Bool?>> {
  @favorites([copy name, negation + name], route)
    .map(case => Case { route: case.route, value: some(case.value == name) })
}

// An outcome that a reader already has stays as it is.
fn Choices.record(edit self, name: Str, route: [Preference], outcome: Outcome) {
  edit outcomes = @outcomes.get_or_insert(name, routes.everywhere(Outcome.unseen))
  for case in outcomes.on(route) {
    if case.value is :unseen { outcomes.set(case.route, outcome) }
  }
}

// Says whether a condition holds where its branch isn't an alternative. It gives none unless it's
// an alternative's somewhere else, and then readers who haven't chosen there yet do so now.
pub fn Choices.verdicts(edit self, name: Str, route: [Preference]) -> List<Case<Bool?>> {
  numbers = @menus_with.get(name) else return [Case { route: copy route, value: none }]
  menu = copy @menus[numbers[0]]
  if @has_only_repeats(menu) {
    takers = routes.having(@favorites(menu.names(), route), route, chosen => chosen == name)
    return routes.divided(route, takers)
      .map(case => Case { route: case.route, value: some(case.value) })
  }

  for case in @outcome(name, route) {
    if case.value is none { _ = @pick(menu, case.route) }
  }

  @outcome(name, route)
}
