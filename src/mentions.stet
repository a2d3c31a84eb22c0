// Works out which resources a command names, and what it does to them.
import ./description { Action, Tool }
import ./ids { Ids, Referent }
import ./lifecycle { State }
import ./masks
import ./placeholders
import ./resources { Name, Resource, Step }
import ./routes { Case, Preference, Varying }
import ./usage { Value }
import ./values
import ./variables { Variables }
import ./words { Word }

// How a value names a resource.
type Reference = name(Text) | id(Referent)

// For each kind of container, the one that's meant when a command names none.
pub type Selections { by_kind: Map<Text, Varying<Reference?>> = Map() }

pub fn Selections.new() -> Selections { Selections {} }

pub fn Selections.select(edit self, mention: Mention) {
  resource = mention.step.resource
  reference: Reference = if mention.is_by_id {
    :id(Referent { resource })
  } else {
    :name(resource.name.text)
  }

  edit selected = @by_kind.get_or_insert(resource.name.kind, routes.everywhere<Reference?>(none))
  selected.set(mention.step.route, reference)
}

// All that the names in one command depend on.
pub data Scope {
  tool: read Tool,
  given: [Value],
  variables: read Variables,
  selections: read Selections,
  ids: read Ids,
  follows_ids: Bool,
}

// With an `ending`, the step is by the id of a resource that went that way, and has been replaced.
pub data Mention { step: Step, is_by_id: Bool = false, ending: State? = none }

// Returns the steps in the order that they take effect. A name that differs from path to path makes
// a step for each.
pub fn Scope.steps(self, route: [Preference]) -> List<Mention> {
  // Nothing is changed before it's used, and what a command creates isn't then deleted by it.
  claim every later in 0..result.size {
    every earlier in 0..later {
      (if result[later].step.action is :uses {
        result[earlier].step.action is not (:deletes | :creates | :ensures)
      })
        and (if result[later].step.action is :deletes {
          result[earlier].step.action is not (:creates | :ensures)
        })
    }
  }

  var found = List<Mention>()
  for index, value in @given {
    kind = value.parameter.resource else continue
    words = @variables.expand(value.word, route)
    if @has_id(words) and @accepts_id(index, kind) {
      @add_with_ids(edit found, value, kind, words, route)
      continue
    }

    for word in words {
      spelling = word.value.text()
      names = names_in(value, spelling)
      @add_named(edit found, value, kind, names, word.value.is_literal(), word.route)
    }
  }

  found.sorted_by(mention => phase(mention.step.action))
}

fn Scope.add_named(
  self,
  edit found: List<Mention>,
  value: Value,
  kind: Str,
  names: [Str],
  is_value_exact: Bool,
  route: [Preference],
) {
  for placed in @placements(kind, route) {
    for text in names {
      step = Step {
        action: value.parameter.action,
        resource: Resource { name: Name { kind, text }, containers: placed.value.names },
        at: value.word.at,
        route: placed.route,
        selected_kinds: placed.value.selected_kinds,
        is_placeholder: is_placeholder(text, is_value_exact),
      }

      found.push(Mention { step })
    }
  }
}

// `steps` and `first_reference` each have one path for a value with an id, and one for any other.
// Each capture makes a new id, so the first has to mask the ids, look them up, and join the readers
// whose ids stand for the same resource. Names need none of that work, and joining their readers
// could take tabs out of their findings.
fn Scope.has_id(self, words: [Case<Word>]) -> Bool {
  @follows_ids and words.any(word => word.value.pieces.any(piece => piece is :output(_)))
}

// An id stands for something that was made already. As the name of what's created or assumed, it's
// only an unknown value.
fn Scope.accepts_id(self, index: Int, kind: Str) -> Bool {
  @given[index].parameter.action is :uses | :selects | :deletes | :keeps
    or @is_container(index, kind)
}

// Whether the value at this index names the container of another of the command's resources.
fn Scope.is_container(self, index: Int, kind: Str) -> Bool {
  @naming(kind) == index
    and @given.any(
      other => other.parameter.resource is some(inner) and @tool.containers_of(inner).has(kind)
    )
}

// `words` are what the value comes to for the readers on `route`.
fn Scope.add_with_ids(
  self,
  edit found: List<Mention>,
  value: Value,
  kind: Str,
  words: [Case<Word>],
  route: [Preference],
) {
  by_word = words.map(word => @references(value, kind, word))

  // Tabs that each capture an id of the same resource make no difference.
  if by_word.all(names => names.size == 1)
      and routes.joined(by_word.flat_map(names => names[0]), route) is [only]
      and only.value is some(:id(referent)) {
    return found.push(by_id(value, referent, route))
  }

  for index, word in words {
    for case in by_word[index].flat_map(name => name) {
      match case.value {
        some(:name(text)) =>
          @add_named(edit found, value, kind, [text], word.value.is_literal(), case.route)
        some(:id(referent)) => found.push(by_id(value, referent, case.route))
        none => {}
      }
    }
  }
}

// An id can't make its resource again, so a command that would needs it to be there.
fn by_id(value: Value, referent: Referent, route: [Preference]) -> Mention {
  own = value.parameter.action
  action = if own is :creates | :ensures { Action.uses } else { own }
  step = Step { action, resource: referent.resource, at: value.word.at, route: copy route }
  Mention { step, is_by_id: true, ending: referent.ending }
}

// For each name in what the value came to, returns what it is to each of the word's readers.
fn Scope.references(
  self,
  value: Value,
  kind: Str,
  word: Case<Word>,
) -> List<List<Case<Reference?>>> {
  // An id is spelled as its step was, so it's masked while the value is divided into names.
  var text = ""
  for index, piece in word.value.pieces {
    text.add(if piece is :output(_) { masks.for_piece(index) } else { piece.text() })
  }

  names_in(value, text).map(masked => {
    name = Word { at: word.value.at, pieces: masks.unmasked(masked, word.value.pieces) }
    spelling = name.text()
    by_name: Reference? = if placeholders.has_ellipsis(spelling) { none } else { :name(spelling) }
    id = name.output()?.id else return [Case { route: copy word.route, value: by_name }]
    @ids.referents_of(id, kind, word.route).map(case => Case {
      route: case.route,
      value: case.value.map(referent => Reference.id(referent)) else by_name,
    })
  })
}

// In bucket://logs/$FILE, the name is known although the whole value isn't.
fn is_placeholder(name: Str, is_value_exact: Bool) -> Bool {
  has_unknown_part = not is_value_exact and name.bytes.any(b => b is '$' | '`' | '(')
  has_unknown_part or placeholders.is_marked(name) or placeholders.is_capitals(name)
}

// A command needs its inputs before it changes anything, and a rename deletes before it creates.
table phase(action: Action) -> Int {
  :uses or :selects or :assumes or :keeps => 0
  :deletes                                => 1
  :creates or :ensures                    => 2
}

fn names_in(value: Value, text: Str) -> List<Str> {
  from text

  values.items(value.parameter, value.word, text).filter_map(item => {
    name = if value.parameter.prefix is some(prefix) {
      placeholders.split(try item.strip_prefix(prefix), ["/"])[0]
    } else {
      item
    }

    if name.is_empty() or placeholders.has_ellipsis(name) { none } else { name }
  })
}

// The containers of some resources, outermost first, and the kinds of those that no step of the
// command stands for.
type Placement { names: List<Name> = [], selected_kinds: List<Text> = [] }

// Returns where the command's resources of this kind are.
fn Scope.placements(self, kind: Str, route: [Preference]) -> List<Case<Placement>> {
  var cases: List<Case<Placement>> = [Case { route: copy route, value: Placement {} }]
  var has_id = false
  for container in @tool.containers_of(kind) {
    cases = cases.flat_map(outer => @first_reference(container, outer.route).map(inner => {
      if inner.value is some(:id(_)) { has_id = true }
      Case { route: inner.route, value: @inside(outer.value, container, inner.value) }
    }))
  }

  if has_id { routes.joined(cases, route) } else { cases }
}

// Adds a container of this kind. An id has containers of its own, which replace the outer ones.
fn Scope.inside(self, take outer: Placement, kind: Str, container: Reference?) -> Placement {
  is_selected = @naming(kind) is none
  var placement = outer
  match container {
    none => return placement
    some(:name(text)) => placement.names.push(Name { kind, text })
    some(:id(Referent { resource, .. })) => {
      // The id's own step is wrong if they've been deleted, unless it outlives them.
      is_unchecked = is_selected or @tool.resources[kind].existing.has(resource.name.text)
      placement = Placement {
        names: resource.containers + [resource.name],
        selected_kinds: if is_unchecked { resource.containers.map(name => name.kind) } else { [] },
      }
    }
  }

  if is_selected { placement.selected_kinds.push(kind) }
  placement
}

// Returns the index of the command's first value that's a resource of this kind.
fn Scope.naming(self, kind: Str) -> Int? {
  @given.find_where(value => value.parameter.resource == kind)
}

// Returns the first resource of this kind that the command names, or else the selected one.
fn Scope.first_reference(self, kind: Str, route: [Preference]) -> List<Case<Reference?>> {
  index = @naming(kind) else {
    selected = @selections.by_kind.get(kind) else return [Case { route: copy route, value: none }]
    return selected.on(route)
  }

  value = @given[index]
  words = @variables.expand(value.word, route)
  if not @has_id(words) {
    return words.map(word => {
      spelling = word.value.text()
      first: Reference? = names_in(value, spelling).first().map(text => Reference.name(text))
      Case { route: word.route, value: first }
    })
  }

  cases = words.flat_map(word => {
    @references(value, kind, word).first() else [Case { route: copy word.route, value: none }]
  })

  routes.joined(cases, route)
}
