// Works out which resources a command names, and what it does to them.
import ./description { Action, Tool }
import ./ids { Ids }
import ./placeholders
import ./resources { Name, Resource, Step }
import ./routes { Case, Preference, Varying }
import ./shell { Word }
import ./usage { Value }
import ./values
import ./variables { Variables }

// For each kind of container, the one that's meant when a command names none.
pub type Selections { by_kind: Map<Text, Varying<Text?>> = Map() }

pub fn Selections.new() -> Selections { Selections {} }

pub fn Selections.select(edit self, name: Name, route: [Preference]) {
  @by_kind.get_or_insert(name.kind, routes.everywhere<Text?>(none)).set(route, name.text)
}

// All that the names in one command depend on.
pub data Scope {
  tool: read Tool,
  given: [Value],
  variables: read Variables,
  selections: read Selections,
  ids: read Ids,
  follows_ids: Bool,
}

// How a value names a resource.
type Reference = name(Text) | id(Resource)

// Returns the steps in the order that they take effect. A name that differs from path to path makes
// a step for each.
pub fn Scope.steps(self, route: [Preference]) -> List<Step> {
  // Nothing is changed before it's used, and what a command creates isn't then deleted by it.
  claim every later in 0..result.size {
    every earlier in 0..later {
      (if result[later].action is :uses {
        result[earlier].action is not (:deletes | :creates | :ensures)
      })
        and (if result[later].action is :deletes {
          result[earlier].action is not (:creates | :ensures)
        })
    }
  }

  var found = List<Step>()
  for value in @given {
    kind = value.parameter.resource else continue
    words = @variables.expand(value.word, route)
    if @has_id(words) and value.parameter.action is :uses | :selects | :deletes {
      @add_with_ids(edit found, value, kind, words, route)
      continue
    }

    for word in words {
      spelling = word.value.text()
      names = names_in(value, spelling)
      @add_named(edit found, value, kind, names, word.value.is_literal(), word.route)
    }
  }

  found.sorted_by(step => phase(step.action))
}

fn Scope.add_named(
  self,
  edit found: List<Step>,
  value: Value,
  kind: Str,
  names: [Str],
  is_value_exact: Bool,
  route: [Preference],
) {
  for placed in @containers(kind, route) {
    for text in names {
      found.push(Step {
        action: value.parameter.action,
        resource: Resource { name: Name { kind, text }, containers: placed.value },
        at: value.word.at,
        route: placed.route,
        selected_kinds: placed.value.map(name => name.kind).filter(outer => @naming(outer) is none),
        is_placeholder: is_placeholder(text, is_value_exact),
      })
    }
  }
}

fn Scope.has_id(self, words: [Case<Word>]) -> Bool {
  @follows_ids and words.any(word => word.value.pieces.any(piece => piece is :output(_)))
}

// `words` are what the value comes to for the readers on `route`.
fn Scope.add_with_ids(
  self,
  edit found: List<Step>,
  value: Value,
  kind: Str,
  words: [Case<Word>],
  route: [Preference],
) {
  by_word = words.map(word => @references(value, kind, word))
  var cases = by_word.flat_map(names => names.flat_map(name => name))

  // Tabs that each capture an id of the same resource make no difference.
  if by_word.all(names => names.size == 1) { cases = routes.joined(cases, route) }
  for case in cases {
    match case.value {
      :name(text) => @add_named(edit found, value, kind, [text], false, case.route)
      :id(resource) => found.push(Step {
        action: value.parameter.action,
        resource,
        at: value.word.at,
        route: case.route,
      })
    }
  }
}

// For each name in what the value came to, returns what it is to each of the word's readers.
fn Scope.references(
  self,
  value: Value,
  kind: Str,
  word: Case<Word>,
) -> List<List<Case<Reference>>> {
  spelling = word.value.text()
  id = word.value.output()?.id
    else return names_in(value, spelling)
      .map(text => List.filled(1, Case { route: copy word.route, value: Reference.name(text) }))

  cases = @ids.referents_of(id, kind, word.route).map(case => Case {
    route: case.route,
    value: if case.value is some(resource) { Reference.id(resource) } else { :name(spelling) },
  })

  [cases]
}

// In bucket://logs/$FILE, the name is known although the whole value isn't.
fn is_placeholder(name: Str, is_value_exact: Bool) -> Bool {
  has_unknown_part = not is_value_exact and name.bytes.any(b => b is '$' | '`' | '(')
  has_unknown_part or placeholders.is_marked(name) or placeholders.is_capitals(name)
}

// A command needs its inputs before it changes anything, and a rename deletes before it creates.
table phase(action: Action) -> Int {
  :uses or :selects or :assumes or :keeps => 0
  :deletes                                => 1
  :creates or :ensures                    => 2
}

fn names_in(value: Value, text: Str) -> List<Str> {
  from text

  values.items(value.parameter, value.word, text).filter_map(item => {
    name = if value.parameter.prefix is some(prefix) {
      placeholders.split(try item.strip_prefix(prefix), ["/"])[0]
    } else {
      item
    }

    if name.is_empty() or placeholders.has_ellipsis(name) { none } else { name }
  })
}

// Returns the containers that the command's resources of this kind are in, outermost first.
fn Scope.containers(self, kind: Str, route: [Preference]) -> List<Case<List<Name>>> {
  var cases: List<Case<List<Name>>> = [Case { route: copy route, value: [] }]
  for container in @tool.containers_of(kind) {
    cases = cases.flat_map(outer => @name_of(container, outer.route).map(inner => {
      var names = outer.value
      if inner.value is some(text) { names.push(Name { kind: container, text }) }
      Case { route: inner.route, value: names }
    }))
  }

  cases
}

// Returns the command's first value that's a resource of this kind.
fn Scope.naming(self, kind: Str) -> read Value? {
  @given.first_where(value => value.parameter.resource == kind)
}

// Returns the first resource of this kind that the command names, or else the selected one.
fn Scope.name_of(self, kind: Str, route: [Preference]) -> List<Case<Text?>> {
  if @naming(kind) is some(value) {
    return @variables.expand(value.word, route).map(case => {
      spelling = case.value.text()
      name: Text? = names_in(value, spelling).first().map(text => copy text)
      Case { route: case.route, value: name }
    })
  }

  selected = @selections.by_kind.get(kind) else return [Case { route: copy route, value: none }]
  selected.on(route)
}
