// Works out which resources a command names, and what it does to them.
import ./description { Action, Parameter, Tool }
import ./placeholders
import ./resources { Name, Resource, Step }
import ./routes { Preference }
import ./usage { Value }
import ./values

// Returns the steps in the order that they take effect.
pub fn steps(tool: Tool, given: [Value], route: [Preference], may_fail: Bool) -> List<Step> {
  var found = List<Step>()
  for value in given {
    kind = value.parameter.resource else continue
    text = value.word.text()
    for name in names_in(value.parameter, text) {
      found.push(Step {
        action: value.parameter.action,
        resource: Resource { name: Name { kind, text: name } },
        at: value.word.at,
        route: copy route,
        is_placeholder: not value.word.is_literal()
          or placeholders.is_marked(name)
          or placeholders.is_capitals(name),
        may_fail,
      })
    }
  }

  named = found.map(step => step.resource.name)
  for edit step in found {
    kinds = tool.containers_of(step.resource.name.kind)
    step.resource.containers =
      kinds.filter_map(kind => named.first_where(name => name.kind == kind).map(name => copy name))
  }

  found.sorted_by(step => phase(step.action))
}

// A command needs its inputs before it changes anything, and a rename deletes before it creates.
table phase(action: Action) -> Int {
  :uses or :selects    => 0
  :deletes             => 1
  :creates or :ensures => 2
}

fn names_in(parameter: Parameter, value: Str) -> List<Str> {
  from value

  values.items(parameter, value).filter_map(item => {
    name = if parameter.prefix is some(prefix) {
      (try item.strip_prefix(prefix)).cut('/').0
    } else {
      item
    }

    if name.is_empty() or placeholders.has_ellipsis(name) { none } else { name }
  })
}
