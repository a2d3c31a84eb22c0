// The functions that each reader has defined, and what calling them would do.
import ./program { Function, Node, Span }
import ./routes { Case, Preference, Readers, Route, Varying }

pub type Functions { definitions: Map<Text, Varying<Span?>> = Map(), running: Set<Text> = Set() }

pub fn Functions.new() -> Functions { Functions {} }

pub fn Functions.define(edit self, function: Function, readers: [Route]) {
  edit bodies = @definitions.get_or_insert(function.name, no_spans())
  for route in readers { bodies.set(route, function.body) }
}

pub fn Functions.enter(edit self, name: Str) { @running.add(name) }

pub fn Functions.leave(edit self, name: Str) { _ = @running.swap_remove(name) }

// Returns the bodies that a call leads to, and who runs each.
pub fn Functions.bodies(self, name: Str, readers: [Route]) -> Map<Span, Readers> {
  bodies = @definitions.get(name) else return Map()
  if @running.has(name) { Map() } else { by_span(bodies, readers) }
}

pub fn no_spans() -> Varying<Span?> { routes.everywhere<Span?>(none) }

pub fn by_span(spans: Varying<Span?>, readers: [Route]) -> Map<Span, Readers> {
  var found = Map<Span, Readers>()
  for case in readers.flat_map(route => spans.on(route)) {
    if case.value is some(span) { found.get_or_insert(span, []).push(case.route) }
  }

  found
}

pub type Deed = running_tool | running_or_assigning

fn Deed.is_done_by(self, node: Node) -> Bool {
  node is :run(_) or (self is :running_or_assigning and node is :assign(_) | :ask(_))
}

// Says of the readers on `route` whether the span has a node that does this, directly or by a call.
pub fn Functions.does(
  self,
  deed: Deed,
  nodes: [Node],
  span: Span,
  route: [Preference],
) -> List<Case<Bool>> {
  var waiting: List<(Span, Route)> = [(span, copy route)], seen = Set<(Span, Route)>()
  var doers = List<Route>(), defined_inside = Map<Text, Span>()
  while waiting.pop() is some((own, readers)) {
    if own.start == own.end or not seen.add((own, readers)) { continue }
    node = nodes[own.start]
    if deed.is_done_by(node) {
      if readers == route { return [Case { route: readers, value: true }] }
      doers.push(readers)
      continue
    }

    waiting.push((Span { ..own, start: node.end() else own.start + 1 }, readers))
    match node {
      :define(function) => defined_inside[function.name] = function.body
      :call(call) => if defined_inside.get(call.function) is some(body) {
        waiting.push((body, readers))
      } else {
        for body, callers in @bodies(call.function, [copy readers]) {
          for caller in callers { waiting.push((body, copy caller)) }
        }
      }
      :repeat(repeat) => waiting.push((repeat.body, readers))
      :branch(branches) => for branch in branches {
        waiting.push((branch.heading, readers))
        if not branch.gives_up { waiting.push((branch.body, readers)) }
      }
      else => {}
    }
  }

  routes.divided(route, doers)
}
