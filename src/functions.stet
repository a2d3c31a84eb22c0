// The functions that each reader has defined, and what calling them would do.
import ./program { Function, Node, Span }
import ./routes { Case, Preference, Readers, Route, Varying }

pub type Functions { definitions: Map<Text, Varying<Span?>> = Map(), running: Set<Text> = Set() }

pub fn Functions.new() -> Functions { Functions {} }

pub fn Functions.define(edit self, function: Function, readers: [Route]) {
  edit bodies = @definitions.get_or_insert(function.name, no_spans())
  for route in readers { bodies.set(route, function.body) }
}

pub fn Functions.enter(edit self, name: Str) { @running.add(name) }

pub fn Functions.leave(edit self, name: Str) { _ = @running.swap_remove(name) }

// Returns the bodies that a call leads to, and who runs each.
pub fn Functions.bodies(self, name: Str, readers: [Route]) -> Map<Span, Readers> {
  bodies = @definitions.get(name) else return Map()
  if @running.has(name) { Map() } else { by_span(bodies, readers) }
}

pub fn no_spans() -> Varying<Span?> { routes.everywhere<Span?>(none) }

pub fn by_span(spans: Varying<Span?>, readers: [Route]) -> Map<Span, Readers> {
  var found = Map<Span, Readers>()
  for case in readers.flat_map(route => spans.on(route)) {
    if case.value is some(span) { found.get_or_insert(span, []).push(case.route) }
  }

  found
}

pub type Deed = running_tool | running_or_assigning

fn Deed.is_done_by(self, node: Node) -> Bool {
  node is :run(_) or (self is :running_or_assigning and node is :assign(_) | :ask(_))
}

// Looks through nodes in order, and through what they call, without running them.
type Search {
  functions: read Functions,
  agenda: List<Lead>,  // Last first.
  entered: Set<Text> = Set(),
  defined: Map<Text, Span> = Map(),      // By the nodes so far.
  searched: Set<(Span, Route)> = Set(),  // The bodies that have had their turn since those changed.
}

type Lead = nodes(Span, Route) | enter(Text) | leave(Text)

// Says of the readers on `route` whether the span has a node that does this, directly or by a call.
pub fn Functions.does(
  self,
  deed: Deed,
  nodes: [Node],
  span: Span,
  route: [Preference],
) -> List<Case<Bool>> {
  var search = Search { functions: self, agenda: [:nodes(span, copy route)] }, doers = List<Route>()
  while search.agenda.pop() is some(lead) {
    match take lead {
      :enter(name) => search.entered.add(name)
      :leave(name) => {
        _ = search.entered.swap_remove(name)
        if search.defined.has(name) { search.searched.clear() }
      }
      :nodes(own, readers) => if own.start < own.end {
        node = nodes[own.start]
        if not deed.is_done_by(node) {
          search.agenda.push(:nodes(Span { ..own, start: node.end() else own.start + 1 }, readers))
          search.look_inside(node, readers)
        } else if readers == route {
          return [Case { route: readers, value: true }]
        } else {
          doers.push(readers)
        }
      }
    }
  }

  routes.divided(route, doers)
}

fn Search.look_inside(edit self, node: Node, route: [Preference]) {
  match node {
    :define(function) => {
      @defined[function.name] = function.body
      @searched.clear()
    }
    :call(call) => @follow_call(call.function, route)
    :repeat(repeat) => @agenda.push(:nodes(repeat.body, copy route))
    :branch(branches) => for _, branch in reverse branches {
      if not branch.gives_up { @agenda.push(:nodes(branch.body, copy route)) }
      @agenda.push(:nodes(branch.heading, copy route))
    }
    else => {}
  }
}

fn Search.follow_call(edit self, name: Str, route: [Preference]) {
  if @entered.has(name) or @functions.running.has(name) { return }
  var bodies = @functions.bodies(name, [copy route])
  if @defined.get(name) is some(body) { bodies = Map.of_pairs([(body, [copy route])]) }

  @agenda.push(:leave(name))
  for body, callers in bodies {
    for caller in callers {
      if @searched.add((body, caller)) { @agenda.push(:nodes(body, copy caller)) }
    }
  }

  @agenda.push(:enter(name))
}
