// The functions that each reader has defined.
import ./program { Function, Span }
import ./routes { Readers, Route, Varying }

pub type Functions { definitions: Map<Text, Varying<Span?>> = Map(), running: Set<Text> = Set() }

pub fn Functions.new() -> Functions { Functions {} }

pub fn Functions.define(edit self, function: Function, readers: [Route]) {
  edit bodies = @definitions.get_or_insert(function.name, no_spans())
  for route in readers { bodies.set(route, function.body) }
}

pub fn Functions.enter(edit self, name: Str) { @running.add(name) }

pub fn Functions.leave(edit self, name: Str) { _ = @running.swap_remove(name) }

// Returns the bodies that a call leads to, and who runs each.
pub fn Functions.bodies(self, name: Str, readers: [Route]) -> Map<Span, Readers> {
  bodies = @definitions.get(name) else return Map()
  if @running.has(name) { Map() } else { by_span(bodies, readers) }
}

pub fn no_spans() -> Varying<Span?> { routes.everywhere<Span?>(none) }

pub fn by_span(spans: Varying<Span?>, readers: [Route]) -> Map<Span, Readers> {
  var found = Map<Span, Readers>()
  for case in readers.flat_map(route => spans.on(route)) {
    if case.value is some(span) { found.get_or_insert(span, []).push(case.route) }
  }

  found
}
