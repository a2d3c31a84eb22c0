// The ids that variables have captured, and the resource that each stands for, on every path at
// once.
import ./resources { Resource, Step }
import ./routes { Case, Preference, Varying }

// The resources that one run of a command creates or ensures.
type Made = nothing | one(Resource) | several

pub type Ids {
  made: Map<Size, Varying<Made>> = Map(),    // By the latest run of each command that's captured.
  referents: List<Varying<Resource?>> = [],  // By the id's number.
}

pub fn Ids.new() -> Ids { Ids {} }

pub fn Ids.begin_run(edit self, command: Size) { _ = @made.swap_remove(command) }

// Call this with each step of a command that's captured.
pub fn Ids.note(edit self, command: Size, step: Step) {
  if step.action is not (:creates | :ensures) { return }
  edit made = @made.get_or_insert(command, routes.everywhere(Made.nothing))
  for case in made.on(step.route) {
    match case.value {
      :nothing => made.set(case.route, :one(step.resource))
      :one(earlier) => if earlier != step.resource { made.set(case.route, :several) }
      :several => {}
    }
  }
}

// Returns a number for what the command has just printed, if that's an id for any reader.
pub fn Ids.capture(edit self, command: Size) -> Size? {
  var referents = routes.everywhere<Resource?>(none), is_id = false
  for case in (try @made.get(command)).on([]) {
    :one(resource) = case.value else continue
    referents.set(case.route, resource)
    is_id = true
  }

  if not is_id { return none }
  @referents.push(referents)
  @referents.size - 1
}

// Returns what the id stands for, or none for the readers for whom it's no id of this kind.
pub fn Ids.referents_of(self, id: Size, kind: Str, route: [Preference]) -> List<Case<Resource?>> {
  var cases = @referents[id].on(route)
  for edit case in cases {
    if case.value?.name.kind != kind { case.value = none }
  }

  routes.joined(cases, route)
}
