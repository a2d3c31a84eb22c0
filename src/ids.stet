// The ids that variables have captured, and the resource that each stands for, on every path at
// once.
import ./lifecycle { State }
import ./resources { Ledger, Resource, Step }
import ./routes { Case, Preference, Varying }

// The resources that one run of a command creates or ensures.
type Made = nothing | one(Resource) | several

// What an id stands for. Once another resource has been made with its name, `ending` is how it
// went.
pub data Referent { resource: Resource, ending: State? = none }

pub type Ids {
  made: Map<Size, Varying<Made>> = Map(),     // By the latest run of each command that's captured.
  referents: List<Varying<Referent?>> = [],   // By the id's number.
  current: Map<Resource, Set<Size>> = Map(),  // The ids that have no ending for some reader.
}

pub fn Ids.new() -> Ids { Ids {} }

pub fn Ids.begin_run(edit self, command: Size) { _ = @made.swap_remove(command) }

// Call this with each step of a command that's captured.
pub fn Ids.note(edit self, command: Size, step: Step) {
  if step.action is not (:creates | :ensures) { return }
  edit made = @made.get_or_insert(command, routes.everywhere(Made.nothing))
  for case in made.on(step.route) {
    match case.value {
      :nothing => made.set(case.route, :one(step.resource))
      :one(earlier) => if earlier != step.resource { made.set(case.route, :several) }
      :several => {}
    }
  }
}

// Returns a number for what the command has just printed, if that's an id for any reader.
pub fn Ids.capture(edit self, command: Size) -> Size? {
  var referents = routes.everywhere<Referent?>(none), is_id = false
  for case in (try @made.get(command)).on([]) {
    :one(resource) = case.value else continue
    referents.set(case.route, Referent { resource })
    @current.get_or_insert(resource, Set()).add(@referents.size)
    is_id = true
  }

  if not is_id { return none }
  @referents.push(referents)
  @referents.size - 1
}

// Returns what the id stands for, or none for the readers for whom it's no id of this kind.
pub fn Ids.referents_of(self, id: Size, kind: Str, route: [Preference]) -> List<Case<Referent?>> {
  var cases = @referents[id].on(route)
  for edit case in cases {
    if case.value?.resource.name.kind != kind { case.value = none }
  }

  routes.joined(cases, route)
}

// Call this before a step is recorded. If it makes again what was deleted, the ids so far don't
// stand for the new one.
pub fn Ids.retire(edit self, step: Step, ledger: Ledger) {
  if step.action is not (:creates | :ensures) { return }
  edit ids = @current.get(step.resource) else return
  deletions = ledger.deletions(step.resource, step.route)
  if deletions.is_empty() { return }

  live = Referent { resource: step.resource }
  for id in ids {
    edit referents = @referents[id]
    for deletion in deletions {
      for case in referents.on(deletion.route) {
        if case.value == live {
          referents.set(case.route, Referent { ..live, ending: deletion.value })
        }
      }
    }
  }

  ids.retain(id => @referents[id].on([]).any(case => case.value == live))
}
