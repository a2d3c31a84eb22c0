// The ids that variables have captured, and the resource that each stands for, on every path at
// once.
import ./lifecycle { State }
import ./resources { Ledger, Resource, Step }
import ./routes { Case, Preference, Varying }

// The resources that one run of a command creates or ensures.
type Made = nothing | one(Resource) | several

// What an id stands for. Once another resource has been made with its name, `ending` is how it
// went.
pub data Referent { resource: Resource, ending: State? = none }

pub type Ids {
  made: Varying<Made> = routes.everywhere(Made.nothing),  // By the command that's running.
  // The commands that have ever printed an id, each with the one from its latest run.
  printed: Map<Size, Size?> = Map(),
  referents: List<Varying<Referent?>> = [],   // By the id's number.
  current: Map<Resource, Set<Size>> = Map(),  // The ids that have no ending for some reader.
  // The steps that keep something by its id, each with a copy of that.
  keepings: List<(Size, Step)> = [],
}

pub fn Ids.new() -> Ids { Ids {} }

// Call this with each step of a command that's captured, and then end its run.
pub fn Ids.note(edit self, step: Step) {
  if step.action is not (:creates | :ensures) { return }
  for case in @made.on(step.route) {
    match case.value {
      :nothing => @made.set(case.route, :one(step.resource))
      :one(earlier) => if earlier != step.resource { @made.set(case.route, :several) }
      :several => {}
    }
  }
}

pub fn Ids.end_run(edit self, command: Size) {
  if edit @printed.get(command) is some(latest) { latest = none }
  id = @referents.size
  var referents = routes.everywhere<Referent?>(none)
  for case in replace(edit @made, routes.everywhere(Made.nothing)).cases {
    :one(resource) = case.value else continue
    referents.set(case.route, Referent { resource })
    @current.get_or_insert(resource, Set()).add(id)
    @printed[command] = id
  }

  if @latest(command) == id { @referents.push(referents) }
}

// Returns the number of what the command last printed, if that's an id for any reader.
pub fn Ids.latest(self, command: Size) -> Size? { try @printed.get(command) }

pub fn Ids.is_printed_by(self, command: Size) -> Bool { @printed.has(command) }

// Returns what the id stands for, or none for the readers for whom it's no id of this kind.
pub fn Ids.referents_of(self, id: Size, kind: Str, route: [Preference]) -> List<Case<Referent?>> {
  var cases = @referents[id].on(route)
  for edit case in cases {
    if case.value?.resource.name.kind != kind { case.value = none }
  }

  routes.joined(cases, route)
}

// Call this before a step is recorded. If it makes again what was deleted, the ids so far don't
// stand for the new one.
pub fn Ids.retire(edit self, step: Step, ledger: Ledger) {
  if step.action is not (:creates | :ensures) { return }
  edit ids = @current.get(step.resource) else return
  deletions = ledger.deletions(step.resource, step.route)
  if deletions.is_empty() { return }

  live = Referent { resource: step.resource }
  for id in ids {
    edit referents = @referents[id]
    for deletion in deletions {
      for case in referents.on(deletion.route) {
        if case.value == live {
          referents.set(case.route, Referent { ..live, ending: deletion.value })
        }
      }
    }
  }

  ids.retain(id => @referents[id].on([]).any(case => case.value == live))
}

// The ledger keeps whatever has a resource's name, even a later one. So a step that keeps it by its
// id waits here until the end.
pub fn Ids.keep(edit self, step: Step) {
  var referents = routes.everywhere<Referent?>(none)
  referents.set(step.route, Referent { resource: step.resource })
  @current.get_or_insert(step.resource, Set()).add(@referents.size)
  @keepings.push((@referents.size, step))
  @referents.push(referents)
}

// Returns those steps, for the readers who haven't replaced what they kept.
pub fn Ids.keeping_steps(self) -> List<Step> {
  @keepings.flat_map(((id, step)) => {
    cases = @referents[id].on(step.route)
    routes
      .having(cases, step.route, referent => referent == Referent { resource: step.resource })
      .map(route => Step { ..step, route })
  })
}
