// Follows the resources that one tutorial creates, uses and deletes.
import ./description { Action, Kind, Tool }
import ./lifecycle { State, is_there }
import ./routes { Case, Preference, Reader, Route, Varying, gives, is_on, is_taken }

pub data Name { kind: Text, text: Text }

// Two resources are the same if they have the same name in the same containers, outermost first.
pub data Resource { name: Name, containers: List<Name> = [] }

fn Resource.container(self, depth: Size) -> Resource {
  Resource { name: @containers[depth], containers: copy @containers[..depth] }
}

pub data Step {
  action: Action,
  resource: Resource,
  at: Size,
  route: Route,
  selected_kinds: List<Text> = [],  // Of the containers that the command doesn't name.
  is_placeholder: Bool = false,
  may_fail: Bool = false,  // The script expects that it might, as in `delete x || true`.
  turn: Size = 0,          // Tells one run of a command from the next.
}

// Each Size is where the other step is.
pub type Fault =
  | never_created
  | created_later(Size)
  | deleted(Size)
  | swept(Size)
  | created_earlier(Size)
  | provided
  | left_behind

// `route` is the readers who run into it.
pub data Problem { at: Size, resource: Resource, fault: Fault, route: Route, turn: Size = 0 }

type History {
  states: Varying<State>,
  creations: List<Step> = [],
  kept_by: List<Route> = [],
  contents: List<Resource> = [],  // At any depth.
  named_by: List<Route> = [],     // The routes of the steps that name it or something in it.
}

fn History.note_route(edit self, route: [Preference]) {
  if @named_by.last() != route { @named_by.push(route) }
}

// Each unrelated nested group can double the cases. Past this many, the step is still reported for
// all of the readers, but as deleted with its container.
const max_split = 50

// A container only takes along what the reader has come across, and not what's only named in other
// tabs. Telling those readers apart at each deletion would multiply the cases, so it's left until
// there's something to report.
fn History.as_seen(self, case: Case<State>) -> List<Case<State>> {
  claim if is_taken(case.route) {
    every seen in result { is_taken(seen.route) }
  }

  claim every seen in result {
    seen.value == case.value or (seen.value is :absent and case.value is :swept(_, _))
  }

  claim every reader: Reader {
    (any seen in result { is_on(reader, seen.route) }) == is_on(reader, case.route)
  }

  :swept(_, named_count) = case.value else return [case]
  cases = routes.split(case.route, @named_by[..named_count], max_split) else return [case]
  cases.map(named => Case {
    route: named.route,
    value: if named.value { case.value } else { State.absent },
  })
}

// A step that was wrong for some readers. Why is only known at the end, since a later step may
// create what it needed.
type Misstep { step: Step, state: State, earlier_creations: Size }

pub type Ledger {
  tool: read Tool,
  histories: Map<Resource, History> = Map(),
  missteps: List<Misstep> = [],
}
  claim every misstep in @missteps { is_taken(misstep.step.route) }

pub fn Ledger.new(tool: Tool) -> Ledger { Ledger { tool } }

fn Ledger.is_provided(self, resource: Resource) -> Bool {
  @tool.resources[resource.name.kind].existing.has(resource.name.text)
}

// Whether the resource is in this state for the reader, even if no step has named it yet.
spec fn Ledger.is_in(self, reader: Reader, resource: Resource, state: State) -> Bool {
  if @histories.get(resource) is some(history) { return gives(history.states.cases, reader, state) }
  is_existing =
    @tool.resources.get(resource.name.kind) is some(kind) and kind.existing.has(resource.name.text)
  if is_existing { state is :provided } else { state is :absent }
}

spec fn blames(missteps: [Misstep], reader: Reader, resource: Resource, at: Size) -> Bool {
  any misstep in missteps {
    misstep.step.at == at
      and misstep.step.resource == resource
      and is_on(reader, misstep.step.route)
  }
}

// Begins the history of a resource, and of its containers, if this is its first mention.
fn Ledger.open(edit self, resource: Resource) {
  claim @histories.has(resource)
  claim every other: Resource {
    if (old @histories).has(other) { @histories.has(other) }
  }

  claim every reader: Reader, other: Resource, state: State {
    @is_in(reader, other, state) == (old self).is_in(reader, other, state)
  }

  if @histories.has(resource) { return }
  is_provided = @is_provided(resource)
  @histories[resource] = History {
    states: routes.everywhere(if is_provided { State.provided } else { State.absent }),
  }

  for depth in 0..resource.containers.size {
    container = resource.container(depth)
    @open(container)
    if not is_provided { @histories[container].contents.push(resource) }
  }
}

pub fn Ledger.record(edit self, step: Step) {
  // A step that needs what a reader lacks is noted as wrong.
  claim every reader: Reader, state: State {
    if is_on(reader, step.route)
        and step.action is :uses | :selects | :deletes
        and not step.may_fail
        and (old self).is_in(reader, step.resource, state)
        and not is_there(state) {
      blames(@missteps, reader, step.resource, step.at)
    }
  }

  // So is one that creates something in a selected container which they've deleted.
  claim every depth, name in step.resource.containers {
    every reader: Reader, at: Size {
      if step.action is :creates | :ensures
          and not step.may_fail
          and is_on(reader, step.route)
          and step.selected_kinds.has(name.kind)
          and (old self).is_in(reader, step.resource.container(depth), :deleted(at)) {
        blames(@missteps, reader, step.resource.container(depth), step.at)
      }
    }
  }

  claim (old @missteps).is_prefix_of(@missteps)

  // What a reader creates is theirs to delete, and stays so after any step that deletes nothing.
  claim every reader: Reader {
    if is_on(reader, step.route) and step.action is :creates | :ensures {
      @is_in(reader, step.resource, :created(step.at))
    }
  }

  claim every reader: Reader, resource: Resource, at: Size {
    if step.action is not :deletes and (old self).is_in(reader, resource, :created(at)) {
      @is_in(reader, resource, :created(at)) or @is_in(reader, resource, :created(step.at))
    }
  }

  // What they delete is off their bill.
  claim every reader: Reader, at: Size {
    if is_on(reader, step.route) and step.action is :deletes {
      not @is_in(reader, step.resource, :created(at))
    }
  }

  // For a reader who doesn't take the step, nothing changes, not even what's in a container.
  claim every reader: Reader, resource: Resource, state: State {
    if not is_on(reader, step.route) {
      @is_in(reader, resource, state) == (old self).is_in(reader, resource, state)
    }
  }

  @note_mention(step)
  if step.action is :creates | :ensures and not step.may_fail { @need_selected(step) }
  edit history = @histories[step.resource]
  earlier_creations = history.creations.size
  wrong = history.take_step(step)
  if step.action is :deletes { @sweep(step) }
  if step.may_fail { return }
  @missteps.append(wrong.map(case => Misstep {
    step: Step { ..step, route: case.route },
    state: case.value,
    earlier_creations,
  }))
}

// Records a step whose resource is gone, although a newer one has its name. That one is left alone.
pub fn Ledger.record_too_late(edit self, step: Step, ending: State) {
  claim every reader: Reader {
    if is_on(reader, step.route)
        and step.action is :uses | :selects | :deletes
        and not step.may_fail
        and not is_there(ending) {
      blames(@missteps, reader, step.resource, step.at)
    }
  }

  claim (old @missteps).is_prefix_of(@missteps)
  claim every reader: Reader, resource: Resource, state: State {
    @is_in(reader, resource, state) == (old self).is_in(reader, resource, state)
  }

  if step.may_fail or not lifecycle.is_wrong(step.action, ending) { return }
  route = routes.both(step.route, []) else return
  @missteps.push(Misstep { step: Step { ..step, route }, state: ending, earlier_creations: 0 })
}

// Returns the readers on `route` who have deleted the resource, and haven't created it again.
pub fn Ledger.deletions(self, resource: Resource, route: [Preference]) -> List<Case<State>> {
  history = @histories.get(resource) else return []
  lifecycle.deletions(history.states, route)
}

fn Ledger.note_mention(edit self, step: Step) {
  claim every reader: Reader, resource: Resource, state: State {
    @is_in(reader, resource, state) == (old self).is_in(reader, resource, state)
  }

  @open(step.resource)
  @histories[step.resource].note_route(step.route)
  for depth in 0..step.resource.containers.size {
    @histories[step.resource.container(depth)].note_route(step.route)
  }
}

// Returns the readers for whom the step is wrong.
fn History.take_step(edit self, step: Step) -> List<Case<State>> {
  claim every case in result { is_taken(case.route) }
  claim every reader: Reader, state: State {
    if is_on(reader, step.route)
        and step.action is :uses | :selects | :deletes
        and gives(old @states.cases, reader, state)
        and not is_there(state) {
      any case in result { is_on(reader, case.route) }
    }
  }

  claim every reader: Reader, state: State {
    is_on(reader, step.route)
      or gives(@states.cases, reader, state) == gives(old @states.cases, reader, state)
  }

  claim every reader: Reader {
    if is_on(reader, step.route) and step.action is :creates | :ensures {
      gives(@states.cases, reader, :created(step.at))
    }
  }

  claim every reader: Reader, at: Size {
    if step.action is not :deletes and gives(old @states.cases, reader, :created(at)) {
      gives(@states.cases, reader, :created(at)) or gives(@states.cases, reader, :created(step.at))
    }
  }

  claim every reader: Reader, at: Size {
    if is_on(reader, step.route) and step.action is :deletes {
      not gives(@states.cases, reader, :created(at))
    }
  }

  if step.action is :creates | :ensures { @creations.push(step) }
  if step.action is :keeps { @kept_by.push(step.route) }
  wrong = lifecycle.take_step(edit @states, step.action, step.at, step.route)
  wrong.flat_map(case => @as_seen(case))
}

// Deletes what's in the step's resource.
fn Ledger.sweep(edit self, step: Step) {
  claim every reader: Reader, resource: Resource, state: State {
    is_on(reader, step.route)
      or @is_in(reader, resource, state) == (old self).is_in(reader, resource, state)
  }

  claim every reader: Reader, resource: Resource, at: Size {
    if @is_in(reader, resource, :created(at)) { (old self).is_in(reader, resource, :created(at)) }
  }

  for content in copy @histories[step.resource].contents {
    edit inner = @histories[content]
    inner.states.set(step.route, :swept(step.at, inner.named_by.size))
  }
}

// A container that the command names is a step of its own. One that was selected and never created
// was reported when it was selected.
fn Ledger.need_selected(edit self, step: Step) {
  claim (old @missteps).is_prefix_of(@missteps)
  claim every depth, name in step.resource.containers {
    every reader: Reader, at: Size {
      if is_on(reader, step.route)
          and step.selected_kinds.has(name.kind)
          and (old self).is_in(reader, step.resource.container(depth), :deleted(at)) {
        blames(@missteps, reader, step.resource.container(depth), step.at)
      }
    }
  }

  for depth, name in step.resource.containers {
    if not step.selected_kinds.has(name.kind) { continue }
    container = step.resource.container(depth)
    @missteps.append(@histories[container].uses_after_deletion(container, step))
  }
}

// Returns a misstep for those of the step's readers who have deleted this history's resource.
fn History.uses_after_deletion(self, resource: Resource, step: Step) -> List<Misstep> {
  claim every misstep in result { is_taken(misstep.step.route) }
  claim every reader: Reader, at: Size {
    if is_on(reader, step.route) and gives(@states.cases, reader, :deleted(at)) {
      blames(result, reader, resource, step.at)
    }
  }

  cases = lifecycle.deletions(@states, step.route).flat_map(case => @as_seen(case))
  prove every reader: Reader, at: Size {
    if is_on(reader, step.route) and gives(@states.cases, reader, :deleted(at)) {
      gives(cases, reader, :deleted(at))
    }
  }

  cases.filter(case => case.value is not :absent).map(case => Misstep {
    step: Step { action: :uses, resource, at: step.at, route: case.route, turn: step.turn },
    state: case.value,
    earlier_creations: @creations.size,
  })
}

// A placeholder that the tutorial creates nowhere stands for something of the reader's own.
spec fn Ledger.is_excused(self, misstep: Misstep) -> Bool {
  misstep.step.is_placeholder
    and misstep.state is :absent
    and @histories.get(misstep.step.resource) is some(history)
    and history.creations.size == 0
}

// Whether the reader still has what the step at `at` created, and has to pay for it unawares.
spec fn is_left(
  kind: Kind,
  resource: Resource,
  history: History,
  reader: Reader,
  at: Size,
) -> Bool {
  kind.billable
    and not kind.existing.has(resource.name.text)
    and gives(history.states.cases, reader, :created(at))
    and every route in history.kept_by { not is_on(reader, route) }
}

spec fn warns(problems: [Problem], resource: Resource, reader: Reader, at: Size) -> Bool {
  any problem in problems {
    problem.fault is :left_behind
      and problem.resource == resource
      and problem.at == at
      and is_on(reader, problem.route)
  }
}

// Call this at the end of the tutorial.
pub fn Ledger.problems(self) -> List<Problem> {
  // Nothing is reported for a path that no reader takes.
  claim every problem in result { is_taken(problem.route) }

  // No wrong step is dropped.
  claim every misstep in @missteps {
    @is_excused(misstep) or any problem in result {
      problem.at == misstep.step.at
        and problem.resource == misstep.step.resource
        and problem.fault is not :left_behind
    }
  }

  // No reader is left with a bill and no warning.
  claim every resource, history in @histories {
    every reader: Reader, at: Size {
      if @tool.resources.get(resource.name.kind) is some(kind)
          and is_left(kind, resource, history, reader, at) {
        warns(result, resource, reader, at)
      }
    }
  }

  // Nor is one warned of what they don't have.
  claim every reader: Reader, resource: Resource, at: Size {
    if warns(result, resource, reader, at) { @is_in(reader, resource, :created(at)) }
  }

  var problems = @missteps.filter_map(misstep => @explain(misstep))
  for resource, history in @histories {
    problems.append(history.left_behind(resource, @tool.resources[resource.name.kind]))
  }

  problems
}

fn History.left_behind(self, resource: Resource, kind: Kind) -> List<Problem> {
  claim every problem in result { is_taken(problem.route) and problem.resource == resource }
  claim every reader: Reader, at: Size {
    warns(result, resource, reader, at) == is_left(kind, resource, self, reader, at)
  }

  if not kind.billable or kind.existing.has(resource.name.text) { return [] }

  // This is put off until now, so that a tutorial can say what it keeps before creating it.
  var states = copy @states
  for index, route in @kept_by {
    invariant every reader: Reader, at: Size {
      gives(states.cases, reader, :created(at))
        == (gives(@states.cases, reader, :created(at))
          and every kept in @kept_by[..index] { not is_on(reader, kept) })
    }

    states.set(route, :provided)
  }

  lifecycle.leftovers(states).map(case => {
    :created(at) = case.value else panic("a leftover was created")
    Problem { at, resource, fault: :left_behind, route: case.route }
  })
}

fn Ledger.explain(self, misstep: Misstep) -> Problem? {
  claim (result is none) == @is_excused(misstep)
  claim if result is some(problem) {
    problem.at == misstep.step.at
      and problem.resource == misstep.step.resource
      and problem.fault is not :left_behind
      and (if is_taken(misstep.step.route) { is_taken(problem.route) })
      and every reader: Reader {
        if is_on(reader, problem.route) { is_on(reader, misstep.step.route) }
      }
  }

  // A finding never points to a creation in a tab that its readers don't open.
  claim if result is some(problem) and problem.fault is :created_later(at) {
    any later in @later_creations(misstep) {
      later.at == at and every reader: Reader {
        if is_on(reader, problem.route) { is_on(reader, later.route) }
      }
    }
  }

  // Nor does it say "never" to a reader who goes on to create it.
  claim if result is some(problem) and problem.fault is :never_created {
    every later in @later_creations(misstep) {
      every reader: Reader {
        not (is_on(reader, problem.route) and is_on(reader, later.route))
      }
    }
  }

  step = misstep.step
  fault: Fault = match misstep.state {
    :provided => :provided
    :created(at) => :created_earlier(at)
    :deleted(at) => :deleted(at)
    :swept(at, _) => :swept(at)
    :absent => {
      creations = @histories[step.resource].creations
      if step.is_placeholder and creations.is_empty() { return none }
      for later in creations[misstep.earlier_creations..] {
        route = routes.both(step.route, later.route) else continue
        return Problem {
          at: step.at,
          resource: step.resource,
          fault: :created_later(later.at),
          route,
          turn: step.turn,
        }
      }

      :never_created
    }
  }

  Problem { at: step.at, resource: step.resource, fault, route: step.route, turn: step.turn }
}

spec fn Ledger.later_creations(self, misstep: Misstep) -> [Step] {
  history = @histories.get(misstep.step.resource) else return []
  history.creations[min(misstep.earlier_creations, history.creations.size)..]
}
