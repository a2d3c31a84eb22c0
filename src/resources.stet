// Follows the resources that one tutorial creates, uses and deletes.
import ./description { Action, Kind, Tool }
import ./lifecycle { State, is_there }
import ./routes { Case, Preference, Reader, Route, Varying, gives, is_on, is_taken }

pub data Name { kind: Text, text: Text }

// Two resources are the same if they have the same name in the same containers, outermost first.
pub data Resource { name: Name, containers: List<Name> = [] }

fn Resource.container(self, depth: Size) -> Resource {
  Resource { name: @containers[depth], containers: copy @containers[..depth] }
}

pub data Step {
  action: Action,
  resource: Resource,
  at: Size,
  route: Route,
  selected_kinds: List<Text> = [],  // Of the containers that the command doesn't name.
  is_placeholder: Bool = false,
  may_fail: Bool = false,  // The script expects that it might, as in `delete x || true`.
}

// Each Size is where the other step is.
pub type Fault =
  | never_created
  | created_later(Size)
  | deleted(Size)
  | swept(Size)
  | created_earlier(Size)
  | provided
  | left_behind

// `route` is the readers who run into it.
pub data Problem { at: Size, resource: Resource, fault: Fault, route: Route }

type History {
  states: Varying<State>,
  creations: List<Step> = [],
  kept_by: List<Route> = [],
  contents: List<Resource> = [],  // At any depth.
  named_by: Set<Route> = Set(),   // The routes of the steps that name it or something in it.
}

// A container only takes along what the reader has come across, and not what's only named in other
// tabs. Telling those readers apart at each deletion would multiply the cases, so it's left until
// there's something to report.
fn History.as_seen(self, case: Case<State>) -> List<Case<State>> {
  claim if is_taken(case.route) {
    every seen in result { is_taken(seen.route) }
  }

  claim every seen in result {
    seen.value == case.value or (seen.value is :absent and case.value is :swept(_, _))
  }

  claim every reader: Reader {
    (any seen in result { is_on(reader, seen.route) }) == is_on(reader, case.route)
  }

  :swept(_, named_count) = case.value else return [case]
  routes.split(case.route, @named_by.keys()[..named_count]).map(named => Case {
    route: named.route,
    value: if named.value { case.value } else { State.absent },
  })
}

// A step that was wrong for some readers. Why is only known at the end, since a later step may
// create what it needed.
type Misstep { step: Step, state: State, earlier_creations: Size }

pub type Ledger {
  tool: read Tool,
  histories: Map<Resource, History> = Map(),
  missteps: List<Misstep> = [],
}
  claim every misstep in @missteps { is_taken(misstep.step.route) }

pub fn Ledger.new(tool: Tool) -> Ledger { Ledger { tool } }

fn Ledger.is_provided(self, resource: Resource) -> Bool {
  @tool.resources[resource.name.kind].existing.has(resource.name.text)
}

// Begins the history of a resource, and of its containers, if this is its first mention.
fn Ledger.open(edit self, resource: Resource) {
  if @histories.has(resource) { return }
  is_provided = @is_provided(resource)
  @histories[resource] = History {
    states: routes.everywhere(if is_provided { State.provided } else { State.absent }),
  }

  for depth in 0..resource.containers.size {
    container = resource.container(depth)
    @open(container)
    if not is_provided { @histories[container].contents.push(resource) }
  }
}

pub fn Ledger.record(edit self, step: Step) {
  @open(step.resource)
  for depth in 0..step.resource.containers.size {
    @histories[step.resource.container(depth)].named_by.add(step.route)
  }

  if step.action is :creates | :ensures and not step.may_fail { @need_selected(step) }
  edit history = @histories[step.resource]
  history.named_by.add(step.route)
  earlier_creations = history.creations.size
  wrong = lifecycle.take_step(edit history.states, step.action, step.at, step.route)
    .flat_map(case => history.as_seen(case))
  if step.action is :creates | :ensures { history.creations.push(step) }
  if step.action is :keeps { history.kept_by.push(step.route) }
  if step.action is :deletes {
    for resource in copy history.contents {
      edit inner = @histories[resource]
      inner.states.set(step.route, :swept(step.at, inner.named_by.size))
    }
  }

  if step.may_fail { return }
  for case in wrong {
    @missteps.push(Misstep {
      step: Step { ..step, route: case.route },
      state: case.value,
      earlier_creations,
    })
  }
}

// A container that the command names is a step of its own. One that was selected and never created
// was reported when it was selected.
fn Ledger.need_selected(edit self, step: Step) {
  for depth, name in step.resource.containers {
    if not step.selected_kinds.has(name.kind) { continue }
    container = step.resource.container(depth)
    history = @histories[container]
    deletions = lifecycle.deletions(history.states, step.route)
    for case in deletions.flat_map(deletion => history.as_seen(deletion)) {
      if case.value is :absent { continue }
      @missteps.push(Misstep {
        step: Step { action: :uses, resource: container, at: step.at, route: case.route },
        state: case.value,
        earlier_creations: history.creations.size,
      })
    }
  }
}

// A placeholder that the tutorial creates nowhere stands for something of the reader's own.
spec fn Ledger.is_excused(self, misstep: Misstep) -> Bool {
  misstep.step.is_placeholder
    and misstep.state is :absent
    and @histories.get(misstep.step.resource) is some(history)
    and history.creations.size == 0
}

// Whether the reader still has what the step at `at` created, and has to pay for it unawares.
spec fn is_left(
  kind: Kind,
  resource: Resource,
  history: History,
  reader: Reader,
  at: Size,
) -> Bool {
  kind.billable
    and not kind.existing.has(resource.name.text)
    and gives(history.states.cases, reader, :created(at))
    and every route in history.kept_by { not is_on(reader, route) }
}

spec fn warns(problems: [Problem], resource: Resource, reader: Reader, at: Size) -> Bool {
  any problem in problems {
    problem.fault is :left_behind
      and problem.resource == resource
      and problem.at == at
      and is_on(reader, problem.route)
  }
}

// Call this at the end of the tutorial.
pub fn Ledger.problems(self) -> List<Problem> {
  // Nothing is reported for a path that no reader takes.
  claim every problem in result { is_taken(problem.route) }

  // No wrong step is dropped.
  claim every misstep in @missteps {
    @is_excused(misstep) or any problem in result {
      problem.at == misstep.step.at
        and problem.resource == misstep.step.resource
        and problem.fault is not :left_behind
    }
  }

  // No reader is left with a bill and no warning.
  claim every resource, history in @histories {
    every reader: Reader, at: Size {
      if @tool.resources.get(resource.name.kind) is some(kind)
          and is_left(kind, resource, history, reader, at) {
        warns(result, resource, reader, at)
      }
    }
  }

  var problems = @missteps.filter_map(misstep => @explain(misstep))
  for resource, history in @histories {
    problems.append(history.left_behind(resource, @tool.resources[resource.name.kind]))
  }

  problems
}

fn History.left_behind(self, resource: Resource, kind: Kind) -> List<Problem> {
  claim every problem in result { is_taken(problem.route) }
  claim every reader: Reader, at: Size {
    warns(result, resource, reader, at) == is_left(kind, resource, self, reader, at)
  }

  if not kind.billable or kind.existing.has(resource.name.text) { return [] }

  // This is put off until now, so that a tutorial can say what it keeps before creating it.
  var states = copy @states
  for index, route in @kept_by {
    invariant every reader: Reader, at: Size {
      gives(states.cases, reader, :created(at))
        == (gives(@states.cases, reader, :created(at))
          and every kept in @kept_by[..index] { not is_on(reader, kept) })
    }

    states.set(route, :provided)
  }

  lifecycle.leftovers(states).map(case => {
    :created(at) = case.value else panic("a leftover was created")
    Problem { at, resource, fault: :left_behind, route: case.route }
  })
}

fn Ledger.explain(self, misstep: Misstep) -> Problem? {
  claim (result is none) == @is_excused(misstep)
  claim if result is some(problem) {
    problem.at == misstep.step.at
      and problem.resource == misstep.step.resource
      and problem.fault is not :left_behind
      and (if is_taken(misstep.step.route) { is_taken(problem.route) })
      and every reader: Reader {
        if is_on(reader, problem.route) { is_on(reader, misstep.step.route) }
      }
  }

  // A finding never points to a creation in a tab that its readers don't open.
  claim if result is some(problem) and problem.fault is :created_later(at) {
    any later in @later_creations(misstep) {
      later.at == at and every reader: Reader {
        if is_on(reader, problem.route) { is_on(reader, later.route) }
      }
    }
  }

  // Nor does it say "never" to a reader who goes on to create it.
  claim if result is some(problem) and problem.fault is :never_created {
    every later in @later_creations(misstep) {
      every reader: Reader {
        not (is_on(reader, problem.route) and is_on(reader, later.route))
      }
    }
  }

  step = misstep.step
  fault: Fault = match misstep.state {
    :provided => :provided
    :created(at) => :created_earlier(at)
    :deleted(at) => :deleted(at)
    :swept(at, _) => :swept(at)
    :absent => {
      creations = @histories[step.resource].creations
      if step.is_placeholder and creations.is_empty() { return none }
      for later in creations[misstep.earlier_creations..] {
        route = routes.both(step.route, later.route) else continue
        return Problem {
          at: step.at,
          resource: step.resource,
          fault: :created_later(later.at),
          route,
        }
      }

      :never_created
    }
  }

  Problem { at: step.at, resource: step.resource, fault, route: step.route }
}

spec fn Ledger.later_creations(self, misstep: Misstep) -> [Step] {
  history = @histories.get(misstep.step.resource) else return []
  history.creations[min(misstep.earlier_creations, history.creations.size)..]
}
