// The life of one resource, on every path at once. Each `at` is the offset of a step's word.
import ./description { Action }
import ./routes { Case, Preference, Reader, Varying, gives, is_on, is_taken }

pub type State =
  | absent
  | provided  // The reader has it anyway, so the tutorial needn't create or delete it.
  | created(at: Size)
  | deleted(at: Size)
  // Its container was deleted, by which time steps on this many routes had named it.
  | swept(at: Size, named_count: Size)

pub table is_wrong(action: Action, state: State) -> Bool {
  :ensures or :assumes or :keeps | _                                      => false
  :creates                       | :provided or :created(_)               => true
  :creates                       | _                                      => false
  _                              | :absent or :deleted(_) or :swept(_, _) => true
  _                              | _                                      => false
}

// Whether the reader has the resource.
pub spec fn is_there(state: State) -> Bool { state is :provided | :created(_) }

// Takes a step for the readers on `route`, and returns the states in which it's wrong. Even a wrong
// step has its effect, so that later ones are judged as they will be once it's mended.
pub fn take_step(
  edit states: Varying<State>,
  action: Action,
  at: Size,
  route: [Preference],
) -> List<Case<State>> {
  // Every reader who takes the step and lacks what it needs is found, and so is every reader who
  // has what it creates. Nobody else is.
  claim every reader: Reader, state: State {
    gives(result, reader, state)
      == (is_on(reader, route)
        and gives(old states.cases, reader, state)
        and ((action is :uses | :selects | :deletes and not is_there(state))
          or (action is :creates and is_there(state))))
  }

  // What's done in one tab never counts for a reader who opens another.
  claim every reader: Reader, state: State {
    if not is_on(reader, route) or action is :uses | :selects | :keeps {
      gives(states.cases, reader, state) == gives(old states.cases, reader, state)
    }
  }

  // A reader who takes the step ends up with the resource, or without it.
  claim every reader: Reader, state: State {
    if is_on(reader, route) and gives(states.cases, reader, state) {
      (if action is :creates | :ensures { state == :created(at) })
        and (if action is :deletes { state == :deleted(at) })
        and (if action is :assumes { is_there(state) })
    }
  }

  // An assumption neither creates a resource nor takes back its creation.
  claim every reader: Reader, earlier: Size {
    if action is :assumes {
      gives(states.cases, reader, :created(earlier))
        == gives(old states.cases, reader, :created(earlier))
    }
  }

  claim every case in result { is_taken(case.route) }

  wrong = states.on(route).filter(case => is_wrong(action, case.value))
  match action {
    :creates | :ensures => states.set(route, :created(at))
    :deletes => states.set(route, :deleted(at))
    :assumes => provide(edit states, route)
    :uses | :selects | :keeps => {}
  }

  wrong
}

// Gives the resource to the readers on `route`. Those who created it still have to delete it.
fn provide(edit states: Varying<State>, route: [Preference]) {
  claim every reader: Reader, state: State {
    if is_on(reader, route) and gives(states.cases, reader, state) { is_there(state) }
  }

  claim every reader: Reader, state: State {
    if not is_on(reader, route) or state is :created(_) {
      gives(states.cases, reader, state) == gives(old states.cases, reader, state)
    }
  }

  created = states.on(route).filter(case => case.value is :created(_))
  prove every reader: Reader, a: State, b: State {
    if gives(created, reader, a) and gives(created, reader, b) { a == b }
  }

  states.set(route, :provided)
  for index, case in created {
    invariant every reader: Reader, state: State {
      if is_on(reader, route) and gives(states.cases, reader, state) {
        state is :provided or gives(created, reader, state)
      }
    }

    // The readers of the cases so far have their creations back.
    invariant every reader: Reader, state: State {
      if gives(created, reader, state)
          and any done in created[..index] { is_on(reader, done.route) } {
        gives(states.cases, reader, state)
      }
    }

    invariant every reader: Reader, state: State {
      is_on(reader, route)
        or gives(states.cases, reader, state) == gives(old states.cases, reader, state)
    }

    prove every reader: Reader {
      if is_on(reader, case.route) { gives(created, reader, case.value) }
    }

    states.set(case.route, case.value)
  }
}

// Returns the readers on `route` who have deleted the resource, by itself or with its container,
// and haven't created it again.
pub fn deletions(states: Varying<State>, route: [Preference]) -> List<Case<State>> {
  claim every reader: Reader, state: State {
    gives(result, reader, state)
      == (is_on(reader, route)
        and gives(states.cases, reader, state)
        and not is_there(state)
        and state is not :absent)
  }

  claim every case in result { is_taken(case.route) }

  states.on(route).filter(case => case.value is :deleted(_) | :swept(_, _))
}

// Returns the readers who still have what a step created, and where that step is.
pub fn leftovers(states: Varying<State>) -> List<Case<State>> {
  claim every reader: Reader, state: State {
    gives(result, reader, state) == (gives(states.cases, reader, state) and state is :created(_))
  }

  claim every case in result { is_taken(case.route) }

  states.on([]).filter(case => case.value is :created(_))
}
