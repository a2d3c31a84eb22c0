// The life of one resource, on every path at once. Each `at` is the offset of a step's word.
import ./description { Action }
import ./routes { Case, Preference, Varying }

pub type State =
  | absent
  | provided  // The reader has it anyway, so the tutorial needn't create or delete it.
  | created(at: Size)
  | deleted(at: Size)
  | swept(at: Size)  // Its container was deleted.

pub table is_wrong(action: Action, state: State) -> Bool {
  :ensures or :assumes or :keeps | _                                   => false
  :creates                       | :provided or :created(_)            => true
  :creates                       | _                                   => false
  _                              | :absent or :deleted(_) or :swept(_) => true
  _                              | _                                   => false
}

// Takes a step for the readers on `route`, and returns the states in which it's wrong. Even a wrong
// step has its effect, so that later ones are judged as they will be once it's mended.
pub fn take_step(
  edit states: Varying<State>,
  action: Action,
  at: Size,
  route: [Preference],
) -> List<Case<State>> {
  wrong = states.on(route).filter(case => is_wrong(action, case.value))
  match action {
    :creates | :ensures => states.set(route, :created(at))
    :deletes => states.set(route, :deleted(at))
    :assumes => states.set(route, :provided)
    :uses | :selects | :keeps => {}
  }

  wrong
}

// Returns the readers who still have what a step created, and where that step is.
pub fn leftovers(states: Varying<State>) -> List<Case<State>> {
  states.on([]).filter(case => case.value is :created(_))
}
