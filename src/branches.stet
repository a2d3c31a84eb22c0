// Works out which readers take each branch of an `if` or a `case`.
import ./program { Branch }
import ./routes { Case, Preference }
import ./variables { Variables }

// How some readers go through a statement. They get to the conditions of the first `reached`
// branches, and take those in `taken`, in a row.
pub data Way { taken: List<Size>, reached: Size }

pub fn ways(branches: [Branch], variables: Variables, route: [Preference]) -> List<Case<Way>> {
  all = Way { taken: List.filled_by(branches.size, index => Size(index)), reached: branches.size }
  var cases: List<Case<Way>> = [Case { route: copy route, value: all }]
  for index, branch in branches {
    if branch.comparison is some(comparison) {
      cases = narrowed(cases, index, readers => comparison.verdicts(variables, readers))
    }
  }

  for edit case in cases {
    case.value.taken.retain(index => not branches[index].gives_up)
  }

  cases
}

// Applies what's known of one branch's condition.
fn narrowed(
  take cases: List<Case<Way>>,
  branch: Size,
  verdicts: fn([Preference]) -> List<Case<Bool?>>,
) -> List<Case<Way>> {
  var result = List<Case<Way>>()
  for case in take cases {
    if branch >= case.value.reached {
      result.push(case)
      continue
    }

    for verdict in verdicts(case.route) {
      result.push(Case { route: verdict.route, value: case.value.given(branch, verdict.value) })
    }
  }

  result
}

fn Way.given(self, branch: Size, holds: Bool?) -> Way {
  match holds {
    some(true) => Way { taken: @taken.filter(index => index <= branch), reached: branch + 1 }
    some(false) => Way { ..self, taken: @taken.filter(index => index != branch) }
    none => self
  }
}
