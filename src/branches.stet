// Works out which readers take each branch of an `if` or a `case`.
import ./choices { Alternative, Choices, Menu }
import ./functions { Deed, Functions }
import ./program { Branch, Node, Span }
import ./routes { Case, Preference }
import ./variables { Variables }

// How some readers go through a statement. They get to the conditions of the first `reached`
// branches, and take those in `taken`, in a row. The lists have indexes of branches.
pub data Way {
  taken: List<Size>,
  reached: Size,
  undecided: List<Size>,  // Those that are taken only because no rule has said otherwise.
  busy: List<Size> = [],  // Those that run the tool or assign a variable.
}

// All that a statement's outcome depends on, besides the readers' choices.
pub data Statement {
  branches: [Branch],
  nodes: [Node],
  variables: read Variables,
  functions: read Functions,
}

pub fn Statement.ways(self, edit choices: Choices, route: [Preference]) -> List<Case<Way>> {
  all = List.filled_by(@branches.size, index => Size(index))
  var cases: List<Case<Way>> = [
    Case { route: copy route, value: Way { taken: all, reached: all.size, undecided: all } },
  ]
  for index, branch in @branches {
    if branch.condition is none {
      cases = narrowed(cases, index, readers => [Case { route: copy readers, value: true }])
    } else if branch.comparison is some(comparison) {
      cases = narrowed(cases, index, readers => comparison.verdicts(@variables, readers))
    }
  }

  var ways = List<Case<Way>>()
  for case in cases {
    for asks in @asks_tool(case) {
      own = Case { route: asks.route, value: case.value }
      if asks.value { ways.push(own) } else { ways.append(@with_choices(own, edit choices)) }
    }
  }

  for edit case in ways {
    case.value.taken.retain(index => not @branches[index].gives_up)
  }

  ways
}

// Applies what's known of one branch's condition, for the readers who haven't decided it.
fn narrowed(
  take cases: List<Case<Way>>,
  branch: Size,
  verdicts: fn([Preference]) -> List<Case<Bool?>>,
) -> List<Case<Way>> {
  var result = List<Case<Way>>()
  for case in take cases {
    if not case.value.undecided.has(branch) {
      result.push(case)
      continue
    }

    for verdict in verdicts(case.route) {
      var way = case.value
      if verdict.value is some(holds) { way.decide(branch, holds) }
      result.push(Case { route: verdict.route, value: way })
    }
  }

  result
}

fn Way.decide(edit self, branch: Size, holds: Bool) {
  if holds {
    @taken.retain(index => index <= branch)
    @undecided.retain(index => index < branch)
    @reached = min(@reached, branch + 1)
  } else {
    @taken.retain(index => index != branch)
    @undecided.retain(index => index != branch)
  }
}

fn Statement.does(self, deed: Deed, span: Span, route: [Preference]) -> List<Case<Bool>> {
  @functions.does(deed, @nodes, span, route)
}

// Whether a condition that the readers get to runs the tool.
fn Statement.asks_tool(self, start: Case<Way>) -> List<Case<Bool>> {
  var cases: List<Case<Bool>> = [Case { route: copy start.route, value: false }]
  for branch in @branches[..start.value.reached] {
    cases = cases.flat_map(case => if case.value {
      [case]
    } else {
      @does(:running_tool, branch.heading, case.route)
    })
  }

  cases
}

fn Statement.with_choices(self, start: Case<Way>, edit choices: Choices) -> List<Case<Way>> {
  var cases = List<Case<Way>>()
  for case in @with_busy(start) {
    if case.value.busy.size < 2 {
      cases.push(case)
      continue
    }

    menu = @menu(case.value)
    for chosen in choices.choose(menu, case.route) {
      position = menu.alternatives.find_where(alternative => alternative.name == chosen.value)
      cases.push(Case { route: chosen.route, value: case.value.choosing(position) })
    }
  }

  // Any other branch is taken, unless its condition is that of an alternative somewhere.
  for index, branch in @branches {
    if branch.condition is some(name) {
      cases = narrowed(cases, index, readers => choices.verdicts(name, readers))
    }
  }

  cases
}

fn Statement.with_busy(self, start: Case<Way>) -> List<Case<Way>> {
  if start.value.taken.size < 2 { return [start] }
  var cases: List<Case<Way>> = [start], seen = Set<Text?>()
  for index in start.value.taken {
    branch = @branches[index]
    if not seen.add(branch.condition) {
      // A condition that's repeated went the same way the first time.
      for edit case in cases { case.value.decide(index, holds: false) }
    } else if not branch.gives_up {
      cases = cases.flat_map(
        case => @does(:running_or_assigning, branch.body, case.route).map(does => {
          var way = case.value
          if does.value { way.busy.push(index) }
          Case { route: does.route, value: way }
        })
      )
    }
  }

  cases
}

// A last branch whose condition is known to hold is as good as an `else`.
fn Statement.menu(self, way: Way) -> Menu {
  open = way.busy.filter(index => way.undecided.has(index)).map(index => @branches[index])
  var alternatives = open.map(branch => Alternative {
    name: branch.condition else panic("an else is decided"),
    at: branch.at,
  })

  has_else = open.size < way.busy.size
  if has_else {
    name = "else {alternatives.map(alternative => alternative.name).sorted().join("\n")}"
    alternatives.push(Alternative { name, at: @branches[way.busy[open.size]].at })
  }

  subject = open[0].comparison?.subject.text()
  is_exclusive = open.size > 1
    and open.all(
      branch => branch.comparison is some(own)
        and not own.is_negated
        and own.subject.text() == subject
    )
  Menu { alternatives, has_else, is_exclusive }
}

// The readers take the busy branch at this position, and no other.
fn Way.choosing(self, position: Int?) -> Way {
  chosen = position.map(at => @busy[at])
  Way {
    ..self,
    taken: @taken.filter(index => index == chosen or not @busy.has(index)),
    reached: if chosen is some(index) { index + 1 } else { @reached },
    undecided: @undecided.filter(index => not @busy.has(index)),
  }
}
