// Describes sets of paths through a tutorial's tabs, without listing the paths one by one.
//
// A reader likes the labels of the tabs in some order, and opens their favorite in each group. So
// groups that share labels are linked, and all others are independent. Forty groups make a trillion
// paths, but what's known of a resource only varies with the few groups that change it.

// The number of a tab's label. Tabs with the same label have the same number.
pub type Label = Size

pub type Labels = List<Label> where it.size > 0

// Holds for a reader whose favorite among all of these labels is one of `chosen`.
pub data Preference { chosen: Labels, passed: Labels }

// The readers who have all of these preferences. With none, that's everyone.
pub type Route = List<Preference>

fn Preference.opposite(self) -> Preference { Preference { chosen: @passed, passed: @chosen } }

// Whether any reader has all of the preferences. It ranks the labels from the top: one that no open
// preference passes over can come next, and that settles each preference that chooses it.
fn is_possible(route: [Preference]) -> Bool {
  var open = copy route
  while not open.is_empty() {
    passed = Set.of(open.flat_map(preference => preference.passed))
    unsettled = open.filter(preference => preference.chosen.all(label => passed.has(label)))
    if unsettled.size == open.size { return false }
    open = unsettled
  }

  true
}

// Returns the readers who are on both routes, or none if nobody is.
pub fn both(first: [Preference], second: [Preference]) -> Route? {
  joined = first + second.filter(preference => not first.has(preference))
  if is_possible(joined) { joined } else { none }
}

// Returns the readers who are on `route` but not on `other`, as routes that don't overlap.
fn without(route: [Preference], other: [Preference]) -> List<Route> {
  if both(route, other) is none { return [copy route] }

  var pieces = List<Route>(), agreeing = copy route
  for preference in other {
    if agreeing.has(preference) { continue }
    if both(agreeing, [preference.opposite()]) is some(piece) { pieces.push(piece) }
    agreeing.push(preference)
  }

  pieces
}

// Returns labels that put a reader on the route, favorite first. Somebody has to be on it.
pub fn example(route: [Preference]) -> List<Label> {
  var open = copy route, labels = List<Label>()
  while not open.is_empty() {
    passed = Set.of(open.flat_map(preference => preference.passed))
    candidates = open.flat_map(preference => preference.chosen)
    label = candidates.first_where(each_label => not passed.has(each_label))
      else panic("nobody is on the route")
    labels.push(label)
    open.retain(preference => not preference.chosen.has(label))
  }

  labels
}

pub data Case<T> { route: Route, value: T }

// A value that can differ from one path to another. Every reader is in exactly one case.
pub type Varying<T> { cases: List<Case<T>> }

pub fn everywhere<T>(take value: T) -> Varying<T> { Varying { cases: [Case { route: [], value }] } }

// Changes the value for the readers on `route`, and for nobody else.
pub fn Varying.set<T: Copy>(edit self, route: [Preference], take value: T) {
  var cases = List<Case<T>>()
  for case in @cases {
    for rest in without(case.route, route) { cases.push(Case { route: rest, value: case.value }) }
  }

  cases.push(Case { route: copy route, value })
  @cases = cases
}

// Returns the values that the readers on `route` have, and which of them have each.
pub fn Varying.on<T: Copy + Equal>(self, route: [Preference]) -> List<Case<T>> {
  var found = List<Case<T>>()
  for case in @cases {
    if both(case.route, route) is some(common) {
      found.push(Case { route: common, value: case.value })
    }
  }

  // If the other tabs make no difference, leaving them out keeps routes and messages short.
  if found.first() is some(first) and found.all(case => case.value == first.value) {
    return [Case { route: copy route, value: first.value }]
  }

  found
}
