// Describes sets of paths through a tutorial's tabs, without listing the paths one by one.
//
// A reader likes the labels of the tabs in some order, and opens their favorite in each group. So
// groups that share labels are linked, and all others are independent. Forty groups make a trillion
// paths, but what's known of a resource only varies with the few groups that change it.

// The number of a tab's label. Tabs with the same label have the same number.
pub type Label = Size

pub type Labels = List<Label> where it.size > 0

// Holds for a reader whose favorite among all of these labels is one of `chosen`.
pub data Preference { chosen: Labels, passed: Labels }
  where every label in chosen { not passed.has(label) }

// The readers who have all of these preferences. With none, that's everyone.
pub type Route = List<Preference>

// The readers on any of these routes. Nobody is on two of them.
pub type Readers = List<Route>

// In the claims, a reader is a rank for each label. The lowest is liked best, and of two labels
// with the same rank, the earlier.
pub spec data Reader { ranks: List<Int> }

pub spec fn rank(reader: Reader, label: Int) -> Int { reader.ranks.get(label) else 0 }

pub spec fn likes_as_well(reader: Reader, a: Int, b: Int) -> Bool {
  (rank_a, rank_b) = (rank(reader, a), rank(reader, b))
  rank_a < rank_b or (rank_a == rank_b and a <= b)
}

pub spec fn favorite(reader: Reader, labels: [Label]) -> Int {
  claim if labels.size > 0 {
    any label in labels { label == result }
  }

  claim every label in labels { likes_as_well(reader, result, label) }

  if labels.size == 0 { return 0 }
  if labels.size == 1 { return labels[0] }
  other = favorite(reader, labels[1..])
  if likes_as_well(reader, labels[0], other) { labels[0] } else { other }
}

pub spec fn prefers(reader: Reader, preference: Preference) -> Bool {
  likes_as_well(reader, favorite(reader, preference.chosen), favorite(reader, preference.passed))
}

pub spec fn is_on(reader: Reader, route: [Preference]) -> Bool {
  every preference in route { prefers(reader, preference) }
}

// Whether some reader takes the route.
pub spec fn is_taken(route: [Preference]) -> Bool {
  any reader: Reader { is_on(reader, route) }
}

// Returns a number that's larger than any of these, whatever their signs.
spec fn bound(numbers: [Int]) -> Int {
  claim result > 0 and every number in numbers { -result < number < result }

  if numbers.size == 0 { 1 } else { max(numbers[0].abs() + 1, bound(numbers[1..])) }
}

// Returns a reader who likes these labels least, and in the same order as this reader does.
spec fn demoted(reader: Reader, labels: [Label]) -> Reader {
  claim every label: Label {
    rank(result, label)
      == if labels.has(label) { rank(reader, label) + bound(reader.ranks) } else { 0 }
  }

  ranks = range_list(0, bound(labels.map(label => Int(label))))
    .map(index => if labels.any(label => label == index) {
      rank(reader, index) + bound(reader.ranks)
    } else {
      0
    })

  Reader { ranks }
}

// A preference that chooses a label which none passes over is met by ranking such labels first.
proof fn settle(reader: Reader, route: [Preference], passed: [Label]) {
  require every preference in route {
    every label in preference.passed { passed.has(label) }
  }

  require every preference in route {
    if preference.chosen.all(label => passed.has(label)) { prefers(reader, preference) }
  }

  claim is_taken(route)

  settled = demoted(reader, passed)
  prove every preference in route { prefers(settled, preference) }
}

// If each chosen label is also passed over, the best of them contradicts some preference.
proof fn deadlock(reader: Reader, route: [Preference], passed: [Label]) {
  require route.size > 0
  require every preference in route {
    every label in preference.chosen { passed.has(label) }
  }

  require every label in passed {
    any preference in route { preference.passed.has(label) }
  }

  claim not is_on(reader, route)

  best = favorite(reader, passed)
  prove every preference in route {
    if preference.passed.any(label => label == best) { not prefers(reader, preference) }
  }
}

fn Preference.opposite(self) -> Preference {
  claim every reader: Reader { prefers(reader, result) == not prefers(reader, self) }

  Preference { chosen: @passed, passed: @chosen }
}

// Whether any reader has all of the preferences. It ranks the labels from the top: one that no open
// preference passes over can come next, and that settles each preference that chooses it.
fn is_possible(route: [Preference]) -> Bool {
  claim every reader: Reader {
    if is_on(reader, route) { result }
  }

  claim if result { is_taken(route) }

  var open = copy route
  while not open.is_empty() {
    invariant every reader: Reader {
      if is_on(reader, route) { is_on(reader, open) }
    }

    invariant if is_taken(open) { is_taken(route) }

    all_passed = open.flat_map(preference => preference.passed)
    passed = Set.of(all_passed)
    unsettled = open.filter(preference => preference.chosen.all(label => passed.has(label)))
    if unsettled.size == open.size {
      prove every reader: Reader { not is_on(reader, open) } by {
        deadlock(reader, open, all_passed)
      }

      return false
    }

    prove every reader: Reader {
      if is_on(reader, unsettled) { is_taken(open) }
    } by {
      settle(reader, open, all_passed)
    }

    open = unsettled
  }

  prove is_on(Reader { ranks: [] }, open)

  true
}

// Returns the readers who are on both routes, or none if nobody is.
pub fn both(first: [Preference], second: [Preference]) -> Route? {
  claim every reader: Reader {
    (result is some(route) and is_on(reader, route))
      == (is_on(reader, first) and is_on(reader, second))
  }

  claim if result is some(route) { is_taken(route) }

  joined = first + second.filter(preference => not first.has(preference))
  if is_possible(joined) { joined } else { none }
}

// Returns the readers who are on `route` but not on `other`, as routes that don't overlap.
fn without(route: [Preference], other: [Preference]) -> List<Route> {
  claim every reader: Reader {
    (any piece in result { is_on(reader, piece) })
      == (is_on(reader, route) and not is_on(reader, other))
  }

  if both(route, other) is none { return [copy route] }

  var pieces = List<Route>(), agreeing = copy route
  for index, preference in other {
    invariant every reader: Reader {
      is_on(reader, agreeing) == (is_on(reader, route) and is_on(reader, other[..index]))
    }

    invariant every reader: Reader {
      (any piece in pieces { is_on(reader, piece) })
        == (is_on(reader, route) and not is_on(reader, other[..index]))
    }

    if agreeing.has(preference) { continue }
    if both(agreeing, [preference.opposite()]) is some(piece) { pieces.push(piece) }
    agreeing.push(preference)
  }

  pieces
}

// Returns those of `readers` who aren't among the `others`.
pub fn except(readers: [Route], others: [Route]) -> Readers {
  var rest = copy readers
  for other in others { rest = rest.flat_map(route => without(route, other)) }
  rest
}

// Returns labels that put a reader on the route, favorite first. Somebody has to be on it.
pub fn example(route: [Preference]) -> List<Label> {
  var open = copy route, labels = List<Label>()
  while not open.is_empty() {
    passed = Set.of(open.flat_map(preference => preference.passed))
    candidates = open.flat_map(preference => preference.chosen)
    label = candidates.first_where(each_label => not passed.has(each_label))
      else panic("nobody is on the route")
    labels.push(label)
    open.retain(preference => not preference.chosen.has(label))
  }

  labels
}

pub data Case<T> { route: Route, value: T }

pub spec fn gives<T: Copy + Equal>(cases: [Case<T>], reader: Reader, value: T) -> Bool {
  any case in cases { is_on(reader, case.route) and case.value == value }
}

// A value that can differ from one path to another.
pub type Varying<T> { pub readonly cases: List<Case<T>> }
  // No reader is forgotten.
  claim every reader: Reader {
    any case in @cases { is_on(reader, case.route) }
  }

  // No reader has two values.
  claim every reader: Reader {
    every a in @cases {
      every b in @cases {
        if is_on(reader, a.route) and is_on(reader, b.route) { identical(a.value, b.value) }
      }
    }
  }

pub fn everywhere<T: Copy + Equal>(take value: T) -> Varying<T> {
  claim every reader: Reader, other: T {
    gives(result.cases, reader, other) == (old value == other)
  }

  Varying { cases: [Case { route: [], value }] }
}

// Changes the value for the readers on `route`, and for nobody else.
pub fn Varying.set<T: Copy + Equal>(edit self, route: [Preference], take value: T) {
  claim every reader: Reader, other: T {
    gives(@cases, reader, other)
      == if is_on(reader, route) { old value == other } else { gives(old @cases, reader, other) }
  }

  var cases = @cases.flat_map(case => without(case.route, route)
    .map(rest => Case { route: rest, value: case.value }))
  cases.push(Case { route: copy route, value })
  @cases = cases
}

// Returns the values that the readers on `route` have, and which of them have each.
pub fn Varying.on<T: Copy + Equal>(self, route: [Preference]) -> List<Case<T>> {
  claim every reader: Reader, value: T {
    gives(result, reader, value) == (is_on(reader, route) and gives(@cases, reader, value))
  }

  claim every case in result { is_taken(case.route) }

  var found = List<Case<T>>()
  for index, case in @cases {
    // What's found so far is the answer for the cases that are done.
    invariant every reader: Reader, value: T {
      gives(found, reader, value)
        == (is_on(reader, route) and gives(@cases[..index], reader, value))
    }

    invariant every reader: Reader {
      if is_on(reader, route) and any done in @cases[..index] { is_on(reader, done.route) } {
        any kept in found { is_on(reader, kept.route) }
      }
    }

    if both(case.route, route) is some(common) {
      found.push(Case { route: common, value: case.value })
    }
  }

  // If the other tabs make no difference, leaving them out keeps routes and messages short.
  if found.first() is some(first) and found.all(case => case.value == first.value) {
    return [Case { route: copy route, value: first.value }]
  }

  found
}

// `cases` divide up the readers on `route`. If they all have one value, this makes them one case.
pub fn joined<T: Copy + Equal>(take cases: List<Case<T>>, route: [Preference]) -> List<Case<T>> {
  if cases.first() is some(first) and cases.all(case => case.value == first.value) {
    return [Case { route: copy route, value: first.value }]
  }

  cases
}

// Returns those of the readers on `route` whose value passes the test. `cases` divide them up.
pub fn having<T>(cases: [Case<T>], route: [Preference], passes: fn(T) -> Bool) -> Readers {
  if cases.all(case => passes(case.value)) { return [copy route] }
  cases.filter_map(case => if passes(case.value) { copy case.route } else { none })
}

// Says of the readers on `route` whether they're on any of `others`. Returns none if that would
// take more than `max_cases`.
pub fn split(route: [Preference], others: [Route], max_cases: Size) -> List<Case<Bool>>? {
  claim if result is some(cases) {
    every reader: Reader, value: Bool {
      gives(cases, reader, value)
        == (is_on(reader, route) and value == any other in others { is_on(reader, other) })
    }
  }

  claim if result is some(cases) {
    every case in cases { is_taken(case.route) }
  }

  var is_among = everywhere(false)
  for index, other in others {
    invariant every reader: Reader, value: Bool {
      if is_on(reader, route) {
        gives(is_among.cases, reader, value)
          == (value == any done in others[..index] { is_on(reader, done) })
      }
    }

    common = both(route, other) else continue

    // A route that adds no reader would only multiply the cases.
    if is_among.on(common).any(case => not case.value) { is_among.set(other, true) }
    if common == route { break }
    if is_among.cases.size > max_cases { return none }
  }

  is_among.on(route)
}

// Does the same, however many cases it takes.
pub fn divided(route: [Preference], others: [Route]) -> List<Case<Bool>> {
  split(route, others, Size.max_items()) else panic("no list is longer than that")
}

// Divides the readers on `route` by their favorite among the `count` labels from `first` on.
pub fn by_favorite(route: [Preference], first: Label, count: Size) -> List<Case<Label>> {
  require count >= 2

  // Every reader takes one of them, and nobody takes two.
  claim every reader: Reader {
    is_on(reader, route) == any case in result { is_on(reader, case.route) }
  }

  claim every reader: Reader, a: Label, b: Label {
    if gives(result, reader, a) and gives(result, reader, b) { a == b }
  }

  claim every case in result { is_taken(case.route) and first <= case.value < first + count }

  menu = List.filled_by(count, index => Label(first + index))
  var cases = List<Case<Label>>()
  for index, label in menu {
    invariant every case in cases {
      every reader: Reader {
        is_on(reader, case.route) == (is_on(reader, route) and favorite(reader, menu) == case.value)
      }
    }

    invariant every reader: Reader {
      if is_on(reader, route) and menu[..index].any(done => done == favorite(reader, menu)) {
        any case in cases { is_on(reader, case.route) }
      }
    }

    if both(route, [favoring(menu, index)]) is some(common) {
      cases.push(Case { route: common, value: label })
    }
  }

  cases
}

fn favoring(menu: [Label], index: Size) -> Preference {
  require index < menu.size

  claim every reader: Reader {
    prefers(reader, result) == (favorite(reader, menu) == menu[index])
  }

  Preference { chosen: [menu[index]], passed: Labels(menu.filter(other => other != menu[index])) }
}
