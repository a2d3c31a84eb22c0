// These tests compare routes with a plain list of every reader of four labels.

fn orders(labels: [Label]) -> List<List<Label>> {
  if labels.is_empty() { return [[]] }
  labels.flat_map(
    first => orders(labels.filter(label => label != first)).map(rest => [first] + rest)
  )
}

const readers: List<List<Label>> = orders([0, 1, 2, 3])

fn takes(reader: [Label], route: [Preference]) -> Bool {
  route.all(preference => {
    opened =
      reader.first_where(label => preference.chosen.has(label) or preference.passed.has(label))
    opened is some(label) and preference.chosen.has(label)
  })
}

// Each of the four labels is chosen, passed or not offered, by two bits of the number.
fn route_of(numbers: [u8]) -> Route {
  numbers.filter_map(number => {
    labels: List<Label> = [0, 1, 2, 3]
    chosen = labels.filter(label => (Int(number) >> (2 * label)) % 4 == 0)
    passed = labels.filter(label => (Int(number) >> (2 * label)) % 4 is 1 | 2)
    Preference { chosen: try Labels.of(chosen), passed: try Labels.of(passed) }
  })
}

test "a route is possible exactly if some reader is on it" (numbers: List<u8>) {
  route = route_of(numbers.first_items(each(3, 6)))
  expect is_possible(route) == readers.any(reader => takes(reader, route))
  if is_possible(route) { expect takes(example(route), route) }
}

test "each reader has the last value that was set on their path" (
  writes: List<(u8, u8)>,
  asked: u8,
) {
  var varying = everywhere(-1), expected = List.filled(readers.size, -1)
  for step, (first, second) in writes {
    route = route_of([first, second])
    varying.set(route, step % 3)
    for index, reader in readers {
      if takes(reader, route) { expected[index] = step % 3 }
    }
  }

  route = route_of([asked])
  cases = varying.on(route)
  expect cases.all(case => readers.any(reader => takes(reader, case.route)))
  for index, reader in readers {
    seen = cases.filter(case => takes(reader, case.route)).map(case => case.value)
    if takes(reader, route) { expect seen == [expected[index]] } else { expect seen == [] }
  }
}

test "independent groups don't multiply the cases" {
  var varying = everywhere(-1)
  for group in 0..40 {
    varying.set([Preference { chosen: [3 * group], passed: [3 * group + 1, 3 * group + 2] }], group)
  }

  expect varying.on([]).size == 41
}
