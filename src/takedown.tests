import ./layout { Standard }

fn bay(weight: Force, proportions: [(Text, Parts)]) -> Load {
  Load { line: 9, source: :bay("bay"), weight, proportions: Map.of_pairs(proportions) }
}

// Three standards in a row, named A, B and C, which all have the same limit.
fn row(limit: Force?, take loads: List<Load>) -> Layout {
  var standards = Map<Text, Standard>()
  for at, name in ["A", "B", "C"] { standards[name] = Standard { line: at + 1, limit } }
  Layout { standards, loads }
}

fn totals(layout: Layout) -> List<i128> { take_down(layout).map((_, leg) => leg.total) }

test "a leg between two bays takes load from both" {
  loads: List<Load> = [bay(100, [("A", 1), ("B", 1)]), bay(400, [("B", 1), ("C", 3)])]
  expect totals(row(500, loads)) == [50, 150, 300]
}

test "each share is rounded up before it's added" {
  loads: List<Load> = [bay(1, [("A", 1), ("B", 1)]), bay(1, [("B", 1), ("C", 1)])]
  expect totals(row(500, loads)) == [1, 2, 1]
}

test "a leg passes at its limit, and not above it" {
  loads: List<Load> = [bay(99.5, [("A", 1)])]
  expect take_down(row(100, loads))["A"].passes()
  expect not take_down(row(99.999, loads))["A"].passes()
  expect take_down(row(0, loads))["B"].passes()
}

test "the excess is rounded up to a whole newton" {
  loads: List<Load> = [bay(100, [("A", 1)])]
  expect take_down(row(99.999, loads))["A"].excess() == 1
  expect take_down(row(60, loads))["A"].excess() == 40
  expect take_down(row(59.999, loads))["A"].excess() == 41
}

test "a load with no standard under it stops the check" {
  expect take_down(row(500, [bay(1, [])])) fails :unsupported_load(9)
  expect take_down(row(500, [bay(1, [("A", 0), ("B", 0)])])) fails :unsupported_load(9)
  expect take_down(row(500, [bay(1, [("A", 1), ("D", each(0, 1))])])) fails :unknown_standard(
    9,
    "D",
  )
}

test "a missing limit stops the check, even on a leg that carries nothing" {
  expect take_down(row(none, [])) fails :missing_limit(1, "A")
}

test "a layout with no standards doesn't pass" {
  expect take_down(Layout { standards: Map(), loads: [] }) fails :no_standards
}

test "a total may be larger than any one number" {
  heaviest = bay(Force.units(Int.max_value()), [("A", Int.max_value())])
  expect totals(row(500, List.filled(2000, heaviest)))[0] == i128(9_223_372_036_854_776) * 2000
}
