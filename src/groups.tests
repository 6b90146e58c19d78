import ./cases { check_with }

test "a group that's never counted in full stops the check, at its first load" {
  loads = """
    deck west level 2 load 3kN group lift2
    deck west level 1 load 3kN group lift1
    deck west level 1 load 1kN group lift1
    """
  cases = each(
    "case top lift2:100% lift1:99%",
    "case top lift2:100%",
    "case a lift1:50% lift2:1000%\ncase b lift1:50%",
  )
  expect check_with("{loads}\n{cases}") fails Mismatch.never_in_full(4, "lift1")
  expect check_with("{loads}\n{cases}\ncase low lift1:100%").worst_legs.keys() == ["A"]
}

test "a group stops the check if there are no cases, even if it weighs nothing" {
  expect check_with(
    "tie level 1 load {each("3kN", "0N")} group storm on A:1"
  ) fails Mismatch.never_in_full(3, "storm")
}

test "a case can't list a group that no load has" {
  group = each("strom", "Storm", "storm\u{200b}", "west", "A", "gale")
  expect check_with(
    "tie level 1 load 3kN group storm on A:1\ncase gale {group}:150%"
  ) fails Mismatch.unknown_group(4, group)
}
