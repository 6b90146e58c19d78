import ./groups { Mismatch }
import ./parser

const one_bay = "standard A limit 10kN\nbay west weight 1kN on A:1\n"

pub fn check_with(lines: Str, chosen: Text? = none) -> Findings {
  check(parser.parse("{one_bay}{lines}"), chosen)
}

test "a case counts ungrouped loads in full, its groups at their percentages, and no others" {
  leg = check_with("""
    deck west level 1 load 300N
    deck west level 1 load 3kN group lift1
    deck west level 2 load 3kN group lift2
    deck west level 3 load 3kN group lift3
    case low lift1:100% lift2:100%
    case top lift3:200% lift2:50%
    """).worst_legs["A"]
  expect leg.case == "top" and leg.total == 8800
  expect leg.shares.map(share => (share.line, share.percent, share.newtons))
    == [(2, 100, 1000), (3, 100, 300), (5, 50, 1500), (6, 200, 6000)]
}

test "the worst case goes by rounded totals, and is the first of several that tie" {
  // Exactly, these are 1.5 N, 0.2 N and 2 N. Rounded, each is 2 N.
  loads = """
    tie level 1 load 1.5N group one on A:1
    tie level 1 load 0.1N group two on A:1
    tie level 1 load 0.1N group two on A:1
    tie level 1 load 2N group three on A:1
    """
  (first, second, third) =
    each(("one", "two", "three"), ("two", "three", "one"), ("three", "one", "two"))
  cases = [first, second, third].map(group => "case {group} {group}:100%").join("\n")
  leg = check_with("{loads}\ncase idle\n{cases}").worst_legs["A"]
  expect leg.case == first and leg.total == 1002
}

test "a case names every leg that it overloads, even one that has a worse case" {
  findings = check_with("""
    standard 0 limit 999.999N
    tie level 1 load 18kN group storm on 0:1 A:1
    tie level 1 load 1kN group gust on 0:1
    case gale storm:101%
    case wind storm:100%
    case breeze gust:100%
    case idle
    """)
  expect findings.outcomes.map(outcome => outcome.overloaded.join(" ")) == ["A 0", "0", "0", ""]
  expect findings.worst_legs.map((_, leg) => leg.case) == ["gale", "gale"]
}

test "a case's total may be larger than any one number" {
  heaviest = "tie level 1 load 9223372036854775.807N group g on A:{Int.max_value()}\n"
  expect check_with("{heaviest.repeat(200)}case most g:1000%").worst_legs["A"].total
    == i128(92_233_720_368_547_759) * 200 + 1000
}

const two_winds = """
  standard B limit 10kN
  tie level 1 load 301N group north on A:2 B:1
  tie level 2 load 301N group south on A:1 B:2
  case gust north:150%
  case gale south:100% north:25%
  case idle
  """

fn legs_asked_for(lines: Str, case: Text) -> Map<Text, Leg> {
  check_with(lines, case).in_chosen_case else panic("a case was chosen")
}

test "finds every leg in the chosen case, even where it has a worse one" {
  (case, totals) = each(("gust", [1301, 151]), ("gale", [1152, 227]), ("idle", [1000, 0]))
  legs = legs_asked_for(two_winds, case)
  expect legs.keys() == ["A", "B"]
  expect legs.map((_, leg) => leg.total) == totals.map(total => i128(total))
  expect legs.all((_, leg) => leg.case == case)
}

test "a leg is the same in a case that's chosen as when that case is its worst" {
  worst = check_with(two_winds).worst_legs
  expect legs_asked_for(two_winds, "gust")["A"] == worst["A"]
  expect legs_asked_for(two_winds, "gale")["B"] == worst["B"]
}

test "choosing a case changes none of the other findings" {
  findings = check_with(two_winds, each("gust", "gale", "idle"))
  expect Findings { ..findings, in_chosen_case: none } == check_with(two_winds)
}

test "the chosen name has to be a case's, spelled exactly" {
  name = each("Idle", "idl", "idle ", "idle\u{200b}", "north", "west", "A")
  expect check_with(each(two_winds, ""), name) fails UnknownCase { name }
}

test "a flaw in the layout stops the check whichever case is chosen" {
  chosen = each("idle", "missing")
  expect check_with(
    "tie level 1 load 1N group g on A:1\ncase idle",
    chosen,
  ) fails Mismatch.never_in_full(3, "g")
  expect check_with("case idle\ncase gale storm:100%", chosen) fails Mismatch.unknown_group(
    4,
    "storm",
  )
}
