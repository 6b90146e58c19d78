// Writes out where each leg's load came from, then the totals, and last the verdict.
import unicode
import ./layout { Source }
import ./shares { Force }
import ./takedown { Leg, Share, all_within_limits, overloaded }

pub fn render(legs: Map<Text, Leg>) -> Text {
  claim result.ends_with("\n{verdict(legs)}\n")

  var report = ""
  for name, leg in legs { report.add("Standard {name}\n{breakdown(leg)}\n") }
  report.add("{summary(legs)}\n{verdict(legs)}\n")
  report
}

fn breakdown(leg: Leg) -> Text {
  if leg.shares.is_empty() { return "Nothing bears on it.\n" }

  table_of(
    ["From", "Line", "Load (N)", "Part", "Share (N)", "Running total (N)"],
    breakdown_rows(leg),
    [:left, :right, :right, :right, :right, :right],
  )
}

// Whether a row of a breakdown says where this share came from, and how it was worked out.
spec fn shows_share(row: [Text], share: Share, running_total: Int) -> Bool {
  row.size == 6
    and row[0] == describe(share.source)
    and row[1] == "{share.line}"
    and row[2] == in_newtons(share.weight)
    and row[3] == "{share.parts}/{share.whole}"
    and row[4] == "{share.newtons}"
    and row[5] == "{running_total}"
}

fn breakdown_rows(leg: Leg) -> List<List<Text>> {
  spec listed = from_the_top(leg.shares)
  claim result.size == leg.shares.size
  claim every at, row in result {
    shows_share(row, listed[at], listed[..at + 1].sum(share => share.newtons))
  }

  // The running total ends at the leg's total, so no newton is left unexplained.
  claim if result.last() is some(row) { row.last() == "{leg.total}" }

  var rows = List<List<Text>>(), running_total: i128 = 0
  shares = from_the_top(leg.shares)
  for at, share in shares {
    invariant rows.size == at and running_total == shares[..at].sum(each => each.newtons)

    running_total += share.newtons
    rows.push([
      describe(share.source),
      "{share.line}",
      in_newtons(share.weight),
      "{share.parts}/{share.whole}",
      "{share.newtons}",
      "{running_total}",
    ])
  }

  rows
}

fn from_the_top(shares: [Share]) -> List<Share> {
  claim is_permutation(result, shares)

  shares.sorted_by(share => place_from_top(share.source))
}

// A bay's own weight has no level. It goes first, so that the running total at a level is never
// less than what the standard carries there.
fn place_from_top(source: Source) -> (Int, i128) {
  match source {
    :bay(_) => (0, 0)
    :deck(_, level) | :tie(level) => (1, -i128(level))
  }
}

fn describe(source: Source) -> Text {
  match source {
    :bay(name) => "bay {name}, own weight"
    :deck(bay, level) => "level {level}, deck in bay {bay}"
    :tie(level) => "level {level}, tie"
  }
}

fn summary(legs: Map<Text, Leg>) -> Text {
  table_of(["Standard", "Total (N)", "Limit (N)", "Result"], summary_rows(legs), [
    :left,
    :right,
    :right,
    :left,
  ])
}

fn summary_rows(legs: Map<Text, Leg>) -> List<List<Text>> {
  claim result.size == legs.size
  claim every at, name in legs.keys() {
    result[at] == [name, "{legs[name].total}", in_newtons(legs[name].limit), outcome(legs[name])]
  }

  legs.map((name, leg) => [name, "{leg.total}", in_newtons(leg.limit), outcome(leg)])
}

fn outcome(leg: Leg) -> Text {
  spec over = leg.total * 1000 - leg.limit.units
  claim if over <= 0 { result == "passes" }
  claim if over > 0 { result == "OVERLOADED by {(over + 999) / 1000} N" }

  if leg.passes() { "passes" } else { "OVERLOADED by {leg.excess()} N" }
}

fn verdict(legs: Map<Text, Leg>) -> Text {
  claim result.starts_with(if all_within_limits(legs) { "PASS: " } else { "FAIL: " })

  names = overloaded(legs)
  if names.is_empty() { return "PASS: every leg is within its limit." }
  "FAIL: {names.size.with_noun("leg is", "legs are")} overloaded: {names.join(", ")}"
}

fn in_newtons(force: Force) -> Text { force.text().without_trailing_zeros() }

fn table_of(
  take headings: List<Text>,
  take rows: List<List<Text>>,
  alignments: [unicode.Align],
) -> Text {
  rows.insert(0, headings)
  unicode.format_table(rows, alignments)
}
