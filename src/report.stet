// Writes out where each leg's load came from, then the totals, and last the verdict.
import unicode
import ./layout { Source }
import ./shares { Force }
import ./takedown { Leg, all_within_limits, overloaded }

pub fn render(legs: Map<Text, Leg>) -> Text {
  claim result.ends_with("\n{verdict(legs)}\n")

  var report = ""
  for name, leg in legs { report.add("Standard {name}\n{breakdown(leg)}\n") }
  report.add("{summary(legs)}\n{verdict(legs)}\n")
  report
}

fn breakdown(leg: Leg) -> Text {
  if leg.shares.is_empty() { return "Nothing bears on it.\n" }

  var rows: List<List<Text>> = [
    ["From", "Line", "Load (N)", "Part", "Share (N)", "Running total (N)"],
  ]
  var running_total: i128 = 0
  for share in leg.shares.sorted_by(each => place_from_top(each.source)) {
    running_total += share.newtons
    rows.push([
      describe(share.source),
      "{share.line}",
      in_newtons(share.weight),
      "{share.parts}/{share.whole}",
      "{share.newtons}",
      "{running_total}",
    ])
  }

  unicode.format_table(rows, [:left, :right, :right, :right, :right, :right])
}

// A bay's own weight has no level. It goes first, so that the running total at a level is never
// less than what the standard carries there.
fn place_from_top(source: Source) -> (Int, i128) {
  match source {
    :bay(_) => (0, 0)
    :deck(_, level) | :tie(level) => (1, -i128(level))
  }
}

fn describe(source: Source) -> Text {
  match source {
    :bay(name) => "bay {name}, own weight"
    :deck(bay, level) => "level {level}, deck in bay {bay}"
    :tie(level) => "level {level}, tie"
  }
}

fn summary(legs: Map<Text, Leg>) -> Text {
  var rows: List<List<Text>> = [["Standard", "Total (N)", "Limit (N)", "Result"]]
  for name, leg in legs {
    rows.push([name, "{leg.total}", in_newtons(leg.limit), outcome(leg)])
  }

  unicode.format_table(rows, [:left, :right, :right, :left])
}

fn outcome(leg: Leg) -> Text {
  spec over = leg.total * 1000 - leg.limit.units
  claim if over <= 0 { result == "passes" }
  claim if over > 0 { result == "OVERLOADED by {(over + 999) / 1000} N" }

  if leg.passes() { "passes" } else { "OVERLOADED by {leg.excess()} N" }
}

fn verdict(legs: Map<Text, Leg>) -> Text {
  claim result.starts_with(if all_within_limits(legs) { "PASS: " } else { "FAIL: " })

  names = overloaded(legs)
  if names.is_empty() { return "PASS: every leg is within its limit." }
  "FAIL: {names.size.with_noun("leg is", "legs are")} overloaded: {names.join(", ")}"
}

fn in_newtons(force: Force) -> Text { force.text().without_trailing_zeros() }
