// Writes out where each leg's load came from, then any cases, the totals, and last the verdict.
import unicode
import ./cases { Findings, Outcome }
import ./layout { Source }
import ./shares { Force, to_millinewtons }
import ./takedown { Leg, Share, all_within_limits, overloaded }

type Kind =
  | without_cases  // The layout has no cases, so each leg is under every load in full.
  | worst_cases    // Each leg is in its own worst case.
  | chosen_case    // Every leg is in the case that --case names.

table Column | heading: Str        | alignment: unicode.Align {
  from       | "From"              | :left
  line       | "Line"              | :right
  load       | "Load (N)"          | :right
  factor     | "Factor"            | :right
  fraction   | "Part"              | :right
  newtons    | "Share (N)"         | :right
  so_far     | "Running total (N)" | :right
  standard   | "Standard"          | :left
  worst_case | "Worst case"        | :left
  case       | "Case"              | :left
  total      | "Total (N)"         | :right
  limit      | "Limit (N)"         | :right
  result     | "Result"            | :left
}

pub fn render(findings: Findings) -> Text {
  // The verdict is on the whole scaffold, whichever case is shown.
  claim result.ends_with("\n{verdict(findings.worst_legs)}\n")

  // An overload is never played down.
  claim every name, worst in findings.worst_legs {
    gives_worst(result, name, worst, shown_legs(findings))
  }

  kind = kind_of(findings)
  legs = shown_legs(findings)
  var report = ""
  for name, leg in legs {
    report.add("{heading(kind, name, leg)}\n{breakdown(kind, leg)}\n")
  }

  if kind is :worst_cases { report.add("{case_table(findings.outcomes)}\n") }
  report.add(summary(kind, legs))
  if kind is :chosen_case { report.add(worse_overloads(findings.worst_legs, legs)) }
  report.add("\n{verdict(findings.worst_legs)}\n")
  report
}

fn kind_of(findings: Findings) -> Kind {
  claim every _, leg in shown_legs(findings) { suits(result, leg) }

  if findings.in_chosen_case is not none { return :chosen_case }
  if findings.outcomes.is_empty() { :without_cases } else { :worst_cases }
}

// Whether this kind of report gives a case for a leg exactly if the leg has one.
spec fn suits(kind: Kind, leg: Leg) -> Bool { (kind is :without_cases) == (leg.case is none) }

// How far a leg is above its limit, rounded up. It's 0 or less if the leg passes.
spec fn newtons_over(leg: Leg) -> Int {
  (to_millinewtons(leg.total) - leg.limit.units).ceil_div(to_millinewtons(1))
}

// Whether a text gives this leg's worst overload, if it has one and is shown with less than that.
spec fn gives_worst(text: [u8], name: Str, worst: Leg, shown: Map<Text, Leg>) -> Bool {
  leg = shown.get(name) else return true
  case = worst.case else return true
  over = newtons_over(worst)
  over <= 0
    or leg.total >= worst.total
    or text.contains("{name} is OVERLOADED by {over} N in its worst case, {case}.\n")
}

fn shown_legs(findings: Findings) -> read Map<Text, Leg> {
  findings.in_chosen_case else findings.worst_legs
}

fn heading(kind: Kind, name: Str, leg: Leg) -> Text {
  match kind {
    :without_cases => "Standard {name}"
    :worst_cases | :chosen_case => "Standard {name}, case {case_of(leg)}"
  }
}

fn case_of(leg: Leg) -> Str {
  leg.case else panic("if there are cases, every leg is in one")
}

fn breakdown(kind: Kind, leg: Leg) -> Text {
  proved require suits(kind, leg)

  if leg.shares.is_empty() { return "Nothing bears on it.\n" }

  table_of(breakdown_columns(kind), breakdown_rows(kind, leg))
}

table breakdown_columns(kind: Kind) -> [Column] {
  :without_cases               => [:from, :line, :load, :fraction, :newtons, :so_far]
  :worst_cases or :chosen_case => [:from, :line, :load, :factor, :fraction, :newtons, :so_far]
}

fn breakdown_row(kind: Kind, share: Share, running_total: i128) -> List<Text> {
  from = origin(share)
  line = "{share.line}"
  load = in_newtons(share.weight)
  fraction = "{share.parts}/{share.whole}"
  newtons = "{share.newtons}"
  so_far = "{running_total}"
  match kind {
    :without_cases => [from, line, load, fraction, newtons, so_far]
    :worst_cases | :chosen_case => [from, line, load, "{share.percent}%", fraction, newtons, so_far]
  }
}

// Whether a row of a breakdown says where this share came from, and how it was worked out.
spec fn shows_share(row: [Text], share: Share, running_total: Int, has_factor: Bool) -> Bool {
  row.size == (if has_factor { 7 } else { 6 })
    and row[0] == origin(share)
    and row[1] == "{share.line}"
    and row[2] == in_newtons(share.weight)
    and (not has_factor or row[3] == "{share.percent}%")
    and row[row.size - 3] == "{share.parts}/{share.whole}"
    and row[row.size - 2] == "{share.newtons}"
    and row[row.size - 1] == "{running_total}"
}

fn breakdown_rows(kind: Kind, leg: Leg) -> List<List<Text>> {
  proved require suits(kind, leg)
  spec listed = from_the_top(leg.shares)
  claim result.size == leg.shares.size
  claim every at, row in result {
    shows_share(row, listed[at], listed[..at + 1].sum(share => share.newtons), leg.case is not none)
  }

  // The running total ends at the leg's total, so no newton is left unexplained.
  claim if result.last() is some(row) { row.last() == "{leg.total}" }

  var rows = List<List<Text>>(), running_total: i128 = 0
  shares = from_the_top(leg.shares)
  for at, share in shares {
    invariant rows.size == at and running_total == shares[..at].sum(each => each.newtons)

    running_total += share.newtons
    rows.push(breakdown_row(kind, share, running_total))
  }

  rows
}

fn from_the_top(shares: [Share]) -> List<Share> {
  claim is_permutation(result, shares)

  shares.sorted_by(share => place_from_top(share.source))
}

// A bay's own weight has no level. It goes first, so that the running total at a level is never
// less than what the standard carries there.
fn place_from_top(source: Source) -> (Int, i128) {
  match source {
    :bay(_) => (0, 0)
    :deck(_, level) | :tie(level) => (1, -i128(level))
  }
}

fn origin(share: Share) -> Text {
  source = describe(share.source)
  if share.group is some(group) { "{source}, group {group}" } else { source }
}

fn describe(source: Source) -> Text {
  match source {
    :bay(name) => "bay {name}, own weight"
    :deck(bay, level) => "level {level}, deck in bay {bay}"
    :tie(level) => "level {level}, tie"
  }
}

fn case_table(outcomes: [Outcome]) -> Text { table_of([:case, :result], case_rows(outcomes)) }

fn case_rows(outcomes: [Outcome]) -> List<List<Text>> {
  claim result.size == outcomes.size
  claim every at, outcome in outcomes { result[at] == [outcome.case, case_result(outcome)] }

  outcomes.map(outcome => [outcome.case, case_result(outcome)])
}

// A mistyped case can be read as an idle one, so a reader has to be able to see which are.
fn case_result(outcome: Outcome) -> Text {
  claim result.starts_with("passes") == outcome.overloaded.is_empty()
  claim (result == "passes") == (outcome.overloaded.is_empty() and not outcome.is_idle)
  claim if outcome.is_idle { result.ends_with(" (counts no group)") }

  remark = if outcome.is_idle { " (counts no group)" } else { "" }
  if outcome.overloaded.is_empty() { return "passes{remark}" }
  "overloads {outcome.overloaded.join(", ")}{remark}"
}

fn summary(kind: Kind, legs: Map<Text, Leg>) -> Text {
  proved require every _, leg in legs { suits(kind, leg) }

  table_of(summary_columns(kind), summary_rows(kind, legs))
}

table summary_columns(kind: Kind) -> [Column] {
  :without_cases => [:standard, :total, :limit, :result]
  :worst_cases   => [:standard, :worst_case, :total, :limit, :result]
  :chosen_case   => [:standard, :case, :total, :limit, :result]
}

fn summary_row(kind: Kind, name: Str, leg: Leg) -> List<Text> {
  total = "{leg.total}"
  limit = in_newtons(leg.limit)
  match kind {
    :without_cases => [name, total, limit, leg_result(leg)]
    :worst_cases | :chosen_case => [name, case_of(leg), total, limit, leg_result(leg)]
  }
}

// Whether a row of the summary gives this leg's name, any case, its total, limit and result.
spec fn shows_leg(row: [Text], name: Str, leg: Leg) -> Bool {
  row.size == (if leg.case is none { 4 } else { 5 })
    and row[0] == name
    and (leg.case is none or leg.case == row[1])
    and row[row.size - 3] == "{leg.total}"
    and row[row.size - 2] == in_newtons(leg.limit)
    and row[row.size - 1] == leg_result(leg)
}

fn summary_rows(kind: Kind, legs: Map<Text, Leg>) -> List<List<Text>> {
  proved require every _, leg in legs { suits(kind, leg) }
  claim result.size == legs.size
  claim every at, name in legs.keys() { shows_leg(result[at], name, legs[name]) }

  legs.map((name, leg) => summary_row(kind, name, leg))
}

fn leg_result(leg: Leg) -> Text {
  spec over = newtons_over(leg)
  claim if over <= 0 { result == "passes" }
  claim if over > 0 { result == "OVERLOADED by {over} N" }

  if leg.passes() { "passes" } else { "OVERLOADED by {leg.excess()} N" }
}

// Returns a paragraph on the overloaded legs that carry more than the chosen case shows, if any do.
fn worse_overloads(worst_legs: Map<Text, Leg>, shown: Map<Text, Leg>) -> Text {
  claim every name, worst in worst_legs { gives_worst(result, name, worst, shown) }

  var lines = ""
  for name, worst in worst_legs {
    invariant every done, leg in worst_legs {
      _rest.has(done) or gives_worst(lines, done, leg, shown)
    }

    if worst.passes() or worst.total <= shown[name].total { continue }
    lines.add("{name} is OVERLOADED by {worst.excess()} N in its worst case, {case_of(worst)}.\n")
  }

  if lines.is_empty() { "" } else { "\n{lines}" }
}

fn verdict(legs: Map<Text, Leg>) -> Text {
  claim result.starts_with(if all_within_limits(legs) { "PASS: " } else { "FAIL: " })

  names = overloaded(legs)
  if names.is_empty() { return "PASS: every leg is within its limit." }
  "FAIL: {names.size.with_noun("leg is", "legs are")} overloaded: {names.join(", ")}"
}

fn in_newtons(force: Force) -> Text { force.text().without_trailing_zeros() }

fn table_of(columns: [Column], take rows: List<List<Text>>) -> Text {
  rows.insert(0, columns.map(column => column.heading))
  unicode.format_table(rows, columns.map(column => column.alignment))
}
