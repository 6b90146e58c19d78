// Writes out where each leg's load came from, then any cases, the totals, and last the verdict.
import unicode
import ./cases { Findings, Outcome }
import ./layout { Source }
import ./shares { Force }
import ./takedown { Leg, Share, all_within_limits, overloaded }

pub fn render(findings: Findings) -> Text {
  // The verdict is on the whole scaffold, whichever case is shown.
  claim result.ends_with("\n{verdict(findings.legs)}\n")

  // An overload is never played down.
  claim every name, worst in findings.legs {
    gives_worst(result, name, worst, shown_legs(findings))
  }

  var report = ""
  for name, leg in shown_legs(findings) { report.add("{heading(name, leg)}\n{breakdown(leg)}\n") }
  if findings.in_chosen_case is none and not findings.cases.is_empty() {
    report.add("{case_table(findings.cases)}\n")
  }

  report.add("{summary(findings)}\n{worse_overloads(findings)}{verdict(findings.legs)}\n")
  report
}

// Whether a text gives this leg's worst overload, if it has one and is shown with less than that.
spec fn gives_worst(text: [u8], name: Str, worst: Leg, shown: Map<Text, Leg>) -> Bool {
  leg = shown.get(name) else return true
  case = worst.case else return true
  over = worst.total * 1000 - worst.limit.units
  over <= 0
    or leg.total >= worst.total
    or text.contains("{name} is OVERLOADED by {(over + 999) / 1000} N in its worst case, {case}.\n")
}

fn shown_legs(findings: Findings) -> read Map<Text, Leg> {
  findings.in_chosen_case else findings.legs
}

fn heading(name: Str, leg: Leg) -> Text {
  if leg.case is some(case) { "Standard {name}, case {case}" } else { "Standard {name}" }
}

fn breakdown(leg: Leg) -> Text {
  if leg.shares.is_empty() { return "Nothing bears on it.\n" }

  var headings: List<Text> = ["From", "Line", "Load (N)", "Part", "Share (N)", "Running total (N)"]
  if leg.case is not none { headings.insert(3, "Factor") }
  table_of(headings, breakdown_rows(leg), [:left, :right, :right, :right, :right, :right, :right])
}

// Whether a row of a breakdown says where this share came from, and how it was worked out.
spec fn shows_share(row: [Text], share: Share, running_total: Int, has_factor: Bool) -> Bool {
  row.size == (if has_factor { 7 } else { 6 })
    and row[0] == origin(share)
    and row[1] == "{share.line}"
    and row[2] == in_newtons(share.weight)
    and (not has_factor or row[3] == "{share.percent}%")
    and row[row.size - 3] == "{share.parts}/{share.whole}"
    and row[row.size - 2] == "{share.newtons}"
    and row[row.size - 1] == "{running_total}"
}

fn breakdown_rows(leg: Leg) -> List<List<Text>> {
  spec listed = from_the_top(leg.shares)
  claim result.size == leg.shares.size
  claim every at, row in result {
    shows_share(row, listed[at], listed[..at + 1].sum(share => share.newtons), leg.case is not none)
  }

  // The running total ends at the leg's total, so no newton is left unexplained.
  claim if result.last() is some(row) { row.last() == "{leg.total}" }

  var rows = List<List<Text>>(), running_total: i128 = 0
  shares = from_the_top(leg.shares)
  for at, share in shares {
    invariant rows.size == at and running_total == shares[..at].sum(each => each.newtons)

    running_total += share.newtons
    var row: List<Text> = [
      origin(share),
      "{share.line}",
      in_newtons(share.weight),
      "{share.parts}/{share.whole}",
      "{share.newtons}",
      "{running_total}",
    ]
    if leg.case is not none { row.insert(3, "{share.percent}%") }
    rows.push(row)
  }

  rows
}

fn from_the_top(shares: [Share]) -> List<Share> {
  claim is_permutation(result, shares)

  shares.sorted_by(share => place_from_top(share.source))
}

// A bay's own weight has no level. It goes first, so that the running total at a level is never
// less than what the standard carries there.
fn place_from_top(source: Source) -> (Int, i128) {
  match source {
    :bay(_) => (0, 0)
    :deck(_, level) | :tie(level) => (1, -i128(level))
  }
}

fn origin(share: Share) -> Text {
  source = describe(share.source)
  if share.group is some(group) { "{source}, group {group}" } else { source }
}

fn describe(source: Source) -> Text {
  match source {
    :bay(name) => "bay {name}, own weight"
    :deck(bay, level) => "level {level}, deck in bay {bay}"
    :tie(level) => "level {level}, tie"
  }
}

fn case_table(cases: [Outcome]) -> Text {
  table_of(["Case", "Result"], case_rows(cases), [:left, :left])
}

fn case_rows(cases: [Outcome]) -> List<List<Text>> {
  claim result.size == cases.size
  claim every at, each in cases { result[at] == [each.case, case_result(each)] }

  cases.map(each => [each.case, case_result(each)])
}

// A mistyped case can be read as an idle one, so a reader has to be able to see which are.
fn case_result(case: Outcome) -> Text {
  claim result.starts_with("passes") == case.overloaded.is_empty()
  claim (result == "passes") == (case.overloaded.is_empty() and not case.is_idle)
  claim if case.is_idle { result.ends_with(" (counts no group)") }

  remark = if case.is_idle { " (counts no group)" } else { "" }
  if case.overloaded.is_empty() { return "passes{remark}" }
  "overloads {case.overloaded.join(", ")}{remark}"
}

fn summary(findings: Findings) -> Text {
  var headings: List<Text> = ["Standard", "Total (N)", "Limit (N)", "Result"]
  var alignments: List<unicode.Align> = [:left, :right, :right, :left]
  if not findings.cases.is_empty() {
    headings.insert(1, if findings.in_chosen_case is none { "Worst case" } else { "Case" })
    alignments.insert(1, :left)
  }

  table_of(headings, summary_rows(shown_legs(findings)), alignments)
}

// Whether a row of the summary gives this leg's name, any case, its total, limit and result.
spec fn shows_leg(row: [Text], name: Str, leg: Leg) -> Bool {
  row.size == (if leg.case is none { 4 } else { 5 })
    and row[0] == name
    and (leg.case is none or leg.case == row[1])
    and row[row.size - 3] == "{leg.total}"
    and row[row.size - 2] == in_newtons(leg.limit)
    and row[row.size - 1] == outcome(leg)
}

fn summary_rows(legs: Map<Text, Leg>) -> List<List<Text>> {
  claim result.size == legs.size
  claim every at, name in legs.keys() { shows_leg(result[at], name, legs[name]) }

  legs.map((name, leg) => summary_row(name, leg))
}

fn summary_row(name: Str, leg: Leg) -> List<Text> {
  var row: List<Text> = [name, "{leg.total}", in_newtons(leg.limit), outcome(leg)]
  if leg.case is some(case) { row.insert(1, case) }
  row
}

fn outcome(leg: Leg) -> Text {
  spec over = leg.total * 1000 - leg.limit.units
  claim if over <= 0 { result == "passes" }
  claim if over > 0 { result == "OVERLOADED by {(over + 999) / 1000} N" }

  if leg.passes() { "passes" } else { "OVERLOADED by {leg.excess()} N" }
}

// Returns a paragraph on the overloaded legs that carry more than the chosen case shows, if any do.
fn worse_overloads(findings: Findings) -> Text {
  claim every name, worst in findings.legs {
    gives_worst(result, name, worst, shown_legs(findings))
  }

  shown = findings.in_chosen_case else return ""
  var lines = ""
  for name, worst in findings.legs {
    invariant every done, leg in findings.legs {
      _rest.has(done) or gives_worst(lines, done, leg, shown)
    }

    if worst.passes() or worst.total <= shown[name].total { continue }
    case = worst.case else panic("there's a case, since one was chosen")
    lines.add("{name} is OVERLOADED by {worst.excess()} N in its worst case, {case}.\n")
  }

  if lines.is_empty() { "" } else { "{lines}\n" }
}

fn verdict(legs: Map<Text, Leg>) -> Text {
  claim result.starts_with(if all_within_limits(legs) { "PASS: " } else { "FAIL: " })

  names = overloaded(legs)
  if names.is_empty() { return "PASS: every leg is within its limit." }
  "FAIL: {names.size.with_noun("leg is", "legs are")} overloaded: {names.join(", ")}"
}

fn in_newtons(force: Force) -> Text { force.text().without_trailing_zeros() }

fn table_of(
  take headings: List<Text>,
  take rows: List<List<Text>>,
  alignments: [unicode.Align],
) -> Text {
  rows.insert(0, headings)
  unicode.format_table(rows, alignments)
}
