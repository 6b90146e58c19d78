// A plain model of the whole command. It writes out a generated scaffold as a layout file, and
// works out the report that the file should get. It uses none of the program's own code.

// A scaffold has three bays in a row, and bay 0 stands on A0, B0, A1 and B1. So the four standards
// in the middle are each between two bays.
const names: List<Text> = ["A0", "B0", "A1", "B1", "A2", "B2", "A3", "B3"]
type BayNumber = Int where 0 <= it < 3

type Millinewtons = Int where 0 <= it <= 1_000_000_000_000_000
type Unit = newtons | kilonewtons
type Weight { millinewtons: Millinewtons, unit: Unit }

// The parts for each corner of a bay. A corner that has none isn't named.
type Corners = [u8?; 4]
type Sharing = evenly | by_parts(SomeCorners)
type SomeCorners { parts: Corners } where parts.any(each => (each else 0) > 0)

type Bay { weight: Weight, sharing: Sharing }
type Kind = deck | deck_with(Sharing) | tie(Sharing)
type Extra { kind: Kind, bay: BayNumber, level: i8, weight: Weight, group: GroupNumber? }

// The groups are named as a standard, a bay and a case are.
const group_names: List<Text> = ["A0", "1", "c0"]
type GroupNumber = Int where 0 <= it < 3

// Most factors are round ones, so that cases often tie.
type Percent = Int where 1 <= it <= 1000
type Factor = absent | half | full | exactly(Percent)
type Case = [Factor; 3]
type Cases = List<Case> where it.size <= 6
type Place = first | between | last

// Most limits are set close to the leg's total, since that's where a slip changes the verdict.
// That's its total in the chosen case, or else in its worst.
type Margin = Int where -2500 <= it <= 2500
type Step = Int where -1 <= it <= 1
type LimitRule = newtons_off(Step) | millinewtons_off(Margin) | fixed(Millinewtons)
type Limit { rule: LimitRule, unit: Unit, near_case: u8? }

pub type Scaffold {
  bays: [Bay; 3],
  extras: List<Extra>,
  cases: Cases,
  cases_go: Place,
  limits: [Limit; 8],
  standards_come_first: Bool,
  has_comments: Bool,
}

// A load's line in the file, and all that the report should say about it.
type Load {
  text: Text,
  label: Text,
  level: Int?,
  millinewtons: Int,
  bay: BayNumber,
  corners: Corners,
  group: GroupNumber?,
}

// A case's percentage for each group, which is 0 if the group is absent.
type Percents = List<Int>

// Writes thousandths, or millionths, with no zeros at the end of the fraction.
fn decimal(units: Int, places: Int) -> Text {
  one = Int(10).pow(places)
  var fraction = (units % one).zero_pad(places)
  while fraction.ends_with("0") { _ = fraction.pop() }
  if fraction.is_empty() { "{units / one}" } else { "{units / one}.{fraction}" }
}

fn written_force(millinewtons: Int, unit: Unit) -> Text {
  match unit {
    :newtons => "{decimal(millinewtons, 3)}N"
    :kilonewtons => "{decimal(millinewtons, 6)}kN"
  }
}

fn Weight.written(self) -> Text { written_force(@millinewtons, @unit) }

fn Sharing.corners(self) -> Corners {
  match self {
    :evenly => [1, 1, 1, 1]
    :by_parts(chosen) => chosen.parts
  }
}

fn written_corners(bay: BayNumber, corners: Corners) -> Text {
  var text = "on"
  for at, corner in corners {
    if corner is some(parts) { text.add(" {names[2 * bay + at]}:{parts}") }
  }

  text
}

// A deck can only be on standards that its bay names, so one that would leave them is shared as
// the bay is, and spells that out.
fn corners_within(of_bay: Corners, own: Corners) -> Corners {
  for at, corner in own {
    if corner is not none and of_bay[at] is none { return of_bay }
  }

  own
}

fn Scaffold.load_of(self, extra: Extra) -> Load {
  Extra { bay, level, weight, .. } = extra
  of_bay = @bays[bay].sharing.corners()
  corners = match extra.kind {
    :deck => of_bay
    :deck_with(own) => corners_within(of_bay, own.corners())
    :tie(own) => own.corners()
  }

  // Without a case, a group would stop the check.
  group = if @cases.is_empty() { none } else { extra.group }
  in_group = group.map(at => " group {group_names[at]}")
  amount = "level {level} load {weight.written()}{in_group else ""}"
  text = match extra.kind {
    :deck => "deck {bay} {amount}"
    :deck_with(_) => "deck {bay} {amount} {written_corners(bay, corners)}"
    :tie(_) => "tie {amount} {written_corners(bay, corners)}"
  }

  var label = "level {level}, {if extra.kind is :tie(_) { "tie" } else { "deck in bay {bay}" }}"
  if in_group is some(words) { label.add(",{words}") }
  Load { text, label, level: Int(level), millinewtons: weight.millinewtons, bay, corners, group }
}

fn Scaffold.loads(self) -> List<Load> {
  var loads = List<Load>()
  for at, bay in @bays {
    corners = bay.sharing.corners()
    loads.push(Load {
      text: "bay {at} weight {bay.weight.written()} {written_corners(at, corners)}",
      label: "bay {at}, own weight",
      level: none,
      millinewtons: bay.weight.millinewtons,
      bay: at,
      corners,
      group: none,
    })
  }

  loads + @extras.map(extra => @load_of(extra))
}

pub fn Scaffold.without_cases(self) -> Scaffold { Scaffold { ..self, cases: [] } }

table percent_of(factor: Factor) -> Int {
  :absent           => 0
  :half             => 50
  :full             => 100
  :exactly(percent) => percent
}

// Returns cases that the check accepts. They list only the groups that some load has, and one of
// them counts each of those in full. A scaffold without cases is checked once.
fn Scaffold.arrangements(self) -> List<Percents> {
  if @cases.is_empty() { return [[0, 0, 0]] }
  var cases = @cases.map(case => case.map(factor => percent_of(factor)))
  for group in 0..3 {
    if not @extras.any(extra => extra.group == group) {
      for edit case in cases { case[group] = 0 }
    } else if cases.all(case => case[group] < 100) {
      at = group % cases.size
      cases[at][group] = 100
    }
  }

  cases
}

fn Scaffold.case_lines(self) -> List<Text> {
  cases = @arrangements()
  List.filled_by(@cases.size, at => {
    var line = "case c{at}"
    for group, percent in cases[at] {
      if percent > 0 { line.add(" {group_names[group]}:{percent}%") }
    }

    line
  })
}

fn Load.percent_in(self, case: Percents) -> Int {
  if @group is some(group) { case[group] } else { 100 }
}

fn Load.parts_on(self, standard: Int) -> u8? { try @corners.get(standard - 2 * @bay) }

fn Load.whole(self) -> Int { @corners.sum(corner => Int(corner else 0)) }

// Searches for the fewest newtons that cover the standard's part, so that nothing is rounded.
fn Load.share_on(self, standard: Int, case: Percents) -> Int {
  parts = @parts_on(standard) else return 0
  var too_few = -1, enough = @millinewtons
  while enough - too_few > 1 {
    guess = (too_few + enough) / 2
    covers = i128(guess) * 1000 * 100 * @whole() >= i128(@millinewtons) * @percent_in(case) * parts
    if covers { enough = guess } else { too_few = guess }
  }

  enough
}

fn total_on(loads: [Load], standard: Int, case: Percents) -> Int {
  loads.sum(load => load.share_on(standard, case))
}

// Returns the position of the first case that no other is worse than.
fn worst_for(loads: [Load], standard: Int, cases: [Percents]) -> Int {
  totals = cases.map(case => total_on(loads, standard, case))
  totals.find_where(total => totals.all(other => other <= total)) else panic("there's a case")
}

fn Limit.millinewtons(self, total: Int) -> Int {
  match @rule {
    :newtons_off(step) => max(total + step, 0) * 1000
    :millinewtons_off(margin) => max(total * 1000 + margin, 0)
    :fixed(millinewtons) => millinewtons
  }
}

fn Scaffold.limit_of(self, loads: [Load], standard: Int) -> Int {
  cases = @arrangements()
  limit = @limits[standard]
  near = if limit.near_case is some(at) {
    Int(at) % cases.size
  } else {
    worst_for(loads, standard, cases)
  }

  limit.millinewtons(total_on(loads, standard, cases[near]))
}

pub fn Scaffold.layout(self) -> Text {
  loads = @loads()
  standards = List.filled_by(8, at => {
    force = written_force(@limit_of(loads, at), @limits[at].unit)
    "standard {names[at]} limit {force}"
  })

  load_lines = loads.map(load => load.text)
  (upper, lower) = if @standards_come_first {
    (standards, load_lines)
  } else {
    (load_lines, standards)
  }

  lines = match @cases_go {
    :first => @case_lines() + upper + lower
    :between => upper + @case_lines() + lower
    :last => upper + lower + @case_lines()
  }

  lines.join(if @has_comments { " # on A0:9\n\n# tie level 1 load 9N on A0:1\n" } else { "\n" })
}

fn Scaffold.line_of_load(self, at: Int) -> Int {
  are_cases_above = @cases_go is :first or (@cases_go is :between and @standards_come_first)
  statements_above = at
    + (if @standards_come_first { 8 } else { 0 })
    + (if are_cases_above { @cases.size } else { 0 })
  statements_above * (if @has_comments { 3 } else { 1 }) + 1
}

// Returns the loads' positions: the bays, and then each level in turn, from the highest.
fn from_the_top(loads: [Load]) -> List<Int> {
  var order: List<Int> = [0, 1, 2]
  levels = Set.of(loads.filter_map(load => load.level))
  for level in reverse -128..128 {
    if not levels.has(level) { continue }
    for at, load in loads {
      if load.level == level { order.push(at) }
    }
  }

  order
}

// What the report says only if there are cases.
fn Scaffold.if_cases(self, text: Str) -> Text {
  if @cases.is_empty() { "" } else { text }
}

fn Scaffold.breakdown(self, loads: [Load], standard: Int, case: Percents) -> Text {
  var rows = "", running_total = 0
  for at in from_the_top(loads) {
    load = loads[at]
    parts = load.parts_on(standard) else continue
    if load.percent_in(case) == 0 { continue }
    share = load.share_on(standard, case)
    running_total += share
    rows.add("{load.label} {@line_of_load(at)} {decimal(load.millinewtons, 3)} ")
    rows.add(@if_cases("{load.percent_in(case)}% "))
    rows.add("{parts}/{load.whole()} {share} {running_total}\n")
  }

  if rows.is_empty() { return "Nothing bears on it.\n" }
  "From Line Load (N) {@if_cases("Factor ")}Part Share (N) Running total (N)\n{rows}"
}

fn Scaffold.case_table(self, loads: [Load]) -> Text {
  limits = List.filled_by(8, standard => @limit_of(loads, standard))
  var rows = ""
  for at, case in @arrangements() {
    var overloaded = List<Text>()
    for standard, name in names {
      if total_on(loads, standard, case) * 1000 > limits[standard] { overloaded.push(name) }
    }

    rows.add(
      if overloaded.is_empty() { "c{at} passes" } else { "c{at} overloads {overloaded.join(", ")}" }
    )
    rows.add(if case.all(percent => percent == 0) { " (counts no group)\n" } else { "\n" })
  }

  @if_cases("Case Result\n{rows}\n")
}

// The report has one space between its columns.
pub data Expected { report: Text, exit_code: Int }

// Returns the position of one of the cases, whatever the number, or none if there are no cases.
pub fn Scaffold.pick_case(self, number: u8) -> Int? {
  if @cases.is_empty() { none } else { Int(number) % @cases.size }
}

// With a chosen case, the figures are that case's, and the verdict is still on all of them.
pub fn Scaffold.expected(self, chosen: Int? = none) -> Expected {
  loads = @loads()
  cases = @arrangements()
  var report = "", overloaded = List<Text>(), worse = ""
  case_heading = if chosen is none { "Worst case " } else { "Case " }
  var summary = "Standard {@if_cases(case_heading)}Total (N) Limit (N) Result\n"
  for at, name in names {
    worst = worst_for(loads, at, cases)
    shown = chosen else worst
    report.add(
      "Standard {name}{@if_cases(", case c{shown}")}\n{@breakdown(loads, at, cases[shown])}\n"
    )
    total = total_on(loads, at, cases[shown])
    limit = @limit_of(loads, at)
    over = total * 1000 - limit
    outcome: Text = if over > 0 { "OVERLOADED by {(over + 999) / 1000} N" } else { "passes" }
    summary.add("{name} {@if_cases("c{shown} ")}{total} {decimal(limit, 3)} {outcome}\n")
    if cases.any(case => total_on(loads, at, case) * 1000 > limit) { overloaded.push(name) }

    most = total_on(loads, at, cases[worst])
    if most * 1000 > limit and most > total {
      excess = (most * 1000 - limit + 999) / 1000
      worse.add("{name} is OVERLOADED by {excess} N in its worst case, c{worst}.\n")
    }
  }

  verdict: Text = match overloaded {
    [] => "PASS: every leg is within its limit."
    [name] => "FAIL: 1 leg is overloaded: {name}"
    else => "FAIL: {overloaded.size} legs are overloaded: {overloaded.join(", ")}"
  }

  if chosen is none { report.add(@case_table(loads)) }
  if not worse.is_empty() { worse.add("\n") }
  Expected { report: "{report}{summary}\n{worse}{verdict}\n", exit_code: Int(overloaded.size > 0) }
}
