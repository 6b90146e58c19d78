// A plain model of the whole command. It writes out a generated scaffold as a layout file, and
// works out the report that the file should get. It uses none of the program's own code.

// A scaffold has three bays in a row, and bay 0 stands on A0, B0, A1 and B1. So the four standards
// in the middle are each between two bays.
const names: List<Text> = ["A0", "B0", "A1", "B1", "A2", "B2", "A3", "B3"]
type BayNumber = Int where 0 <= it < 3

type Millinewtons = Int where 0 <= it <= 1_000_000_000_000_000
type Unit = newtons | kilonewtons
type Weight { millinewtons: Millinewtons, unit: Unit }

// The parts for each corner of a bay. A corner that has none isn't named.
type Corners = [u8?; 4]
type Sharing = evenly | by_parts(SomeCorners)
type SomeCorners { parts: Corners } where parts.any(each => (each else 0) > 0)

type Bay { weight: Weight, sharing: Sharing }
type Kind = deck | deck_with(Sharing) | tie(Sharing)
type Extra { kind: Kind, bay: BayNumber, level: i8, weight: Weight }

// Most limits are set close to the leg's total, since that's where a slip changes the verdict.
type Margin = Int where -2500 <= it <= 2500
type Step = Int where -1 <= it <= 1
type LimitRule = newtons_off(Step) | millinewtons_off(Margin) | fixed(Millinewtons)
type Limit { rule: LimitRule, unit: Unit }

pub type Scaffold {
  bays: [Bay; 3],
  extras: List<Extra>,
  limits: [Limit; 8],
  standards_come_first: Bool,
  has_comments: Bool,
}

// A load's line in the file, and all that the report should say about it.
type Load {
  text: Text,
  label: Text,
  level: Int?,
  millinewtons: Int,
  bay: BayNumber,
  corners: Corners,
}

// Writes thousandths, or millionths, with no zeros at the end of the fraction.
fn decimal(units: Int, places: Int) -> Text {
  one = Int(10).pow(places)
  var fraction = (units % one).zero_pad(places)
  while fraction.ends_with("0") { _ = fraction.pop() }
  if fraction.is_empty() { "{units / one}" } else { "{units / one}.{fraction}" }
}

fn written_force(millinewtons: Int, unit: Unit) -> Text {
  match unit {
    :newtons => "{decimal(millinewtons, 3)}N"
    :kilonewtons => "{decimal(millinewtons, 6)}kN"
  }
}

fn Weight.written(self) -> Text { written_force(@millinewtons, @unit) }

fn Sharing.corners(self) -> Corners {
  match self {
    :evenly => [1, 1, 1, 1]
    :by_parts(chosen) => chosen.parts
  }
}

fn written_corners(bay: BayNumber, corners: Corners) -> Text {
  var text = "on"
  for at, corner in corners {
    if corner is some(parts) { text.add(" {names[2 * bay + at]}:{parts}") }
  }

  text
}

// A deck can only be on standards that its bay names, so one that would leave them is shared as
// the bay is, and spells that out.
fn corners_within(of_bay: Corners, own: Corners) -> Corners {
  for at, corner in own {
    if corner is not none and of_bay[at] is none { return of_bay }
  }

  own
}

fn Scaffold.load_of(self, extra: Extra) -> Load {
  Extra { bay, level, weight, .. } = extra
  of_bay = @bays[bay].sharing.corners()
  corners = match extra.kind {
    :deck => of_bay
    :deck_with(own) => corners_within(of_bay, own.corners())
    :tie(own) => own.corners()
  }

  amount = "level {level} load {weight.written()}"
  text = match extra.kind {
    :deck => "deck {bay} {amount}"
    :deck_with(_) => "deck {bay} {amount} {written_corners(bay, corners)}"
    :tie(_) => "tie {amount} {written_corners(bay, corners)}"
  }

  label = "level {level}, {if extra.kind is :tie(_) { "tie" } else { "deck in bay {bay}" }}"
  Load { text, label, level: Int(level), millinewtons: weight.millinewtons, bay, corners }
}

fn Scaffold.loads(self) -> List<Load> {
  var loads = List<Load>()
  for at, bay in @bays {
    corners = bay.sharing.corners()
    loads.push(Load {
      text: "bay {at} weight {bay.weight.written()} {written_corners(at, corners)}",
      label: "bay {at}, own weight",
      level: none,
      millinewtons: bay.weight.millinewtons,
      bay: at,
      corners,
    })
  }

  loads + @extras.map(extra => @load_of(extra))
}

fn Load.parts_on(self, standard: Int) -> u8? { try @corners.get(standard - 2 * @bay) }

fn Load.whole(self) -> Int { @corners.sum(corner => Int(corner else 0)) }

// Searches for the fewest newtons that cover the standard's part, so that nothing is rounded.
fn Load.share_on(self, standard: Int) -> Int {
  parts = @parts_on(standard) else return 0
  var too_few = -1, enough = @millinewtons
  while enough - too_few > 1 {
    guess = (too_few + enough) / 2
    covers = i128(guess) * 1000 * @whole() >= i128(@millinewtons) * parts
    if covers { enough = guess } else { too_few = guess }
  }

  enough
}

fn total_on(loads: [Load], standard: Int) -> Int { loads.sum(load => load.share_on(standard)) }

fn Limit.millinewtons(self, total: Int) -> Int {
  match @rule {
    :newtons_off(step) => max(total + step, 0) * 1000
    :millinewtons_off(margin) => max(total * 1000 + margin, 0)
    :fixed(millinewtons) => millinewtons
  }
}

pub fn Scaffold.layout(self) -> Text {
  loads = @loads()
  standards = List.filled_by(8, at => {
    limit = @limits[at]
    force = written_force(limit.millinewtons(total_on(loads, at)), limit.unit)
    "standard {names[at]} limit {force}"
  })

  load_lines = loads.map(load => load.text)
  lines = if @standards_come_first { standards + load_lines } else { load_lines + standards }
  lines.join(if @has_comments { " # on A0:9\n\n# tie level 1 load 9N on A0:1\n" } else { "\n" })
}

fn Scaffold.line_of_load(self, at: Int) -> Int {
  statements_above = at + if @standards_come_first { 8 } else { 0 }
  statements_above * (if @has_comments { 3 } else { 1 }) + 1
}

// Returns the loads' positions: the bays, and then each level in turn, from the highest.
fn from_the_top(loads: [Load]) -> List<Int> {
  var order: List<Int> = [0, 1, 2]
  levels = Set.of(loads.filter_map(load => load.level))
  for level in reverse -128..128 {
    if not levels.has(level) { continue }
    for at, load in loads {
      if load.level == level { order.push(at) }
    }
  }

  order
}

fn Scaffold.breakdown(self, loads: [Load], standard: Int) -> Text {
  var rows = "", running_total = 0
  for at in from_the_top(loads) {
    load = loads[at]
    parts = load.parts_on(standard) else continue
    share = load.share_on(standard)
    running_total += share
    rows.add("{load.label} {@line_of_load(at)} {decimal(load.millinewtons, 3)} ")
    rows.add("{parts}/{load.whole()} {share} {running_total}\n")
  }

  if rows.is_empty() { return "Nothing bears on it.\n" }
  "From Line Load (N) Part Share (N) Running total (N)\n{rows}"
}

// The report has one space between its columns.
pub data Expected { report: Text, exit_code: Int }

pub fn Scaffold.expected(self) -> Expected {
  loads = @loads()
  var report = "", summary = "Standard Total (N) Limit (N) Result\n", overloaded = List<Text>()
  for at, name in names {
    report.add("Standard {name}\n{@breakdown(loads, at)}\n")
    total = total_on(loads, at)
    limit = @limits[at].millinewtons(total)
    over = total * 1000 - limit
    outcome: Text = if over > 0 { "OVERLOADED by {(over + 999) / 1000} N" } else { "passes" }
    summary.add("{name} {total} {decimal(limit, 3)} {outcome}\n")
    if over > 0 { overloaded.push(name) }
  }

  verdict: Text = match overloaded {
    [] => "PASS: every leg is within its limit."
    [name] => "FAIL: 1 leg is overloaded: {name}"
    else => "FAIL: {overloaded.size} legs are overloaded: {overloaded.join(", ")}"
  }

  Expected { report: "{report}{summary}\n{verdict}\n", exit_code: Int(overloaded.size > 0) }
}
