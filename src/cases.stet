// Finds what each leg carries in its worst case, and in any case that was asked for. A case counts
// some groups of loads at its own percentages, and leaves the rest out.
import ./grammar { are_cases_distinct }
import ./groups { Listings, are_groups_known, are_listings_of, are_loads_counted }
import ./layout { Case, Layout, Load }
import ./shares { Parts, Percent, rounded_share, to_millinewtons }
import ./takedown {
  Leg, Share, all_within_limits, are_factored, are_shares_in_full, carried, is_complete,
  is_share_of, is_supported, newtons_in, percent_in, share_on, take_down,
}

part proofs/cases

// The case that was asked for isn't in the layout.
pub data UnknownCase { name: Text }

// The legs that are over their limits in one case, in the standards' order. A case is idle if it
// lists no group.
pub data Outcome { case: Text, is_idle: Bool, overloaded: List<Text> }

pub type Findings {
  // Each standard's leg in its worst case, by name and in the layout's order. If there are no
  // cases, that's under every load in full.
  pub readonly worst_legs: Map<Text, Leg>,

  // One for each case, in the layout's order.
  pub readonly outcomes: List<Outcome>,

  // The same legs in the case that was asked for, if one was. They may pass when the scaffold
  // doesn't, so a verdict never comes from these.
  pub readonly in_chosen_case: Map<Text, Leg>? = none,
}
  // Either every leg names its case or none does, so one set of columns fits them all.
  claim every _, leg in @worst_legs { (leg.case is none) == @outcomes.is_empty() }
  claim if @in_chosen_case is some(legs) {
    every _, leg in legs { leg.case is not none }
  }

// The newtons that a case puts on the named standard.
spec fn total_in(case: Case, loads: [Load], name: Str) -> Int {
  loads.sum(load => share_on(load, percent_in(case, load.group), name))
}

// The newtons that a case puts on all of the named standards together.
spec fn carried_in(case: Case, loads: [Load], names: [Text]) -> Int {
  names.sum(name => total_in(case, loads, name))
}

// The weight of the loads at a case's percentages, rounded up to a whole millinewton.
pub spec fn millinewtons_counted(case: Case, loads: [Load]) -> Int {
  loads.sum(load => load.weight.units * percent_in(case, load.group)).ceil_div(100)
}

// Whether there's one share for each load that names the standard and counts in the case, in their
// order, and no other.
spec fn are_shares_in_case(case: Case, shares: [Share], loads: [Load], name: Str) -> Bool {
  counted = loads.filter(load => load.proportions.has(name) and percent_in(case, load.group) > 0)
  shares.size == counted.size and every at, share in shares {
    is_share_of(share, counted[at], percent_in(case, counted[at].group), name)
  }
}

// Whether a leg is the named standard's in this case, and says so.
spec fn is_in_case(leg: Leg, case: Case, loads: [Load], name: Str) -> Bool {
  leg.case == case.name
    and leg.total == total_in(case, loads, name)
    and are_shares_in_case(case, leg.shares, loads, name)
}

// Whether a leg is the named standard's in one of the cases, and every case before that is lighter.
spec fn is_in_first_case(leg: Leg, layout: Layout, name: Str) -> Bool {
  any at, case in layout.cases {
    is_in_case(leg, case, layout.loads, name)
      and every earlier in layout.cases[..at] { total_in(earlier, layout.loads, name) < leg.total }
  }
}

// Whether there's a leg for each standard, in the layout's order, with its limit and in this case.
spec fn are_legs_in_case(case: Case, legs: Map<Text, Leg>, layout: Layout) -> Bool {
  legs.keys() == layout.standards.keys() and every name, leg in legs {
    layout.standards.get(name)?.limit == leg.limit and is_in_case(leg, case, layout.loads, name)
  }
}

// Whether a case puts more on the named standard than its limit.
spec fn overloads(case: Case, layout: Layout, name: Str) -> Bool {
  layout.standards.get(name)?.limit is some(limit)
    and to_millinewtons(total_in(case, layout.loads, name)) > limit.units
}

// Whether an outcome is this case's, and lists just those of the names that it overloads, in order.
spec fn is_outcome_of(outcome: Outcome, case: Case, layout: Layout, names: [Text]) -> Bool {
  outcome.case == case.name
    and outcome.is_idle == case.percentages.is_empty()
    and outcome.overloaded == names.filter(name => overloads(case, layout, name))
}

// Whether there's an outcome for each case, in the layout's order, that covers every standard.
spec fn are_outcomes_of(outcomes: [Outcome], layout: Layout) -> Bool {
  outcomes.size == layout.cases.size and every at, case in layout.cases {
    is_outcome_of(outcomes[at], case, layout, layout.standards.keys())
  }
}

// Checks every case of a layout, or if it has none, every load at once. If a case is chosen by its
// name, it also finds each leg in that one.
pub fn check(layout: Layout, chosen: Text? = none) -> Findings {
  claim succeeds
    == (is_complete(layout)
      and are_groups_known(layout)
      and are_loads_counted(layout)
      and (chosen is none or any case in layout.cases { case.name == chosen }))

  // Each standard has a leg, in the layout's order and with that standard's limit.
  claim if succeeds { result.worst_legs.keys() == layout.standards.keys() }
  claim if succeeds {
    every name, leg in result.worst_legs { layout.standards[name].limit == leg.limit }
  }

  // Without cases, a leg has its share of every load in full, and no weight goes missing.
  claim if succeeds and layout.cases.is_empty() {
    to_millinewtons(carried(result.worst_legs)) >= layout.loads.sum(load => load.weight.units)
      and every name, leg in result.worst_legs {
        leg.case is none
          and leg.total == layout.loads.sum(load => share_on(load, 100, name))
          and are_shares_in_full(leg.shares, layout.loads, name)
      }
  }

  // No case puts more on a leg than its total, and the leg is shown in the first that puts as much.
  claim if succeeds {
    every name, leg in result.worst_legs {
      every case in layout.cases { total_in(case, layout.loads, name) <= leg.total }
    }
  }

  claim if succeeds and not layout.cases.is_empty() {
    every name, leg in result.worst_legs { is_in_first_case(leg, layout, name) }
  }

  // Each case has its outcome.
  claim if succeeds { are_outcomes_of(result.outcomes, layout) }

  // The scaffold never passes if some case overloads a leg.
  claim if succeeds and all_within_limits(result.worst_legs) {
    every case in layout.cases {
      every name, _ in layout.standards { not overloads(case, layout, name) }
    }
  }

  // However the cases are written, they can't hide a load from a leg.
  claim if succeeds {
    every name, leg in result.worst_legs {
      every load in layout.loads { leg.total >= share_on(load, 100, name) }
    }
  }

  // No weight that a case counts goes missing, in that case or from the totals that are reported.
  claim if succeeds {
    every case in layout.cases {
      carried(result.worst_legs) >= carried_in(case, layout.loads, layout.standards.keys())
        and to_millinewtons(carried_in(case, layout.loads, layout.standards.keys()))
          >= millinewtons_counted(case, layout.loads)
    }
  }

  // If a case is chosen, and only then, every leg is also given in that case.
  claim if succeeds { (result.in_chosen_case is none) == (chosen is none) }
  claim if succeeds and result.in_chosen_case is some(shown) {
    any case in layout.cases {
      case.name == chosen and are_legs_in_case(case, shown, layout)
    }
  }

  // A leg is the same in a case that's chosen as when that case is its worst.
  claim if succeeds and are_cases_distinct(layout.cases) and result.in_chosen_case is some(shown) {
    every name, worst in result.worst_legs {
      if worst.case == chosen { shown[name] == worst }
    }
  }

  // A leg that's shown as overloaded in the chosen case is never under a PASS.
  claim if succeeds
      and all_within_limits(result.worst_legs)
      and result.in_chosen_case is some(shown) {
    all_within_limits(shown)
  }

  // These steps stop the check, in the order that problems are reported. The first takes every
  // load, so it finds a gap whichever cases the load is in. The last is needed even if there are no
  // cases, since any name that was chosen is then unknown.
  full_legs = take_down(layout)
  listings = groups.listings_of(layout.cases)
  groups.refuse_mismatches(layout, listings)
  chosen_case = chosen.map(name => case_named(name, layout.cases))

  if layout.cases.is_empty() { return Findings { worst_legs: full_legs, outcomes: [] } }

  (worst_legs, outcomes) = compare_cases(layout, full_legs, listings)
  proof nothing_goes_missing(layout, worst_legs)
  in_chosen_case = chosen_case.map(case => legs_in(case, layout, full_legs))
  Findings { worst_legs, outcomes, in_chosen_case }
}

fn case_named(name: Str, cases: [Case]) -> read Case {
  cases.first_where(case => case.name == name) else fail UnknownCase { name }
}

// Returns every leg in one case.
fn legs_in(case: Case, layout: Layout, full_legs: Map<Text, Leg>) -> Map<Text, Leg> {
  proved require are_legs_in_full(full_legs, layout)
  claim are_legs_in_case(case, result, layout)

  var factored_legs = Map<Text, Leg>()
  for name, leg in full_legs {
    invariant factored_legs.keys() + _rest.keys() == full_legs.keys()
    invariant every done, each in factored_legs {
      layout.standards.get(done)?.limit == each.limit and is_in_case(each, case, layout.loads, done)
    }

    factored = leg.in_case(case)
    proof totals_agree(case, leg.shares, layout.loads, name)
    proof shares_agree(case, factored.shares, leg.shares, layout.loads, name)
    factored_legs[name] = factored
  }

  factored_legs
}

// Returns each leg in its worst case, and each case's outcome. Both come from a leg's total in
// every case, which is costly to work out, so they're found together.
fn compare_cases(
  layout: Layout,
  full_legs: Map<Text, Leg>,
  listings: Listings,
) -> (Map<Text, Leg>, List<Outcome>) {
  proved require not layout.cases.is_empty() and are_listings_of(listings, layout.cases)
  proved require are_legs_in_full(full_legs, layout)
  claim are_worst_legs(result.0, layout)
  claim are_outcomes_of(result.1, layout)

  var worst_legs = Map<Text, Leg>()
  var outcomes = layout.cases.map(case => Outcome {
    case: case.name,
    is_idle: case.percentages.is_empty(),
    overloaded: [],
  })

  for name, leg in full_legs {
    invariant worst_legs.keys() + _rest.keys() == full_legs.keys()

    // Each leg so far is in its worst case, and is in the outcome of each case that overloads it.
    invariant every done, worst in worst_legs { is_worst(worst, layout, done) }
    invariant every at, case in layout.cases {
      is_outcome_of(outcomes[at], case, layout, worst_legs.keys())
    }

    totals = totals_by_case(leg, layout.cases, listings)
    prove every at, case in layout.cases { totals[at] == total_in(case, layout.loads, name) } by {
      totals_agree(case, leg.shares, layout.loads, name)
    }

    spec names = worst_legs.keys()
    note_overloads(name, leg, totals, edit outcomes)

    worst = first_highest(totals)
    worst_leg = leg.in_case(layout.cases[worst])
    proof shares_agree(layout.cases[worst], worst_leg.shares, leg.shares, layout.loads, name)
    worst_legs[name] = worst_leg
    prove worst_legs.keys() == names + [name]
  }

  (worst_legs, outcomes)
}

// Adds a leg's name to the outcome of each case whose total it can't carry.
fn note_overloads(name: Str, leg: Leg, totals: [i128], edit outcomes: List<Outcome>) {
  require totals.size == outcomes.size
  claim outcomes.size == (old outcomes).size
  claim every at, outcome in outcomes {
    outcome.case == (old outcomes)[at].case
      and outcome.is_idle == (old outcomes)[at].is_idle
      and outcome.overloaded
        == (old outcomes)[at].overloaded
          + if to_millinewtons(totals[at]) > leg.limit.units { [name] } else { [] }
  }

  for at, total in totals {
    if not leg.can_carry(total) { outcomes[at].overloaded.push(name) }
  }
}

// Given a leg under every load in full, returns its total in each case. A share is worked out only
// for the cases that list its group, since a large layout has many cases that each list few groups.
fn totals_by_case(leg: Leg, cases: [Case], listings: Listings) -> List<i128> {
  proved require are_listings_of(listings, cases) and are_unfactored(leg.shares)
  claim result.size == cases.size
  claim every at, case in cases {
    result[at] == leg.shares.sum(share => newtons_in(case, share))
  }

  var in_every_case: i128 = 0
  var from_groups = List.filled(cases.size, i128(0))
  for done, share in leg.shares {
    invariant from_groups.size == cases.size
    invariant every at, case in cases {
      in_every_case + from_groups[at] == leg.shares[..done].sum(each => newtons_in(case, each))
    }

    if share.group is some(group) {
      listing = listings.get(group) else continue
      add_to_cases(share, listing, edit from_groups)
    } else {
      in_every_case += share.newtons
    }
  }

  from_groups.map(newtons => in_every_case + newtons)
}

// Adds what a share comes to in each case that lists its group to that case's total.
fn add_to_cases(share: Share, listing: Map<Int, Percent>, edit totals: List<i128>) {
  claim totals.size == (old totals).size
  claim every at, total in totals {
    total
      == (old totals)[at]
        + rounded_share(share.weight, listing.get(at) else 0, share.parts, share.whole)
  }

  for at, percent in listing { totals[at] += share.newtons_at(percent) }
}

// Returns the position of the highest total, or of the first if several tie.
fn first_highest(totals: [i128]) -> Int {
  require not totals.is_empty()
  claim 0 <= result < totals.size
  claim every total in totals { total <= totals[result] }
  claim every total in totals[..result] { total < totals[result] }

  totals.find_max_by(total => total) else panic("there's a total for each case")
}
