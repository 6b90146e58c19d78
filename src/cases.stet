// Load cases: each counts some groups of loads at its own percentages, and leaves the rest out.
import ./layout { Case, Layout, Load }
import ./shares { Percent, in_full }
import ./takedown { Leg, is_complete, percent_in, take_down }

// Why a layout's groups and its cases don't fit together.
pub type Mismatch = unknown_group(line: Int, group: Text) | never_in_full(line: Int, group: Text)

// The legs that are over their limits in one case, in the standards' order.
pub data Outcome { case: Text, overloaded: List<Text> }

// Each standard's leg in its worst case, by name, and each case's outcome, both in the layout's
// order. If there are no cases, the legs are under every load in full.
pub data Findings { legs: Map<Text, Leg>, cases: List<Outcome> }

// For each group, its percentage in each case that lists it, by the case's position.
type Listings = Map<Text, Map<Int, Percent>>

// Whether each group that a case lists is some load's.
spec fn are_groups_known(layout: Layout) -> Bool {
  every case in layout.cases {
    every group, _ in case.percentages {
      any load in layout.loads { load.group == group }
    }
  }
}

// Whether each load that has a group counts at least in full in some case.
spec fn are_loads_counted(layout: Layout) -> Bool {
  every load in layout.loads {
    load.group is none or any case in layout.cases { percent_in(case, load.group) >= 100 }
  }
}

pub fn check(layout: Layout) -> Findings {
  claim succeeds == (is_complete(layout) and are_groups_known(layout) and are_loads_counted(layout))

  // This takes every load, so a gap stops the check whichever cases the load is in.
  legs = take_down(layout)
  refuse_unknown_groups(layout)
  listings = listings_of(layout.cases)
  refuse_loads_never_in_full(layout.loads, listings)
  if layout.cases.is_empty() { return Findings { legs, cases: [] } }

  var worst_legs = Map<Text, Leg>()
  var outcomes = layout.cases.map(case => Outcome { case: case.name, overloaded: [] })
  for name, leg in legs {
    totals = totals_by_case(leg, layout.cases, listings)
    for at, total in totals {
      if not leg.can_carry(total) { outcomes[at].overloaded.push(name) }
    }

    worst_legs[name] = leg.in_case(layout.cases[first_highest(totals)])
  }

  Findings { legs: worst_legs, cases: outcomes }
}

// Given a leg under every load in full, returns its total in each case. A share is worked out only
// for the cases that list its group, since a large layout has many cases that each list few groups.
fn totals_by_case(leg: Leg, cases: [Case], listings: Listings) -> List<i128> {
  var in_every_case: i128 = 0
  var from_groups = List.filled(cases.size, i128(0))
  for share in leg.shares {
    if share.group is none {
      in_every_case += share.newtons
    } else if share.group is some(group) and listings.get(group) is some(listing) {
      for at, percent in listing { from_groups[at] += share.newtons_at(percent) }
    }
  }

  from_groups.map(newtons => in_every_case + newtons)
}

fn first_highest(totals: [i128]) -> Int {
  require not totals.is_empty()

  totals.find_max_by(total => total) else panic("there's a total for each case")
}

fn refuse_unknown_groups(layout: Layout) {
  claim succeeds == are_groups_known(layout)

  groups = Set.of(layout.loads.filter_map(load => load.group))
  for case in layout.cases {
    for group, _ in case.percentages {
      if not groups.has(group) { fail Mismatch.unknown_group(case.line, group) }
    }
  }
}

fn listings_of(cases: [Case]) -> Listings {
  var listings: Listings = Map()
  for at, case in cases {
    for group, percent in case.percentages { listings.get_or_insert(group, Map()).put(at, percent) }
  }

  listings
}

fn refuse_loads_never_in_full(loads: [Load], listings: Listings) {
  for load in loads {
    group = load.group else continue
    is_counted =
      listings.get(group) is some(listing) and listing.any((_, percent) => percent >= in_full)
    if not is_counted { fail Mismatch.never_in_full(load.line, group) }
  }
}
