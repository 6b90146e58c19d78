// Load cases: each counts some groups of loads at its own percentages, and leaves the rest out.
import ./layout { Case, Layout, Load }
import ./shares { Percent, in_full }
import ./takedown { Leg, is_complete, take_down }

// Why a layout's groups and its cases don't fit together.
pub type Mismatch = unknown_group(line: Int, group: Text) | never_in_full(line: Int, group: Text)

// For each group, its percentage in each case that lists it, by the case's position.
type Listings = Map<Text, Map<Int, Percent>>

// Whether each group that a case lists is some load's.
spec fn are_groups_known(layout: Layout) -> Bool {
  every case in layout.cases {
    every group, _ in case.percentages {
      any load in layout.loads { load.group == group }
    }
  }
}

// Whether each load that has a group counts at least in full in some case.
spec fn are_loads_counted(layout: Layout) -> Bool {
  every load in layout.loads {
    load.group is none or any case in layout.cases { percent_in(case, load.group) >= 100 }
  }
}

// How much of a load in this group counts in a case. It's 0 if the load is absent.
spec fn percent_in(case: Case, group: Text?) -> Int {
  name = group else return 100
  case.percentages.get(name) else 0
}

// Returns each standard's leg, by name and in the layout's order.
pub fn check(layout: Layout) -> Map<Text, Leg> {
  claim succeeds == (is_complete(layout) and are_groups_known(layout) and are_loads_counted(layout))

  // This takes every load, so a gap stops the check whichever cases the load is in.
  legs = take_down(layout)
  refuse_unknown_groups(layout)
  refuse_loads_never_in_full(layout.loads, listings_of(layout.cases))
  legs
}

fn refuse_unknown_groups(layout: Layout) {
  claim succeeds == are_groups_known(layout)

  groups = Set.of(layout.loads.filter_map(load => load.group))
  for case in layout.cases {
    for group, _ in case.percentages {
      if not groups.has(group) { fail Mismatch.unknown_group(case.line, group) }
    }
  }
}

fn listings_of(cases: [Case]) -> Listings {
  var listings: Listings = Map()
  for at, case in cases {
    for group, percent in case.percentages { listings.get_or_insert(group, Map()).put(at, percent) }
  }

  listings
}

fn refuse_loads_never_in_full(loads: [Load], listings: Listings) {
  for load in loads {
    group = load.group else continue
    is_counted =
      listings.get(group) is some(listing) and listing.any((_, percent) => percent >= in_full)
    if not is_counted { fail Mismatch.never_in_full(load.line, group) }
  }
}
