// Finds which cases list each group, and checks that those groups fit the ones that loads are in.
import ./layout { Case, Layout, Load }
import ./shares { Percent, in_full }
import ./takedown { percent_in }

// For each group, its percentage in each case that lists it, by the case's position.
pub type Listings = Map<Text, Map<Int, Percent>>

// Why a layout's cases don't fit its groups.
pub type Mismatch = unknown_group(line: Int, group: Text) | never_in_full(line: Int, group: Text)

// Whether each group that a case lists is some load's.
pub spec fn are_groups_known(layout: Layout) -> Bool {
  every case in layout.cases {
    every group, _ in case.percentages {
      any load in layout.loads { load.group == group }
    }
  }
}

// Whether each load that has a group counts at least in full in some case.
pub spec fn are_loads_counted(layout: Layout) -> Bool {
  every load in layout.loads {
    load.group is none or any case in layout.cases { percent_in(case, load.group) >= 100 }
  }
}

pub spec fn listed(listings: Listings, group: Str, at: Int) -> Percent? {
  listing = try listings.get(group)
  listing.get(at)
}

// Whether the listings say just what the cases do.
pub spec fn are_listings_of(listings: Listings, cases: [Case]) -> Bool {
  every group: Text {
    every at: Int {
      listed(listings, group, at)
        == if 0 <= at < cases.size { cases[at].percentages.get(group) } else { none }
    }
  }
}

pub fn listings_of(cases: [Case]) -> Listings {
  claim are_listings_of(result, cases)

  var listings: Listings = Map()
  for at, case in cases {
    invariant are_listings_of(listings, cases[..at])

    spec before = listings
    for group, percent in case.percentages {
      invariant every other: Text {
        every position: Int {
          listed(listings, other, position)
            == if position == at and not _rest.has(other) {
              case.percentages.get(other)
            } else {
              listed(before, other, position)
            }
        }
      }

      listings.get_or_insert(group, Map()).put(at, percent)
    }
  }

  listings
}

pub fn refuse_mismatches(layout: Layout, listings: Listings) {
  proved require are_listings_of(listings, layout.cases)
  claim succeeds == (are_groups_known(layout) and are_loads_counted(layout))

  // A misspelled group in a case often breaks both rules, and the first points to the slip itself.
  refuse_unknown_groups(layout)
  refuse_loads_never_in_full(layout.loads, listings)
}

fn refuse_unknown_groups(layout: Layout) {
  claim succeeds == are_groups_known(layout)

  groups = Set.of(layout.loads.filter_map(load => load.group))
  for case in layout.cases {
    for group, _ in case.percentages {
      if not groups.has(group) { fail Mismatch.unknown_group(case.line, group) }
    }
  }
}

fn refuse_loads_never_in_full(loads: [Load], listings: Listings) {
  claim succeeds == every load in loads {
    if load.group is some(group) {
      any at: Int { (listed(listings, group, at) else 0) >= 100 }
    }
  }

  for load in loads {
    group = load.group else continue
    is_counted =
      listings.get(group) is some(listing) and listing.any((_, percent) => percent >= in_full)
    if not is_counted { fail Mismatch.never_in_full(load.line, group) }
  }
}
