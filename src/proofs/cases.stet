// The lemmas behind the claims of `check`, and the terms that only its helpers' claims use.
part of cases

spec fn are_unfactored(shares: [Share]) -> Bool {
  every share in shares {
    share.newtons == rounded_share(share.weight, 100, share.parts, share.whole)
  }
}

// Whether there's a leg for each standard, in the layout's order, with its limit and under every
// load in full, as `take_down` gives them.
spec fn are_legs_in_full(legs: Map<Text, Leg>, layout: Layout) -> Bool {
  legs.keys() == layout.standards.keys() and every name, leg in legs {
    layout.standards.get(name)?.limit == leg.limit
      and are_shares_in_full(leg.shares, layout.loads, name)
  }
}

// All that `check` claims of one leg, if there are cases.
spec fn is_worst(leg: Leg, layout: Layout, name: Str) -> Bool {
  layout.standards.get(name)?.limit == leg.limit
    and is_in_first_case(leg, layout, name)
    and every case in layout.cases { total_in(case, layout.loads, name) <= leg.total }
}

spec fn are_worst_legs(legs: Map<Text, Leg>, layout: Layout) -> Bool {
  legs.keys() == layout.standards.keys() and every name, leg in legs { is_worst(leg, layout, name) }
}

// The code works from a leg's shares, and the claims from the loads. They give the same totals.
proof fn totals_agree(case: Case, shares: [Share], loads: [Load], name: Str) {
  require are_shares_in_full(shares, loads, name)
  claim shares.sum(share => newtons_in(case, share)) == total_in(case, loads, name)
  decreases loads.size

  last = loads.last() else return
  kept = if last.proportions.has(name) { shares.size - 1 } else { shares.size }
  totals_agree(case, shares[..kept], loads[..loads.size - 1], name)
}

// They give the same shares too.
proof fn shares_agree(case: Case, shares: [Share], full: [Share], loads: [Load], name: Str) {
  require are_shares_in_full(full, loads, name) and are_factored(shares, full, case)
  claim are_shares_in_case(case, shares, loads, name)
  decreases loads.size

  last = loads.last() else return
  bears = last.proportions.has(name)
  counts = bears and percent_in(case, last.group) > 0
  shares_agree(
    case,
    shares[..if counts { shares.size - 1 } else { shares.size }],
    full[..if bears { full.size - 1 } else { full.size }],
    loads[..loads.size - 1],
    name,
  )
}

// The worst legs carry all the weight of any one case, and each its full share of any one load.
proof fn nothing_goes_missing(layout: Layout, worst_legs: Map<Text, Leg>) {
  require is_complete(layout) and are_loads_counted(layout) and not layout.cases.is_empty()
  require are_worst_legs(worst_legs, layout)

  claim every case in layout.cases {
    to_millinewtons(carried_in(case, layout.loads, layout.standards.keys()))
      >= millinewtons_counted(case, layout.loads)
  } by {
    no_weight_is_lost(case, layout)
  }

  claim every case in layout.cases {
    carried(worst_legs) >= carried_in(case, layout.loads, layout.standards.keys())
  }

  claim every name, leg in worst_legs {
    every load in layout.loads { leg.total >= share_on(load, 100, name) }
  } by {
    no_load_is_hidden(layout, name, leg.total)
  }
}

proof fn no_load_is_hidden(layout: Layout, name: Str, total: Int) {
  require are_loads_counted(layout) and not layout.cases.is_empty()
  require every case in layout.cases { total_in(case, layout.loads, name) <= total }
  claim every load in layout.loads { total >= share_on(load, 100, name) }

  prove every load in layout.loads {
    every case in layout.cases {
      if percent_in(case, load.group) >= 100 { total >= share_on(load, 100, name) }
    }
  } by {
    // A case that counts a load at over 100% puts at least the full share on the leg.
    more_is_no_lighter(load, percent_in(case, load.group), name)
  }
}

proof fn more_is_no_lighter(load: Load, percent: Int, name: Str) {
  claim if percent >= 100 { share_on(load, percent, name) >= share_on(load, 100, name) }
}

// Adding up by standards comes to the same as adding up by loads, and each load is covered.
proof fn no_weight_is_lost(case: Case, layout: Layout) {
  require is_complete(layout)
  claim to_millinewtons(carried_in(case, layout.loads, layout.standards.keys()))
    >= millinewtons_counted(case, layout.loads)

  names = layout.standards.keys()
  sum_by_rows_or_columns(
    names,
    layout.loads,
    (name, load) => share_on(load, percent_in(case, load.group), name),
    name => total_in(case, layout.loads, name),
    load => spread(load, percent_in(case, load.group), names),
  )
  prove every load in layout.loads {
    to_millinewtons(spread(load, percent_in(case, load.group), names)) * 100
      >= load.weight.units * percent_in(case, load.group)
  } by {
    load_is_covered(load, percent_in(case, load.group), layout)
  }
}

// The newtons that a percentage of a load puts on the named standards.
spec fn spread(load: Load, percent: Int, names: [Text]) -> Int {
  names.sum(name => share_on(load, percent, name))
}

spec fn parts_among(proportions: Map<Text, Parts>, names: [Text]) -> Int {
  names.sum(name => proportions.get(name) else 0)
}

proof fn load_is_covered(load: Load, percent: Int, layout: Layout) {
  require is_supported(load, layout) and percent >= 0
  claim to_millinewtons(spread(load, percent, layout.standards.keys())) * 100
    >= load.weight.units * percent

  shares_cover_parts(load, percent, layout.standards.keys())
  all_parts_are_given(load.proportions, layout.standards.keys())
}

proof fn shares_cover_parts(load: Load, percent: Int, names: [Text]) {
  require load.proportions.values().sum() > 0
  claim to_millinewtons(spread(load, percent, names)) * 100 * load.proportions.values().sum()
    >= load.weight.units * percent * parts_among(load.proportions, names)

  if names.size > 0 { shares_cover_parts(load, percent, names[..names.size - 1]) }
}

proof fn all_parts_are_given(proportions: Map<Text, Parts>, names: [Text]) {
  require every name, _ in proportions { names.has(name) }
  claim parts_among(proportions, names) >= proportions.values().sum()

  entries = proportions.entry_list()
  prove every name in names { parts_named(entries, name) == (proportions.get(name) else 0) }

  sum_by_rows_or_columns(
    names,
    entries,
    (name, entry) => if entry.key == name { entry.value } else { 0 },
    name => parts_named(entries, name),
    entry => parts_given(entry, names),
  )
  sum_le(entries, entry => entry.value, entry => parts_given(entry, names))
}

spec fn parts_named(entries: [MapEntry<Text, Parts>], name: Str) -> Int {
  entries.sum(entry => if entry.key == name { entry.value } else { 0 })
}

spec fn parts_given(entry: MapEntry<Text, Parts>, names: [Text]) -> Int {
  names.sum(name => if entry.key == name { entry.value } else { 0 })
}
