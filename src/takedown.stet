// The load takedown: shares each load among its standards, and adds up what each leg carries.
import ./layout { Case, Layout, Load, Source }
import ./shares { Force, Parts, Percent, in_full, rounded_share, share_of, to_millinewtons }

// What one leg takes of one load: `parts` out of `whole` of `percent` of its weight, which is
// `newtons`.
pub data Share {
  line: Int,
  source: Source,
  weight: Force,
  group: Text?,
  percent: Percent,
  parts: Parts,
  whole: i128,
  newtons: Int,
} where whole > 0 and parts <= whole

// What a standard carries in the named case, or without one, under every load in full.
pub type Leg {
  pub readonly limit: Force,
  pub readonly case: Text? = none,
  pub readonly shares: List<Share>,
  pub readonly total: i128,
}
  // The shares account for every newton of the total.
  claim @total == @shares.sum(share => share.newtons)

// Why a layout can't be checked.
pub type Gap =
  | no_standards
  | missing_limit(line: Int, standard: Text)
  | unsupported_load(line: Int)
  | unknown_standard(line: Int, standard: Text)

// Whether a load has some standard to take it, and names none that isn't in the layout.
pub spec fn is_supported(load: Load, layout: Layout) -> Bool {
  load.proportions.values().sum() > 0
    and every name, _ in load.proportions { layout.standards.has(name) }
}

pub spec fn is_complete(layout: Layout) -> Bool {
  layout.standards.size > 0
    and (every _, standard in layout.standards { standard.limit is not none })
    and (every load in layout.loads { is_supported(load, layout) })
}

// How much of a load in this group counts in a case. It's 0 if the load is absent.
pub spec fn percent_in(case: Case, group: Text?) -> Int {
  name = group else return 100
  case.percentages.get(name) else 0
}

// The newtons that a percentage of a load puts on the named standard.
pub spec fn share_on(load: Load, percent: Int, name: Str) -> Int {
  parts = load.proportions.get(name) else return 0
  rounded_share(load.weight, percent, parts, load.proportions.values().sum())
}

// Whether a share is the named standard's share of a percentage of this load, and says so in every
// field.
pub spec fn is_share_of(share: Share, load: Load, percent: Int, name: Str) -> Bool {
  share.line == load.line
    and share.source == load.source
    and share.weight == load.weight
    and share.group == load.group
    and share.percent == percent
    and load.proportions.get(name) == share.parts
    and share.whole == load.proportions.values().sum()
    and share.newtons == share_on(load, percent, name)
}

// Whether there's one share, at 100%, for each load that names the standard, in their order, and no
// other.
pub spec fn are_shares_in_full(shares: [Share], loads: [Load], name: Str) -> Bool {
  bearing = loads.filter(load => load.proportions.has(name))
  shares.size == bearing.size
    and every at, share in shares { is_share_of(share, bearing[at], 100, name) }
}

// Whether a leg has gained its share of a load that names it, and is otherwise as it was.
spec fn has_taken(after: [Share], before: [Share], load: Load, name: Str) -> Bool {
  if not load.proportions.has(name) { return after == before }
  after.last() is some(share) and after == before + [share] and is_share_of(share, load, 100, name)
}

// The newtons on all of the legs together.
pub spec fn carried(legs: Map<Text, Leg>) -> Int { legs.values().sum(leg => leg.total) }

// Returns each standard's leg under every load in full, by name and in the layout's order.
pub fn take_down(layout: Layout) -> Map<Text, Leg> {
  claim succeeds == is_complete(layout)

  // Each standard has a leg, in the layout's order and with that standard's limit.
  claim if succeeds { result.keys() == layout.standards.keys() }
  claim if succeeds {
    every name, leg in result { layout.standards[name].limit == leg.limit }
  }

  claim if succeeds {
    every _, leg in result { leg.case is none }
  }

  // A leg's total is its share of every load.
  claim if succeeds {
    every name, leg in result {
      leg.total == layout.loads.sum(load => share_on(load, 100, name))
    }
  }

  // The shares that are kept for the report are those same ones.
  claim if succeeds {
    every name, leg in result { are_shares_in_full(leg.shares, layout.loads, name) }
  }

  // No weight goes missing.
  claim if succeeds {
    to_millinewtons(carried(result)) >= layout.loads.sum(load => load.weight.units)
  }

  var legs = unloaded_legs(layout)
  for at, load in layout.loads {
    invariant every done in layout.loads[..at] { is_supported(done, layout) }

    // Each leg has taken its share of the loads so far, and nothing else.
    invariant every name, leg in legs {
      leg.total == layout.loads[..at].sum(done => share_on(done, 100, name))
    }

    invariant every name, leg in legs { are_shares_in_full(leg.shares, layout.loads[..at], name) }
    invariant to_millinewtons(carried(legs)) >= layout.loads[..at].sum(done => done.weight.units)

    share_out(load, edit legs)
  }

  legs
}

fn unloaded_legs(layout: Layout) -> Map<Text, Leg> {
  claim succeeds
    == (layout.standards.size > 0
      and every _, standard in layout.standards { standard.limit is not none })
  claim if succeeds { result.keys() == layout.standards.keys() }
  claim if succeeds {
    every name, leg in result { layout.standards[name].limit == leg.limit and leg.total == 0 }
  }

  claim if succeeds {
    every _, leg in result { leg.shares.is_empty() and leg.case is none }
  }

  if layout.standards.is_empty() { fail Gap.no_standards }

  var legs = Map<Text, Leg>()
  for name, standard in layout.standards {
    limit = standard.limit else fail Gap.missing_limit(standard.line, name)
    legs[name] = Leg { limit, shares: [], total: 0 }
  }

  legs
}

// Adds a share of the load to each leg that it names.
fn share_out(load: Load, edit legs: Map<Text, Leg>) {
  claim succeeds
    == (load.proportions.values().sum() > 0
      and every name, _ in load.proportions { (old legs).has(name) })
  claim legs.keys() == (old legs).keys()
  claim every name, leg in legs {
    leg.limit == (old legs)[name].limit and leg.case == (old legs)[name].case
  }

  claim if succeeds {
    every name, leg in legs {
      leg.total == (old legs)[name].total + share_on(load, 100, name)
    }
  }

  claim if succeeds {
    every name, leg in legs { has_taken(leg.shares, (old legs)[name].shares, load, name) }
  }

  claim if succeeds {
    to_millinewtons(carried(legs) - carried(old legs)) >= load.weight.units
  }

  whole = sum_of_parts(load.proportions)
  if whole == 0 { fail Gap.unsupported_load(load.line) }

  // The newtons given out so far always cover the parts given out so far, and so at the end they
  // cover the whole weight.
  spec var parts_done = 0
  spec var newtons_done = 0
  for name, parts in load.proportions {
    invariant every other: Text { legs.has(other) == (old legs).has(other) }
    invariant every other, leg in legs {
      leg.total
        == (old legs)[other].total + if _rest.has(other) { 0 } else { share_on(load, 100, other) }
    }

    invariant every other, leg in legs {
      if _rest.has(other) {
        leg.shares == (old legs)[other].shares
      } else {
        has_taken(leg.shares, (old legs)[other].shares, load, other)
      }
    }

    invariant parts_done + _rest.entry_list().sum(entry => entry.value) == whole
    invariant carried(legs) == carried(old legs) + newtons_done
    invariant to_millinewtons(newtons_done) * whole >= load.weight.units * parts_done

    edit leg = legs.get(name) else fail Gap.unknown_standard(load.line, name)
    newtons = share_of(load.weight, in_full, parts, whole)
    spec parts_done += parts
    spec newtons_done += newtons
    leg.add(Share {
      line: load.line,
      source: load.source,
      weight: load.weight,
      group: load.group,
      percent: in_full,
      parts,
      whole,
      newtons,
    })
  }
}

fn sum_of_parts(proportions: Map<Text, Parts>) -> i128 {
  claim result == proportions.values().sum()

  var whole: i128 = 0
  for _, parts in proportions { whole += parts }
  whole
}

fn Leg.add(edit self, take share: Share) {
  @total += share.newtons
  @shares.push(share)
}

// Returns what this share would come to at another percentage of its load.
pub fn Share.newtons_at(self, percent: Percent) -> Int {
  share_of(@weight, percent, @parts, @whole)
}

// What a share comes to in a case.
pub spec fn newtons_in(case: Case, share: Share) -> Int {
  rounded_share(share.weight, percent_in(case, share.group), share.parts, share.whole)
}

// Whether a share is another one at its percentage in a case, and is otherwise the same.
pub spec fn is_factored(share: Share, full: Share, case: Case) -> Bool {
  share.percent == percent_in(case, full.group)
    and share.newtons == newtons_in(case, full)
    and Share { ..share, percent: full.percent, newtons: full.newtons } == full
}

// Whether there's a factored share for each full one that counts in a case, and no other.
pub spec fn are_factored(shares: [Share], full: [Share], case: Case) -> Bool {
  counted = full.filter(share => percent_in(case, share.group) > 0)
  shares.size == counted.size
    and every at, share in shares { is_factored(share, counted[at], case) }
}

// Given a leg under every load in full, returns the same leg in one case.
pub fn Leg.in_case(self, case: Case) -> Leg {
  claim result.limit == @limit and result.case == case.name
  claim result.total == @shares.sum(share => newtons_in(case, share))
  claim are_factored(result.shares, @shares, case)

  var leg = Leg { limit: @limit, case: case.name, shares: [], total: 0 }
  for at, share in @shares {
    invariant leg.total == @shares[..at].sum(done => newtons_in(case, done))
    invariant are_factored(leg.shares, @shares[..at], case)

    percent = if share.group is some(group) {
      case.percentages.get(group) else continue
    } else {
      in_full
    }

    leg.add(Share { ..share, percent, newtons: share.newtons_at(percent) })
  }

  leg
}

pub fn Leg.can_carry(self, newtons: i128) -> Bool {
  claim result == (to_millinewtons(newtons) <= @limit.units)

  newtons <= @limit.to_int(:floor)
}

pub fn Leg.passes(self) -> Bool {
  claim result == (to_millinewtons(@total) <= @limit.units)

  @can_carry(@total)
}

// Returns how far the total is above the limit, rounded up to a whole newton.
pub fn Leg.excess(self) -> i128 {
  // Taking this much off the leg is enough to bring it within its limit, and a newton less isn't.
  claim to_millinewtons(@total - result) <= @limit.units
  claim to_millinewtons(@total - (result - 1)) > @limit.units

  @total - @limit.to_int(:floor)
}

// Whether every leg's rounded total is within its limit.
pub spec fn all_within_limits(legs: Map<Text, Leg>) -> Bool {
  every _, leg in legs { to_millinewtons(leg.total) <= leg.limit.units }
}

// Returns the names of the legs that don't pass. The scaffold passes only if there are none.
pub fn overloaded(legs: Map<Text, Leg>) -> List<Text> {
  claim every name: Text {
    result.has(name) == (legs.get(name) is some(leg) and not leg.passes())
  }

  claim result.is_empty() == all_within_limits(legs)

  legs.keys().filter(name => not legs[name].passes())
}
