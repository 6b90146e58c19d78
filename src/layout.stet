// What a layout file says. Whether it's complete enough to check is decided in takedown.stet.
import ./shares { Force, Parts, Percent }

// A Standard, a Load and a Case each keep the number of the line that gave it, for messages.
pub data Standard { line: Int, limit: Force? }

// Levels count upward.
pub type Source = bay(name: Text) | deck(bay: Text, level: Int) | tie(level: Int)

// A weight, and each standard's parts of it, by the standard's name. A load without a group is
// always there.
pub data Load {
  line: Int,
  source: Source,
  weight: Force,
  group: Text? = none,
  proportions: Map<Text, Parts>,
}

// One arrangement of the loads: how much of each group counts, by the group's name. A group that
// isn't listed is absent.
pub data Case { line: Int, name: Text, percentages: Map<Text, Percent> }

// The standards, by name, the loads and the cases are all in the order of the file.
pub data Layout { standards: Map<Text, Standard>, loads: List<Load>, cases: List<Case> = [] }
