// What a layout file says. Whether it's complete enough to check is decided in takedown.stet.
import ./shares { Force, Parts }

// Both a Standard and a Load keep the number of the line that gave them, for messages.
pub data Standard { line: Int, limit: Force? }

// Levels count upward.
pub type Source = bay(name: Text) | deck(bay: Text, level: Int) | tie(level: Int)

// A weight, and each standard's parts of it, by the standard's name. A load without a group is
// always there.
pub data Load {
  line: Int,
  source: Source,
  weight: Force,
  group: Text? = none,
  proportions: Map<Text, Parts>,
}

// The standards, by name, and the loads are both in the order of the file.
pub data Layout { standards: Map<Text, Standard>, loads: List<Load> }
