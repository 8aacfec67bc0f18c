// Runs the spec's fifty among fifty thousand, with 24 features, in both directions and then in
// steps. To time another size, pass the numbers of faulty and good parts.

import rebalance { Record }
import ../bench/made_up { Sizes, make_parts }

data WrongCount { label: Text, expected: Size, found: Int }
data NotInTenths { x: F64 }

fn bring_both_to(parts: [Record], target: Size) {
  targets: rebalance.Targets = Map.of_pairs([("faulty", target), ("good", target)])
  start = Clock.monotonic()
  dataset = rebalance.to_targets(parts, targets)
  Console.print("{parts.size} records to {target} of each class in {Clock.monotonic() - start}")

  for label, expected in targets {
    found = dataset.rows.count(row => row.record.label == label)
    if found != expected { fail WrongCount { label, expected, found } }
  }
}

// Reads every number to a tenth, as a gauge would, and has the new rows do the same.
fn grow_in_tenths(take parts: List<Record>, target: Size) {
  for edit part in parts { part.numbers = part.numbers.map(x => x.round_to(1)) }
  steps: rebalance.Steps = Map.of_pairs(List.filled_by(20, at => (Size(at), 0.1)))
  start = Clock.monotonic()
  dataset =
    rebalance.to_targets(parts, Map.of_pairs([("faulty", target)]), rebalance.Options { steps })
  Console.print("{parts.size} records to {target} faulty in tenths in {Clock.monotonic() - start}")

  found = dataset.rows.count(row => row.record.label == "faulty")
  if found != target { fail WrongCount { label: "faulty", expected: target, found } }
  for row in dataset.rows {
    for x in row.record.numbers {
      if x != x.round_to(1) { fail NotInTenths { x } }
    }
  }
}

fn main() {
  sizes = Sizes.from_arguments()
  parts = make_parts(sizes, [1.0; 20], categories: 4)
  bring_both_to(parts, sizes.good)
  bring_both_to(parts, sizes.faulty)
  grow_in_tenths(parts, sizes.good)
}
