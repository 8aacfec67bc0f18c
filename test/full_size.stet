// Runs the spec's fifty among fifty thousand, with 24 features, in both directions and then in
// steps. To time another size, pass the numbers of faulty and good parts.

import random
import rebalance { Record }

data WrongCount { label: Text, expected: Size, found: Int }
data NotInTenths { x: F64 }

fn make_parts(faulty: Size, good: Size) -> List<Record> {
  var rng = random.new(1)
  List.filled_by(faulty + good, at => {
    shift = if at < faulty { 1.0 } else { 0.0 }
    Record {
      label: if at < faulty { "faulty" } else { "good" },
      numbers: List.filled_by(20, _ => shift + rng.normal()),
      categories: List.filled_by(4, _ => "kind {rng.below(5)}"),
    }
  })
}

fn bring_both_to(parts: [Record], target: Size) {
  targets: rebalance.Targets = Map.of_pairs([("faulty", target), ("good", target)])
  start = Clock.monotonic()
  dataset = rebalance.to_targets(parts, targets)
  Console.print("{parts.size} records to {target} of each class in {Clock.monotonic() - start}")

  for label, expected in targets {
    found = dataset.rows.count(row => row.record.label == label)
    if found != expected { fail WrongCount { label, expected, found } }
  }
}

// Reads every number to a tenth, as a gauge would, and has the new rows do the same.
fn grow_in_tenths(take parts: List<Record>, target: Size) {
  for edit part in parts { part.numbers = part.numbers.map(x => x.round_to(1)) }
  steps: rebalance.Steps = Map.of_pairs(List.filled_by(20, at => (Size(at), 0.1)))
  start = Clock.monotonic()
  dataset =
    rebalance.to_targets(parts, Map.of_pairs([("faulty", target)]), rebalance.Options { steps })
  Console.print("{parts.size} records to {target} faulty in tenths in {Clock.monotonic() - start}")

  found = dataset.rows.count(row => row.record.label == "faulty")
  if found != target { fail WrongCount { label: "faulty", expected: target, found } }
  for row in dataset.rows {
    for x in row.record.numbers {
      if x != x.round_to(1) { fail NotInTenths { x } }
    }
  }
}

fn main() {
  sizes = Env.args().map(arg => Size(arg.to_int() else panic("a size must be a number")))
  faulty = sizes.get(0) else 50
  good = sizes.get(1) else 50_000

  parts = make_parts(faulty, good)
  bring_both_to(parts, good)
  bring_both_to(parts, faulty)
  grow_in_tenths(parts, good)
}
