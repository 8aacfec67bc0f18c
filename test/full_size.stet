// Runs the spec's fifty among fifty thousand, with 24 features, in both directions. To time another
// size, pass the numbers of faulty and good parts.

import random
import rebalance { Record }

data WrongCount { label: Text, expected: Size, found: Int }

fn make_parts(faulty: Size, good: Size) -> List<Record> {
  var rng = random.new(1)
  List.filled_by(faulty + good, at => {
    shift = if at < faulty { 1.0 } else { 0.0 }
    Record {
      label: if at < faulty { "faulty" } else { "good" },
      numbers: List.filled_by(20, _ => shift + rng.normal()),
      categories: List.filled_by(4, _ => "kind {rng.below(5)}"),
    }
  })
}

fn bring_both_to(parts: [Record], target: Size) {
  targets: rebalance.Targets = Map.of_pairs([("faulty", target), ("good", target)])
  start = Clock.monotonic()
  dataset = rebalance.to_targets(parts, targets)
  Console.print("{parts.size} records to {target} of each class in {Clock.monotonic() - start}")

  for label, expected in targets {
    found = dataset.rows.count(row => row.record.label == label)
    if found != expected { fail WrongCount { label, expected, found } }
  }
}

fn main() {
  sizes = Env.args().map(arg => Size(arg.to_int() else panic("a size must be a number")))
  faulty = sizes.get(0) else 50
  good = sizes.get(1) else 50_000

  parts = make_parts(faulty, good)
  bring_both_to(parts, good)
  bring_both_to(parts, faulty)
}
