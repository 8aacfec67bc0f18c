// Fifty faulty parts among fifty thousand good ones, with two telling numbers and twenty idle ones.
// The suggested weights have to find the two. It prints the times. To try another size, pass the
// numbers of faulty and good parts.

import random
import rebalance { Feature, Options, Record }

data WrongWeight { feature: Feature, weight: F64 }
data TooManyIsolated { count: Int }

const telling = 2
const idle = 20

fn make_parts(faulty: Size, good: Size) -> List<Record> {
  var rng = random.new(1)
  List.filled_by(faulty + good, at => Record {
    label: if at < faulty { "faulty" } else { "good" },
    numbers: List.filled_by(
      telling + idle,
      column => rng.normal() + if at < faulty and column < telling { 2.6 } else { 0.0 },
    ),
  })
}

// Rebalances the parts, and returns how many are isolated.
fn count_isolated(title: Str, parts: [Record], options: Options) -> Int {
  start = Clock.monotonic()
  dataset = rebalance.to_targets(parts, Map.of_pairs([("faulty", 5000), ("good", 5000)]), options)
  elapsed = Clock.monotonic() - start
  count = dataset.neighborhoods.count(found => found?.kind == :isolated)
  Console.print("{title}: {count} isolated, in {elapsed}")
  count
}

fn main() {
  sizes = Env.args().map(arg => Size(arg.to_int() else panic("a size must be a number")))
  faulty = sizes.get(0) else 50
  parts = make_parts(faulty, sizes.get(1) else 50_000)

  start = Clock.monotonic()
  weights = rebalance.suggest_weights(parts, "faulty")
  Console.print("Suggested {weights.values()} in {Clock.monotonic() - start}")
  for column in 0..telling + idle {
    weight = weights[:number(column)]
    is_right = if column < telling { weight > 0.4 } else { weight < 0.2 }
    if not is_right { fail WrongWeight { feature: :number(column), weight } }
  }

  units: rebalance.Units =
    Map.of_pairs(List.filled_by(telling + idle, column => (Size(column), 1.0)))
  _ = count_isolated("Nothing described", parts, Options {})
  for count in [
    count_isolated("With the weights", parts, Options { weights }),
    count_isolated("With units too", parts, Options { weights, units }),
  ] {
    if count * 50 >= faulty * 30 { fail TooManyIsolated { count } }
  }
}
