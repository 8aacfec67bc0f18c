// Fifty faulty parts among fifty thousand good ones, with two telling numbers and twenty idle ones.
// The suggested weights have to find the two. It prints the times. To try another size, pass the
// numbers of faulty and good parts.

import rebalance { Feature, Options, Record }
import ../bench/made_up { Sizes, make_parts }

data WrongWeight { feature: Feature, weight: F64 }
data TooManyIsolated { count: Int }

const telling = 2
const idle = 20

// Rebalances the parts, and returns how many are isolated.
fn count_isolated(title: Str, parts: [Record], options: Options) -> Int {
  start = Clock.monotonic()
  dataset = rebalance.to_targets(parts, Map.of_pairs([("faulty", 5000), ("good", 5000)]), options)
  elapsed = Clock.monotonic() - start
  count = dataset.neighborhoods.count(found => found?.kind == :isolated)
  Console.print("{title}: {count} isolated, in {elapsed}")
  count
}

fn main() {
  sizes = Sizes.from_arguments()
  parts = make_parts(sizes, List.filled(telling, 2.6) + List.filled(idle, 0.0))

  start = Clock.monotonic()
  weights = rebalance.suggest_weights(parts, "faulty")
  Console.print("Suggested {weights.values()} in {Clock.monotonic() - start}")
  for column in 0..telling + idle {
    weight = weights[:number(column)]
    is_right = if column < telling { weight > 0.4 } else { weight < 0.2 }
    if not is_right { fail WrongWeight { feature: :number(column), weight } }
  }

  units: rebalance.Units =
    Map.of_pairs(List.filled_by(telling + idle, column => (Size(column), 1.0)))
  _ = count_isolated("Nothing described", parts, Options {})
  for count in [
    count_isolated("With the weights", parts, Options { weights }),
    count_isolated("With units too", parts, Options { weights, units }),
  ] {
    if count * 50 >= sizes.faulty * 30 { fail TooManyIsolated { count } }
  }
}
