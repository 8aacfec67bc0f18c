// The made-up parts that the scripts in test/ and the benchmark run on.

import random
import rebalance { Record }

pub data Sizes { faulty: Size, good: Size }

// The numbers of faulty and good parts in the script's arguments, or else the spec's.
pub fn Sizes.from_arguments() -> Sizes {
  given = Env.args().map(arg => Size(arg.to_int() else panic("a size must be a number")))
  Sizes { faulty: given.get(0) else 50, good: given.get(1) else 50_000 }
}

// Returns the faulty parts, and then the good ones. There's a number for each of `shifts`, which
// has a deviation of 1, and a mean of 0 in good parts and of that shift in faulty ones. Each
// category has five values, and tells nothing.
pub fn make_parts(sizes: Sizes, shifts: [F64], categories: Size = 0) -> List<Record> {
  var rng = random.new(1)
  List.filled_by(sizes.faulty + sizes.good, at => Record {
    label: if at < sizes.faulty { "faulty" } else { "good" },
    numbers: shifts.map(shift => rng.normal() + if at < sizes.faulty { shift } else { 0.0 }),
    categories: List.filled_by(categories, _ => "kind {rng.below(5)}"),
  })
}
