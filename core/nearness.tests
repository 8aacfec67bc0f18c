// These tests judge the search by exact arithmetic, on records that floats measure badly.

import ./plain { Ruler }
import ./samples { awkward, training_in }
import ./survey

// Checks every `step`th record's neighbors.
fn expect_exact_neighbors(seed: Int, size: Size, count: Size, step: Int) {
  (records, description) = awkward(seed, size)
  labels = Set.of(records.map(record => record.label))
  around = survey.survey(training_in(records), description, labels, count)
  ruler = Ruler.new(records, description)
  for at in 0..size by step {
    expect around[at]?.neighbors == ruler.nearest(records, at, count)
  }
}

test "records are in the order that exact arithmetic gives, whatever their numbers" (seed: Int) {
  size = Size(2 + seed.floor_mod(11))
  expect_exact_neighbors(seed, size, size, 1)
}

test "the nearest few of many are the ones that exact arithmetic gives" (seed: Int, count: u8) {
  expect_exact_neighbors(seed, 80, 1 + count % 8, 20)
}
