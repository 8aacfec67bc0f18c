// How a step rounds a number in the new rows, and changes nothing else.

import rebalance { Dataset, Lineage, Options, Record, Targets, classify, to_targets }
import ../core/samples { held_out, line }
import ./helpers {
  count_of, decide, invented, kinds, new_values, options_of, part, points, scratched, targets_of,
}
import ./jobs { Job }

fn thousand_more() -> Targets { targets_of([("faulty", 1002)]) }

// The dataset with these numbers blanked in its new rows.
fn Dataset.apart_from(self, columns: [Size]) -> Dataset {
  var rest = copy self
  for edit row in rest.rows {
    if row.origin is :original(_) { continue }
    for column in columns { row.record.numbers[column] = 0.0 }
  }

  rest
}

// Returns the new rows for a step of 1 over `parts`. That's a power of two, so nothing here rounds.
fn expect_nearest_parts(records: [Record], parts: F64) -> List<(Lineage, List<F64>)> {
  plain = options_of(neighbors: 1)
  stepped = options_of(neighbors: 1, steps: [(0, 1.0 / parts)])
  rounded = invented(to_targets(records, thousand_more(), stepped))
  expect rounded.size == 1000
  for at, (from, numbers) in invented(to_targets(records, thousand_more(), plain)) {
    toward = (records[from.second].numbers[0] - records[from.first].numbers[0]).sign()
    expect rounded[at].1[0] == toward * (toward * numbers[0] * parts).round_half_ceiling() / parts
  }

  rounded
}

test "a count comes out whole" (seed: Int) {
  options = options_of(neighbors: 1, seed: seed, steps: [(0, 1.0)])
  dataset = to_targets(scratched(), thousand_more(), options)
  expect invented(dataset).size == 1000 and new_values(dataset, 0) == [2.0, 3.0, 4.0, 5.0, 6.0]
  for (from, numbers) in invented(dataset) {
    passed = F64([0.125, 0.375, 0.625, 0.875].count(edge => from.blend >= edge))
    expect numbers[0] == if from.first == 0 { 2.0 + passed } else { 6.0 - passed }
  }
}

test "each number has its own step, whose multiples count from 0 both ways" (seed: Int) {
  records = [
    part("faulty", [-10.0, 0.5], "steel"),
    part("faulty", [15.0, 1.25], "brass"),
    part("good", [200.0, 9.0], "tin"),
    part("good", [205.0, 9.5], "tin"),
  ]

  targets = targets_of([("faulty", 1002), ("good", 1)])
  plain = to_targets(records, targets, options_of(neighbors: 1, seed: seed))

  one = to_targets(records, targets, options_of(neighbors: 1, seed: seed, steps: [(0, 5.0)]))
  expect new_values(one, 0) == [-10.0, -5.0, 0.0, 5.0, 10.0, 15.0]
  expect new_values(one, 0)[2].bits() == 0
  expect one.apart_from([0]) == plain.apart_from([0])

  both =
    to_targets(records, targets, options_of(neighbors: 1, seed: seed, steps: [(0, 5.0), (1, 0.25)]))
  expect new_values(both, 1) == [0.5, 0.75, 1.0, 1.25]
  expect both.apart_from([1]) == one.apart_from([1])
}

test "tenths come out as they're typed" (seed: Int) {
  records = line("faulty", [20.1, 20.5]) + line("good", [30.0, 31.0])
  options = options_of(neighbors: 1, seed: seed, steps: [(0, 0.1)])
  expect new_values(to_targets(records, thousand_more(), options), 0)
    == [20.1, 20.2, 20.3, 20.4, 20.5]
}

test "steps of 0.3 come out as they're typed, and steps of a third as thirds" {
  records = points("faulty", [(0.3, 0.0), (1.5, 1.0)]) + points("good", [(30.0, 9.0), (31.0, 9.0)])
  options = options_of(neighbors: 1, steps: [(0, 0.3), (1, 1.0 / 3.0)])
  dataset = to_targets(records, thousand_more(), options)
  expect new_values(dataset, 0) == [0.3, 0.6, 0.9, 1.2, 1.5]
  expect new_values(dataset, 1) == [0.0, 1.0 / 3.0, 2.0 / 3.0, 1.0]
}

test "a new row that equals a record is still invented, and counts" (seed: Int) {
  records = line("faulty", [3.0, 4.0]) + line("good", [100.0, 101.0])
  options = options_of(neighbors: 1, seed: seed, steps: [(0, 1.0)])
  dataset = to_targets(records, targets_of([("faulty", 10)]), options)
  expect count_of(dataset, "faulty") == 10 and invented(dataset).size == 8
  for (from, numbers) in invented(dataset) {
    expect numbers == records[if from.blend < 0.5 { from.first } else { from.second }].numbers
  }
}

test "a step works with a unit and a weight of 0" (seed: Int) {
  records =
    points("faulty", [(0.0, 20.0), (1.0, 60.0)]) + points("good", [(10.0, 20.0), (11.0, 60.0)])
  options = options_of(neighbors: 1, seed: seed, weights: [(:number(1), 0.0)], units: [(1, 3.0)])
  dataset =
    to_targets(records, thousand_more(), Options { ..options, steps: Map.of_pairs([(1, 10.0)]) })
  expect kinds(dataset.neighborhoods) == [:safe, :safe]
  expect new_values(dataset, 1) == [20.0, 30.0, 40.0, 50.0, 60.0]
  expect dataset.apart_from([1]) == to_targets(records, thousand_more(), options).apart_from([1])
}

test "a step that's too fine to show changes nothing" (seed: Int) {
  records = line("faulty", [1e300, 2e300]) + line("good", [-1e300, -2e300])
  targets = targets_of([("faulty", 10)])
  expect to_targets(records, targets, options_of(neighbors: 1, seed: seed, steps: [(0, 1e-300)]))
    == to_targets(records, targets, options_of(neighbors: 1, seed: seed))
}

test "records that aren't in whole steps are kept as they are, and no row goes beyond them" {
  (faulty, expected) = each(([2.3, 4.7], [3.0, 4.0]), ([2.3, 2.6], [2.3, 2.6]))
  test = held_out(line("faulty", [3.3]))
  records = line("faulty", faulty) + line("good", [100.5, 101.5])
  dataset = to_targets(records + test, thousand_more(), options_of(neighbors: 1, steps: [(0, 1.0)]))
  expect new_values(dataset, 0) == expected
  expect dataset.rows[..4].map(row => row.record) == records and dataset.test == test
}

test "a new number stays between its parents', even if one is only a hair off its step" {
  (faulty, good, step, expected) = each(
    ([2.3, 6.0], [100.0, 101.0], 1.0, [3.0, 4.0, 5.0, 6.0][..]),
    ([2.3, 2.6], [100.0, 101.0], 1.0, [2.3, 2.6][..]),
    ([20.200000000000003, 20.3], [30.0, 31.0], 0.1, [20.3][..]),
  )

  records = line("faulty", faulty) + line("good", good)
  options = options_of(neighbors: 1, steps: [(0, step)])
  expect new_values(to_targets(records, thousand_more(), options), 0) == expected
}

test "times from a clock that ticks 1,024 times a second come out in whole ticks" {
  sign = each(1.0, -1.0)
  records = line("faulty", [1000000000.0 * sign, 1000000001.0 * sign])
    + line("good", [1000000100.0 * sign, 1000000101.0 * sign])
  rounded = expect_nearest_parts(records, 1024.0)
  (from, numbers) = rounded.first_where(((one, _)) => one.blend == 0.7329967790569901)
    else panic("seed 0 draws that blend")
  expect from.first == 1 and from.second == 0 and numbers == [1000000000.2666015625 * sign]
}

test "a large number that's close to a parent isn't a whole step off" {
  records = line("faulty", [960737240945.140625, 960737240946.140625]) + line("good", [0.0, 1.0])
  _ = expect_nearest_parts(records, 128.0)
}

test "a new number is the nearest of all the multiples between its parents'" (job: Job) {
  records = job.records()
  plain = job.run(records) else return
  tenths = each(1, 3, 10, 25, 40)
  options = Options { ..job.options(records), steps: Map.of_pairs([(0, F64(tenths) / 10.0)]) }
  rounded = invented(to_targets(records, job.targets(), options))
  multiples = List.filled_by(100, count => F64(count * tenths) / 10.0)
  for at, (from, numbers) in invented(plain) {
    (a, b) = (records[from.first].numbers[0], records[from.second].numbers[0])
    expected = multiples
      .filter(x => min(a, b) <= x <= max(a, b))
      .min_by(x => ((x - numbers[0]).abs(), (x - b).abs()))
    expect rounded[at].1[0] == (expected else if from.blend < 0.5 { a } else { b })
  }
}

test "a step changes nothing but that number in the new rows, whatever its size" (
  job: Job,
  odd: F64,
) {
  records = job.records()
  plain = job.run(records)
  column = Size(each(0, 1))
  for step in [0.1, 3.0, 400.0, odd.abs()].filter(size => size.is_finite() and size > 0.0) {
    options = Options { ..job.options(records), steps: Map.of_pairs([(column, step)]) }
    expect classify(records, "worn", options) == classify(records, "worn", job.options(records))
    expect decide(records, job.targets(), options)
      == decide(records, job.targets(), job.options(records))
    without = plain else continue
    expect to_targets(records, job.targets(), options).apart_from([column])
      == without.apart_from([column])
  }
}
