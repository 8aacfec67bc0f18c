// A record's copies are never its neighbors, and are ordinary records in all else.

import rebalance { Neighborhood, NoParents, Record, classify, to_targets }
import ../core/samples { line }
import ./helpers {
  count_of, drowned, kept, lineages, options_of, part, points, targets_of, thousand_good,
}
import ./jobs { Job }

test "another label or category makes a record no copy, but the sign of a zero doesn't" {
  steel = part("faulty", [0.0], "steel")
  records = [
    steel,
    Record { ..steel, categories: ["brass"] },
    Record { ..steel, numbers: [-0.0] },
    Record { ..steel, label: "good" },
  ]

  found = classify(records, "faulty")
  expect found[each(0, 2)] == Neighborhood { kind: :borderline, neighbors: [3, 1] }
  expect found[1] == Neighborhood { kind: :safe, neighbors: [0, 2, 3] }
}

test "numbers that differ by however little aren't copies" {
  (x, next) = each((0.0, 5e-324), (0.3, 0.1 + 0.2))
  records = line("faulty", [x, next]) + line("good", [each(9.0, F64.max_value())])
  found = classify(records, "faulty", options_of(neighbors: 1))
  expect found[0] == Neighborhood { kind: :safe, neighbors: [1] }
}

test "if no feature counts, a class's records are all copies" {
  options = options_of(neighbors: 1, weights: [(:number(0), 0.0), (:number(1), each(0.0, -0.0))])
  expect classify(drowned(), "faulty", options)[each(0, 1)]
    == Neighborhood { kind: :isolated, neighbors: [2] }
  expect to_targets(drowned(), targets_of([("faulty", 5)]), options) fails NoParents {
    isolated: 2,
    ..,
  }
}

test "a row that's repeated under a new serial number of weight 0 is a copy" {
  var records = thousand_good() + line("faulty", [100.5, 500.5, 900.5, 500.5])
  for at, edit record in records { record.numbers.push(F64(at)) }

  targets = targets_of([("faulty", 1000)])
  expect count_of(to_targets(records, targets), "faulty") == 1000
  expect to_targets(records, targets, options_of(weights: [(:number(1), 0.0)])) fails NoParents {
    label: "faulty",
    reason: :too_isolated,
    training: 4,
    isolated: 4,
    test: 0,
  }
}

test "entering an isolated record twice doesn't make it a parent" {
  records = thousand_good() + line("faulty", [100.5, 500.5, 900.5, 500.5])
  expect to_targets(records, targets_of([("faulty", 1000)])) fails NoParents {
    label: "faulty",
    reason: :too_isolated,
    training: 4,
    isolated: 4,
    test: 0,
  }
}

test "entering a record again changes neither its kind nor its neighbors" (job: Job, times: u8) {
  records = job.records_in_line()
  for at, record in records {
    repeated = records + List.filled(1 + times % 8, record)
    expect classify(repeated, record.label, job.options(records))[at]
      == classify(records, record.label, job.options(records))[at]
  }
}

test "rare records that look just like the common ones are isolated" {
  records = line("faulty", [1.0; 6]) + line("good", List.filled(50_000, 1.0))
  for found in classify(records, "faulty")[..6] {
    expect found == Neighborhood { kind: :isolated, neighbors: [6, 7, 8, 9, 10] }
  }
}

test "a class of nothing but copies is kept, and can't grow" {
  records = line("faulty", [7.0, 7.0, 7.0])
  expect classify(records, "faulty")[each(0..3)] == Neighborhood { kind: :isolated, neighbors: [] }
  expect kept(to_targets(records, targets_of([("faulty", 3)]))) == [0, 1, 2]
  expect to_targets(records, targets_of([("faulty", 4)])) fails NoParents {
    label: "faulty",
    reason: :too_isolated,
    training: 3,
    isolated: 3,
    test: 0,
  }
}

test "copies are kept, and may be another record's neighbors and partners" {
  records = line("faulty", [0.0, 0.0, 1.0]) + line("good", [10.0, 11.0, 12.0])
  dataset = to_targets(records, targets_of([("faulty", 10)]), options_of(neighbors: 2))
  expect dataset.neighborhoods[each(0, 1)] == Neighborhood { kind: :borderline, neighbors: [2, 3] }
  expect dataset.neighborhoods[2] == Neighborhood { kind: :safe, neighbors: [0, 1] }
  expect kept(dataset) == [0, 1, 2, 3, 4, 5] and lineages(dataset).size == 7
  expect lineages(dataset).all(from => from.first == 2 or from.second == 2)
}

test "of many copies, the earliest are the neighbors, and so are thinned first" (seed: Int) {
  records = points("faulty", [(1.0, 0.0)])
    + points("good", [(0.0, 1.0), (-0.0, 2.0), (0.0, 3.0), (-0.0, 4.0), (0.0, 5.0)])
    + points("faulty", [(2.0, 6.0)])
  options = options_of(neighbors: 3, seed: seed, weights: [(:number(1), 0.0)])
  found = classify(records, "faulty", options)
  expect found[0] == Neighborhood { kind: :borderline, neighbors: [6, 1, 2] }
  expect found[6] == Neighborhood { kind: :borderline, neighbors: [0, 1, 2] }
  expect kept(to_targets(records, targets_of([("good", 3)]), options)) == [0, 3, 4, 5, 6]
}
