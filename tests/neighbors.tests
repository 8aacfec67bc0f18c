// Which records are a rare record's neighbors, and the kind that they give it.

import rebalance { Kind, Neighborhood, NoParents, Options, Record, classify, to_targets }
import ../core/samples { line }
import ./helpers {
  invented, kinds, lineages, new_values, options_of, part, parts, points, targets_of, thousand_good,
}

test "rare records are safe, borderline or isolated" {
  found = classify(parts(), "faulty", options_of(neighbors: 3))
  expect kinds(found) == [:safe, :safe, :safe, :safe, :borderline, :isolated]
  expect found[4] == Neighborhood { kind: :borderline, neighbors: [6, 7, 3] }
  expect found[6..].all(other => other is none)
}

test "an even split of neighbors is borderline" {
  records = line("faulty", [0.0, 1.0]) + line("good", [2.0])
  expect kinds(classify(records, "faulty")) == [:borderline, :borderline]
}

test "a record with no neighbors is isolated" {
  expect kinds(classify(line("faulty", [0.0]), "faulty")) == [:isolated]
  expect classify([], "faulty").is_empty()
}

test "records with only categories are classed" {
  records = [part("a", [], "x"), part("a", [], "x"), part("a", [], "y"), part("b", [], "y")]
  expect kinds(classify(records, "a", options_of(neighbors: 1))) == [:safe, :safe, :isolated]
}

test "a rare record is safe among its own class, however far away they are" {
  records = line("good", [0.0, 1.0]) + line("faulty", [10.0, 11.0, 9999999.0])
  expect classify(records, "faulty", options_of(neighbors: 1, units: [(0, 1.0)]))[4]
    == Neighborhood { kind: :safe, neighbors: [3] }
}

test "an exact tie goes to the record's own class" {
  one = options_of(neighbors: 1)
  own_class = Neighborhood { kind: :safe, neighbors: [1] }

  // The two numbers have the same deviation.
  mirrored = points("faulty", [(0.0, 0.0), (1.0, 3.0)])
    + points("good", [(3.0, 1.0), (5.0, 5.0), (5.0, 5.0)])
  expect classify(mirrored, "faulty", one)[0] == own_class

  unit = each(3.0, 7.0)
  options = options_of(neighbors: 1, units: [(0, unit), (1, unit)])
  records = points("faulty", [(0.0, 0.0), (5.0, 0.0)]) + points("good", [(3.0, 4.0)])
  expect classify(records, "faulty", options)[0] == own_class
}

test "distances that are equal only as they're typed needn't tie" {
  records = line("faulty", [20.2, 20.3]) + line("good", [20.1, 30.0])
  expect classify(records, "faulty", options_of(neighbors: 1))[0]
    == Neighborhood { kind: :isolated, neighbors: [2] }
}

test "a number ties with a category at just the weight that its exact deviation gives" {
  // The deviation is exactly 1.
  records = [
    part("faulty", [0.0], "steel"),
    part("good", [2.0], "steel"),
    part("faulty", [0.0], "brass"),
    part("good", [2.0], "tin"),
  ]

  (weight, expected) = each(
    (0.5, Neighborhood { kind: :safe, neighbors: [2] }),
    (0.49999999999999994, Neighborhood { kind: :isolated, neighbors: [1] }),
  )

  options = options_of(neighbors: 1, weights: [(:number(0), weight)])
  expect classify(records, "faulty", options)[0] == expected
}

test "a feature counts as much when its numbers are large and close together" {
  // The faulty parts are the last ones made, by a clock in microseconds. Weight says nothing.
  start = each(0.0, 1_799_400_000_000_500.0)
  records = List.filled_by(50_010, at => Record {
    label: if at < 50_000 { "good" } else { "faulty" },
    numbers: [start + F64(if at < 50_000 { at % 100 } else { 130 }), F64(at * 37 % 101)],
  })

  expect kinds(classify(records, "faulty")) == List.filled(10, Kind.safe)
}

test "an isolated record is no parent, however wild another record's number is" {
  // The largest float is what some tools put in place of an infinity or a missing value.
  wild = each(1e30, F64.max_value(), -F64.max_value())
  options = options_of(neighbors: 3)
  dataset = to_targets(parts() + line("good", [wild]), targets_of([("faulty", 40)]), options)
  expect lineages(dataset).all(from => from.first != 5 and from.second != 5)
  expect dataset.neighborhoods == classify(parts(), "faulty", options) + [none]
}

test "a rare record with a huge number is isolated, and no parent" {
  (huge, options) = each(
    (1e20, Options {}),
    (1e17, Options {}),
    (3.4e38, Options {}),
    (F64.max_value(), Options {}),
    (1e20, options_of(units: [(0, 1.0)])),
  )

  records = thousand_good() + line("faulty", [-10.0, -11.0, -12.0, -13.0, -14.0, huge])
  dataset = to_targets(records, targets_of([("faulty", 1006)]), options)
  expect dataset.neighborhoods[1005]
    == Neighborhood { kind: :isolated, neighbors: [999, 998, 997, 996, 995] }
  expect invented(dataset).size == 1000
  expect new_values(dataset, 0).all(x => -14.0 <= x <= -10.0)
}

test "a number still decides beside a category, however little a huge one makes it count" {
  records = List.filled_by(1000, at => part("good", [F64(at)], "steel")) + [
    part("faulty", [100.5], "brass"),
    part("faulty", [500.5], "tin"),
    part("faulty", [900.5], "zinc"),
    part("good", [each(1e13, 1e12, 1e20, F64.max_value())], "steel"),
  ]

  expect classify(records, "faulty")[1001]
    == Neighborhood { kind: :isolated, neighbors: [500, 501, 499, 502, 498] }
  expect to_targets(records, targets_of([("faulty", 1000)])) fails NoParents {
    label: "faulty",
    reason: :too_isolated,
    isolated: 3,
    ..,
  }
}

// Beside the tiny gaps to the good parts, both that category and that number overflow in the sieve.
test "a record of the same category is nearest, though its number is far beyond the others'" {
  var records = List.filled_by(5000, at => part("good", [F64(at)], "steel"))
  for lot in 0..10 {
    for x in [100.0 * F64(lot) + 0.5, 1e300] { records.push(part("faulty", [x], "lot {lot}")) }
  }

  records.push(part("good", [F64.max_value()], "steel"))
  found = classify(records, "faulty", options_of(neighbors: 1))
  for first in 5000..5020 by 2 {
    expect found[first] == Neighborhood { kind: :safe, neighbors: [first + 1] }
    expect found[first + 1] == Neighborhood { kind: :safe, neighbors: [first] }
  }
}

test "gaps are ordered rightly where floats round their squares the wrong way" {
  // The squares are 2.56e-324 twice, against 6.76e-324, and a float rounds each to 5e-324.
  records = points("faulty", [(0.0, 0.0), (1.6e-162, 1.6e-162)]) + points("good", [(2.6e-162, 0.0)])
  options = options_of(neighbors: 1, units: [(0, 1.0), (1, 1.0)])
  expect classify(records, "faulty", options)[0] == Neighborhood { kind: :safe, neighbors: [1] }
}
