// How weights and units decide the neighbors.

import rebalance { Kind, Neighborhood, NoParents, classify, to_targets }
import ./helpers { decide, drowned, kept, kinds, lineages, options_of, part, points, targets_of }
import ./jobs { Job }

test "a lighter idle number lets a class grow, and is still blended" {
  targets = targets_of([("faulty", 5)])
  expect to_targets(drowned(), targets, options_of(neighbors: 1)) fails NoParents {
    isolated: 2,
    ..,
  }

  options = options_of(neighbors: 1, weights: [(:number(1), each(0.5, 0.0))])
  dataset = to_targets(drowned(), targets, options)
  expect dataset.neighborhoods[0] == Neighborhood { kind: :safe, neighbors: [1] }
  expect dataset.neighborhoods[1] == Neighborhood { kind: :safe, neighbors: [0] }
  expect lineages(dataset).size == 3
  for row in dataset.rows[4..] {
    expect row.record.numbers[1].is_near(100.0 * row.record.numbers[0], 1e-12)
  }
}

test "the least and the greatest weights are allowed" {
  (weight, kind) = each((0.001, Kind.safe), (1000.0, Kind.isolated))
  options = options_of(neighbors: 1, weights: [(:number(1), weight)])
  expect kinds(classify(drowned(), "faulty", options)) == [kind, kind]
}

test "a feature of weight 0 decides nothing, whatever it holds" (
  job: Job,
  xs: List<F64>,
  texts: List<Text>,
) {
  records = job.records()
  var options = job.options(records)
  column = Size(each(0, 1))
  options.weights[:number(column)] = 0.0
  is_category_idle = each(false, true)
  if is_category_idle { options.weights[:category(0)] = 0.0 }

  numbers = xs.filter(x => x.is_finite()) + [F64.max_value(), -F64.max_value(), 5e-324]
  var changed = copy records
  for at, edit record in changed {
    record.numbers[column] = numbers[at % numbers.size]
    if is_category_idle { record.categories[0] = texts.get(at) else "serial {at}" }
  }

  expect decide(changed, job.targets(), options) == decide(records, job.targets(), options)
}

test "a unit keeps one wild reading from flattening its feature" (seed: Int) {
  records = points("faulty", [(0.0, 0.0), (1.0, 1.0)])
    + points("good", [(10.0, 0.0), (11.0, 1.0), (999999.0, 0.0)])
  one = options_of(neighbors: 1)
  flattened = classify(records, "faulty", one)
  expect flattened[0] == Neighborhood { kind: :isolated, neighbors: [2] }
  expect flattened[1] == Neighborhood { kind: :isolated, neighbors: [3] }
  expect kinds(classify(records, "faulty", options_of(neighbors: 1, units: [(0, 1.0)])))
    == [:safe, :safe]

  options = options_of(neighbors: 2, seed: seed, units: [(0, 1.0)])
  dataset = to_targets(records, targets_of([("good", 2)]), options)
  expect kinds(dataset.neighborhoods) == [:borderline, :borderline]
  expect kept(dataset) == [0, 1, 3, 4]
}

test "a unit may be tiny, and as tiny as it likes if its weight is 0" {
  (unit, weight, kind) = each((1e-97, 1.0, Kind.isolated), (1e-99, 0.0, Kind.safe))
  options = options_of(neighbors: 1, weights: [(:number(1), weight)], units: [(1, unit)])
  expect kinds(classify(drowned(), "faulty", options)) == [kind, kind]
}

test "a category's weight is set against a number's weighted units" {
  records = [
    part("faulty", [0.0], "steel"),
    part("good", [3.0], "steel"),
    part("good", [0.0], "brass"),
    part("good", [5.0], "steel"),
  ]

  (weight, expected) = each((0.0, [2, 1, 3]), (1.0, [2, 1, 3]), (2.0, [1, 2, 3]), (3.0, [1, 3, 2]))
  options = options_of(weights: [(:number(0), 2.0), (:category(0), weight)], units: [(0, 4.0)])
  expect classify(records, "faulty", options)[0]
    == Neighborhood { kind: :isolated, neighbors: expected.map(at => Size(at)) }
}
