// When `to_targets` and `classify` refuse a call, and what the failure says.

import rebalance {
  BadDescription, BadRecord, Feature, NoParents, Objection, Options, Record, classify, to_targets,
}
import ../core/samples { held_out, line }
import ./helpers { count_of, drowned, options_of, parts, scratched, targets_of }
import ./jobs { Job }

// Rebalancing is tried with no rare class, and with one that lacks parents.
fn expect_refused(options: Options, expected: BadDescription, records: [Record] = drowned()) {
  var problems = List<BadDescription>()
  _ = classify(records, "faulty", options) catch BadDescription(problem) { problems.push(problem) }

  for targets in [targets_of([]), targets_of([("lost", 5)])] {
    _ = to_targets(records, targets, options) catch BadDescription(problem) {
      problems.push(problem)
    }
  }

  expect problems == List.filled(3, expected)
}

// Whether two of the class's records are neighbors, and each has a neighbor of its class.
fn can_grow(records: [Record], label: Str, options: Options) -> Bool {
  kin = classify(records, label, options).map(found => if found is some(one) {
    one.neighbors.filter(at => records[at].label == label)
  } else {
    []
  })

  kin.any(near => near.any(at => not kin[at].is_empty()))
}

test "a bad record is refused before anything is classed" {
  expect classify(line("a", [0.0, F64.nan()]), "a") fails BadRecord { position: 1, .. }
}

test "a bad record is refused before anything is drawn" {
  records = parts() + [Record { label: "good" }]
  expect to_targets(records, Map()) fails BadRecord { position: 14, flaw: :number_count(1, 0) }
}

test "a NaN makes a bad record whatever its weight, and that's reported first" {
  var records = drowned()
  records[3].numbers[1] = F64.nan()
  options = options_of(weights: [(:number(1), each(-1.0, 0.0))])
  expect classify(records, "faulty", options) fails BadRecord { position: 3, flaw: :not_finite(1) }
  expect to_targets(records, Map(), options) fails BadRecord { position: 3, flaw: :not_finite(1) }
}

test "a bad record is reported before a bad step" {
  var records = scratched()
  records[3].numbers[0] = F64.nan()
  options = options_of(neighbors: 1, steps: [(0, 0.0)])
  expect classify(records, "faulty", options) fails BadRecord { position: 3, flaw: :not_finite(0) }
  expect to_targets(records, Map(), options) fails BadRecord { position: 3, flaw: :not_finite(0) }
}

test "a weight that isn't allowed, or is for no feature, is refused" {
  (feature, weight, reason) = each(
    (Feature.number(1), -1.0, Objection.bad_weight),
    (Feature.number(1), 0.0009, Objection.bad_weight),
    (Feature.number(1), 1001.0, Objection.bad_weight),
    (Feature.number(1), F64.nan(), Objection.bad_weight),
    (Feature.number(2), 1.0, Objection.no_such_feature),
    (Feature.category(0), 1.0, Objection.no_such_feature),
  )

  expect_refused(options_of(weights: [(feature, weight)]), BadDescription { feature, reason })
}

test "a unit that isn't allowed, or is too small for the values, is refused" {
  for unit in [0.0, -1.0, F64.infinity(), F64.nan()] {
    expect_refused(options_of(units: [(1, unit)]), BadDescription {
      feature: :number(1),
      reason: :bad_unit,
    })
  }

  expect_refused(options_of(units: [(1, 1e-99)]), BadDescription {
    feature: :number(1),
    reason: :too_many_units(1),
  })

  expect_refused(options_of(units: [(2, 1.0)]), BadDescription {
    feature: :number(2),
    reason: :no_such_feature,
  })
}

test "a step that isn't allowed, or is for no number, is refused" {
  step = each(0.0, -1.0, F64.infinity(), F64.nan())
  expect_refused(
    options_of(neighbors: 1, steps: [(0, step)]),
    BadDescription { feature: :number(0), reason: :bad_step },
    scratched(),
  )
  expect_refused(
    options_of(neighbors: 1, units: [(0, -1.0)], steps: [(0, step)]),
    BadDescription { feature: :number(0), reason: :bad_unit },
    scratched(),
  )
  expect_refused(
    options_of(neighbors: 1, steps: [(1, 1.0)]),
    BadDescription { feature: :number(1), reason: :no_such_feature },
    scratched(),
  )
}

test "a class that can't grow is explained, but one that needn't grow needs no parents" {
  records = parts() + line("cracked", [50.0])
  expect to_targets(records, targets_of([("cracked", 2)])) fails NoParents {
    label: "cracked",
    reason: :too_few_records,
    training: 1,
    ..,
  }

  expect to_targets(records, targets_of([("misspelled", 2)])) fails NoParents {
    label: "misspelled",
    reason: :too_few_records,
    training: 0,
    ..,
  }

  expect count_of(to_targets(records, targets_of([("cracked", 1)])), "cracked") == 1
}

test "a class with only test records can't grow, but meets a target of zero" {
  (good, worn) = (line("good", [0.0, 1.0]), held_out(line("worn", [5.0, 6.0])))
  one = options_of(neighbors: 1)
  var message = ""
  _ = to_targets(good + worn, targets_of([("worn", 1)]), one) catch problem {
    message = "{problem}"
  }

  expect message
    == "class \"worn\" lacks suitable parents: it takes two training records "
      + "(it has 0 for training, 0 of them isolated, and 2 for testing)"

  dataset = to_targets(good + worn, targets_of([("worn", 0)]), one)
  expect dataset.rows.map(row => row.record) == good and dataset.test == worn
}

test "of several classes that lack parents, the earliest in the input is named" {
  records = held_out(line("bent", [0.0])) + parts() + line("cracked", [50.0]) + line("bent", [60.0])
  targets = targets_of([("lost", 2), ("bent", 2), ("cracked", 2)])
  expect to_targets(records, targets) fails NoParents { label: "cracked", .. }
}

test "a job is refused only if a class that has to grow has no pair of neighbors" (job: Job) {
  records = job.records()
  is_possible = job.targets().all(
    (label, target) => target
        <= records.count(record => record.label == label and not record.is_test)
      or can_grow(records, label, job.options(records))
  )
  expect (job.run(records) is not none) == is_possible
}
