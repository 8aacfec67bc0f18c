import ./core/samples { held_out, line, look_alikes }
import ./tests/helpers {
  classed, count_of, drowned, invented, kept, kinds, lineages, options_of, parts, scratched,
  targets_of,
}
import ./tests/jobs { Job }

test "test records aren't classed, and don't keep a record from being isolated" {
  records = parts() + held_out(line("faulty", [30.0, 30.0]))
  options = options_of(neighbors: 3)
  expect classify(records, "faulty", options) == classify(parts(), "faulty", options) + [none, none]
}

test "a test record is nobody's neighbor" {
  found = classify(held_out(line("a", [0.0])) + line("a", [0.0, 5.0]), "a")
  expect found[1] == Neighborhood { kind: :safe, neighbors: [2] }
}

test "a bad record is refused before anything is classed" {
  expect classify(line("a", [0.0, F64.nan()]), "a") fails BadRecord { position: 1, .. }
}

test "a rare class grows, and a common one is thinned from the border" {
  dataset = to_targets(parts(), targets_of([("faulty", 20), ("good", 6)]), options_of(neighbors: 3))
  expect count_of(dataset, "faulty") == 20 and count_of(dataset, "good") == 6
  expect kept(dataset) == [0, 1, 2, 3, 4, 5, 8, 9, 10, 11, 12, 13]
  expect dataset.neighborhoods == classify(parts(), "faulty", options_of(neighbors: 3))
  for row in dataset.rows[12..] {
    expect row.origin is :invented(_) and 0.0 <= row.record.numbers[0] <= 7.0
  }
}

test "thinning starts at the border even if no class grows" {
  expect kept(to_targets(parts(), targets_of([("good", 6)]), options_of(neighbors: 3)))
    == [0, 1, 2, 3, 4, 5, 8, 9, 10, 11, 12, 13]
}

test "with no targets, nothing changes" {
  expect to_targets(parts(), Map()).rows.map(row => row.record) == parts()
  expect to_targets([], Map()).rows.is_empty()
}

test "a target of zero removes a class, or is already met" {
  dataset = to_targets(parts(), targets_of([("faulty", 0), ("lost", 0)]))
  expect dataset.rows.map(row => row.record) == parts()[6..]
}

test "test records are handed back, and don't count toward a target" {
  test = held_out(line("faulty", [1.5, 2.5]) + line("good", [9.0]))
  dataset = to_targets(test + parts(), targets_of([("faulty", 7), ("good", 0)]))
  expect dataset.test == test
  expect count_of(dataset, "faulty") == 7 and count_of(dataset, "good") == 0
}

test "a class that can't grow is explained, but one that needn't grow needs no parents" {
  records = parts() + line("cracked", [50.0])
  expect to_targets(records, targets_of([("cracked", 2)])) fails NoParents {
    label: "cracked",
    reason: :too_few_records,
    training: 1,
    ..,
  }

  expect to_targets(records, targets_of([("misspelled", 2)])) fails NoParents {
    label: "misspelled",
    reason: :too_few_records,
    training: 0,
    ..,
  }

  expect count_of(to_targets(records, targets_of([("cracked", 1)])), "cracked") == 1
}

test "a class with only test records can't grow, but meets a target of zero" {
  (good, worn) = (line("good", [0.0, 1.0]), held_out(line("worn", [5.0, 6.0])))
  one = options_of(neighbors: 1)
  var message = ""
  _ = to_targets(good + worn, targets_of([("worn", 1)]), one) catch problem {
    message = "{problem}"
  }

  expect message
    == "class \"worn\" lacks suitable parents: it takes two training records "
      + "(it has 0 for training, 0 of them isolated, and 2 for testing)"

  dataset = to_targets(good + worn, targets_of([("worn", 0)]), one)
  expect dataset.rows.map(row => row.record) == good and dataset.test == worn
}

test "labels that differ only in case or spaces are different classes" {
  other = each("Faulty", "faulty ")
  records = line("faulty", [0.0, 2.0]) + line(other, [1.0])
  expect kinds(classify(records, "faulty", options_of(neighbors: 1))) == [:isolated, :isolated]

  dataset = to_targets(records, targets_of([("faulty", 4)]))
  expect count_of(dataset, "faulty") == 4 and count_of(dataset, other) == 1
}

test "a bad record is refused before anything is drawn" {
  records = parts() + [Record { label: "good" }]
  expect to_targets(records, Map()) fails BadRecord { position: 14, flaw: :number_count(1, 0) }
}

test "of several classes that lack parents, the earliest in the input is named" {
  records = held_out(line("bent", [0.0])) + parts() + line("cracked", [50.0]) + line("bent", [60.0])
  targets = targets_of([("lost", 2), ("bent", 2), ("cracked", 2)])
  expect to_targets(records, targets) fails NoParents { label: "cracked", .. }
}

// The A at 2 crowds the faulty parts, and the A at 30 crowds the B.
fn two_grades() -> List<Record> {
  line("faulty", [0.0, 1.0])
    + line("A", [2.0, 30.0, 50.0, 51.0, 52.0])
    + line("B", [28.0, 29.0, 31.0, 32.0])
}

test "a class that's thinned isn't rare, though it's smaller than another" (seed: Int) {
  targets = targets_of([("A", 4), ("B", 3)])
  dataset = to_targets(two_grades(), targets, options_of(neighbors: 2, seed: seed))
  expect kept(dataset)[..6] == [0, 1, 3, 4, 5, 6]
  expect classed(dataset) == [0, 1]
}

test "a class that stays at its size is rare if it's smaller than one that's thinned" (seed: Int) {
  targets = each(targets_of([("A", 4), ("B", 4)]), targets_of([("A", 4)]))
  dataset = to_targets(two_grades(), targets, options_of(neighbors: 2, seed: seed))
  expect kept(dataset) == [0, 1, 2, 4, 5, 6, 7, 8, 9, 10]
  expect classed(dataset) == [0, 1, 7, 8, 9, 10]
}

test "a weight that isn't allowed, or is for no feature, is refused" {
  (feature, weight, reason) = each(
    (Feature.number(1), -1.0, Objection.bad_weight),
    (Feature.number(1), 0.0009, Objection.bad_weight),
    (Feature.number(1), 1001.0, Objection.bad_weight),
    (Feature.number(1), F64.nan(), Objection.bad_weight),
    (Feature.number(2), 1.0, Objection.no_such_feature),
    (Feature.category(0), 1.0, Objection.no_such_feature),
  )

  expect_refused(options_of(weights: [(feature, weight)]), BadDescription { feature, reason })
}

// Rebalancing is tried with no rare class, and with one that lacks parents.
fn expect_refused(options: Options, expected: BadDescription, records: [Record] = drowned()) {
  var problems = List<BadDescription>()
  _ = classify(records, "faulty", options) catch BadDescription(problem) { problems.push(problem) }

  for targets in [targets_of([]), targets_of([("lost", 5)])] {
    _ = to_targets(records, targets, options) catch BadDescription(problem) {
      problems.push(problem)
    }
  }

  expect problems == List.filled(3, expected)
}

test "a NaN makes a bad record whatever its weight, and that's reported first" {
  var records = drowned()
  records[3].numbers[1] = F64.nan()
  options = options_of(weights: [(:number(1), each(-1.0, 0.0))])
  expect classify(records, "faulty", options) fails BadRecord { position: 3, flaw: :not_finite(1) }
  expect to_targets(records, Map(), options) fails BadRecord { position: 3, flaw: :not_finite(1) }
}

test "a unit that isn't allowed, or is too small for the values, is refused" {
  for unit in [0.0, -1.0, F64.infinity(), F64.nan()] {
    expect_refused(options_of(units: [(1, unit)]), BadDescription {
      feature: :number(1),
      reason: :bad_unit,
    })
  }

  expect_refused(options_of(units: [(1, 1e-99)]), BadDescription {
    feature: :number(1),
    reason: :too_many_units(1),
  })

  expect_refused(options_of(units: [(2, 1.0)]), BadDescription {
    feature: :number(2),
    reason: :no_such_feature,
  })
}

test "a step that isn't allowed, or is for no number, is refused" {
  step = each(0.0, -1.0, F64.infinity(), F64.nan())
  expect_refused(
    options_of(neighbors: 1, steps: [(0, step)]),
    BadDescription { feature: :number(0), reason: :bad_step },
    scratched(),
  )
  expect_refused(
    options_of(neighbors: 1, units: [(0, -1.0)], steps: [(0, step)]),
    BadDescription { feature: :number(0), reason: :bad_unit },
    scratched(),
  )
  expect_refused(
    options_of(neighbors: 1, steps: [(1, 1.0)]),
    BadDescription { feature: :number(1), reason: :no_such_feature },
    scratched(),
  )
}

test "a bad record is reported before a bad step" {
  var records = scratched()
  records[3].numbers[0] = F64.nan()
  options = options_of(neighbors: 1, steps: [(0, 0.0)])
  expect classify(records, "faulty", options) fails BadRecord { position: 3, flaw: :not_finite(0) }
  expect to_targets(records, Map(), options) fails BadRecord { position: 3, flaw: :not_finite(0) }
}

// The tests below run on generated datasets.

test "an invented row is just what its parents and blend give" (job: Job) {
  records = job.records()
  dataset = job.run(records) else return
  for row in dataset.rows {
    :invented(Lineage { first, second, blend }) = row.origin else continue
    expect 0.0 <= blend < 1.0
    expect row.record.categories == records[if blend < 0.5 { first } else { second }].categories
    for i, x in row.record.numbers {
      start = records[first].numbers[i]
      expect x.is_near(start + blend * (records[second].numbers[i] - start), 1e-9)
    }
  }
}

test "test records have no effect on the training rows" (job: Job, extra: Record) {
  records = job.records()
  with_test = job.run([Record { ..extra, is_test: true }] + records)
  without = job.run(records.filter(record => not record.is_test))
  expect with_test.map(dataset => dataset.rows.map(row => row.record))
    == without.map(dataset => dataset.rows.map(row => row.record))
}

// Whether two of the class's records are neighbors, and each has a neighbor of its class.
fn can_grow(records: [Record], label: Str, options: Options) -> Bool {
  kin = classify(records, label, options).map(found => if found is some(one) {
    one.neighbors.filter(at => records[at].label == label)
  } else {
    []
  })

  kin.any(near => near.any(at => not kin[at].is_empty()))
}

test "a job is refused only if a class that has to grow has no pair of neighbors" (job: Job) {
  records = job.records()
  is_possible = job.targets().all(
    (label, target) => target
        <= records.count(record => record.label == label and not record.is_test)
      or can_grow(records, label, job.options(records))
  )
  expect (job.run(records) is not none) == is_possible
}

// How many safe or borderline records of other classes have this one as a neighbor.
fn Dataset.crowding(self, records: [Record], at: Size) -> Int {
  var crowded = 0
  for rare, item in @neighborhoods {
    if item is some(found)
        and found.kind != :isolated
        and found.neighbors.has(at)
        and records[rare].label != records[at].label {
      crowded += 1
    }
  }

  crowded
}

test "no record is thinned while one that crowds more rare records is kept" (job: Job) {
  (records, label) = each((job.records(), "good"), (look_alikes(job.seed, 60), "steel"))
  members = List
    .filled_by(records.size, at => Size(at))
    .filter(at => records[at].label == label and not records[at].is_test)
  for target in 0..members.size {
    dataset = to_targets(records, targets_of([(label, target)]), job.options(records))
    left = kept(dataset)
    most_kept =
      members.filter(at => left.has(at)).map(at => dataset.crowding(records, at)).max() else 0
    expect members.all(at => left.has(at) or dataset.crowding(records, at) >= most_kept)
  }
}

test "where a thinned class lies, away from the rare records, doesn't decide which go" (job: Job) {
  records = job.records_in_line()
  targets = Map.of([("good", job.good), ("worn", job.worn)], ((label, wanted)) => {
    size = records.count(record => record.label == label and not record.is_test)
    (Text(label), Size(wanted % max(size, 1)))
  })

  near_faulty =
    classify(records, "faulty", job.options(records)).flat_map(found => found?.neighbors else [])
  label = each("good", "worn")
  var moved = copy records
  for at, edit record in moved {
    if record.label == label and not near_faulty.has(at) { record.numbers[0] += 1000.0 }
  }

  expect kept(to_targets(moved, targets, job.options(records)))
    == kept(to_targets(records, targets, job.options(records)))
}

test "each record starts its share of the new rows, with each of its partners" (job: Job) {
  records = job.records()
  around = classify(records, "worn", job.options(records))
  may_be_parent = around.map(found => found?.kind is some(:safe | :borderline))
  partners = List.filled_by(records.size, at => if may_be_parent[at] and around[at] is some(found) {
    found.neighbors.filter(other => may_be_parent[other]).sorted()
  } else {
    []
  })

  // With this many rounds, the chance of missing a given partner is under 1 in 10^13.
  shares = List.filled_by(records.size, at => if partners[at].is_empty() {
    0
  } else if around[at]?.kind == :borderline {
    3 * 200
  } else {
    200
  })

  target = around.count(found => found is not none) + shares.sum()
  drawn = lineages(to_targets(records, targets_of([("worn", target)]), job.options(records)))
  for at, share in shares {
    seconds = drawn.filter(from => from.first == at).map(from => from.second)
    expect seconds.size == share and Set.of(seconds).keys().sorted() == partners[at]
  }
}

test "any finite numbers can be rebalanced, unless the rare ones are all equal" (
  rare: [F64; 3],
  common: [F64; 2],
) {
  records = line("faulty", rare) + line("good", common)
  targets = targets_of([("faulty", 9), ("good", 1)])
  if not records.all(record => record.numbers[0].is_finite()) {
    expect to_targets(records, targets) fails BadRecord { .. }
  } else if rare.all(x => x == rare[0]) {
    expect to_targets(records, targets) fails NoParents { reason: :too_isolated, isolated: 3, .. }
  } else {
    expect to_targets(records, targets).rows.all(row => row.record.numbers[0].is_finite())
  }
}
