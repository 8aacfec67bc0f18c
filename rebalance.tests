// The main job: each class ends at its target, new rows are drawn between neighbors, and test
// records take no part. Each other rule has a file in tests/.

import ./core/samples { held_out, line }
import ./tests/helpers { count_of, kept, kinds, lineages, options_of, parts, targets_of }
import ./tests/jobs { Job }

test "a rare class grows, and a common one is thinned from the border" {
  dataset = to_targets(parts(), targets_of([("faulty", 20), ("good", 6)]), options_of(neighbors: 3))
  expect count_of(dataset, "faulty") == 20 and count_of(dataset, "good") == 6
  expect kept(dataset) == [0, 1, 2, 3, 4, 5, 8, 9, 10, 11, 12, 13]
  expect dataset.neighborhoods == classify(parts(), "faulty", options_of(neighbors: 3))
  for row in dataset.rows[12..] {
    expect row.origin is :invented(_) and 0.0 <= row.record.numbers[0] <= 7.0
  }
}

test "with no targets, nothing changes" {
  expect to_targets(parts(), Map()).rows.map(row => row.record) == parts()
  expect to_targets([], Map()).rows.is_empty()
}

test "a target of zero removes a class, or is already met" {
  dataset = to_targets(parts(), targets_of([("faulty", 0), ("lost", 0)]))
  expect dataset.rows.map(row => row.record) == parts()[6..]
}

test "labels that differ only in case or spaces are different classes" {
  other = each("Faulty", "faulty ")
  records = line("faulty", [0.0, 2.0]) + line(other, [1.0])
  expect kinds(classify(records, "faulty", options_of(neighbors: 1))) == [:isolated, :isolated]

  dataset = to_targets(records, targets_of([("faulty", 4)]))
  expect count_of(dataset, "faulty") == 4 and count_of(dataset, other) == 1
}

test "any finite numbers can be rebalanced, unless the rare ones are all equal" (
  rare: [F64; 3],
  common: [F64; 2],
) {
  records = line("faulty", rare) + line("good", common)
  targets = targets_of([("faulty", 9), ("good", 1)])
  if not records.all(record => record.numbers[0].is_finite()) {
    expect to_targets(records, targets) fails BadRecord { .. }
  } else if rare.all(x => x == rare[0]) {
    expect to_targets(records, targets) fails NoParents { reason: :too_isolated, isolated: 3, .. }
  } else {
    expect to_targets(records, targets).rows.all(row => row.record.numbers[0].is_finite())
  }
}

// The tests below run on generated datasets.

test "an invented row is just what its parents and blend give" (job: Job) {
  records = job.records()
  dataset = job.run(records) else return
  for row in dataset.rows {
    :invented(Lineage { first, second, blend }) = row.origin else continue
    expect 0.0 <= blend < 1.0
    expect row.record.categories == records[if blend < 0.5 { first } else { second }].categories
    for i, x in row.record.numbers {
      start = records[first].numbers[i]
      expect x.is_near(start + blend * (records[second].numbers[i] - start), 1e-9)
    }
  }
}

test "each record starts its share of the new rows, with each of its partners" (job: Job) {
  records = job.records()
  around = classify(records, "worn", job.options(records))
  may_be_parent = around.map(found => found?.kind is some(:safe | :borderline))
  partners = List.filled_by(records.size, at => if may_be_parent[at] and around[at] is some(found) {
    found.neighbors.filter(other => may_be_parent[other]).sorted()
  } else {
    []
  })

  // With this many rounds, the chance of missing a given partner is under 1 in 10^13.
  shares = List.filled_by(records.size, at => if partners[at].is_empty() {
    0
  } else if around[at]?.kind == :borderline {
    3 * 200
  } else {
    200
  })

  target = around.count(found => found is not none) + shares.sum()
  drawn = lineages(to_targets(records, targets_of([("worn", target)]), job.options(records)))
  for at, share in shares {
    seconds = drawn.filter(from => from.first == at).map(from => from.second)
    expect seconds.size == share and Set.of(seconds).keys().sorted() == partners[at]
  }
}

test "test records are handed back, and don't count toward a target" {
  test = held_out(line("faulty", [1.5, 2.5]) + line("good", [9.0]))
  dataset = to_targets(test + parts(), targets_of([("faulty", 7), ("good", 0)]))
  expect dataset.test == test
  expect count_of(dataset, "faulty") == 7 and count_of(dataset, "good") == 0
}

test "test records aren't classed, and don't keep a record from being isolated" {
  records = parts() + held_out(line("faulty", [30.0, 30.0]))
  options = options_of(neighbors: 3)
  expect classify(records, "faulty", options) == classify(parts(), "faulty", options) + [none, none]
}

test "a test record is nobody's neighbor" {
  found = classify(held_out(line("a", [0.0])) + line("a", [0.0, 5.0]), "a")
  expect found[1] == Neighborhood { kind: :safe, neighbors: [2] }
}

test "test records have no effect on the training rows" (job: Job, extra: Record) {
  records = job.records()
  with_test = job.run([Record { ..extra, is_test: true }] + records)
  without = job.run(records.filter(record => not record.is_test))
  expect with_test.map(dataset => dataset.rows.map(row => row.record))
    == without.map(dataset => dataset.rows.map(row => row.record))
}
