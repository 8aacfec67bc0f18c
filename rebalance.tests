import ./core/samples { held_out, line }

// A cluster of faulty parts that ends among good ones, and one faulty part that's far from the
// rest.
fn parts() -> List<Record> {
  line("faulty", [0.0, 1.0, 2.0, 3.0, 7.0, 30.0])
    + line("good", [8.0, 9.0, 20.0, 21.0, 28.0, 29.0, 31.0, 32.0])
}

const three = Options { neighbors: 3 }

fn kinds(neighborhoods: [Neighborhood?]) -> List<Kind> {
  neighborhoods.filter_map(found => found?.kind)
}

test "rare records are safe, borderline or isolated" {
  found = classify(parts(), "faulty", three)
  expect kinds(found) == [:safe, :safe, :safe, :safe, :borderline, :isolated]
  expect found[4] == Neighborhood { kind: :borderline, neighbors: [6, 7, 3] }
  expect found[6..].all(other => other is none)
}

test "an even split of neighbors is borderline" {
  records = line("faulty", [0.0, 1.0]) + line("good", [2.0])
  expect kinds(classify(records, "faulty")) == [:borderline, :borderline]
}

test "a record with no neighbors is isolated" {
  expect kinds(classify(line("faulty", [0.0]), "faulty")) == [:isolated]
  expect classify([], "faulty").is_empty()
}

test "test records aren't classed, and don't keep a record from being isolated" {
  records = parts() + held_out(line("faulty", [30.0, 30.0]))
  expect classify(records, "faulty", three) == classify(parts(), "faulty", three) + [none, none]
}

test "records with only categories are classed" {
  records = [("a", "x"), ("a", "x"), ("a", "y"), ("b", "y")].map(((label, category)) => Record {
    label,
    categories: [category],
  })

  expect kinds(classify(records, "a", Options { neighbors: 1 })) == [:safe, :safe, :isolated]
}

test "a bad record is refused before anything is classed" {
  expect classify(line("a", [0.0, F64.nan()]), "a") fails BadRecord { position: 1, .. }
}

fn targets_of(pairs: [(Text, Size)]) -> Targets { Map.of_pairs(pairs) }

fn Dataset.count(self, label: Str) -> Int { @rows.count(row => row.record.label == label) }

fn Dataset.kept(self) -> List<Size> {
  @rows.filter_map(row => if row.origin is :original(at) { some(at) } else { none })
}

test "a rare class grows, and a common one is thinned from the border" {
  dataset = to_targets(parts(), targets_of([("faulty", 20), ("good", 6)]), three)
  expect dataset.count("faulty") == 20 and dataset.count("good") == 6
  expect dataset.kept() == [0, 1, 2, 3, 4, 5, 8, 9, 10, 11, 12, 13]
  expect dataset.neighborhoods == classify(parts(), "faulty", three)
  for row in dataset.rows[12..] {
    expect row.origin is :invented(_) and 0.0 <= row.record.numbers[0] <= 7.0
  }
}

test "thinning starts at the border even if no class grows" {
  expect to_targets(parts(), targets_of([("good", 6)]), three).kept()
    == [0, 1, 2, 3, 4, 5, 8, 9, 10, 11, 12, 13]
}

test "with no targets, nothing changes" {
  expect to_targets(parts(), Map()).rows.map(row => row.record) == parts()
  expect to_targets([], Map()).rows.is_empty()
}

test "a target of zero removes a class, or is already met" {
  dataset = to_targets(parts(), targets_of([("faulty", 0), ("lost", 0)]))
  expect dataset.rows.map(row => row.record) == parts()[6..]
}

test "test records are handed back, and don't count toward a target" {
  test = held_out(line("faulty", [1.5, 2.5]) + line("good", [9.0]))
  dataset = to_targets(test + parts(), targets_of([("faulty", 7), ("good", 0)]))
  expect dataset.test == test and dataset.count("faulty") == 7 and dataset.count("good") == 0
}

test "a class that can't grow is explained, but one that needn't grow needs no parents" {
  records = parts() + line("cracked", [50.0])
  expect to_targets(records, targets_of([("cracked", 2)])) fails NoParents {
    label: "cracked",
    reason: :too_few_records,
    training: 1,
    ..,
  }

  expect to_targets(records, targets_of([("misspelled", 2)])) fails NoParents {
    label: "misspelled",
    reason: :too_few_records,
    training: 0,
    ..,
  }

  expect to_targets(records, targets_of([("cracked", 1)])).count("cracked") == 1
}

test "a bad record is refused before anything is drawn" {
  records = parts() + [Record { label: "good" }]
  expect to_targets(records, Map()) fails BadRecord { position: 14, flaw: :number_count(1, 0) }
}

test "the seed decides the dataset, and the order of the targets doesn't" {
  dataset = to_targets(parts(), targets_of([("faulty", 20), ("good", 3)]))
  reversed = targets_of([("good", 3), ("faulty", 20)])
  expect to_targets(parts(), reversed) == dataset
  expect to_targets(parts(), reversed, Options { seed: 1 }) != dataset
}
