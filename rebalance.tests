import ./core/samples { held_out, line }

// A cluster of faulty parts that ends among good ones, and one faulty part that's far from the
// rest.
fn parts() -> List<Record> {
  line("faulty", [0.0, 1.0, 2.0, 3.0, 7.0, 30.0])
    + line("good", [8.0, 9.0, 20.0, 21.0, 28.0, 29.0, 31.0, 32.0])
}

const three = Options { neighbors: 3 }

fn kinds(neighborhoods: [Neighborhood?]) -> List<Kind> {
  neighborhoods.filter_map(found => found?.kind)
}

test "rare records are safe, borderline or isolated" {
  found = classify(parts(), "faulty", three)
  expect kinds(found) == [:safe, :safe, :safe, :safe, :borderline, :isolated]
  expect found[4] == Neighborhood { kind: :borderline, neighbors: [6, 7, 3] }
  expect found[6..].all(other => other is none)
}

test "an even split of neighbors is borderline" {
  records = line("faulty", [0.0, 1.0]) + line("good", [2.0])
  expect kinds(classify(records, "faulty")) == [:borderline, :borderline]
}

test "a record with no neighbors is isolated" {
  expect kinds(classify(line("faulty", [0.0]), "faulty")) == [:isolated]
  expect classify([], "faulty").is_empty()
}

test "test records aren't classed, and don't keep a record from being isolated" {
  records = parts() + held_out(line("faulty", [30.0, 30.0]))
  expect classify(records, "faulty", three) == classify(parts(), "faulty", three) + [none, none]
}

test "records with only categories are classed" {
  records = [("a", "x"), ("a", "x"), ("a", "y"), ("b", "y")].map(((label, category)) => Record {
    label,
    categories: [category],
  })

  expect kinds(classify(records, "a", Options { neighbors: 1 })) == [:safe, :safe, :isolated]
}

test "a bad record is refused before anything is classed" {
  expect classify(line("a", [0.0, F64.nan()]), "a") fails BadRecord { position: 1, .. }
}
