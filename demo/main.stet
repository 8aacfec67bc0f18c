// Fifty faulty parts among fifty thousand good ones. A simple classifier is trained on them before
// and after rebalancing, and is scored on parts that were marked for testing.

import random { Rng }
import rebalance { Dataset, Record }

// Faulty parts tend to be wider and to vibrate more, but the two classes overlap.
fn make_part(edit rng: Rng, label: Str, is_test: Bool) -> Record {
  shift = if label == "faulty" { 2.6 } else { 0.0 }
  width = 20.0 + 0.1 * (shift + rng.normal())
  vibration = 300.0 + 25.0 * (shift + rng.normal())
  Record {
    label,
    numbers: [width, vibration],
    categories: [["steel", "brass"][rng.below(2)]],
    is_test,
  }
}

fn make_parts() -> List<Record> {
  var rng = random.new(1), parts = List<Record>()
  for _ in 0..50 { parts.push(make_part(edit rng, "faulty", false)) }
  for _ in 0..50_000 { parts.push(make_part(edit rng, "good", false)) }
  for label in ["faulty", "good"] {
    for _ in 0..100 { parts.push(make_part(edit rng, label, true)) }
  }

  parts
}

// The classifier: the majority among the training parts of about the same width and vibration.
fn predict(training: [Record], part: Record) -> Str {
  var lead = 0
  for other in training {
    if (other.numbers[0] - part.numbers[0]).abs() < 0.1
        and (other.numbers[1] - part.numbers[1]).abs() < 25.0 {
      lead += if other.label == "faulty" { 1 } else { -1 }
    }
  }

  if lead > 0 { "faulty" } else { "good" }
}

fn print_score(title: Str, training: [Record], test: [Record]) {
  flagged = test.filter(part => predict(training, part) == "faulty")
  caught = flagged.count(part => part.label == "faulty")
  Console.print(
    "{title}: {caught} of 100 faulty parts caught, and {flagged.size - caught} of 100 good ones rejected"
  )
}

fn describe(part: Record) -> Text {
  "{part.numbers[0].to_fixed(3)} mm, {part.numbers[1].to_fixed(1)} Hz, {part.categories[0]}"
}

fn print_last_row(parts: [Record], dataset: Dataset) {
  row = dataset.rows.last() else return
  :invented(from) = row.origin else return
  Console.print("Invented: {describe(row.record)}, which is {from.blend.to_fixed(2)} of the way")
  Console.print("  from part {from.first}: {describe(parts[from.first])}")
  Console.print("  to part {from.second}: {describe(parts[from.second])}")
}

fn main() {
  parts = make_parts()
  dataset = rebalance.to_targets(parts, Map.of_pairs([("faulty", 5000), ("good", 5000)]))

  for kind in rebalance.Kind.all {
    Console.print(
      "{dataset.neighborhoods.count(found => found?.kind == kind)} faulty parts are {kind}"
    )
  }

  print_last_row(parts, dataset)
  print_score("Before", parts.filter(part => not part.is_test), dataset.test)
  print_score("After", dataset.rows.map(row => row.record), dataset.test)
}
