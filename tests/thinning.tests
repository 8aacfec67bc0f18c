// Which classes are rare, and which of a common class's records are thinned for crowding them.

import rebalance { Dataset, Record, classify, to_targets }
import ../core/samples { line, look_alikes }
import ./helpers { classed, kept, options_of, parts, targets_of }
import ./jobs { Job }

// The A at 2 crowds the faulty parts, and the A at 30 crowds the B.
fn two_grades() -> List<Record> {
  line("faulty", [0.0, 1.0])
    + line("A", [2.0, 30.0, 50.0, 51.0, 52.0])
    + line("B", [28.0, 29.0, 31.0, 32.0])
}

// How many safe or borderline records of other classes have this one as a neighbor.
fn Dataset.crowding(self, records: [Record], at: Size) -> Int {
  var crowded = 0
  for rare, item in @neighborhoods {
    if item is some(found)
        and found.kind != :isolated
        and found.neighbors.has(at)
        and records[rare].label != records[at].label {
      crowded += 1
    }
  }

  crowded
}

test "thinning starts at the border even if no class grows" {
  expect kept(to_targets(parts(), targets_of([("good", 6)]), options_of(neighbors: 3)))
    == [0, 1, 2, 3, 4, 5, 8, 9, 10, 11, 12, 13]
}

test "a class that's thinned isn't rare, though it's smaller than another" (seed: Int) {
  targets = targets_of([("A", 4), ("B", 3)])
  dataset = to_targets(two_grades(), targets, options_of(neighbors: 2, seed: seed))
  expect kept(dataset)[..6] == [0, 1, 3, 4, 5, 6]
  expect classed(dataset) == [0, 1]
}

test "a class that stays at its size is rare if it's smaller than one that's thinned" (seed: Int) {
  targets = each(targets_of([("A", 4), ("B", 4)]), targets_of([("A", 4)]))
  dataset = to_targets(two_grades(), targets, options_of(neighbors: 2, seed: seed))
  expect kept(dataset) == [0, 1, 2, 4, 5, 6, 7, 8, 9, 10]
  expect classed(dataset) == [0, 1, 7, 8, 9, 10]
}

test "no record is thinned while one that crowds more rare records is kept" (job: Job) {
  (records, label) = each((job.records(), "good"), (look_alikes(job.seed, 60), "steel"))
  members = List
    .filled_by(records.size, at => Size(at))
    .filter(at => records[at].label == label and not records[at].is_test)
  for target in 0..members.size {
    dataset = to_targets(records, targets_of([(label, target)]), job.options(records))
    left = kept(dataset)
    most_kept =
      members.filter(at => left.has(at)).map(at => dataset.crowding(records, at)).max() else 0
    expect members.all(at => left.has(at) or dataset.crowding(records, at) >= most_kept)
  }
}

test "where a thinned class lies, away from the rare records, doesn't decide which go" (job: Job) {
  records = job.records_in_line()
  targets = Map.of([("good", job.good), ("worn", job.worn)], ((label, wanted)) => {
    size = records.count(record => record.label == label and not record.is_test)
    (Text(label), Size(wanted % max(size, 1)))
  })

  near_faulty =
    classify(records, "faulty", job.options(records)).flat_map(found => found?.neighbors else [])
  label = each("good", "worn")
  var moved = copy records
  for at, edit record in moved {
    if record.label == label and not near_faulty.has(at) { record.numbers[0] += 1000.0 }
  }

  expect kept(to_targets(moved, targets, job.options(records)))
    == kept(to_targets(records, targets, job.options(records)))
}
