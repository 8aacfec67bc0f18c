// The seed decides the dataset, and gives the same one in every version of the package.
//
// Two hashes pin the datasets of the 200 fixed jobs, so a change in either is a change that users
// would see. Neither covers all that the other does:
// - `choices_hash` has the neighborhoods, kept records, parents and blends, with nothing described.
//   Each job is run on its coarse records, and again with a finer number added.
// - `rows_hash` has every row bit for bit, both with and without weights and units.

import fnv
import rebalance { Dataset, Description, NoParents, Options, Record, Weights, to_targets }
import ../core/plain { Ruler }
import ../core/samples { line }
import ./helpers { classed, kept, lineages, parts, targets_of }
import ./jobs { Job }

const choices_hash: u64 = 18030063468730532126
const rows_hash: u64 = 609378090447784942

// `choices_hash` leaves this job out, since it was taken from a version that gave the job wrong
// neighbors. Its neighbors are compared with exact arithmetic instead.
const unhashed_seed = 143

fn fixed_jobs() -> List<Job> { List.filled_by(200, seed => Job.fixed(u8(seed))) }

fn hash_choices(run: fn(Job, [Record]) -> Dataset?) -> u64 {
  var text = ""
  for job in fixed_jobs() {
    if job.seed == unhashed_seed { continue }
    fine = job.records().map(record => Record {
      ..record,
      numbers: record.numbers + [(record.numbers[0] + record.numbers[1]).sqrt()],
    })

    for records in [job.records(), fine] {
      dataset = run(job, records) else continue
      text.add("{dataset.neighborhoods.filter_map(found => found)} {kept(dataset)}")
      text.add("{lineages(dataset)}")
    }
  }

  fnv.hash_64(text)
}

fn hash_rows() -> u64 {
  var text = ""
  for plain in fixed_jobs() {
    for job in [plain, Job { ..plain, is_described: true }] {
      dataset = job.run(job.records()) else continue
      for row in dataset.rows {
        text.add("{row.origin} {row.record.numbers.map(x => x.bits())} {row.record.categories}")
      }
    }
  }

  fnv.hash_64(text)
}

test "each seed gives the dataset that it always has" {
  expect hash_choices((job, records) => job.run(records)) == choices_hash
}

test "weights of 1 change no seed's dataset" {
  expect hash_choices((job, records) => {
    weights: Weights = Map.of_pairs([(:number(0), 1.0), (:number(1), 1.0), (:category(0), 1.0)])
    options = Options { ..job.options(records), weights }
    to_targets(records, job.targets(), options) catch NoParents(_) { return none }
  }) == choices_hash
}

test "the job that's left out of the hash of choices has exact neighbors" {
  job = Job.fixed(unhashed_seed)
  records = job.records()
  ruler = Ruler.new(records, Description {})
  dataset = job.run(records) else panic("the job can be met")
  for at in classed(dataset) {
    expect dataset.neighborhoods[at]?.neighbors
      == ruler.nearest(records, at, job.options(records).neighbors)
  }
}

test "each seed gives the features that it always has, bit for bit" {
  expect hash_rows() == rows_hash
}

test "the seed decides the dataset, and the order of the targets doesn't" {
  dataset = to_targets(parts(), targets_of([("faulty", 20), ("good", 3)]))
  reversed = targets_of([("good", 3), ("faulty", 20)])
  expect to_targets(parts(), reversed) == dataset
  expect to_targets(parts(), reversed, Options { seed: 1 }) != dataset
}

test "every bit of the seed counts" {
  targets = targets_of([("faulty", 20)])
  seed = each(1 << 8, 1 << 32, 1 << 62, Int.min_value())
  expect to_targets(parts(), targets, Options { seed }) != to_targets(parts(), targets)
}

test "two classes that grow don't share their draws" {
  records = line("faulty", [0.0, 1.0]) + line("worn", [8.0, 9.0])
  dataset = to_targets(records, targets_of([("faulty", 12), ("worn", 12)]))
  expect Set.of(lineages(dataset).map(from => from.blend.bits())).size == 20
}
