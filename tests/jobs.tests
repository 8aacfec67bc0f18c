// Generated calls of `to_targets`, which the tests of several rules share.

import rebalance { Dataset, Description, NoParents, Options, Record, Targets, to_targets }
import ../core/samples { any_description, scatter }
import ./helpers { targets_of }

// `good`, `worn` and `faulty` give those classes' targets. A described job has weights and units.
pub data Job {
  seed: Int,
  size: u8,
  neighbors: u8,
  good: u8,
  worn: u8,
  faulty: u8,
  is_described: Bool = false,
}

// One of a series of jobs that never changes. The hashes in seeds.tests depend on it.
pub fn Job.fixed(seed: u8) -> Job {
  Job { seed, size: seed, neighbors: seed, good: 10, worn: 20, faulty: 20 }
}

pub fn Job.records(self) -> List<Record> { scatter(@seed, 20 + @size % 40) }

// With only one feature, no change in its deviation can reorder the neighbors.
pub fn Job.records_in_line(self) -> List<Record> {
  @records().map(record => Record { ..record, numbers: [record.numbers[0]], categories: [] })
}

pub fn Job.targets(self) -> Targets {
  targets_of([("good", @good % 40), ("worn", @worn % 40), ("faulty", @faulty % 40)])
}

pub fn Job.options(self, records: [Record]) -> Options {
  options = Options { neighbors: 1 + @neighbors % 7, seed: @seed }
  first = records.first_where(record => not record.is_test) else return options
  if not @is_described { return options }
  Description { weights, units, .. } = any_description(@seed, first)
  Options { ..options, weights, units }
}

// Returns none if a class lacks parents.
pub fn Job.run(self, records: [Record]) -> Dataset? {
  to_targets(records, @targets(), @options(records)) catch NoParents(_) { return none }
}

test "the generated jobs include both successes and refusals" {
  jobs = List.filled_by(100, seed => Job.fixed(u8(seed)))
  expect 50 < jobs.count(job => job.run(job.records()) is not none) < 100
}
