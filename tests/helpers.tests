// What the tests of the public calls share: records, options, and ways to read a dataset.

import rebalance {
  Dataset, Feature, Kind, Lineage, NeighborCount, Neighborhood, NoParents, Options, Origin, Record,
  Targets, to_targets,
}
import ../core/samples { line }

// A record with one category.
pub fn part(label: Str, numbers: [F64], category: Str) -> Record {
  Record { label, numbers, categories: [category] }
}

// Records of one class that have two numbers.
pub fn points(label: Str, pairs: [(F64, F64)]) -> List<Record> {
  pairs.map(((x, y)) => Record { label, numbers: [x, y] })
}

// A cluster of faulty parts that ends among good ones, and one faulty part that's far from the
// rest.
pub fn parts() -> List<Record> {
  line("faulty", [0.0, 1.0, 2.0, 3.0, 7.0, 30.0])
    + line("good", [8.0, 9.0, 20.0, 21.0, 28.0, 29.0, 31.0, 32.0])
}

// Number 0 tells the classes apart, and number 1 drowns it.
pub fn drowned() -> List<Record> {
  points("faulty", [(0.0, 0.0), (1.0, 100.0)]) + points("good", [(10.0, 0.0), (11.0, 100.0)])
}

// Two faulty parts with 2 and 6 scratches, far from the good ones.
pub fn scratched() -> List<Record> { line("faulty", [2.0, 6.0]) + line("good", [100.0, 101.0]) }

// Good parts at 0, 1, 2 and so on.
pub fn thousand_good() -> List<Record> { line("good", List.filled_by(1000, at => F64(at))) }

pub fn targets_of(pairs: [(Text, Size)]) -> Targets { Map.of_pairs(pairs) }

// Options with pairs in place of the maps. What's left out has the package's own default.
pub fn options_of(
  neighbors: NeighborCount = Options {}.neighbors,
  seed: Int = Options {}.seed,
  weights: [(Feature, F64)] = [],
  units: [(Size, F64)] = [],
  steps: [(Size, F64)] = [],
) -> Options {
  Options {
    neighbors,
    seed,
    weights: Map.of_pairs(weights),
    units: Map.of_pairs(units),
    steps: Map.of_pairs(steps),
  }
}

pub fn kinds(neighborhoods: [Neighborhood?]) -> List<Kind> {
  neighborhoods.filter_map(found => found?.kind)
}

pub fn count_of(dataset: Dataset, label: Str) -> Int {
  dataset.rows.count(row => row.record.label == label)
}

// The positions of the records that have a neighborhood.
pub fn classed(dataset: Dataset) -> List<Size> {
  List
    .filled_by(dataset.neighborhoods.size, at => Size(at))
    .filter(at => dataset.neighborhoods[at] is not none)
}

// The positions of the records that are still rows.
pub fn kept(dataset: Dataset) -> List<Size> {
  dataset.rows.filter_map(row => if row.origin is :original(at) { some(at) } else { none })
}

// Each new row's parents and blend, with its numbers.
pub fn invented(dataset: Dataset) -> List<(Lineage, List<F64>)> {
  dataset.rows.filter_map(row => {
    :invented(from) = row.origin else return none
    some((from, row.record.numbers))
  })
}

pub fn lineages(dataset: Dataset) -> List<Lineage> { invented(dataset).map(((from, _)) => from) }

// The values that a number has in the new rows, in order. By their bits, -0 isn't 0.
pub fn new_values(dataset: Dataset, column: Size) -> List<F64> {
  Set.of(invented(dataset).map(((_, numbers)) => numbers[column].ordered_bits()))
    .keys()
    .sorted()
    .map(bits => F64.from_ordered_bits(bits))
}

// All that's decided in a call of `to_targets`, which leaves out just the rows' features.
pub type Decision = met(List<Neighborhood?>, List<Origin>) | refused(NoParents)

pub fn decide(records: [Record], targets: Targets, options: Options) -> Decision {
  dataset = to_targets(records, targets, options) catch NoParents(problem) {
    return :refused(problem)
  }

  :met(dataset.neighborhoods, dataset.rows.map(row => row.origin))
}
