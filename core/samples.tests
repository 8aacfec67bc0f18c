// Datasets that several modules' tests share.

import random
import ./features { Description, Units, Weights }
import ./records { Record }
import ./split { Split }

// The training records, as the modules that never see a test record take them.
pub fn training_in(records: [Record]) -> List<read Record> { Split.new(records).training }

// Records of one class that lie along a line.
pub fn line(label: Str, xs: [F64]) -> List<Record> { xs.map(x => Record { label, numbers: [x] }) }

pub fn held_out(records: [Record]) -> List<Record> {
  records.map(record => Record { ..record, is_test: true })
}

// Three overlapping classes of unequal size, with some test records. The numbers are coarse, so
// ties and duplicates are common.
pub fn scatter(seed: Int, size: Size) -> List<Record> {
  var rng = random.new(seed)
  List.filled_by(size, _ => {
    class = [0, 0, 0, 0, 1, 1, 2][rng.below(7)]
    Record {
      label: ["good", "worn", "faulty"][class],
      numbers: [F64(2 * class + rng.below(5)), 250.0 * F64(rng.below(4))],
      categories: [["steel", "brass"][rng.below(2)]],
      is_test: rng.below(6) == 0,
    }
  })
}

// Up to four features of each sort, so that there may be none. The labels and categories differ
// only in ways that a loose comparison would overlook.
pub fn look_alikes(seed: Int, size: Size) -> List<Record> {
  texts = ["steel", "Steel", "steel ", " steel", ""]
  var rng = random.new(seed)
  numbers = rng.below(5)
  categories = rng.below(5)
  List.filled_by(size, _ => Record {
    label: texts[rng.below(texts.size)],
    numbers: List.filled_by(numbers, column => F64(rng.between(-3, 3)) * 0.1.powi(column)),
    categories: List.filled_by(categories, _ => texts[rng.below(texts.size)]),
    is_test: rng.below(6) == 0,
  })
}

// Any allowed weights, and everyday units, for some of the features that `record` has.
pub fn any_description(seed: Int, record: Record) -> Description {
  var rng = random.new(seed ^ 1), weights: Weights = Map()
  all = List.filled_by(record.numbers.size, at => features.Feature.number(at))
    + List.filled_by(record.categories.size, at => features.Feature.category(at))
  for feature in all {
    weight = [0.0, 0.0, 0.001, 0.3, 1.0, 2.0, 1000.0][rng.below(7)]
    if rng.below(4) > 0 { weights[feature] = weight }
  }

  var units: Units = Map()
  for at in 0..record.numbers.size {
    if rng.below(2) == 0 { units[at] = [0.1, 1.0, 3.0, 250.0][rng.below(4)] }
  }

  Description { weights, units }
}
