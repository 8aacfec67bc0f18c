// Datasets that several modules' tests share.

import random { Rng }
import ./columns { Columns }
import ./features { Description, Units, Weights }
import ./points { Point }
import ./records { Record }
import ./split { Split }

// The training records, as the modules that never see a test record take them.
pub fn training_in(records: [Record]) -> List<read Record> { Split.new(records).training }

// Records of one class that lie along a line.
pub fn line(label: Str, xs: [F64]) -> List<Record> { xs.map(x => Record { label, numbers: [x] }) }

pub fn held_out(records: [Record]) -> List<Record> {
  records.map(record => Record { ..record, is_test: true })
}

// Three overlapping classes of unequal size, with some test records. The numbers are coarse, so
// ties and duplicates are common.
pub fn scatter(seed: Int, size: Size) -> List<Record> {
  var rng = random.new(seed)
  List.filled_by(size, _ => {
    class = [0, 0, 0, 0, 1, 1, 2][rng.below(7)]
    Record {
      label: ["good", "worn", "faulty"][class],
      numbers: [F64(2 * class + rng.below(5)), 250.0 * F64(rng.below(4))],
      categories: [["steel", "brass"][rng.below(2)]],
      is_test: rng.below(6) == 0,
    }
  })
}

// Up to four features of each sort, so that there may be none. The labels and categories differ
// only in ways that a loose comparison would overlook.
pub fn look_alikes(seed: Int, size: Size) -> List<Record> {
  texts = ["steel", "Steel", "steel ", " steel", ""]
  var rng = random.new(seed)
  numbers = rng.below(5)
  categories = rng.below(5)
  List.filled_by(size, _ => Record {
    label: texts[rng.below(texts.size)],
    numbers: List.filled_by(numbers, column => F64(rng.between(-3, 3)) * 0.1.powi(column)),
    categories: List.filled_by(categories, _ => texts[rng.below(texts.size)]),
    is_test: rng.below(6) == 0,
  })
}

// Any allowed weights, and everyday units, for some of the features that `record` has.
pub fn any_description(seed: Int, record: Record) -> Description {
  var rng = random.new(seed ^ 1), weights: Weights = Map()
  all = List.filled_by(record.numbers.size, at => features.Feature.number(at))
    + List.filled_by(record.categories.size, at => features.Feature.category(at))
  for feature in all {
    weight = [0.0, 0.0, 0.001, 0.3, 1.0, 2.0, 1000.0][rng.below(7)]
    if rng.below(4) > 0 { weights[feature] = weight }
  }

  var units: Units = Map()
  for at in 0..record.numbers.size {
    if rng.below(2) == 0 { units[at] = [0.1, 1.0, 3.0, 250.0][rng.below(4)] }
  }

  Description { weights, units }
}

// Records that floats measure badly, and a description of them. Their numbers are of any size, with
// a few wild ones, and many of their distances are equal or almost equal.
pub fn awkward(seed: Int, size: Size) -> (List<Record>, Description) {
  require size >= 2

  var rng = random.new(seed), columns = List<List<F64>>()
  for _ in 0..rng.below(5) {
    // The same numbers in another order have the same deviation.
    var feature = if rng.below(2) == 0 and columns.last() is some(last) {
      copy last
    } else {
      any_feature(edit rng, size)
    }

    rng.shuffle(edit feature)
    columns.push(feature)
  }

  if rng.below(4) == 0 {
    wild = any_wild_number(edit rng)
    for edit feature in columns { feature[0] = wild }
  }

  choices = List.filled_by(rng.below(4), _ => [2, 3, 1000][rng.below(3)])
  records = List.filled_by(size, at => Record {
    label: ["faulty", "good"][rng.below(2)],
    numbers: columns.map(feature => feature[at]),
    categories: choices.map(count => "kind {rng.below(count)}"),
  })

  weights: Weights = if rng.below(2) == 0 {
    any_description(seed, records[0]).weights
  } else {
    Map()
  }

  units: Units = if rng.below(2) == 0 { any_units(edit rng, columns) } else { Map() }
  (records, Description { weights, units })
}

// A feature in any unit, whose zero may be so far off that only its numbers' last bits differ.
fn any_feature(edit rng: Rng, size: Size) -> List<F64> {
  unit = [1.0, 1.0, 0.1, F64.ldexp(1.0, rng.between(-1074, 960))][rng.below(4)]
  start = if rng.below(2) == 0 {
    0.0
  } else {
    (rng.float() - 0.5).ldexp([0, 20, 52, 54][rng.below(4)])
  }

  spread = [1, 4, 6, 1000][rng.below(4)]
  var feature = List.filled_by(size, _ => (start + F64(rng.below(spread))) * unit)
  wild = any_wild_number(edit rng)
  for _ in 0..[0, 0, 1, 1, size / 2][rng.below(5)] {
    feature[rng.below(size)] = if rng.below(2) == 0 { wild } else { any_wild_number(edit rng) }
  }

  feature
}

fn any_wild_number(edit rng: Rng) -> F64 {
  any_size = (rng.float() - 0.5).ldexp(rng.between(-1074, 1024))
  [any_size, any_size, 1e13, 1e20, 5e-324, F64.max_value(), -F64.max_value()][rng.below(7)]
}

// Units of any size that's allowed, for some of the features. Many are shared, or close to a
// difference.
fn any_units(edit rng: Rng, columns: [List<F64>]) -> Units {
  var units: Units = Map()
  shared = [1.0, 3.0, 7.0, 0.1][rng.below(4)]
  for at, feature in columns {
    any_size = rng.float().ldexp(rng.between(-1074, 1024))
    difference = (feature[0] - feature[1]).abs()
    unit = [shared, shared, 2.0, any_size, difference, difference * 3.0 * rng.float()][rng.below(6)]
    if unit.is_finite() and feature.all(x => x.abs() / unit <= 1e100) { units[at] = unit }
  }

  units
}

// Each text's code is the slot where it first appears.
pub fn codes_of(texts: [Str]) -> List<Int> {
  texts.map(text => texts.find(text) else panic("it's there"))
}

pub fn points_in(columns: Columns) -> List<Point> {
  labels = codes_of(columns.labels)
  categories = columns.categories.map(column => codes_of(column.values))
  List.filled_by(labels.size, slot => Point {
    label: labels[slot],
    numbers: columns.numbers.map(column => column.values[slot]),
    categories: categories.map(codes => codes[slot]),
  })
}
