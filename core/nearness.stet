// Says which records are another's nearest neighbors, in terms of the records and the description
// of their features. It's all in whole numbers of any size, so nothing is rounded. It's only for
// claims. space.stet does the real work, so they must share no code.

import big { power }
import ./features { Description, are_copies, weight_of }
import ./records { Record, training_of }

// Whether `neighbors` has the positions of `count` different records that may be neighbors of the
// one at `own`, or of all of them if there are fewer.
pub spec fn are_enough(
  records: [Record],
  description: Description,
  own: Int,
  count: Int,
  neighbors: [Size],
) -> Bool {
  neighbors.size <= count
    and (every at in neighbors { may_be_neighbor(records, description, own, at) })
    and neighbors.all_distinct(at => at)
    and every other in 0..records.size {
      if may_be_neighbor(records, description, own, other) and not neighbors.has(other) {
        neighbors.size == count
      }
    }
}

// Whether `neighbors` is in order, nearest first, and leaves out no nearer record.
pub spec fn are_nearest(
  records: [Record],
  description: Description,
  own: Int,
  neighbors: [Size],
) -> Bool {
  opaque

  (every j in 0..neighbors.size {
    every i in 0..j {
      is_nearer(records, description, own, neighbors[i], neighbors[j])
    }
  })
    and every other in 0..records.size {
      if may_be_neighbor(records, description, own, other) and not neighbors.has(other) {
        every at in neighbors { is_nearer(records, description, own, at, other) }
      }
    }
}

// Any other training record may be a record's neighbor, unless it's a copy.
pub spec fn may_be_neighbor(
  records: [Record],
  description: Description,
  own: Int,
  at: Int,
) -> Bool {
  at != own
    and 0 <= own < records.size
    and 0 <= at < records.size
    and not records[at].is_test
    and not are_copies(description.weights, records[own], records[at])
}

// Whether the record at `a` is nearer than the one at `b` to the one at `own`. In a tie, its own
// class comes first, and then the earlier record.
pub spec fn is_nearer(
  records: [Record],
  description: Description,
  own: Int,
  a: Int,
  b: Int,
) -> Bool {
  opaque

  if not (0 <= own < records.size and 0 <= a < records.size and 0 <= b < records.size) {
    return false
  }

  to_a = distance(training_of(records), description, records[own], records[a])
  to_b = distance(training_of(records), description, records[own], records[b])
  a_is_kin = records[a].label == records[own].label
  b_is_kin = records[b].label == records[own].label
  if to_a != to_b { to_a < to_b } else if a_is_kin != b_is_kin { a_is_kin } else { a < b }
}

// The sum of the squares of the gaps, times a number above 0 that's the same for any two records.
// That number is the bottom of the fraction, and the 2^1074 that makes a weight whole, squared.
pub spec fn distance(training: [Record], description: Description, a: Record, b: Record) -> Int {
  opaque

  start = over_categories(description, a, b, counted_categories(description, a))
  plus_numbers(start, training, description, a, b, counted_numbers(description, a)).0
}

// A category's gap is its weight if it differs.
pub spec fn over_categories(
  description: Description,
  a: Record,
  b: Record,
  columns: [Size],
) -> Int {
  column = columns.last() else return 0
  weight = whole(weight_of(description.weights, :category(column)))
  differs = a.categories.get(column) != b.categories.get(column)
  over_categories(description, a, b, columns[..columns.size - 1])
    + if differs { weight * weight } else { 0 }
}

// A number's gap is its difference, over its unit, times its weight. Returns the top and the bottom
// of the sum.
pub spec fn plus_numbers(
  start: Int,
  training: [Record],
  description: Description,
  a: Record,
  b: Record,
  columns: [Size],
) -> (Int, Int) {
  column = columns.last() else return (start, 1)
  (top, bottom) = plus_numbers(start, training, description, a, b, columns[..columns.size - 1])
  weight = whole(weight_of(description.weights, :number(column)))
  weighted = (whole(number(b, column)) - whole(number(a, column))) * weight
  (unit_top, unit_bottom) =
    unit_squared(feature_of(training, column), description.units.get(column))
  (top * unit_top + weighted * weighted * unit_bottom * bottom, bottom * unit_top)
}

// The top and the bottom of the square of a number's unit, which is its variance unless it's given.
// If that's 0, then so is every difference, and any unit will do.
spec fn unit_squared(feature: [F64], unit: F64?) -> (Int, Int) {
  opaque

  if unit is some(size) { return (whole(size) * whole(size), 1) }
  xs = feature.map(x => whole(x))
  spread = xs.size * xs.sum(x => x * x) - xs.sum() * xs.sum()
  if spread == 0 { (1, 1) } else { (spread, xs.size * xs.size) }
}

// The float times 2^1074, which makes any float whole. A float has 11 bits of exponent,
// and 52 of digits after an unwritten 1, which the very smallest lack.
pub spec fn whole(x: F64) -> Int {
  opaque

  (exponent, digits) = (Int(x.abs().bits() / (1 << 52)), Int(x.abs().bits() % (1 << 52)))
  size = if exponent == 0 { digits } else { (digits + (1 << 52)) * power(2, exponent - 1) }
  if x < 0.0 { -size } else { size }
}

// The positions of the numbers whose weight is above 0.
pub spec fn counted_numbers(description: Description, record: Record) -> [Size] {
  claim every at: Size {
    result.has(at)
      == (at < record.numbers.size and weight_of(description.weights, :number(at)) > 0.0)
  }

  positions(record.numbers.size).filter(at => weight_of(description.weights, :number(at)) > 0.0)
}

pub spec fn counted_categories(description: Description, record: Record) -> [Size] {
  claim every at: Size {
    result.has(at)
      == (at < record.categories.size and weight_of(description.weights, :category(at)) > 0.0)
  }

  positions(record.categories.size)
    .filter(at => weight_of(description.weights, :category(at)) > 0.0)
}

pub spec fn positions(size: Size) -> [Size] {
  claim result.size == size and every at in 0..size { result[at] == at }

  range_list(0, size).map(at => Size(at))
}

// No training record that has been checked lacks a number.
pub spec fn number(record: Record, column: Int) -> F64 { record.numbers.get(column) else 0.0 }

pub spec fn feature_of(training: [Record], column: Int) -> [F64] {
  training.map(record => number(record, column))
}

pub proof fn copies_are_equally_far(
  training: [Record],
  description: Description,
  own: Record,
  a: Record,
  b: Record,
) {
  require are_copies(description.weights, a, b)
  require own.numbers.size == a.numbers.size, own.categories.size == a.categories.size

  claim distance(training, description, own, a) == distance(training, description, own, b)

  spec numbers = counted_numbers(description, own)
  spec categories = counted_categories(description, own)
  prove every column in numbers { whole(number(a, column)) == whole(number(b, column)) }
  prove every n in 0..=categories.size {
    over_categories(description, own, a, categories[..n])
      == over_categories(description, own, b, categories[..n])
  }

  spec start = over_categories(description, own, a, categories)
  prove every n in 0..=numbers.size {
    plus_numbers(start, training, description, own, a, numbers[..n])
      == plus_numbers(start, training, description, own, b, numbers[..n])
  }
}

// Ties are broken, so the records are in one line.
pub proof fn is_a_line(records: [Record], description: Description, own: Int) {
  require 0 <= own < records.size

  claim every a in 0..records.size {
    not is_nearer(records, description, own, a, a) and every b in 0..records.size {
      (a == b
          or is_nearer(records, description, own, a, b)
          or is_nearer(records, description, own, b, a))
        and every c in 0..records.size {
          if is_nearer(records, description, own, a, b)
              and is_nearer(records, description, own, b, c) {
            is_nearer(records, description, own, a, c)
          }
        }
    }
  }
}
