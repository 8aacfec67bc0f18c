// Says which records are another's nearest neighbors, in terms of the records and the
// description of their features. It's only for claims. space.stet does the real work, and is proved
// to agree, so they must share no code.

import ./features { Description, are_copies, weight_of }
import ./records { Record, training_of }

// Whether `neighbors` has the positions of the `count` nearest records that may be neighbors of the
// one at `own`, nearest first, or all of them if there are fewer.
pub spec fn are_nearest(
  records: [Record],
  description: Description,
  own: Int,
  count: Int,
  neighbors: [Size],
) -> Bool {
  opaque

  neighbors.size <= count
    and (every at in neighbors { may_be_neighbor(records, description, own, at) })
    and neighbors.all_distinct(at => at)
    and (every j in 0..neighbors.size {
      every i in 0..j {
        is_nearer(records, description, own, neighbors[i], neighbors[j])
      }
    })
    and every other in 0..records.size {
      if may_be_neighbor(records, description, own, other) and not neighbors.has(other) {
        neighbors.size == count
          and every at in neighbors { is_nearer(records, description, own, at, other) }
      }
    }
}

// Any other training record may be a record's neighbor, unless it's a copy.
pub spec fn may_be_neighbor(
  records: [Record],
  description: Description,
  own: Int,
  at: Int,
) -> Bool {
  at != own
    and 0 <= own < records.size
    and 0 <= at < records.size
    and not records[at].is_test
    and not are_copies(description.weights, records[own], records[at])
}

// Whether the record at `a` is nearer than the one at `b` to the one at `own`. In a tie, its own
// class comes first, and then the earlier record.
pub spec fn is_nearer(
  records: [Record],
  description: Description,
  own: Int,
  a: Int,
  b: Int,
) -> Bool {
  opaque

  if not (0 <= own < records.size and 0 <= a < records.size and 0 <= b < records.size) {
    return false
  }

  to_a = remoteness(training_of(records), description, records[own], records[a])
  to_b = remoteness(training_of(records), description, records[own], records[b])
  a_is_kin = records[a].label == records[own].label
  b_is_kin = records[b].label == records[own].label
  if to_a != to_b { to_a < to_b } else if a_is_kin != b_is_kin { a_is_kin } else { a < b }
}

// Records are ordered by their distance, or by a close-up if that's too small for a float to hold
// well. Floats' bits are in the same order as they are.
pub spec fn remoteness(
  training: [Record],
  description: Description,
  a: Record,
  b: Record,
) -> (u64, u64) {
  if distance(training, description, a, b) <= tiny {
    (
      tiny.ordered_bits(),
      close_up(training, description, a, b, counted_numbers(description, a)).ordered_bits(),
    )
  } else {
    (distance(training, description, a, b).ordered_bits(), F64.ordered_bits(0.0))
  }
}

const tiny = 1e-280

// The positions of the numbers whose weight is above 0.
pub spec fn counted_numbers(description: Description, record: Record) -> [Size] {
  claim every at: Size {
    result.has(at)
      == (at < record.numbers.size and weight_of(description.weights, :number(at)) > 0.0)
  }

  positions(record.numbers.size).filter(at => weight_of(description.weights, :number(at)) > 0.0)
}

pub spec fn counted_categories(description: Description, record: Record) -> [Size] {
  claim every at: Size {
    result.has(at)
      == (at < record.categories.size and weight_of(description.weights, :category(at)) > 0.0)
  }

  positions(record.categories.size)
    .filter(at => weight_of(description.weights, :category(at)) > 0.0)
}

pub spec fn positions(size: Size) -> [Size] {
  claim result.size == size and every at in 0..size { result[at] == at }

  range_list(0, size).map(at => Size(at))
}

// The square root of `over_numbers`, times 2^1200.
pub spec fn close_up(
  training: [Record],
  description: Description,
  a: Record,
  b: Record,
  columns: [Size],
) -> F64 {
  column = columns.last() else return 0.0
  feature = feature_of(training, column)
  earlier = close_up(training, description, a, b, columns[..columns.size - 1])
  difference = number(b, column) - number(a, column)
  if difference == 0.0 { return earlier }
  weight = weight_of(description.weights, :number(column))
  unit = description.units.get(column)
  zoomed = difference.ldexp(1200 - exponent(magnitude(feature, unit)))
  earlier.hypot(gap_of(zoomed, feature, unit, weight))
}

// The sum of the squares of the gaps. Floats round, so the order of the sums is part of the rule.
pub spec fn distance(training: [Record], description: Description, a: Record, b: Record) -> F64 {
  opaque

  start = over_numbers(training, description, a, b, counted_numbers(description, a))
  plus_categories(start, description, a, b, counted_categories(description, a))
}

pub spec fn over_numbers(
  training: [Record],
  description: Description,
  a: Record,
  b: Record,
  columns: [Size],
) -> F64 {
  column = columns.last() else return 0.0
  feature = feature_of(training, column)
  weight = weight_of(description.weights, :number(column))
  unit = description.units.get(column)
  size = magnitude(feature, unit)
  gap = gap_of(
    scaled(number(b, column), size) - scaled(number(a, column), size),
    feature,
    unit,
    weight,
  )
  over_numbers(training, description, a, b, columns[..columns.size - 1]) + gap * gap
}

// A category's gap is its weight if it differs.
pub spec fn plus_categories(
  start: F64,
  description: Description,
  a: Record,
  b: Record,
  columns: [Size],
) -> F64 {
  column = columns.last() else return start
  weight = weight_of(description.weights, :category(column))
  differs = a.categories.get(column) != b.categories.get(column)
  plus_categories(start, description, a, b, columns[..columns.size - 1])
    + if differs { weight * weight } else { 0.0 }
}

// No training record that has been checked lacks a number.
pub spec fn number(record: Record, column: Int) -> F64 { record.numbers.get(column) else 0.0 }

pub spec fn feature_of(training: [Record], column: Int) -> [F64] {
  training.map(record => number(record, column))
}

// A number's gap is its difference, over its unit, times its weight. The difference is scaled.
pub spec fn gap_of(difference: F64, feature: [F64], unit: F64?, weight: F64) -> F64 {
  match unit {
    some(size) => difference / scaled(size, size) * weight
    none => difference * per_deviation(feature, weight)
  }
}

// A feature is scaled by a power of two that takes its unit, or else its largest number, close
// to 1.
pub spec fn magnitude(feature: [F64], unit: F64?) -> F64 { unit else largest(feature) }

pub spec fn scaled(x: F64, size: F64) -> F64 { x * F64.ldexp(1.0, -exponent(size)) }

pub spec fn exponent(size: F64) -> Int { size.frexp().1.clamp(-1000, 1000) }

// The weight over the scaled feature's standard deviation, or 0 if it has none.
pub spec fn per_deviation(feature: [F64], weight: F64) -> F64 {
  deviation = deviation_of(feature.map(x => scaled(x, largest(feature))))
  if deviation > 0.0 { weight / deviation } else { 0.0 }
}

pub spec fn deviation_of(xs: [F64]) -> F64 {
  size = F64(min(xs.size, Int.max_value()))  // A proof's lists have no limit.
  offsets = xs.map(x => x - xs[0])
  (squares(offsets, total(offsets) / size) / size).sqrt()
}

pub spec fn largest(xs: [F64]) -> F64 {
  last = xs.last() else return 0.0
  max(largest(xs[..xs.size - 1]), last.abs())
}

pub spec fn total(xs: [F64]) -> F64 {
  last = xs.last() else return 0.0
  total(xs[..xs.size - 1]) + last
}

pub spec fn squares(xs: [F64], mean: F64) -> F64 {
  last = xs.last() else return 0.0
  squares(xs[..xs.size - 1], mean) + (last - mean) * (last - mean)
}

// Ordering by bits never puts a farther record before a closer one. If both distances are tiny,
// it's their close-ups that say which is farther.
pub proof fn nearer_is_no_farther(
  records: [Record],
  description: Description,
  own: Int,
  a: Int,
  b: Int,
) {
  claim if is_nearer(records, description, own, a, b) {
    not is_farther(training_of(records), description, records[own], records[a], records[b])
  }
}

spec fn is_farther(
  training: [Record],
  description: Description,
  own: Record,
  a: Record,
  b: Record,
) -> Bool {
  to_a = distance(training, description, own, a)
  to_b = distance(training, description, own, b)
  columns = counted_numbers(description, own)
  if to_a <= tiny and to_b <= tiny {
    close_up(training, description, own, a, columns)
      > close_up(training, description, own, b, columns)
  } else {
    to_a > to_b
  }
}

// Ties are broken, so `are_nearest` allows only one answer.
pub proof fn only_one_answer(
  records: [Record],
  description: Description,
  own: Int,
  count: Int,
  a: [Size],
  b: [Size],
) {
  require are_nearest(records, description, own, count, a),
    are_nearest(records, description, own, count, b)

  claim a == b

  prove every x in a {
    every y in b {
      not (is_nearer(records, description, own, x, y)
        and is_nearer(records, description, own, y, x))
    }
  }

  prove a.size == b.size
  prove every n in 0..a.size {
    if every i in 0..n { a[i] == b[i] } {
      a[n] == b[n] or is_nearer(records, description, own, a[n], b[n])
    }
  }

  prove every n in 0..a.size {
    if every i in 0..n { a[i] == b[i] } {
      a[n] == b[n] or is_nearer(records, description, own, b[n], a[n])
    }
  }

  prove every n in 0..=a.size {
    every i in 0..n { a[i] == b[i] }
  }
}
