// Why neither a feature of weight 0 nor a step decides a record's kind or neighbors. It's only for
// claims.

import ../classes { Targets, is_rare, training_count }
import ../columns { Columns }
import ../features { Description, Weights, weight_of }
import ../nearness { counted_categories, counted_numbers, feature_of }
import ../records as input { Record, are_training, slot_of, training_of }
import ../survey { Neighborhood, are_nearest_if_exact, are_right }

// Whether two inputs differ only in what their features of weight 0 hold.
pub spec fn are_alike(weights: Weights, a: [Record], b: [Record]) -> Bool {
  a.size == b.size and every at, record in a { is_alike(weights, record, b[at]) }
}

spec fn is_alike(weights: Weights, a: Record, b: Record) -> Bool {
  a.label == b.label
    and a.is_test == b.is_test
    and a.numbers.size == b.numbers.size
    and a.categories.size == b.categories.size
    and (every column, x in a.numbers {
      if weight_of(weights, :number(column)) > 0.0 { identical(x, b.numbers[column]) }
    })
    and every column, category in a.categories {
      if weight_of(weights, :category(column)) > 0.0 { category == b.categories[column] }
    }
}

// Whether two descriptions differ only in their steps.
pub spec fn measure_alike(a: Description, b: Description) -> Bool {
  identical(a.weights, b.weights) and identical(a.units, b.units)
}

// Where both inputs have a record's true neighborhood, it's the same one.
pub proof fn neighborhoods_agree(
  a: [Record],
  b: [Record],
  for_a: Description,
  for_b: Description,
  count: Int,
  in_a: [Neighborhood?],
  in_b: [Neighborhood?],
) {
  require measure_alike(for_a, for_b), are_alike(for_a.weights, a, b)
  require are_right(a, for_a, count, in_a), are_right(b, for_b, count, in_b)

  claim every at in 0..a.size {
    if in_a[at] is some(one) and in_b[at] is some(other) { identical(one, other) }
  } by {
    if in_a[at] is some(one) and in_b[at] is some(other) {
      neighbors_agree(a, b, for_a, for_b, at, count, one.neighbors, other.neighbors)
    }
  }
}

pub proof fn keeps_rarity(weights: Weights, a: [Record], b: [Record], targets: Targets) {
  require are_alike(weights, a, b)

  claim every label: Text { is_rare(a, targets, label) == is_rare(b, targets, label) }

  prove every label: Text { training_count(a, label) == training_count(b, label) }
}

// The search is given the same columns for either input.
proof fn neighbors_agree(
  a: [Record],
  b: [Record],
  for_a: Description,
  for_b: Description,
  own: Int,
  count: Int,
  in_a: [Size],
  in_b: [Size],
) {
  require measure_alike(for_a, for_b), are_alike(for_a.weights, a, b)
  require are_nearest_if_exact(a, for_a, own, count, in_a),
    are_nearest_if_exact(b, for_b, own, count, in_b)

  claim in_a == in_b

  keeps_training(for_a.weights, a, b)
  prove every at in 0..=a.size { slot_of(a, at) == slot_of(b, at) }
  if Columns.new(training_of(a), for_a) returns of_a
      and Columns.new(training_of(b), for_b) returns of_b {
    keeps_columns(training_of(a), training_of(b), for_a, for_b, of_a, of_b)
  }

  prove in_a.map(at => slot_of(a, at)) == in_b.map(at => slot_of(b, at))
  input.slots_rise(a)
  prove in_a.size == in_b.size and every i, at in in_a { slot_of(a, at) == slot_of(a, in_b[i]) }
}

proof fn keeps_training(weights: Weights, a: [Record], b: [Record]) {
  require are_alike(weights, a, b)

  claim are_alike(weights, training_of(a), training_of(b))

  if a.size > 0 { keeps_training(weights, a[..a.size - 1], b[..b.size - 1]) }
}

proof fn keeps_columns(
  a: [Record],
  b: [Record],
  for_a: Description,
  for_b: Description,
  of_a: Columns,
  of_b: Columns,
) {
  require measure_alike(for_a, for_b), are_alike(for_a.weights, a, b)
  require are_training(a), of_a.is_of(a, for_a), of_b.is_of(b, for_b)

  claim identical(of_a, of_b)

  if a.size > 0 {
    prove identical(counted_numbers(for_a, a[0]), counted_numbers(for_b, b[0]))
    prove identical(counted_categories(for_a, a[0]), counted_categories(for_b, b[0]))
    prove every at in counted_numbers(for_a, a[0]) {
      identical(feature_of(a, at), feature_of(b, at))
    }

    prove every i, column in of_a.categories { identical(column.values, of_b.categories[i].values) }
  }

  prove identical(of_a.labels, of_b.labels),
    identical(of_a.numbers, of_b.numbers),
    identical(of_a.categories, of_b.categories)
}
