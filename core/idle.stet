// Why neither a feature of weight 0 nor a step decides a record's kind or neighbors. It's only for
// claims.

import ./classes { Targets, is_rare, training_count }
import ./features { Description, Weights, are_copies, weight_of }
import ./nearness {
  are_nearest, close_up, counted_categories, counted_numbers, feature_of, is_nearer,
  may_be_neighbor, number, over_numbers, plus_categories, remoteness,
}
import ./records { Record, training_of }
import ./survey { Neighborhood, are_right }

// Whether two inputs differ only in what their features of weight 0 hold.
pub spec fn are_alike(weights: Weights, a: [Record], b: [Record]) -> Bool {
  a.size == b.size and every at, record in a { is_alike(weights, record, b[at]) }
}

spec fn is_alike(weights: Weights, a: Record, b: Record) -> Bool {
  a.label == b.label
    and a.is_test == b.is_test
    and a.numbers.size == b.numbers.size
    and a.categories.size == b.categories.size
    and (every column, x in a.numbers {
      if weight_of(weights, :number(column)) > 0.0 { identical(x, b.numbers[column]) }
    })
    and every column, category in a.categories {
      if weight_of(weights, :category(column)) > 0.0 { category == b.categories[column] }
    }
}

// Whether two descriptions differ only in their steps.
pub spec fn measure_alike(a: Description, b: Description) -> Bool {
  identical(a.weights, b.weights) and identical(a.units, b.units)
}

// Where both inputs have a record's true neighborhood, it's the same one.
pub proof fn neighborhoods_agree(
  a: [Record],
  b: [Record],
  for_a: Description,
  for_b: Description,
  count: Int,
  in_a: [Neighborhood?],
  in_b: [Neighborhood?],
) {
  require measure_alike(for_a, for_b), are_alike(for_a.weights, a, b)
  require are_right(a, for_a, count, in_a), are_right(b, for_b, count, in_b)

  claim every at in 0..a.size {
    if in_a[at] is some(one) and in_b[at] is some(other) { identical(one, other) }
  } by {
    if in_a[at] is some(one) and in_b[at] is some(other) {
      keeps_nearest(a, b, for_a, for_b, at, count, one.neighbors)
      nearness.only_one_answer(b, for_b, at, count, one.neighbors, other.neighbors)
    }
  }
}

pub proof fn keeps_rarity(weights: Weights, a: [Record], b: [Record], targets: Targets) {
  require are_alike(weights, a, b)

  claim every label: Text { is_rare(a, targets, label) == is_rare(b, targets, label) }

  prove every label: Text { training_count(a, label) == training_count(b, label) }
}

proof fn keeps_nearest(
  a: [Record],
  b: [Record],
  for_a: Description,
  for_b: Description,
  own: Int,
  count: Int,
  neighbors: [Size],
) {
  require measure_alike(for_a, for_b), are_alike(for_a.weights, a, b), 0 <= own < a.size
  require are_nearest(a, for_a, own, count, neighbors)

  claim are_nearest(b, for_b, own, count, neighbors)

  keeps_training(for_a.weights, a, b)
  prove every at in 0..a.size {
    remoteness(training_of(a), for_a, a[own], a[at])
      == remoteness(training_of(b), for_b, b[own], b[at])
  } by {
    keeps_remoteness(training_of(a), training_of(b), for_a, for_b, (a[own], a[at]), (b[own], b[at]))
  }

  prove every at in 0..a.size {
    may_be_neighbor(a, for_a, own, at) == may_be_neighbor(b, for_b, own, at)
  }

  prove every i in 0..a.size {
    every j in 0..a.size {
      is_nearer(a, for_a, own, i, j) == is_nearer(b, for_b, own, i, j)
    }
  }
}

proof fn keeps_training(weights: Weights, a: [Record], b: [Record]) {
  require are_alike(weights, a, b)

  claim are_alike(weights, training_of(a), training_of(b))

  if a.size > 0 { keeps_training(weights, a[..a.size - 1], b[..b.size - 1]) }
}

proof fn keeps_remoteness(
  a: [Record],
  b: [Record],
  for_a: Description,
  for_b: Description,
  in_a: (Record, Record),
  in_b: (Record, Record),
) {
  require measure_alike(for_a, for_b), are_alike(for_a.weights, a, b)
  require is_alike(for_a.weights, in_a.0, in_b.0), is_alike(for_a.weights, in_a.1, in_b.1)

  claim remoteness(a, for_a, in_a.0, in_a.1) == remoteness(b, for_b, in_b.0, in_b.1)

  spec numbers = counted_numbers(for_a, in_a.0)
  spec categories = counted_categories(for_a, in_a.0)
  prove identical(numbers, counted_numbers(for_b, in_b.0))
  prove identical(categories, counted_categories(for_b, in_b.0))
  prove every column in numbers {
    identical(feature_of(a, column), feature_of(b, column))
      and identical(number(in_a.0, column), number(in_b.0, column))
      and identical(number(in_a.1, column), number(in_b.1, column))
  }

  prove every column in categories {
    in_a.0.categories.get(column) == in_b.0.categories.get(column)
      and in_a.1.categories.get(column) == in_b.1.categories.get(column)
  }

  prove every n in 0..=numbers.size {
    identical(
      over_numbers(a, for_a, in_a.0, in_a.1, numbers[..n]),
      over_numbers(b, for_b, in_b.0, in_b.1, numbers[..n]),
    )
  }

  prove every n in 0..=numbers.size {
    identical(
      close_up(a, for_a, in_a.0, in_a.1, numbers[..n]),
      close_up(b, for_b, in_b.0, in_b.1, numbers[..n]),
    )
  }

  spec start = over_numbers(a, for_a, in_a.0, in_a.1, numbers)
  prove every n in 0..=categories.size {
    identical(
      plus_categories(start, for_a, in_a.0, in_a.1, categories[..n]),
      plus_categories(start, for_b, in_b.0, in_b.1, categories[..n]),
    )
  }
}
