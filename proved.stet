// The rules that compare two calls.

import ./core/classes
import ./core/features
import ./core/proofs/same_neighbors
import ./core/records { Record, are_usable, training_of }
import ./core/rows { Row }
import ./core/split { Split }
import ./core/survey { Neighborhood }
import ./rebalance {
  BadDescription, BadRecord, NoParents, Options, Steps, Targets, classify, suggest_weights,
  to_targets,
}

// However many test records there are, wherever they stand and whatever they hold, the same
// training records give the same rows in the same order, or are refused alike.
pub proof fn test_records_affect_nothing(
  a: [Record],
  b: [Record],
  targets: Targets,
  options: Options,
) {
  require identical(training_of(a), training_of(b))

  claim if to_targets(a, targets, options) returns one
      and to_targets(b, targets, options) returns other {
    one.rows.size == other.rows.size
      and every i, row in one.rows { identical(row.record, other.rows[i].record) }
  }

  // Only the parents' positions may differ.
  claim if to_targets(a, targets, options) returns one
      and to_targets(b, targets, options) returns other {
    every i, row in one.rows {
      if row.origin is :invented(from) {
        other.rows[i].origin is :invented(also)
          and identical(from.blend, also.blend)
          and identical(a[from.first], b[also.first])
          and identical(a[from.second], b[also.second])
      }
    }
  }

  claim if to_targets(a, targets, options) fails _ {
    not (to_targets(b, targets, options) returns _)
  }

  claim if to_targets(a, targets, options) fails NoParents(one)
      and to_targets(b, targets, options) fails NoParents(other) {
    one.label == other.label
  }

  claim if to_targets(a, targets, options) fails BadDescription(one)
      and to_targets(b, targets, options) fails BadDescription(other) {
    one.feature == other.feature
  }

  // These are what decide whether a call fails with BadRecord or BadDescription.
  claim are_usable(a) == are_usable(b)
  claim options.description().suits(a) == options.description().suits(b)

  places_rows_by_slot(a, targets, options)
  places_rows_by_slot(b, targets, options)

  // Only the training records are checked, in either input.
  prove are_usable(a) == are_usable(training_of(a)), are_usable(b) == are_usable(training_of(b))

  features.ignores_test_records(options.description(), a)
  features.ignores_test_records(options.description(), b)
  prove options.description().suits(a) == options.description().suits(b)
}

// A dataset's rows are worked out from the training records alone, and then given their positions.
proof fn places_rows_by_slot(records: [Record], targets: Targets, options: Options) {
  spec split = Split.new(records)

  claim if to_targets(records, targets, options) returns dataset {
    groups = classes.group(split.training, targets)
    rare = classes.rare_labels(groups, targets)
    around = survey.survey(split.training, options.description(), rare, options.neighbors)
    rows.resample(split.training, targets, groups, around, options.seed) returns resampled
      and resampled.size == dataset.rows.size
      and (every i, row in resampled {
        split.places_row(Row { ..row, record: dataset.rows[i].record }, dataset.rows[i])
      })
      and every i, row in rows.round_to_steps(split.training, options.steps, resampled) {
        split.places_row(row, dataset.rows[i])
      }
  }
}

// The same training records get the same suggestion, or are both refused.
pub proof fn test_records_affect_no_suggestion(a: [Record], b: [Record], label: Str) {
  require identical(training_of(a), training_of(b))

  claim if suggest_weights(a, label) returns one and suggest_weights(b, label) returns other {
    identical(one, other)
  }

  claim if suggest_weights(a, label) fails _ { not (suggest_weights(b, label) returns _) }

  prove are_usable(a) == are_usable(training_of(a)), are_usable(b) == are_usable(training_of(b))
}

// Whatever the features of weight 0 hold, each record has the same kind and neighbors.
pub proof fn idle_features_move_no_neighbor(
  a: [Record],
  b: [Record],
  label: Str,
  targets: Targets,
  options: Options,
) {
  require same_neighbors.are_alike(options.weights, a, b)

  claim if classify(a, label, options) returns one and classify(b, label, options) returns other {
    identical(one, other)
  }

  claim if to_targets(a, targets, options) returns one
      and to_targets(b, targets, options) returns other {
    identical(one.neighborhoods, other.neighborhoods)
  }

  prove every one: List<Neighborhood?> {
    every other: List<Neighborhood?> {
      if survey.are_right(a, options.description(), options.neighbors, one)
          and survey.are_right(b, options.description(), options.neighbors, other)
          and (every at in 0..a.size { (one[at] is none) == (other[at] is none) }) {
        identical(one, other)
      }
    }
  } by {
    same_neighbors.neighborhoods_agree(
      a,
      b,
      options.description(),
      options.description(),
      options.neighbors,
      one,
      other,
    )
  }

  same_neighbors.keeps_rarity(options.weights, a, b, targets)
  prove if to_targets(a, targets, options) returns one
      and to_targets(b, targets, options) returns other {
    every at in 0..a.size {
      (one.neighborhoods[at] is none) == (other.neighborhoods[at] is none)
    }
  }
}

// Whatever the steps, a dataset differs only in those numbers of its invented rows that have one.
pub proof fn steps_change_nothing_else(
  records: [Record],
  label: Str,
  targets: Targets,
  options: Options,
) {
  spec plain = Options { ..options, steps: Map() }

  claim if classify(records, label, options) returns one
      and classify(records, label, plain) returns other {
    identical(one, other)
  }

  claim if to_targets(records, targets, options) returns one
      and to_targets(records, targets, plain) returns other {
    identical(one.neighborhoods, other.neighborhoods) and identical(one.test, other.test)
  }

  claim if to_targets(records, targets, options) returns one
      and to_targets(records, targets, plain) returns other {
    one.rows.size == other.rows.size
      and every i, row in one.rows { differs_only_by_steps(row, other.rows[i], options.steps) }
  }

  surveys_ignore_steps(records, options, plain)
  spec split = Split.new(records)
  prove if are_usable(records) {
    rare = classes.rare_labels(classes.group(split.training, targets), targets)
    identical(
      survey.survey(split.training, options.description(), rare, options.neighbors),
      survey.survey(split.training, plain.description(), rare, options.neighbors),
    )
  } by {
    surveys_ignore_steps(split.training, options, plain)
  }

  places_rows_by_slot(records, targets, options)
  places_rows_by_slot(records, targets, plain)
  prove if to_targets(records, targets, options) returns one
      and to_targets(records, targets, plain) returns other {
    one.rows.size == other.rows.size
      and every i, row in one.rows { identical(row.origin, other.rows[i].origin) }
  }

  prove if to_targets(records, targets, options) returns one
      and to_targets(records, targets, plain) returns other {
    every i, row in one.rows {
      row.is_sound(records, one.neighborhoods, options.steps)
        and other.rows[i].is_sound(records, other.neighborhoods, Map())
        and differs_only_by_steps(row, other.rows[i], options.steps)
    }
  }
}

spec fn differs_only_by_steps(row: Row, plain: Row, steps: Steps) -> Bool {
  identical(row.origin, plain.origin) and match row.origin {
    :original(_) => identical(row.record, plain.record)
    :invented(_) => row.record.label == plain.record.label
      and row.record.categories == plain.record.categories
      and row.record.numbers.size == plain.record.numbers.size
      and every column, x in row.record.numbers {
        steps.has(column) or x == plain.record.numbers[column]
      }
  }
}

proof fn surveys_ignore_steps(records: [Record], a: Options, b: Options) {
  require same_neighbors.measure_alike(a.description(), b.description()), a.neighbors == b.neighbors

  claim every one: List<Neighborhood?> {
    every other: List<Neighborhood?> {
      if survey.are_right(records, a.description(), a.neighbors, one)
          and survey.are_right(records, b.description(), b.neighbors, other)
          and (every at in 0..records.size { (one[at] is none) == (other[at] is none) }) {
        identical(one, other)
      }
    }
  } by {
    same_neighbors.neighborhoods_agree(
      records,
      records,
      a.description(),
      b.description(),
      a.neighbors,
      one,
      other,
    )
  }
}
