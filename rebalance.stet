// Evens out lopsided labeled data, by drawing new records between rare neighbors and thinning
// common ones. Both concentrate on the borders between classes.

pub module

part core/proofs/rebalance

import ./core/classes
import ./core/features
import ./core/parents
import ./core/records as input
import ./core/rows
import ./core/split as splits { Split }
import ./core/suggestion
import ./core/survey

pub type Record = input.Record
pub type BadRecord = input.BadRecord
pub type Flaw = input.Flaw
pub type Feature = features.Feature
pub type Weights = features.Weights
pub type Units = features.Units
pub type Steps = features.Steps
pub type Description = features.Description  // What the options say of features, as claims name it.
pub type BadDescription = features.BadDescription
pub type Objection = features.Objection
pub type Kind = survey.Kind
pub type Neighborhood = survey.Neighborhood
pub type NeighborCount = survey.NeighborCount
pub type Targets = classes.Targets
pub type Row = rows.Row
pub type Origin = rows.Origin
pub type Lineage = parents.Lineage
pub type NoParents = parents.NoParents
pub type Shortage = parents.Shortage
pub type EmptyGroup = suggestion.EmptyGroup
pub type Group = suggestion.Group

pub data Options {
  // How many nearest neighbors decide a record's kind, and are considered as its partners.
  neighbors: NeighborCount = 5,
  // The same records, targets and options always give the same dataset.
  seed: Int = 0,
  // How much each feature counts: 0, or from 0.001 to 1,000. One that's left out has a weight of 1.
  weights: Weights = Map(),
  // The unit of the number at each position. One that's left out has its standard deviation.
  units: Units = Map(),
  // The step of the number at each position. New rows have that number rounded to a multiple of it.
  steps: Steps = Map(),
}

pub spec fn Options.description(self) -> Description {
  Description { weights: @weights, units: @units, steps: @steps }
}

pub data Dataset {
  // The new training set: the records that were kept, in their input order, then the invented ones.
  rows: List<Row>,
  // The records that were marked for testing, as they were given.
  test: List<Record>,
  // An item for each input record, which is none unless it's a training record of a rare class.
  neighborhoods: List<Neighborhood?>,
}

// Grows or thins each class until it has its target's number of training rows. A class that has no
// target stays as it is. Test records don't count toward a target, and affect nothing.
pub fn to_targets(records: [Record], targets: Targets, options: Options = Options {}) -> Dataset
    fails BadRecord | BadDescription | NoParents {
  claim never panics
  claim terminates

  // Each class ends at exactly its target count.
  claim if succeeds {
    every label: Text {
      rows.count_of_class(result.rows, label) == rows.target_of(records, targets, label)
    }
  }

  // Nothing is refused but unusable records, then an unusable description, and then a class that
  // has to grow and has no suitable pair among its true nearest neighbors. There always is such a
  // survey, since `classify` returns one.
  claim (fails BadRecord) == not input.are_usable(records)
  claim (fails BadDescription)
    == (input.are_usable(records) and not options.description().suits(records))
  claim if fails NoParents(problem) {
    every around: List<Neighborhood?> {
      if survey.is_survey_of(
        records,
        options.description(),
        problem.label,
        options.neighbors,
        around,
      ) {
        rows.lacks_parents(records, targets, around, problem.label)
      }
    }
  }

  // A refusal's position, feature, reason and counts are true.
  claim if fails BadRecord(problem) { problem.is_true_of(records) }
  claim if fails BadDescription(problem) { problem.is_true_of(records, options.description()) }
  claim if fails NoParents(problem) {
    every around: List<Neighborhood?> {
      if survey.is_survey_of(
        records,
        options.description(),
        problem.label,
        options.neighbors,
        around,
      ) {
        problem.is_true_of(records, around)
      }
    }
  }

  // Each neighborhood has its record's nearest neighbors, and the kind that they give it. That
  // they're the nearest rests on the search's arithmetic, as `survey.are_nearest_if_exact` says.
  claim if succeeds {
    survey.are_right(records, options.description(), options.neighbors, result.neighborhoods)
  }

  // Just the training records of the rare classes have one.
  claim if succeeds {
    every at, record in records {
      (result.neighborhoods[at] is not none)
        == (not record.is_test and classes.is_rare(records, targets, record.label))
    }
  }

  // Thinning goes by the neighborhoods, so a class that loses rows must have none.
  claim if succeeds {
    every at, record in records {
      if rows.count_of_class(result.rows, record.label)
          < classes.training_count(records, record.label) {
        result.neighborhoods[at] is none
      }
    }
  }

  // Each row is an unchanged training record, or lies between a suitable pair of its own class,
  // just where its blend and the steps say.
  claim if succeeds {
    every row in result.rows { row.is_sound(records, result.neighborhoods, options.steps) }
  }

  // No record is repeated, and none is dropped unless its class is above its target.
  claim if succeeds {
    rows.repeats_no_record(result.rows) and every label: Text {
      rows.originals_of_class(result.rows, label)
        == min(rows.target_of(records, targets, label), classes.training_count(records, label))
    }
  }

  claim if succeeds { rows.are_in_order(result.rows) }

  // No parent is a test record, or has only other classes and its own copies as its neighbors.
  claim if succeeds {
    every row in result.rows {
      if row.origin is :invented(from) {
        every parent in [from.first, from.second] {
          not records[parent].is_test
            and result.neighborhoods[parent] is some(found)
            and found.has_company(records, options.weights, records[parent])
        }
      }
    }
  }

  // No row is drawn between two copies.
  claim if succeeds {
    every row in result.rows {
      if row.origin is :invented(from) {
        not features.are_copies(options.weights, records[from.first], records[from.second])
      }
    }
  }

  claim if succeeds {
    identical(result.test, records.filter(record => record.is_test))
  }

  checked = Checked.new(records, options)
  training = checked.split.training
  groups = classes.group(training, targets)
  (around, neighborhoods) = checked.survey(classes.rare_labels(groups, targets))
  resampled = rows.resample(training, targets, groups, around, options.seed) catch problem {
    refusal = parents.explain(records, neighborhoods, problem.label)
    proof refusal_is_true(checked, around, neighborhoods, refusal)
    fail refusal
  }

  spec unrounded = resampled
  placed = checked.split.place_rows(rows.round_to_steps(training, options.steps, resampled))

  proof rare_records_are_classed(checked, targets, groups, around, neighborhoods)
  proof rows_stay_right(checked, around, neighborhoods, unrounded, placed)
  Dataset { rows: placed, test: records.filter(record => record.is_test), neighborhoods }
}

// Classes the training records that have this label. The result has an item for each record, which
// is none for all the others.
pub fn classify(records: [Record], label: Str, options: Options = Options {}) -> List<Neighborhood?>
    fails BadRecord | BadDescription {
  claim never panics
  claim terminates
  claim (fails BadRecord) == not input.are_usable(records)
  claim (fails BadDescription)
    == (input.are_usable(records) and not options.description().suits(records))
  claim if fails BadRecord(problem) { problem.is_true_of(records) }
  claim if fails BadDescription(problem) { problem.is_true_of(records, options.description()) }
  claim if succeeds {
    survey.is_survey_of(records, options.description(), label, options.neighbors, result)
  }

  claim if succeeds {
    result.size == records.size and every at, record in records {
      match result[at] {
        some(found) =>
          record.label == label and not record.is_test and found.is_classed_rightly(records, label)
        none => record.label != label or record.is_test
      }
    }
  }

  // A record's own copies never keep it from being isolated.
  claim if succeeds {
    every at, record in records {
      if result[at] is some(found) {
        (found.kind != :isolated) == found.has_company(records, options.weights, record)
      }
    }
  }

  (_, neighborhoods) = Checked.new(records, options).survey(Set.of([label]))
  neighborhoods
}

// Suggests a weight for every feature, by how well it alone separates this label's training records
// from all the others. The result can be edited, or used as the options' `weights` as it is.
pub fn suggest_weights(records: [Record], label: Str) -> Weights fails BadRecord | EmptyGroup {
  claim never panics
  claim terminates

  // Nothing is refused but unusable records, and then an empty group. A refusal is true.
  spec own = classes.training_count(records, label)
  claim (fails BadRecord) == not input.are_usable(records)
  claim (fails EmptyGroup)
    == (input.are_usable(records) and (own == 0 or suggestion.others_count(records, label) == 0))
  claim if fails BadRecord(problem) { problem.is_true_of(records) }
  claim if fails EmptyGroup(problem) {
    problem.label == label and (problem.group == :own) == (own == 0)
  }

  // Each feature gets a weight, and the other calls won't refuse those.
  claim if succeeds {
    every record in records { record.is_test or suggestion.weighs_all(result, record) }
  }

  claim if succeeds { Description { weights: result }.suits(records) }

  input.check(records)
  suggestion.weights_for(Split.new(records).training, label)
}

// What `to_targets` and `classify` both start from: records and options that can be used, with the
// test records set aside.
type Checked { records: [Record], description: Description, neighbors: NeighborCount, split: Split }
  claim @split.is_of(@records) and input.are_training(@split.training)

fn Checked.new(records: [Record], options: Options) -> Checked fails BadRecord | BadDescription {
  input.check(records)
  description = Description { weights: options.weights, units: options.units, steps: options.steps }
  description.check(records)
  Checked { records, description, neighbors: options.neighbors, split: Split.new(records) }
}

// Finds the neighborhoods of these classes' training records. Returns them by slot, and then by
// position.
fn Checked.survey(self, rare: Set<Text>) -> (List<Neighborhood?>, List<Neighborhood?>) {
  claim survey.are_right(@records, @description, @neighbors, result.1)

  around = survey.survey(@split.training, @description, rare, @neighbors)
  placed = @split.place_neighborhoods(around)
  proof splits.keeps_neighborhoods_right(@split, @records, @description, @neighbors, around, placed)
  (around, placed)
}
