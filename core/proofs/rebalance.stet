// Why `to_targets` keeps its claims. `around` has the neighborhoods by slot, and `placed` has them
// by position.

part of rebalance

// A class that has no suitable pair among the training records has none by any survey of the input.
proof fn refusal_is_true(
  checked: Checked,
  around: [Neighborhood?],
  placed: [Neighborhood?],
  refusal: NoParents,
) {
  spec records = checked.records

  require checked.split.places(around, placed), refusal.is_true_of(records, placed)
  require survey.is_survey_of(
    records, checked.description, refusal.label, checked.neighbors, placed,
  )
  require not parents.has_suitable_pair(checked.split.training, around, refusal.label)

  claim every other: List<Neighborhood?> {
    if survey.is_survey_of(records, checked.description, refusal.label, checked.neighbors, other) {
      refusal.is_true_of(records, other)
        and not parents.has_suitable_pair(records, other, refusal.label)
    }
  }

  splits.adds_no_pair(checked.split, records, refusal.label, around, placed)
  parents.holds_for_any_survey(records, checked.description, checked.neighbors, placed, refusal)
}

// Just the rare classes' training records have a kind, and no copy keeps one from being isolated.
proof fn rare_records_are_classed(
  checked: Checked,
  targets: Targets,
  groups: classes.Classes,
  around: [Neighborhood?],
  placed: [Neighborhood?],
) {
  spec records = checked.records
  spec training = checked.split.training

  require classes.are_classes(training, targets, groups), checked.split.places(around, placed)
  require survey.are_right(records, checked.description, checked.neighbors, placed)
  require every slot, record in training {
    groups.get(record.label) is some(members)
      and (around[slot] is not none)
        == classes.is_rare_among(groups, targets, record.label, members.size)
  }

  claim every at, record in records {
    (placed[at] is not none)
      == (not record.is_test and classes.is_rare(records, targets, record.label))
  }

  claim every at, record in records {
    if placed[at] is some(found) {
      (found.kind != :isolated) == found.has_company(records, checked.description.weights, record)
    }
  }

  survey.counts_no_copies(records, checked.description, checked.neighbors, placed)
  classes.show_the_rare(records, targets, groups)
  prove every slot, record in training {
    (around[slot] is not none) == classes.is_rare(records, targets, record.label)
  }
}

// Neither rounding the rows nor giving them their positions undoes what's true of them.
proof fn rows_stay_right(
  checked: Checked,
  around: [Neighborhood?],
  placed: [Neighborhood?],
  resampled: [Row],
  moved: [Row],
) {
  spec split = checked.split
  spec steps = checked.description.steps
  spec rounded = rows.round_to_steps(split.training, steps, resampled)

  require split.places(around, placed)
  require every row in resampled { row.is_sound(split.training, around, Map()) }
  require rows.round_to_steps(split.training, steps, resampled) returns _
  require moved.size == rounded.size, every i, row in rounded { split.places_row(row, moved[i]) }
  require rows.repeats_no_record(resampled), rows.are_in_order(resampled)

  claim every row in moved { row.is_sound(checked.records, placed, steps) }
  claim rows.repeats_no_record(moved) and rows.are_in_order(moved)
  claim every label: Text {
    rows.count_of_class(moved, label) == rows.count_of_class(resampled, label)
  }

  claim every label: Text {
    rows.originals_of_class(moved, label) == rows.originals_of_class(resampled, label)
  }

  rows.rounding_keeps_counts(split.training, steps, resampled, rounded)
  splits.keeps_rows_sound(split, checked.records, around, placed, steps, rounded, moved)
  splits.keeps_counts(split, rounded, moved)
}
