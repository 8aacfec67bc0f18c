// What's true of the training records by slot is true of the input by position.

part of split

pub proof fn keeps_neighborhoods_right(
  split: Split,
  records: [Record],
  description: Description,
  count: Int,
  around: [Neighborhood?],
  placed: [Neighborhood?],
) {
  require split.is_of(records), split.places(around, placed)
  require survey.are_right(split.training, description, count, around)

  claim survey.are_right(records, description, count, placed)

  prove every slot, at in split.positions {
    if placed[at] is some(found) {
      found.is_classed_rightly(records, records[at].label)
        and are_nearest_if_exact(records, description, at, count, found.neighbors)
    }
  } by {
    if around[slot] is some(found) and placed[at] is some(moved) {
      keeps_kind(split, records, found, moved, records[at].label)
      keeps_neighbors(split, records, description, slot, count, found, moved)
    }
  }
}

proof fn keeps_order(split: Split, records: [Record], description: Description, own: Int) {
  require split.is_of(records), 0 <= own < split.positions.size

  claim training_of(split.training).size == training_of(records).size
  claim every a, first in split.positions {
    every b, second in split.positions {
      is_nearer(records, description, split.positions[own], first, second)
        == is_nearer(split.training, description, own, a, b)
    }
  }
}

proof fn keeps_neighbors(
  split: Split,
  records: [Record],
  description: Description,
  own: Int,
  count: Int,
  found: Neighborhood,
  placed: Neighborhood,
) {
  require split.is_of(records), 0 <= own < split.positions.size, split.places_one(found, placed)
  require are_nearest_if_exact(split.training, description, own, count, found.neighbors)

  claim are_nearest_if_exact(records, description, split.positions[own], count, placed.neighbors)

  keeps_order(split, records, description, own)
  prove identical(training_of(split.training), training_of(records))
  prove every slot in 0..split.training.size { slot_of(split.training, slot) == slot }
  prove placed.neighbors.map(at => slot_of(records, at))
    == found.neighbors.map(slot => slot_of(split.training, slot))
  prove every slot, at in split.positions {
    if found.neighbors.has(slot) { placed.neighbors.has(at) }
  }

  prove nearness.are_enough(split.training, description, own, count, found.neighbors)
  prove nearness.are_enough(records, description, split.positions[own], count, placed.neighbors)
  prove if nearness.are_nearest(split.training, description, own, found.neighbors) {
    nearness.are_nearest(records, description, split.positions[own], placed.neighbors)
  }
}

proof fn keeps_kind(
  split: Split,
  records: [Record],
  found: Neighborhood,
  placed: Neighborhood,
  label: Str,
) {
  require split.is_of(records), split.places_one(found, placed)

  claim placed.is_classed_rightly(records, label) == found.is_classed_rightly(split.training, label)
}

pub proof fn keeps_rows_sound(
  split: Split,
  records: [Record],
  around: [Neighborhood?],
  placed: [Neighborhood?],
  steps: Steps,
  resampled: [Row],
  moved: [Row],
) {
  require split.is_of(records), split.places(around, placed)
  require moved.size == resampled.size,
    every i, row in resampled { split.places_row(row, moved[i]) }
  require every row in resampled { row.is_sound(split.training, around, steps) }

  claim every row in moved { row.is_sound(records, placed, steps) }
}

pub proof fn keeps_counts(split: Split, resampled: [Row], moved: [Row]) {
  require moved.size == resampled.size,
    every i, row in resampled { split.places_row(row, moved[i]) }

  claim every label: Text {
    rows.count_of_class(moved, label) == rows.count_of_class(resampled, label)
  }

  claim every label: Text {
    rows.originals_of_class(moved, label) == rows.originals_of_class(resampled, label)
  }

  claim if rows.repeats_no_record(resampled) { rows.repeats_no_record(moved) }
  claim if rows.are_in_order(resampled) { rows.are_in_order(moved) }
}

pub proof fn adds_no_pair(
  split: Split,
  records: [Record],
  label: Str,
  around: [Neighborhood?],
  placed: [Neighborhood?],
) {
  require split.is_of(records), split.places(around, placed)
  require not parents.has_suitable_pair(split.training, around, label)

  claim not parents.has_suitable_pair(records, placed, label)

  prove every a, first in split.positions {
    every b, second in split.positions {
      if parents.is_suitable_pair(records, placed, label, first, second) {
        parents.is_suitable_pair(split.training, around, label, a, b)
      }
    }
  }
}
