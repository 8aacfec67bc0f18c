// Classes each rare record as safe, borderline or isolated, by its nearest neighbors.

import parallel
import ./columns { Columns }
import ./features { Description, Weights, are_copies }
import ./nearness
import ./records as input { Record, are_training, slot_of, training_of }
import ./space as spaces { Space }

// A record is safe if more than half of its neighbors are of its own class, isolated if none of
// them is, and otherwise borderline.
pub type Kind = safe | borderline | isolated

// A rare record's kind, and the positions of the neighbors that decided it, nearest first.
pub data Neighborhood { kind: Kind, neighbors: List<Size> }

pub type NeighborCount = Int where it >= 1

// Whether a neighborhood's kind is the one that its neighbors give a record of this class.
pub spec fn Neighborhood.is_classed_rightly(self, records: [Record], label: Str) -> Bool {
  own = @neighbors.count(at => records.get(at) is some(other) and other.label == label)
  match @kind {
    :safe => own > @neighbors.size - own
    :borderline => 0 < own <= @neighbors.size - own
    :isolated => own == 0
  }
}

// Whether one of the neighbors is of the record's class, and doesn't just repeat it.
pub spec fn Neighborhood.has_company(
  self,
  records: [Record],
  weights: Weights,
  record: Record,
) -> Bool {
  any at in @neighbors {
    records.get(at) is some(other)
      and other.label == record.label
      and not are_copies(weights, record, other)
  }
}

// Whether three things are true of the positions in `neighbors`, for the record at `own`:
// - They're `count` different records that may be its neighbors, or all of them if there are fewer.
// - They're the one answer that the search gives for these columns, so any two calls agree.
// - They're the nearest, in order, if the search's arithmetic `is_exact`. That's only tested.
pub spec fn are_nearest_if_exact(
  records: [Record],
  description: Description,
  own: Int,
  count: Int,
  neighbors: [Size],
) -> Bool {
  opaque

  // The last two run the real search, and a spec has to be defined for any input. So this is false
  // unless the records are usable, they and the count fit the code's types, and both calls return.
  // That excuses nothing, since a claim that this is true has to prove those things too.
  training = training_of(records)
  if not (are_training(training) and training.size <= Size.max_items()) { return false }
  if not (1 <= count <= Int.max_value() and Columns.new(training, description) returns _) {
    return false
  }

  columns = Columns.new(training, description)
  if not (Space.new(columns, count) returns _) { return false }
  space = Space.new(columns, count)

  nearness.are_enough(records, description, own, count, neighbors)
    and space.answers(slot_of(records, own), neighbors.map(at => slot_of(records, at)))
    and if space.is_exact(training, description) {
      nearness.are_nearest(records, description, own, neighbors)
    }
}

// Whether `around` has an item for each record, and each neighborhood in it is a training record's
// `count` neighbors, as `are_nearest_if_exact` says, with the kind that they give it.
pub spec fn are_right(
  records: [Record],
  description: Description,
  count: Int,
  around: [Neighborhood?],
) -> Bool {
  around.size == records.size and every at, record in records {
    if around[at] is some(found) {
      not record.is_test
        and are_nearest_if_exact(records, description, at, count, found.neighbors)
        and found.is_classed_rightly(records, record.label)
    }
  }
}

// Whether each neighbor is one of the records, and no neighborhood lists one twice.
pub spec fn are_well_formed(around: [Neighborhood?]) -> Bool {
  every item in around {
    if item is some(found) {
      found.neighbors.all_distinct(at => at) and every at in found.neighbors { at < around.size }
    }
  }
}

// Whether `around` is right, and has the neighborhood of each of the label's training records.
pub spec fn is_survey_of(
  records: [Record],
  description: Description,
  label: Str,
  count: Int,
  around: [Neighborhood?],
) -> Bool {
  are_right(records, description, count, around) and every at, record in records {
    if record.label == label and not record.is_test { around[at] is not none }
  }
}

// Returns an item for each record, which is none unless its class is rare.
pub fn survey(
  records: [read Record],
  description: Description,
  rare: Set<Text>,
  count: NeighborCount,
) -> List<Neighborhood?> {
  proved require are_training(records)

  claim are_right(records, description, count, result) and are_well_formed(result)
  claim every at, record in records { (result[at] is not none) == rare.has(record.label) }

  columns = Columns.new(records, description)
  space = Space.new(columns, count)

  // Only the rare records take any time, so they're what the cores share, wherever they stand.
  slots = List.filled_by(records.size, at => Size(at)).filter(at => rare.has(records[at].label))
  found =
    parallel.map(slots, at => neighborhood_of(records, description, columns, space, at, count))
  var around = List<Neighborhood?>.filled(records.size, none)
  for done, neighborhood in take found {
    invariant are_right(records, description, count, around)
    invariant every at, item in around { (item is not none) == slots[..done].has(at) }

    around[slots[done]] = neighborhood
  }

  around
}

fn neighborhood_of(
  records: [read Record],
  description: Description,
  columns: Columns,
  space: Space,
  at: Size,
  count: NeighborCount,
) -> Neighborhood {
  proved require are_training(records), at < records.size
  proved require Columns.new(records, description) returns _
    and identical(Columns.new(records, description), columns)
  proved require Space.new(columns, count) returns _ and identical(Space.new(columns, count), space)

  claim are_nearest_if_exact(records, description, at, count, result.neighbors)
  claim result.is_classed_rightly(records, records[at].label)

  neighbors = space.nearest(at)
  proof spaces.finds_the_nearest(space, records, description, columns, at, neighbors)
  prove identical(training_of(records), records)
  prove every slot in 0..records.size { slot_of(records, slot) == slot }
  Neighborhood.new(records, records[at].label, neighbors)
}

fn Neighborhood.new(
  records: [read Record],
  label: Str,
  take neighbors: List<Size>,
) -> Neighborhood {
  claim result.is_classed_rightly(records, label)

  own = neighbors.count(at => records[at].label == label)
  kind: Kind = if own == 0 {
    :isolated
  } else if 2 * own > neighbors.size {
    :safe
  } else {
    :borderline
  }

  Neighborhood { kind, neighbors }
}

// No neighbor is a copy, so any of a record's own class is company.
pub proof fn counts_no_copies(
  records: [Record],
  description: Description,
  count: Int,
  around: [Neighborhood?],
) {
  require are_right(records, description, count, around)

  claim every at, record in records {
    if around[at] is some(found) {
      (found.kind != :isolated) == found.has_company(records, description.weights, record)
    }
  }
}

pub proof fn only_one_answer(
  records: [Record],
  description: Description,
  own: Int,
  count: Int,
  a: [Size],
  b: [Size],
) {
  require are_nearest_if_exact(records, description, own, count, a),
    are_nearest_if_exact(records, description, own, count, b)

  claim a == b
}

// All surveys of a class agree about it.
pub proof fn surveys_agree(
  records: [Record],
  description: Description,
  label: Str,
  count: Int,
  a: [Neighborhood?],
  b: [Neighborhood?],
) {
  require is_survey_of(records, description, label, count, a),
    is_survey_of(records, description, label, count, b)

  claim every at, record in records {
    if record.label == label { identical(a[at], b[at]) }
  }

  prove every at, record in records {
    if record.label == label { identical(a[at], b[at]) }
  } by {
    if a[at] is some(one) and b[at] is some(other) {
      only_one_answer(records, description, at, count, one.neighbors, other.neighbors)
    }
  }
}
