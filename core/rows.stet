// Builds the rows of the new training set, a class at a time.

import random { Rng }
import ./blend { child_of, is_blend_of, lies_between, round_child }
import ./classes { Classes, Targets, are_classes, is_class, training_count }
import ./features { Steps }
import ./parents { Lineage, NoPair, has_suitable_pair, is_suitable_pair }
import ./records { Record, are_training }
import ./survey { Neighborhood, are_well_formed }
import ./thinning

// A row is the input's record at some position, or was invented from two of them.
pub type Origin = original(Size) | invented(Lineage)

pub data Row { record: Record, origin: Origin }

// Whether a row is what its origin says, and that origin is allowed.
pub spec fn Row.is_sound(self, records: [Record], around: [Neighborhood?], steps: Steps) -> Bool {
  not @record.is_test and match @origin {
    :original(at) => at < records.size and identical(@record, records[at])
    :invented(from) => is_suitable_pair(records, around, @record.label, from.first, from.second)
      and lies_between(@record, records[from.first], records[from.second])
      and 0.0 <= from.blend < 1.0
      and is_blend_of(@record, records[from.first], records[from.second], from.blend, steps)
  }
}

pub spec fn Origin.is_within(self, size: Int) -> Bool {
  match self {
    :original(at) => at < size
    :invented(from) => from.first < size and from.second < size
  }
}

pub spec fn count_of_class(rows: [Row], label: Str) -> Int {
  rows.count(row => row.record.label == label)
}

pub spec fn originals_of_class(rows: [Row], label: Str) -> Int {
  rows.count(row => row.record.label == label and row.origin is :original(_))
}

pub spec fn repeats_no_record(rows: [Row]) -> Bool {
  every i in 0..rows.size {
    every j in 0..i {
      rows[i].origin is :invented(_)
        or rows[j].origin is :invented(_)
        or rows[i].origin != rows[j].origin
    }
  }
}

// Whether the kept records come first, in their input order.
pub spec fn are_in_order(rows: [Row]) -> Bool {
  every j in 0..rows.size {
    every i in 0..j {
      if rows[j].origin is :original(later) {
        rows[i].origin is :original(earlier) and earlier < later
      }
    }
  }
}

// A class that has no target stays as it is.
pub spec fn target_of(records: [Record], targets: Targets, label: Str) -> Int {
  if targets.get(label) is some(target) { target } else { training_count(records, label) }
}

pub spec fn lacks_parents(
  records: [Record],
  targets: Targets,
  around: [Neighborhood?],
  label: Str,
) -> Bool {
  target_of(records, targets, label) > training_count(records, label)
    and not has_suitable_pair(records, around, label)
}

// Returns the records that are kept, in their input order, and then the invented ones.
pub fn resample(
  records: [read Record],
  targets: Targets,
  classes: Classes,
  around: [Neighborhood?],
  seed: Int,
) -> List<Row> fails NoPair {
  proved require are_training(records),
    are_classes(records, targets, classes),
    around.size == records.size,
    are_well_formed(around)

  claim if succeeds {
    every label: Text {
      count_of_class(result, label) == target_of(records, targets, label)
    }
  }

  claim if succeeds {
    every label: Text {
      originals_of_class(result, label)
        == min(target_of(records, targets, label), training_count(records, label))
    }
  }

  claim if succeeds {
    repeats_no_record(result) and every row in result { row.is_sound(records, around, Map()) }
  }

  claim if succeeds { are_in_order(result) }
  claim if fails {
    fails NoPair(problem) and lacks_parents(records, targets, around, problem.label)
  }

  crowded = thinning.crowding(records, around)
  var rows = List<Row>(), rng = random.new(seed)
  for label, members in classes {
    invariant every row in rows {
      row.is_sound(records, around, Map()) and not _rest.has(row.record.label)
    }

    invariant repeats_no_record(rows)
    invariant every other: Text {
      originals_of_class(rows, other)
        == if _rest.has(other) {
          0
        } else {
          min(target_of(records, targets, other), training_count(records, other))
        }
    }

    invariant every other: Text {
      count_of_class(rows, other)
        == if _rest.has(other) { 0 } else { target_of(records, targets, other) }
    }

    target = targets.get(label) else members.size
    resized = resize(records, around, crowded, label, members, target, edit rng)
    prove every other: Text {
      count_of_class(resized, other) == if other == label { target } else { 0 }
    }

    prove every other: Text {
      originals_of_class(resized, other)
        == if other == label { min(target, members.size) } else { 0 }
    }

    rows.append(resized)
  }

  rows.sort_by_int(row => if row.origin is :original(at) { at } else { records.size })
  rows
}

// Returns one class's rows.
fn resize(
  records: [read Record],
  around: [Neighborhood?],
  crowded: [Size],
  label: Str,
  members: [Size],
  target: Size,
  edit rng: Rng,
) -> List<Row> fails NoPair {
  proved require are_training(records), is_class(records, label, members)
  proved require around.size == records.size, crowded.size == records.size, are_well_formed(around)

  claim never panics
  claim fails == (target > members.size and not has_suitable_pair(records, around, label))
  claim if fails NoPair(problem) { problem.label == label }
  claim if succeeds {
    repeats_no_record(result) and originals_of_class(result, label) == min(target, members.size)
  }

  claim if succeeds {
    result.size == target and every row in result {
      row.record.label == label and row.is_sound(records, around, Map())
    }
  }

  if target < members.size {
    return thinning.keep(members, crowded, target, edit rng).map(at => original(records, at))
  }

  var rows = members.map(at => original(records, at))
  if target > members.size {
    lineages = parents.draw(records, around, label, target - members.size, edit rng)
    rows.append(lineages.map(from => invention(records, from)))
  }

  rows
}

fn original(records: [read Record], at: Size) -> Row {
  Row { record: records[at], origin: :original(at) }
}

fn invention(records: [read Record], from: Lineage) -> Row {
  Row {
    record: child_of(records[from.first], records[from.second], from.blend),
    origin: :invented(from),
  }
}

// Whether an invented row lies just where its parents, its blend and the steps put it.
spec fn Row.is_blended(self, records: [Record], steps: Steps) -> Bool {
  :invented(from) = @origin else return true
  @origin.is_within(records.size)
    and lies_between(@record, records[from.first], records[from.second])
    and is_blend_of(@record, records[from.first], records[from.second], from.blend, steps)
}

pub spec fn Row.is_rounding_of(self, row: Row, records: [Record], steps: Steps) -> Bool {
  identical(@origin, row.origin)
    and @record.label == row.record.label
    and @record.is_test == row.record.is_test
    and (row.origin is :invented(_) or identical(@record, row.record))
    and @is_blended(records, steps)
}

// Rounds the invented rows' numbers to their steps. All else has been decided by then.
pub fn round_to_steps(records: [read Record], steps: Steps, take rows: List<Row>) -> List<Row> {
  proved require every row in rows { row.is_blended(records, Map()) }

  claim never panics
  claim result.size == old rows.size
  claim every i, row in old rows { result[i].is_rounding_of(row, records, steps) }

  if steps.is_empty() { return rows }
  for edit row in rows {
    :invented(from) = row.origin else continue
    round_child(edit row.record, records[from.first], records[from.second], from.blend, steps)
  }

  rows
}

pub proof fn rounding_keeps_counts(records: [Record], steps: Steps, rows: [Row], rounded: [Row]) {
  require rounded.size == rows.size,
    every i, row in rows { rounded[i].is_rounding_of(row, records, steps) }

  claim every label: Text {
    count_of_class(rounded, label) == count_of_class(rows, label)
  }

  claim every label: Text {
    originals_of_class(rounded, label) == originals_of_class(rows, label)
  }
}
