// Sets the test records aside, and translates what's worked out without them back to the input.
//
// The modules that measure, draw and thin are only ever given `training`, so a test record can't
// affect them. An index in `training` is called a slot, and one in the input a position.

part proofs/split

import ./features { Description, Steps }
import ./nearness { is_nearer }
import ./parents { Lineage }
import ./records { Record, are_training, are_usable, slot_of, training_of }
import ./rows { Origin, Row }
import ./survey { Neighborhood, are_nearest_if_exact }

// `training` borrows the records, since they may fill much of memory.
pub type Split {
  pub readonly training: List<read Record>,
  pub readonly positions: List<Size>,
  input_size: Size,
}
  claim every j in 0..@positions.size {
    every i in 0..j { @positions[i] < @positions[j] }
  }
  claim every at in @positions { at < @input_size }

// Whether this has each of the input's training records, in order, with its position.
pub spec fn Split.is_of(self, records: [Record]) -> Bool {
  @input_size == records.size
    and identical(@training, training_of(records))
    and @positions.size == @training.size
    and (every slot, at in @positions {
      at < records.size and not records[at].is_test and identical(@training[slot], records[at])
    })
    and (every slot, at in @positions { slot_of(records, at) == slot })
    and every at, record in records { record.is_test or @positions.has(at) }
}

pub fn Split.new(records: [Record]) -> Split {
  claim result.is_of(records)
  claim if are_usable(records) { are_training(result.training) }

  var training = List<read Record>(), positions = List<Size>()
  for position, record in records {
    invariant positions.size == slot_of(records, position)

    if record.is_test { continue }
    training.push(record)
    positions.push(position)
  }

  Split { training, positions, input_size: records.size }
}

// Whether `placed` has the same neighborhoods as `around`, by position instead of by slot.
pub spec fn Split.places(self, around: [Neighborhood?], placed: [Neighborhood?]) -> Bool {
  around.size == @positions.size
    and placed.size == @input_size
    and (every at, found in placed { found is none or @positions.has(at) })
    and every slot, at in @positions { at < placed.size and @places_one(around[slot], placed[at]) }
}

spec fn Split.places_one(self, by_slot: Neighborhood?, by_position: Neighborhood?) -> Bool {
  found = by_slot else return by_position is none
  by_position is some(placed)
    and placed.kind == found.kind
    and placed.neighbors.size == found.neighbors.size
    and every i, slot in found.neighbors {
      slot < @positions.size and placed.neighbors[i] == @positions[slot]
    }
}

// Turns an item for each slot into one for each position, which is none for a test record.
pub fn Split.place_neighborhoods(self, around: [Neighborhood?]) -> List<Neighborhood?> {
  proved require around.size == @positions.size

  claim @places(around, result)

  var placed = List<Neighborhood?>.filled(@input_size, none)
  for slot, position in @positions {
    // The slots so far have been placed, and nothing else has.
    invariant every at, found in placed { found is none or @positions[..slot].has(at) }
    invariant every done in 0..slot { @places_one(around[done], placed[@positions[done]]) }

    found = around[slot] else continue
    placed[position] = Neighborhood {
      kind: found.kind,
      neighbors: found.neighbors.map(neighbor => @positions[neighbor]),
    }
  }

  placed
}

// Whether `placed` is the same row, with positions in its origin instead of slots.
pub spec fn Split.places_row(self, row: Row, placed: Row) -> Bool {
  identical(placed.record, row.record) and match row.origin {
    :original(slot) => placed.origin is :original(at) and @positions.get(slot) == at
    :invented(from) => placed.origin is :invented(to)
      and @positions.get(from.first) == to.first
      and @positions.get(from.second) == to.second
      and identical(to.blend, from.blend)
  }
}

// Replaces the slots in the rows' origins with positions.
pub fn Split.place_rows(self, take rows: List<Row>) -> List<Row> {
  proved require every row in rows { row.origin.is_within(@positions.size) }

  claim never panics
  claim result.size == old rows.size
  claim every i, row in old rows { @places_row(row, result[i]) }

  for edit row in rows { row.origin = @place(row.origin) }
  rows
}

fn Split.place(self, origin: Origin) -> Origin {
  match origin {
    :original(slot) => :original(@positions[slot])
    :invented(from) =>
      :invented(Lineage { ..from, first: @positions[from.first], second: @positions[from.second] })
  }
}
