// Chooses which of a common class's records to keep.

import random { Rng }
import ./records { Record }
import ./survey { Neighborhood, are_well_formed }

// Counts, for each record, the rare records of other classes that have it as a neighbor. Isolated
// ones are left out: they may be noise, and clearing the ground around them would reward it.
pub fn crowding(records: [read Record], around: [Neighborhood?]) -> List<Size> {
  proved require around.size == records.size, are_well_formed(around)

  claim never panics
  claim result.size == records.size

  var counts = List<Size>.filled(records.size, 0)
  for at, record in records {
    found = around[at] else continue
    if found.kind is :isolated { continue }
    for done, neighbor in found.neighbors {
      invariant every other, count in counts {
        count <= at + Int(found.neighbors[..done].has(other))
      }

      if records[neighbor].label != record.label { counts[neighbor] += 1 }
    }
  }

  counts
}

// Returns `count` of the positions in `members`. Those that crowd the most rare records are the
// first to go, and chance decides among equals.
pub fn keep(members: [Size], crowded: [Size], count: Size, edit rng: Rng) -> List<Size> {
  proved require count <= members.size, every at in members { at < crowded.size }

  claim result.size == count and every at in result { members.has(at) }
  claim if members.all_distinct(at => at) { result.all_distinct(at => at) }
  claim every at in members {
    result.has(at) or every kept in result { crowded[kept] <= crowded[at] }
  }

  var order = copy members
  rng.shuffle(edit order)
  order.sort_by_int(at => crowded[at])
  order.truncate(count)
  order
}
