// Classes each rare record as safe, borderline or isolated, by its nearest neighbors.

import parallel
import ./records { Record, are_training }
import ./space { Space }

// A record is safe if more than half of its neighbors are of its own class, isolated if none of
// them is, and otherwise borderline.
pub type Kind = safe | borderline | isolated

// A rare record's kind, and the positions of the neighbors that decided it, nearest first.
pub data Neighborhood { kind: Kind, neighbors: List<Size> }

pub type NeighborCount = Int where it >= 1

// Whether a neighborhood's kind is the one that its neighbors give a record of this class.
pub spec fn Neighborhood.is_classed_rightly(self, records: [Record], label: Str) -> Bool {
  own = @neighbors.count(at => records.get(at) is some(other) and other.label == label)
  match @kind {
    :safe => own > @neighbors.size - own
    :borderline => 0 < own <= @neighbors.size - own
    :isolated => own == 0
  }
}

// Returns an item for each record, which is none unless its class is rare.
pub fn survey(
  records: [read Record],
  rare: Set<Text>,
  count: NeighborCount,
) -> List<Neighborhood?> {
  proved require are_training(records)

  claim result.size == records.size
  claim every at, record in records { (result[at] is not none) == rare.has(record.label) }

  claim every at, record in records {
    if result[at] is some(found) { found.is_classed_rightly(records, record.label) }
  }

  space = Space.new(records)
  parallel.filled_by(records.size, at => {
    record = records[at]
    if not rare.has(record.label) { return none }
    some(Neighborhood.new(records, record.label, space.nearest(at, count)))
  })
}

fn Neighborhood.new(
  records: [read Record],
  label: Str,
  take neighbors: List<Size>,
) -> Neighborhood {
  claim result.is_classed_rightly(records, label)

  own = neighbors.count(at => records[at].label == label)
  kind: Kind = if own == 0 {
    :isolated
  } else if 2 * own > neighbors.size {
    :safe
  } else {
    :borderline
  }

  Neighborhood { kind, neighbors }
}
