// Measures how far apart training records are, and finds each one's nearest neighbors.
//
// A number's difference is measured in its feature's standard deviations, so units don't matter. A
// category that differs counts as much as one standard deviation. A distance is the sum of the
// squares of those differences.

import ./records { Record }

// How many distances are worked out at a time. They should stay in the processor's first cache.
const block_size = 512

// The training records, stored by column so that distances can be worked out in vectors. A record's
// slot is its index in each of these lists.
pub type Space { labels: List<Int>, numbers: List<NumberColumn>, categories: List<List<Int>> }
  claim every column in @numbers { column.values.size == @labels.size }
  claim every column in @categories { column.size == @labels.size }

pub spec fn Space.size(self) -> Int { @labels.size }

// A difference of two values, times the weight, is in standard deviations.
data NumberColumn { values: List<F64>, weight: F64 }

data Candidate { distance: F64, is_other_class: Bool, slot: Size }

// The records must be training records that have passed `records.check`.
pub fn Space.new(records: [read Record]) -> Space {
  claim result.size() == records.size

  first = records.first()
  labels = codes(records.map(record => record.label[..]))
  numbers = List.filled_by(
    first?.numbers.size else 0,
    column => NumberColumn.new(records.map(record => record.numbers[column])),
  )
  categories = List.filled_by(
    first?.categories.size else 0,
    column => codes(records.map(record => record.categories[column][..])),
  )

  Space { labels, numbers, categories }
}

// Replaces each text with a number that only equal texts share.
fn codes(texts: [Str]) -> List<Int> {
  var seen = Map<Text, Int>()
  texts.map(text => {
    next = seen.size
    seen.get_or_insert(text, next)
  })
}

fn NumberColumn.new(numbers: [F64]) -> NumberColumn {
  // Scaling by a power of two keeps squares from overflowing or vanishing. Unlike a division by the
  // deviation, it also leaves equal differences equal, so ties stay ties.
  var largest = 0.0
  for x in numbers { largest = max(largest, x.abs()) }
  (_, exponent) = largest.frexp()
  values = numbers.map(x => x.ldexp(-exponent))

  var total = 0.0, squares = 0.0
  for x in values { total += x }
  mean = total / F64(values.size)
  for x in values { squares += (x - mean) * (x - mean) }
  deviation = (squares / F64(values.size)).sqrt()

  NumberColumn { values, weight: if deviation > 0.0 { 1.0 / deviation } else { 0.0 } }
}

// The distance between two slots, over the first `numbers` columns and the first `categories`.
spec fn Space.partial_distance(self, slot: Int, other: Int, numbers: Int, categories: Int) -> F64 {
  require 0 <= slot < @labels.size, 0 <= other < @labels.size
  require 0 <= numbers <= @numbers.size, 0 <= categories <= @categories.size
  decreases numbers + categories

  if categories > 0 {
    column = @categories[categories - 1]
    @partial_distance(slot, other, numbers, categories - 1)
      + if column[other] == column[slot] { 0.0 } else { 1.0 }
  } else if numbers > 0 {
    column = @numbers[numbers - 1]
    gap = (column.values[other] - column.values[slot]) * column.weight
    @partial_distance(slot, other, numbers - 1, 0) + gap * gap
  } else {
    0.0
  }
}

spec fn Space.distance(self, slot: Int, other: Int) -> F64 {
  require 0 <= slot < @labels.size, 0 <= other < @labels.size

  @partial_distance(slot, other, @numbers.size, @categories.size)
}

// `other` as a candidate for the neighbors of `slot`.
spec fn Space.candidate(self, slot: Size, other: Size) -> Candidate {
  require slot < @labels.size, other < @labels.size

  Candidate {
    distance: @distance(slot, other),
    is_other_class: @labels[other] != @labels[slot],
    slot: other,
  }
}

// Whether `best` holds the `count` other slots before `end` that are nearest to `slot`.
spec fn Space.are_best(self, slot: Size, count: Int, end: Int, best: [Candidate]) -> Bool {
  require slot < @labels.size, end <= @labels.size

  best.size == min(count, if slot < end { end - 1 } else { end })
    and best.all_distinct(one => one.slot)
    and (every one in best {
      one.slot < end and one.slot != slot and identical(one, @candidate(slot, one.slot))
    })
    and every other in 0..end {
      other == slot
        or (any one in best { one.slot == other })
        or (best.size == count and every one in best { is_farther(@candidate(slot, other), one) })
    }
}

// Returns the slots of the `count` other records that are nearest to the one in `slot`, nearest
// first, or all of them if there are fewer.
pub fn Space.nearest(self, slot: Size, count: Int) -> List<Size> {
  require slot < @labels.size, count >= 1

  claim result.size == min(count, @size() - 1)
  claim every other in result { other < @size() and other != slot }
  claim result.all_distinct(other => other)
  claim every j in 0..result.size {
    every i in 0..j {
      is_farther(@candidate(slot, result[j]), @candidate(slot, result[i]))
    }
  }

  claim every other in 0..@size() {
    other == slot
      or result.has(other)
      or every near in result { is_farther(@candidate(slot, other), @candidate(slot, near)) }
  }

  // The farthest candidate is on top, and a record that's beyond `reach` can't displace it.
  var best = Heap<Candidate>(), reach = F64.infinity(), block = [0.0; block_size]
  for start in 0..@labels.size by block_size {
    invariant @are_best(slot, count, start, best.items()) and is_within(best.items(), count, reach)
    invariant is_heap(best.items(), is_farther)

    edit distances = block[..min(block_size, @labels.size - start)]
    @measure(slot, start, edit distances)
    for offset, distance in distances {
      invariant @are_best(slot, count, start + offset, best.items())
        and is_within(best.items(), count, reach)
      invariant is_heap(best.items(), is_farther)

      other = start + offset
      if distance > reach or other == slot { continue }

      is_other_class = @labels[other] != @labels[slot]
      reach = @offer(slot, count, Candidate { distance, is_other_class, slot: other }, edit best)
    }
  }

  prove @are_best(slot, count, @labels.size, best.items())
  var found = best.into_list()
  found.sort_with((a, b) => is_farther(b, a))
  prove @are_best(slot, count, @labels.size, found)
  found.map(candidate => candidate.slot)
}

// Whether any record that's beyond `reach` is sure to be turned away.
spec fn is_within(best: [Candidate], count: Int, reach: F64) -> Bool {
  reach == F64.infinity()
    or (best.size == count
      and every one in best { one.distance.ordered_bits() <= reach.ordered_bits() })
}

// Adds the next slot's candidate, drops the farthest if there are too many, and returns the reach.
inline fn Space.offer(
  self,
  slot: Size,
  count: Int,
  next: Candidate,
  edit best: Heap<Candidate>,
) -> F64 {
  proved require slot < @labels.size, next.slot < @labels.size, next.slot != slot, count >= 1
  proved require identical(next, @candidate(slot, next.slot))
  proved require @are_best(slot, count, next.slot, best.items()), is_heap(best.items(), is_farther)

  claim @are_best(slot, count, next.slot + 1, best.items()) and is_heap(best.items(), is_farther)
  claim is_within(best.items(), count, result)

  spec before = best.items()
  best.push(next, is_farther)
  spec pushed = best.items()
  proof permutation_distinct(pushed, before + [next], one => one.slot)
  prove pushed.all_distinct(one => one.slot)
  prove every other in 0..next.slot + 1 {
    if other == next.slot or (any one in before { one.slot == other }) {
      any one in pushed { one.slot == other }
    }
  }

  if best.size > count {
    best.pop(is_farther)
    spec dropped = pushed[0]
    proof permutation_distinct(best.items() + [dropped], pushed, one => one.slot)
    prove (best.items() + [dropped]).all_distinct(one => one.slot)
    prove every i, one in best.items() { identical((best.items() + [dropped])[i], one) }
    prove identical((best.items() + [dropped])[best.size], dropped)
    prove best.items().all_distinct(one => one.slot)
    prove every one in best.items() { one.slot != dropped.slot and is_farther(dropped, one) }
    prove every one in pushed {
      identical(one, dropped) or any kept in best.items() { identical(kept, one) }
    }

    prove identical(dropped, @candidate(slot, dropped.slot))
    prove every other in 0..next.slot {
      if other != slot and not (any one in before { one.slot == other }) {
        every one in best.items() { is_farther(@candidate(slot, other), one) }
      }
    } by {
      cases dropped.slot == next.slot
    }

    prove @are_best(slot, count, next.slot + 1, best.items())
  } else {
    prove @are_best(slot, count, next.slot + 1, best.items())
  }

  proof heap_root_is_minimum(best.items(), is_farther)
  if best.size == count and best.peek() is some(farthest) {
    farthest.distance
  } else {
    F64.infinity()
  }
}

// In a tie, the record's own class comes first. If position alone decided, a file that's sorted by
// label could make identical rare records look isolated. The bits are in the same order as the
// distances, and spare the proof from showing that none is a NaN.
fn is_farther(a: Candidate, b: Candidate) -> Bool {
  (a.distance.ordered_bits(), a.is_other_class, a.slot)
    > (b.distance.ordered_bits(), b.is_other_class, b.slot)
}

// Fills `distances` with those from the record in `slot` to the records from slot `start` on.
simd fn Space.measure(self, slot: Size, start: Size, edit distances: [F64]) {
  proved require slot < @labels.size, start + distances.size <= @labels.size

  claim every i, distance in distances { identical(distance, @distance(slot, start + i)) }

  distances.fill(0.0)
  for done, column in @numbers {
    invariant every i, distance in distances {
      identical(distance, @partial_distance(slot, start + i, done, 0))
    }

    own = column.values[slot]
    weight = column.weight
    others = column.values[start..start + distances.size]
    for i in 0..distances.size {
      invariant every j, distance in distances {
        identical(
          distance,
          @partial_distance(slot, start + j, if j < i { done + 1 } else { done }, 0),
        )
      }

      gap = (others[i] - own) * weight
      distances[i] += gap * gap
    }
  }

  for done, column in @categories {
    invariant every i, distance in distances {
      identical(distance, @partial_distance(slot, start + i, @numbers.size, done))
    }

    own = column[slot]
    others = column[start..start + distances.size]
    for i in 0..distances.size {
      invariant every j, distance in distances {
        identical(
          distance,
          @partial_distance(slot, start + j, @numbers.size, if j < i { done + 1 } else { done }),
        )
      }

      distances[i] += if others[i] == own { 0.0 } else { 1.0 }
    }
  }
}
