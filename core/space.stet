// Measures how far apart training records are, and finds each one's nearest neighbors.
//
// A number's difference is measured in its feature's standard deviations, so units don't matter. A
// category that differs counts as much as one standard deviation. A distance is the sum of the
// squares of those differences.

import ./records { Record }

// How many distances are worked out at a time. They should stay in the processor's first cache.
const block_size = 512

// The training records, stored by column so that distances can be worked out in vectors. A record's
// slot is its index in each of these lists.
pub type Space {
  positions: List<Size>,
  labels: List<Int>,
  numbers: List<NumberColumn>,
  categories: List<List<Int>>,
}

// A difference of two values, times the weight, is in standard deviations.
data NumberColumn { values: List<F64>, weight: F64 }

data Candidate { distance: F64, is_other_class: Bool, position: Size }

// The records must have passed `records.check`.
pub fn Space.new(records: [Record]) -> Space {
  var positions = List<Size>()
  for position, record in records {
    if not record.is_test { positions.push(position) }
  }

  first = records.first_where(record => not record.is_test)
  labels = codes(positions.map(at => records[at].label[..]))
  numbers = List.filled_by(
    first?.numbers.size else 0,
    column => NumberColumn.new(positions.map(at => records[at].numbers[column])),
  )
  categories = List.filled_by(
    first?.categories.size else 0,
    column => codes(positions.map(at => records[at].categories[column][..])),
  )

  Space { positions, labels, numbers, categories }
}

// Replaces each text with a number that only equal texts share.
fn codes(texts: [Str]) -> List<Int> {
  var seen = Map<Text, Int>()
  texts.map(text => {
    next = seen.size
    seen.get_or_insert(text, next)
  })
}

fn NumberColumn.new(numbers: [F64]) -> NumberColumn {
  // Scaling by a power of two keeps squares from overflowing or vanishing. Unlike a division by the
  // deviation, it also leaves equal differences equal, so ties stay ties.
  var largest = 0.0
  for x in numbers { largest = max(largest, x.abs()) }
  (_, exponent) = largest.frexp()
  values = numbers.map(x => x.ldexp(-exponent))

  var total = 0.0, squares = 0.0
  for x in values { total += x }
  mean = total / F64(values.size)
  for x in values { squares += (x - mean) * (x - mean) }
  deviation = (squares / F64(values.size)).sqrt()

  NumberColumn { values, weight: if deviation > 0.0 { 1.0 / deviation } else { 0.0 } }
}

// Returns the positions of the `count` other training records that are nearest to the one at
// `position`, nearest first, or all of them if there are fewer.
pub fn Space.nearest(self, position: Size, count: Int) -> List<Size> {
  require count >= 1

  slot = @positions.partition_point(at => at < position)
  if @positions.get(slot) != position { panic("only a training record has neighbors") }

  // The farthest candidate is on top, and a record that's beyond `reach` can't displace it.
  var best = Heap<Candidate>(), reach = F64.infinity(), block = [0.0; block_size]
  for start in 0..@positions.size by block_size {
    edit distances = block[..min(block_size, @positions.size - start)]
    @measure(slot, start, edit distances)
    for offset, distance in distances {
      other = start + offset
      if distance > reach or other == slot { continue }

      is_other_class = @labels[other] != @labels[slot]
      best.push(Candidate { distance, is_other_class, position: @positions[other] }, is_farther)
      if best.size > count { best.pop(is_farther) }
      if best.size == count and best.peek() is some(farthest) { reach = farthest.distance }
    }
  }

  var found = best.into_list()
  found.sort_with((a, b) => is_farther(b, a))
  found.map(candidate => candidate.position)
}

// In a tie, the record's own class comes first. If position alone decided, a file that's sorted by
// label could make identical rare records look isolated.
fn is_farther(a: Candidate, b: Candidate) -> Bool {
  (a.distance, a.is_other_class, a.position) > (b.distance, b.is_other_class, b.position)
}

// Fills `distances` with those from the record in `slot` to the records from slot `start` on.
simd fn Space.measure(self, slot: Size, start: Size, edit distances: [F64]) {
  distances.fill(0.0)
  for column in @numbers {
    own = column.values[slot]
    weight = column.weight
    others = column.values[start..start + distances.size]
    for i in 0..distances.size {
      gap = (others[i] - own) * weight
      distances[i] += gap * gap
    }
  }

  for column in @categories {
    own = column[slot]
    others = column[start..start + distances.size]
    for i in 0..distances.size {
      distances[i] += if others[i] == own { 0.0 } else { 1.0 }
    }
  }
}
