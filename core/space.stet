// Measures how far apart training records are, and finds each one's nearest neighbors.
//
// A number's difference is measured in its feature's standard deviations, so units don't matter. A
// category that differs counts as much as one standard deviation. A distance is the sum of the
// squares of those differences.

import ./records { Record }

// How many distances are worked out at a time. They should stay in the processor's first cache.
const block_size = 512

// The training records, stored by column so that distances can be worked out in vectors. A record's
// slot is its index in each of these lists.
pub type Space { labels: List<Int>, numbers: List<NumberColumn>, categories: List<List<Int>> }

// A difference of two values, times the weight, is in standard deviations.
data NumberColumn { values: List<F64>, weight: F64 }

data Candidate { distance: F64, is_other_class: Bool, slot: Size }

// The records must be training records that have passed `records.check`.
pub fn Space.new(records: [read Record]) -> Space {
  first = records.first()
  labels = codes(records.map(record => record.label[..]))
  numbers = List.filled_by(
    first?.numbers.size else 0,
    column => NumberColumn.new(records.map(record => record.numbers[column])),
  )
  categories = List.filled_by(
    first?.categories.size else 0,
    column => codes(records.map(record => record.categories[column][..])),
  )

  Space { labels, numbers, categories }
}

// Replaces each text with a number that only equal texts share.
fn codes(texts: [Str]) -> List<Int> {
  var seen = Map<Text, Int>()
  texts.map(text => {
    next = seen.size
    seen.get_or_insert(text, next)
  })
}

fn NumberColumn.new(numbers: [F64]) -> NumberColumn {
  // Scaling by a power of two keeps squares from overflowing or vanishing. Unlike a division by the
  // deviation, it also leaves equal differences equal, so ties stay ties.
  var largest = 0.0
  for x in numbers { largest = max(largest, x.abs()) }
  (_, exponent) = largest.frexp()
  values = numbers.map(x => x.ldexp(-exponent))

  var total = 0.0, squares = 0.0
  for x in values { total += x }
  mean = total / F64(values.size)
  for x in values { squares += (x - mean) * (x - mean) }
  deviation = (squares / F64(values.size)).sqrt()

  NumberColumn { values, weight: if deviation > 0.0 { 1.0 / deviation } else { 0.0 } }
}

// Returns the slots of the `count` other records that are nearest to the one in `slot`, nearest
// first, or all of them if there are fewer.
pub fn Space.nearest(self, slot: Size, count: Int) -> List<Size> {
  require slot < @labels.size, count >= 1

  // The farthest candidate is on top, and a record that's beyond `reach` can't displace it.
  var best = Heap<Candidate>(), reach = F64.infinity(), block = [0.0; block_size]
  for start in 0..@labels.size by block_size {
    edit distances = block[..min(block_size, @labels.size - start)]
    @measure(slot, start, edit distances)
    for offset, distance in distances {
      other = start + offset
      if distance > reach or other == slot { continue }

      is_other_class = @labels[other] != @labels[slot]
      best.push(Candidate { distance, is_other_class, slot: other }, is_farther)
      if best.size > count { best.pop(is_farther) }
      if best.size == count and best.peek() is some(farthest) { reach = farthest.distance }
    }
  }

  var found = best.into_list()
  found.sort_with((a, b) => is_farther(b, a))
  found.map(candidate => candidate.slot)
}

// In a tie, the record's own class comes first. If position alone decided, a file that's sorted by
// label could make identical rare records look isolated.
fn is_farther(a: Candidate, b: Candidate) -> Bool {
  (a.distance, a.is_other_class, a.slot) > (b.distance, b.is_other_class, b.slot)
}

// Fills `distances` with those from the record in `slot` to the records from slot `start` on.
simd fn Space.measure(self, slot: Size, start: Size, edit distances: [F64]) {
  distances.fill(0.0)
  for column in @numbers {
    own = column.values[slot]
    weight = column.weight
    others = column.values[start..start + distances.size]
    for i in 0..distances.size {
      gap = (others[i] - own) * weight
      distances[i] += gap * gap
    }
  }

  for column in @categories {
    own = column[slot]
    others = column[start..start + distances.size]
    for i in 0..distances.size {
      distances[i] += if others[i] == own { 0.0 } else { 1.0 }
    }
  }
}
