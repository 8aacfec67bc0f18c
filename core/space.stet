// Measures how far apart training records are, and finds each one's nearest neighbors.
//
// A number's gap is its difference, over its unit, times its weight. The unit is the feature's
// standard deviation unless one is given. A category's gap is its weight if it differs. A distance
// is the sum of the squares of the gaps.

part proofs/space

import ./features { Description }
import ./nearness
import ./records { Record, are_training, training_of }

// How many distances are worked out at a time. They should stay in the processor's first cache.
const block_size = 512

// Up to this distance, squares may have vanished, as they do beside one wild number. Such distances
// all count as this one, and a close-up tells them apart.
const least_distance = 1e-280

// A close-up is magnified by this power of two, so that it can neither vanish nor overflow.
const zoom = 1200

// A feature is scaled by no larger a power of two than this, so that its scale is a float.
const max_exponent = 1000

// The training records, stored by column so that distances can be worked out in vectors. A record's
// slot is its index in each of these lists. A feature of weight 0 has no column, so it can't decide
// anything.
pub type Space { labels: List<Int>, numbers: List<NumberColumn>, categories: List<CategoryColumn> }
  claim every column in @numbers { column.values.size == @labels.size }
  claim every column in @categories { column.codes.size == @labels.size }

// The values are compared once they're scaled by 2^-exponent, as `unit` is. If no unit was given,
// `factor` has the deviation in it as well as the weight.
data NumberColumn { values: List<F64>, exponent: Exponent, unit: F64?, factor: F64 }

data CategoryColumn { codes: List<Int>, weight: F64 }

type Exponent = Int where -max_exponent <= it <= max_exponent

data Candidate { distance: F64, close_up: F64, is_other_class: Bool, slot: Size }

pub fn Space.new(records: [read Record], description: Description) -> Space {
  proved require are_training(records)

  claim result.is_of(records, description)

  first = records.first() else return Space { labels: [], numbers: [], categories: [] }
  labels = codes(records.map(record => record.label[..]))
  numbers = counted_numbers(description, first).map(at => number_column(records, description, at))
  categories = counted_categories(description, first)
    .map(at => CategoryColumn.new(records, at, description.weight(:category(at))))
  Space { labels, numbers, categories }
}

// The positions of the numbers whose weight is above 0.
fn counted_numbers(description: Description, record: Record) -> List<Size> {
  claim result == nearness.counted_numbers(description, record)

  positions(record.numbers.size).filter(at => description.weight(:number(at)) > 0.0)
}

fn counted_categories(description: Description, record: Record) -> List<Size> {
  claim result == nearness.counted_categories(description, record)

  positions(record.categories.size).filter(at => description.weight(:category(at)) > 0.0)
}

fn positions(size: Size) -> List<Size> {
  claim identical(result, nearness.positions(size))

  List.filled_by(size, at => Size(at))
}

fn number_column(records: [read Record], description: Description, at: Size) -> NumberColumn {
  proved require every record in records { at < record.numbers.size }

  claim result.is_of(
    nearness.feature_of(records, at),
    description.units.get(at),
    features.weight_of(description.weights, :number(at)),
  )

  values = records.map(record => record.numbers[at])
  NumberColumn.new(values, description.units.get(at), description.weight(:number(at)))
}

fn CategoryColumn.new(records: [read Record], at: Size, weight: F64) -> CategoryColumn {
  proved require every record in records { at < record.categories.size }

  claim result.is_of(records, at, weight)

  CategoryColumn { codes: codes(records.map(record => record.categories[at][..])), weight }
}

// Replaces each text with a number that only equal texts share.
fn codes(texts: [Str]) -> List<Int> {
  claim result.size == texts.size
  claim every a in 0..texts.size {
    every b in 0..texts.size { (result[a] == result[b]) == (texts[a] == texts[b]) }
  }

  var seen = Map<Text, Int>(), coded = List<Int>()
  for at, text in texts {
    invariant every _, code in seen { code < seen.size }
    invariant every a, x in seen {
      every b, y in seen { a == b or x != y }
    }

    invariant coded.size == at and every i in 0..at { seen.get(texts[i]) == coded[i] }

    next = seen.size
    coded.push(seen.get_or_insert(text, next))
  }

  coded
}

fn NumberColumn.new(take numbers: List<F64>, unit: F64?, weight: F64) -> NumberColumn {
  claim result.is_of(old numbers, unit, weight)

  // Scaling by a power of two keeps differences and squares from overflowing or vanishing. Unlike a
  // division by the unit, it also leaves equal differences equal, so ties stay ties.
  if unit is some(size) {
    exponent = exponent_of(size)
    return NumberColumn {
      values: numbers,
      exponent,
      unit: size * F64.ldexp(1.0, -exponent),
      factor: weight,
    }
  }

  var largest = 0.0
  for at, x in numbers {
    invariant identical(largest, nearness.largest(numbers[..at]))

    largest = max(largest, x.abs())
  }

  exponent = exponent_of(largest)
  scale = F64.ldexp(1.0, -exponent)
  scaled = numbers.map(x => x * scale)

  prove identical(scaled, numbers.map(x => nearness.scaled(x, nearness.largest(numbers))))
  deviation = deviation_of(scaled)
  factor = if deviation > 0.0 { weight / deviation } else { 0.0 }

  NumberColumn { values: numbers, exponent, unit: none, factor }
}

fn exponent_of(x: F64) -> Exponent { x.frexp().1.clamp(-max_exponent, max_exponent) }

// A given unit is divided by, though that's slower. Times its reciprocal, a difference of just one
// unit can come out under 1, and so break a tie.
inline fn gap_of(difference: F64, unit: F64?, factor: F64) -> F64 {
  if unit is some(size) { difference / size * factor } else { difference * factor }
}

fn deviation_of(values: [F64]) -> F64 {
  claim identical(result, nearness.deviation_of(values))

  // A sum of large values that are close together can round off more than their whole spread, so
  // they're measured from the first.
  offsets = values.map(x => x - values[0])

  var total = 0.0, squares = 0.0
  for at, x in offsets {
    invariant identical(total, nearness.total(offsets[..at]))

    total += x
  }

  mean = total / F64(offsets.size)
  for at, x in offsets {
    invariant identical(squares, nearness.squares(offsets[..at], mean))

    squares += (x - mean) * (x - mean)
  }

  (squares / F64(offsets.size)).sqrt()
}

// Returns the slots of the `count` other records that are nearest to the one in `slot`, nearest
// first, or all of them if there are fewer. Its copies are left out.
pub fn Space.nearest(self, slot: Size, count: Int) -> List<Size> {
  require slot < @labels.size, count >= 1

  claim @are_nearest(slot, count, result)

  // The farthest candidate is on top, and a record that's beyond `reach` can't displace it.
  var best = Heap<Candidate>(), reach = F64.infinity(), block = [0.0; block_size]
  for start in 0..@labels.size by block_size {
    invariant @are_best(slot, count, start, best.items()) and is_within(best.items(), count, reach)

    edit distances = block[..min(block_size, @labels.size - start)]
    @measure(slot, start, edit distances)
    for offset, distance in distances {
      invariant @are_best(slot, count, start + offset, best.items())
        and is_within(best.items(), count, reach)

      other = start + offset
      if distance > reach or @are_copies(slot, other) { continue }

      is_tiny = distance <= least_distance
      next = Candidate {
        distance: if is_tiny { least_distance } else { distance },
        close_up: if is_tiny { @close_up(slot, other) } else { 0.0 },
        is_other_class: @labels[other] != @labels[slot],
        slot: other,
      }

      // Coarse data is full of ties, and most of them lose.
      if best.size == count and best.peek() is some(farthest) and is_farther(next, farthest) {
        proof loses_to_the_best(self, slot, count, next, best.items())
        continue
      }

      reach = @offer(slot, count, next, edit best)
    }
  }

  prove @are_best(slot, count, @labels.size, best.items())
  var found = best.into_list()
  found.sort_with((a, b) => is_farther(b, a))
  prove @are_best(slot, count, @labels.size, found)
  found.map(candidate => candidate.slot)
}

// Compares the features themselves, since a distance can round to 0. A record is its own copy.
fn Space.are_copies(self, slot: Size, other: Size) -> Bool {
  proved require slot < @labels.size, other < @labels.size

  other == slot
    or (@labels[other] == @labels[slot]
      and @numbers.all(column => column.values[other] == column.values[slot])
      and @categories.all(column => column.codes[other] == column.codes[slot]))
}

// Adds the next slot's candidate, drops the farthest if there are too many, and returns the reach.
inline fn Space.offer(
  self,
  slot: Size,
  count: Int,
  next: Candidate,
  edit best: Heap<Candidate>,
) -> F64 {
  proved require slot < @labels.size, next.slot < @labels.size, count >= 1
  proved require not @are_copies(slot, next.slot), identical(next, @candidate(slot, next.slot))
  proved require @are_best(slot, count, next.slot, best.items()), is_heap(best.items(), is_farther)

  claim @are_best(slot, count, next.slot + 1, best.items()) and is_heap(best.items(), is_farther)
  claim is_within(best.items(), count, result)

  spec before = best.items()
  best.push(next, is_farther)
  spec pushed = best.items()
  if best.size > count { best.pop(is_farther) }
  proof keeps_the_best(self, slot, count, next, before, pushed, best.items())
  proof heap_root_is_minimum(best.items(), is_farther)
  if best.size == count and best.peek() is some(farthest) {
    farthest.distance
  } else {
    F64.infinity()
  }
}

// In a tie, the record's own class comes first. If position alone decided, a file that's sorted by
// label could make identical rare records look isolated. The bits are in the same order as the
// distances, and spare the proof from showing that none is a NaN.
fn is_farther(a: Candidate, b: Candidate) -> Bool {
  (a.distance.ordered_bits(), a.close_up.ordered_bits(), a.is_other_class, a.slot)
    > (b.distance.ordered_bits(), b.close_up.ordered_bits(), b.is_other_class, b.slot)
}

// The magnified square root of a tiny distance, which is worked out without squaring anything.
fn Space.close_up(self, slot: Size, other: Size) -> F64 {
  proved require slot < @labels.size, other < @labels.size

  claim identical(result, @partial_close_up(slot, other, @numbers.size))

  var length = 0.0
  for column in @numbers {
    // Most tiny distances are between equal numbers, which this keeps cheap.
    difference = column.values[other] - column.values[slot]
    if difference == 0.0 { continue }
    length =
      length.hypot(gap_of(difference.ldexp(zoom - column.exponent), column.unit, column.factor))
  }

  length
}

// Fills `distances` with those from the record in `slot` to the records from slot `start` on.
simd fn Space.measure(self, slot: Size, start: Size, edit distances: [F64]) {
  proved require slot < @labels.size, start + distances.size <= @labels.size

  claim every i, distance in distances { identical(distance, @distance(slot, start + i)) }

  distances.fill(0.0)
  for done, column in @numbers {
    invariant every i, distance in distances {
      identical(distance, @partial_distance(slot, start + i, done, 0))
    }

    scale = F64.ldexp(1.0, -column.exponent)
    own = column.values[slot] * scale
    (unit, factor) = (column.unit, column.factor)
    others = column.values[start..start + distances.size]
    for i in 0..distances.size {
      gap = gap_of(others[i] * scale - own, unit, factor)
      distances[i] += gap * gap
    }
  }

  for done, column in @categories {
    invariant every i, distance in distances {
      identical(distance, @partial_distance(slot, start + i, @numbers.size, done))
    }

    own = column.codes[slot]
    square = column.weight * column.weight
    others = column.codes[start..start + distances.size]
    for i in 0..distances.size {
      distances[i] += if others[i] == own { 0.0 } else { square }
    }
  }
}
