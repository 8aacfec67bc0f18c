// Finds each training record's nearest neighbors. metric.stet says which of two records is nearer,
// and sieve.stet spares it nearly all of that work.

part proofs/space

import parallel
import ./columns { Columns }
import ./features { Description }
import ./metric { Metric }
import ./nearness
import ./order { are_worth_searching, search_order }
import ./points { Point, are_copies, is_copy }
import ./records { Record, are_training, training_of }
import ./sieve { Sieve }
import ./wide { Wide }

// How many records a search looks at before it starts to sift them.
const first_batch = 16

// The training records, ready to be searched for `count` neighbors. A record's slot is its index in
// `points`.
pub type Space { points: List<Point>, pub readonly count: Int, metric: Metric, sieve: Sieve }
  claim @count >= 1 and @sieve.fits(@metric) and every point in @points { @metric.fits(point) }
  claim are_worth_searching(@points, @count, @sieve.slots)

data Candidate { estimate: Wide, is_other_class: Bool, slot: Size }

pub fn Space.new(columns: Columns, count: Int) -> Space {
  require count >= 1

  claim never panics
  claim terminates
  claim result.count == count and result.is_of(columns)

  labels = codes(columns.labels)
  categories = parallel.map(columns.categories, column => codes(column.values))
  points = points_of(columns, labels, categories)
  sieve = Sieve.new(search_order(points, count), labels, columns.numbers, categories)
  Space { points, count, metric: Metric.new(columns), sieve }
}

// Replaces each text with a number that only equal texts share.
fn codes(texts: [Str]) -> List<Int> {
  claim are_codes_of(result, texts)

  var seen = Map<Text, Int>(), coded = List<Int>()
  for at, text in texts {
    invariant every _, code in seen { code < seen.size }
    invariant every a, x in seen {
      every b, y in seen { a == b or x != y }
    }

    invariant coded.size == at and every i in 0..at { seen.get(texts[i]) == coded[i] }

    next = seen.size
    coded.push(seen.get_or_insert(text, next))
  }

  coded
}

fn points_of(columns: Columns, labels: [Int], categories: [List<Int>]) -> List<Point> {
  proved require are_codes_of(labels, columns.labels), categories.size == columns.categories.size
  proved require every at, column in columns.categories {
    are_codes_of(categories[at], column.values)
  }

  claim are_points_of(result, columns)

  parallel.filled_by(labels.size, slot => Point {
    label: labels[slot],
    numbers: columns.numbers.map(column => column.values[slot]),
    categories: categories.map(column => column[slot]),
  })
}

// Returns the slots of the `count` other records that are nearest to the one in `slot`, nearest
// first, or all of them if there are fewer. Its copies are left out.
pub fn Space.nearest(self, slot: Size) -> List<Size> {
  require slot < @points.size

  claim never panics
  claim terminates
  claim @ranks_first(slot, result)

  // The farthest candidate is on top. It changes less and less often, so each batch is longer.
  var best = Heap<Candidate>(), start: Size = 0
  while start < @sieve.slots.size {
    // The heap has the nearest of the slots before `start`.
    invariant start <= @sieve.slots.size and @is_heap_of(slot, best.items())
    invariant @are_best(slot, @sieve.slots[..start], [], slots_of(best.items()))
    decreases @sieve.slots.size - start

    end = min(2 * start + first_batch, @sieve.slots.size)
    batch = @batch(slot, best, start, end)
    for other in batch { @points[other].prefetch() }
    for at, other in batch {
      // The heap has the nearest so far, apart from the rest of this batch.
      invariant @are_best(slot, @sieve.slots[..end], batch[at..], slots_of(best.items()))
      invariant @is_heap_of(slot, best.items())

      spec before = slots_of(best.items())
      @offer(slot, other, edit best)
      proof keeps_the_best(
        self,
        slot,
        @sieve.slots[..end],
        batch[at..],
        before,
        slots_of(best.items()),
      )
    }

    start = end
  }

  found = @in_order(slot, best.into_list())
  prove every other in 0..@points.size { @accounts_for(slot, found, other) } by {
    covers_the_rest(self, slot, found, other)
  }

  found
}

// Returns those of the sieve's slots from `start` to `end` that may belong among the best.
fn Space.batch(self, slot: Size, best: Heap<Candidate>, start: Size, end: Size) -> List<Size> {
  proved require @is_heap_of(slot, best.items()),
    best.size <= @count,
    start <= end <= @sieve.slots.size

  claim @is_batch(slot, slots_of(best.items()), start, end, result)

  if best.size == @count and best.peek() is some(farthest) {
    kept = @sift(slot, farthest.slot, start, end)
    prove every other in @sieve.slots[start..end] {
      kept.has(other) or @accounts_for(slot, slots_of(best.items()), other)
    } by {
      loses_to_the_best(self, slot, best.items(), other)
    }

    return kept
  }

  copy @sieve.slots[start..end]
}

fn Space.sift(self, slot: Size, rival: Size, start: Size, end: Size) -> List<Size> {
  proved require slot < @points.size, rival < @points.size, start <= end <= @sieve.slots.size

  claim result.all_distinct(one => one)
    and every one in result { @sieve.slots[start..end].has(one) }

  @sieve.sift(@metric, @points[slot], @points[rival], rival, start, end)
}

// Adds a candidate, unless it's a copy or too far, and drops the farthest to make room.
fn Space.offer(self, slot: Size, other: Size, edit best: Heap<Candidate>) {
  proved require other < @points.size, best.size <= @count, @is_heap_of(slot, best.items())
  proved require slots_of(best.items()).all_distinct(one => one)

  claim @is_heap_of(slot, best.items())
  claim @follows(slot, other, slots_of((old best).items()), slots_of(best.items()))

  if are_copies(@points, slot, other) { return }
  next = @candidate(slot, other)
  spec before = best.items()
  if best.size < @count {
    proof if @is_consistent(slot) { candidates_are_ordered(self, slot, before + [next]) }
    best.push(next, (a, b) => @is_farther(slot, a, b))
    proof permutes_slots(best.items(), before + [next])
    prove identical(slots_of(before + [next]), slots_of(before) + [other])
  } else if best.peek() is some(farthest) and @is_farther(slot, farthest, next) {
    prove @precedes(slot, other, before[0].slot)
    proof top_is_farthest(self, slot, before)
    proof if @is_consistent(slot) {
      candidates_are_ordered(self, slot, before.with_item_at(0, next))
    }

    best.replace_first(next, (a, b) => @is_farther(slot, a, b))
    proof permutes_slots(best.items(), before.with_item_at(0, next))
    prove identical(slots_of(before.with_item_at(0, next)), slots_of(before).with_item_at(0, other))
  } else {
    prove not @precedes(slot, other, before[0].slot)
    proof loses_to_the_best(self, slot, before, other)
  }
}

// Returns the candidates' slots, nearest first.
fn Space.in_order(self, slot: Size, take candidates: List<Candidate>) -> List<Size> {
  proved require @are_candidates(slot, candidates), slots_of(candidates).all_distinct(one => one)

  claim is_permutation(result, slots_of(old candidates)) and @is_in_order(slot, result)

  spec unsorted = candidates
  proof if @is_consistent(slot) { candidates_are_ordered(self, slot, candidates) }
  candidates.sort_with((a, b) => @is_farther(slot, b, a))
  proof permutes_slots(candidates, unsorted)
  proof if @is_consistent(slot) { candidates_are_ordered(self, slot, candidates) }
  prove if @is_consistent(slot) {
    every j in 0..candidates.size {
      every i in 0..j { not @precedes(slot, candidates[j].slot, candidates[i].slot) }
    }
  }

  candidates.map(candidate => candidate.slot)
}

fn Space.candidate(self, slot: Size, other: Size) -> Candidate {
  proved require slot < @points.size, other < @points.size

  claim never panics
  claim terminates
  claim result.slot == other
  claim result.is_other_class == (@points[other].label != @points[slot].label)

  Candidate {
    estimate: @metric.estimate(@points[slot], @points[other]),
    is_other_class: @points[other].label != @points[slot].label,
    slot: other,
  }
}

// In a tie, the record's own class comes first, and then the earlier record. If position alone
// decided, a record's kind could depend on which class comes first in the file.
inline fn Space.is_farther(self, slot: Size, a: Candidate, b: Candidate) -> Bool {
  // A heap's order has to be defined for any two candidates, even those that it's never given.
  if max(slot, max(a.slot, b.slot)) >= @points.size { return false }

  side = @compare(slot, a, b)
  if side != 0 { side > 0 } else { (a.is_other_class, a.slot) > (b.is_other_class, b.slot) }
}

inline fn Space.compare(self, slot: Size, a: Candidate, b: Candidate) -> Int {
  proved require slot < @points.size, a.slot < @points.size, b.slot < @points.size

  @metric.compare_estimates(a.estimate, b.estimate)
    else @metric.compare(@points[slot], @points[a.slot], @points[b.slot])
}
