// Finds each training record's nearest neighbors. metric.stet says which of two records is nearer,
// and sieve.stet spares it nearly all of that work.

import parallel
import ./columns { Columns }
import ./metric { Metric, Point }
import ./order { are_copies, search_order }
import ./sieve { Sieve }
import ./wide { Wide }

// How many records a search looks at before it starts to sift them.
const first_batch = 16

// The training records, ready to be searched for `count` neighbors. A record's slot is its index in
// `points`.
pub type Space { points: List<Point>, pub readonly count: Int, metric: Metric, sieve: Sieve }

data Candidate { estimate: Wide, is_other_class: Bool, slot: Size }

pub fn Space.new(columns: Columns, count: Int) -> Space {
  require count >= 1

  labels = codes(columns.labels)
  categories = parallel.map(columns.categories, column => codes(column.values))
  points = points_of(columns, labels, categories)
  sieve = Sieve.new(search_order(points, count), labels, columns.numbers, categories)
  Space { points, count, metric: Metric.new(columns), sieve }
}

// Replaces each text with a number that only equal texts share.
fn codes(texts: [Str]) -> List<Int> {
  claim result.size == texts.size
  claim every a in 0..texts.size {
    every b in 0..texts.size { (result[a] == result[b]) == (texts[a] == texts[b]) }
  }

  var seen = Map<Text, Int>(), coded = List<Int>()
  for at, text in texts {
    invariant every _, code in seen { code < seen.size }
    invariant every a, x in seen {
      every b, y in seen { a == b or x != y }
    }

    invariant coded.size == at and every i in 0..at { seen.get(texts[i]) == coded[i] }

    next = seen.size
    coded.push(seen.get_or_insert(text, next))
  }

  coded
}

fn points_of(columns: Columns, labels: [Int], categories: [List<Int>]) -> List<Point> {
  parallel.filled_by(labels.size, slot => Point {
    label: labels[slot],
    numbers: columns.numbers.map(column => column.values[slot]),
    categories: categories.map(column => column[slot]),
  })
}

// Returns the slots of the `count` other records that are nearest to the one in `slot`, nearest
// first, or all of them if there are fewer. Its copies are left out.
pub fn Space.nearest(self, slot: Size) -> List<Size> {
  require slot < @points.size

  // The farthest candidate is on top. It changes less and less often, so each batch is longer.
  var best = Heap<Candidate>(), start: Size = 0
  while start < @sieve.slots.size {
    end = min(2 * start + first_batch, @sieve.slots.size)
    batch = @batch(slot, best, start, end)
    for other in batch { @points[other].prefetch() }
    for other in batch { @offer(slot, other, edit best) }
    start = end
  }

  @in_order(slot, best.into_list())
}

// Returns those of the sieve's slots from `start` to `end` that may belong among the best.
fn Space.batch(self, slot: Size, best: Heap<Candidate>, start: Size, end: Size) -> List<Size> {
  if best.size == @count and best.peek() is some(farthest) {
    return @sift(slot, farthest.slot, start, end)
  }

  copy @sieve.slots[start..end]
}

fn Space.sift(self, slot: Size, rival: Size, start: Size, end: Size) -> List<Size> {
  @sieve.sift(@metric, @points[slot], @points[rival], rival, start, end)
}

// Adds a candidate, unless it's a copy or too far, and drops the farthest to make room.
fn Space.offer(self, slot: Size, other: Size, edit best: Heap<Candidate>) {
  if are_copies(@points, slot, other) { return }
  next = @candidate(slot, other)
  if best.size < @count {
    best.push(next, (a, b) => @is_farther(slot, a, b))
  } else if best.peek() is some(farthest) and @is_farther(slot, farthest, next) {
    best.replace_first(next, (a, b) => @is_farther(slot, a, b))
  }
}

// Returns the candidates' slots, nearest first.
fn Space.in_order(self, slot: Size, take candidates: List<Candidate>) -> List<Size> {
  candidates.sort_with((a, b) => @is_farther(slot, b, a))
  candidates.map(candidate => candidate.slot)
}

fn Space.candidate(self, slot: Size, other: Size) -> Candidate {
  Candidate {
    estimate: @metric.estimate(@points[slot], @points[other]),
    is_other_class: @points[other].label != @points[slot].label,
    slot: other,
  }
}

// In a tie, the record's own class comes first. If position alone decided, a file that's sorted by
// label could make identical rare records look isolated.
inline fn Space.is_farther(self, slot: Size, a: Candidate, b: Candidate) -> Bool {
  // A heap's order has to be defined for any two candidates, even those that it's never given.
  if max(slot, max(a.slot, b.slot)) >= @points.size { return false }

  side = @compare(slot, a, b)
  if side != 0 { side > 0 } else { (a.is_other_class, a.slot) > (b.is_other_class, b.slot) }
}

inline fn Space.compare(self, slot: Size, a: Candidate, b: Candidate) -> Int {
  @metric.compare_estimates(a.estimate, b.estimate)
    else @metric.compare(@points[slot], @points[a.slot], @points[b.slot])
}
