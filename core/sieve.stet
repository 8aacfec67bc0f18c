// Quickly rules out the records that surely can't displace a neighbor, which is called the rival.
// That's nearly all of them, so this is where a search spends its time.

import parallel
import ./columns { NumberColumn }
import ./metric { Metric }
import ./points { Point }
import ./wide { Wide }

// How many records are measured at a time. They should stay in the processor's first cache.
const block_size = 512

// Gaps are doubled or halved until the rival's distance is about 2 to this power. A square that
// overflows is then surely too large, and one that vanishes is too small to matter.
const rival_order = 700.0

// If that distance is 0, they're doubled this often, which takes any other gap far from 0.
const greatest_zoom = 4000.0

// If more than this many of a block get through one lens, any other is tried too.
const too_many = 16

// The records to be searched, stored by column so that they can be measured in vectors.
pub type Sieve {
  pub readonly slots: List<Size>,
  labels: List<Int>,
  numbers: List<List<F64>>,
  categories: List<List<Int>>,
}
  claim @labels.size == @slots.size
  claim every column in @numbers { column.size == @slots.size }
  claim every column in @categories { column.size == @slots.size }

pub spec fn Sieve.fits(self, metric: Metric) -> Bool {
  @numbers.size == metric.per_unit.size and @categories.size == metric.squares.size
}

// Magnifies the gaps from one record, so that those of about its rival's size fit in floats.
// `limit` is what the rival's numbers add to its distance, or a little more.
data Lens { numbers: List<Gauge>, magnification: F64, limit: F64 }

// A number's magnified gap is `(x * scale - start) * factor`, or a little more. No float need hold
// the product of `factor` and `scale`, which is a power of two.
data Gauge { scale: F64, start: F64, factor: F64 }

// Takes the items at these slots from each list, in that order.
pub fn Sieve.new(
  take slots: List<Size>,
  labels: [Int],
  numbers: [NumberColumn],
  categories: [List<Int>],
) -> Sieve {
  proved require every slot in slots { slot < labels.size }
  proved require every column in numbers { column.values.size == labels.size }
  proved require every codes in categories { codes.size == labels.size }

  claim result.slots == old slots
  claim result.numbers.size == numbers.size and result.categories.size == categories.size

  Sieve {
    labels: slots.map(slot => labels[slot]),
    numbers: parallel.map(numbers, column => slots.map(slot => column.values[slot])),
    categories: parallel.map(categories, codes => slots.map(slot => codes[slot])),
    slots,
  }
}

// Returns those of `@slots[start..end]` that may come before the rival as a neighbor of `own`.
pub fn Sieve.sift(
  self,
  metric: Metric,
  own: Point,
  rival: Point,
  rival_slot: Size,
  start: Size,
  end: Size,
) -> List<Size> {
  proved require @fits(metric), metric.fits(own), metric.fits(rival), start <= end <= @slots.size

  claim never panics
  claim terminates
  claim every slot in result { @slots[start..end].has(slot) }
  claim if @slots.all_distinct(slot => slot) { result.all_distinct(slot => slot) }

  by_numbers = metric.estimate_numbers(own, rival)
  distance = metric.estimate(own, rival)
  var lens = Lens.new(metric, own, by_numbers, focus: distance), spare: Lens? = none

  // Beside a wild number, a category can outweigh the numbers by more than a float's whole range.
  // Then no one lens sees both.
  if distance.exceeds(by_numbers.doubled(rival_order - 100.0)) {
    spare = Lens.new(metric, own, by_numbers, focus: by_numbers)
  }

  var kept = List<Size>(), block = [0.0; block_size], second_block = [0.0; block_size]
  for first in start..end by block_size {
    invariant @has_kept(start, first, kept) and lens.numbers.size == @numbers.size
    invariant if spare is some(other) { other.numbers.size == @numbers.size }

    edit excesses = block[..min(block_size, end - first)]
    through = @measure(metric, own, rival, lens, first, edit excesses)
    if through == 0 { continue }
    if through > too_many and edit spare is some(other) {
      edit again = second_block[..excesses.size]
      if @measure(metric, own, rival, other, first, edit again) < through {
        swap(edit lens, edit other)
      }

      for i, edit excess in excesses {
        if again[i] > 0.0 { excess = again[i] }
      }
    }

    for i, excess in excesses {
      invariant @has_kept(start, first + i, kept)

      if excess > 0.0 { continue }
      slot = @slots[first + i]
      loses_a_tie = (@labels[first + i] != own.label, slot) > (rival.label != own.label, rival_slot)
      if not (excess == 0.0 and loses_a_tie) { kept.push(slot) }
    }
  }

  kept
}

// Whether `kept` has some of `@slots[start..end]`, and none more often than that does.
spec fn Sieve.has_kept(self, start: Int, end: Int, kept: [Size]) -> Bool {
  0 <= start <= end <= @slots.size
    and (every slot in kept { @slots[start..end].has(slot) })
    and if @slots.all_distinct(slot => slot) { kept.all_distinct(slot => slot) }
}

// The lens takes `focus` to about 2^rival_order.
fn Lens.new(metric: Metric, own: Point, by_numbers: Wide, focus: Wide) -> Lens {
  proved require metric.fits(own)

  claim result.numbers.size == own.numbers.size

  zoom = if focus.is_zero() { greatest_zoom } else { (0.5 * (rival_order - focus.order())).floor() }
  less = Wide.of(1.0 - metric.tolerance)
  Lens {
    numbers: List.filled_by(
      own.numbers.size,
      at => Gauge.new(own.numbers[at], metric.per_unit[at].times(less).doubled(zoom)),
    ),
    magnification: Wide.of(1.0).doubled(2.0 * zoom).to_float(),
    // The 1 makes up for all that vanishes.
    limit: if by_numbers.is_zero() {
      0.0
    } else {
      by_numbers.doubled(2.0 * zoom).to_float() * (1.0 + metric.tolerance) + 1.0
    },
  }
}

// `start` is kept well within a float's range. So a difference either can't overflow, as between
// two halves, or does so only where its gap is huge too.
fn Gauge.new(own: F64, per_unit: Wide) -> Gauge {
  room = 1000.0 - max(Wide.of(own).order(), 0.0)
  doublings = max(min(per_unit.order(), room), -1.0)
  scale = Wide.of(1.0).doubled(doublings).to_float()
  Gauge { scale, start: own * scale, factor: min(per_unit.doubled(-doublings).to_float(), 1e300) }
}

// Works out how much farther than the rival each record from `first` on is, through the lens. Each
// term errs on the low side by more than rounding can add, so a record whose excess is above 0 is
// farther, and one whose excess is 0 is no nearer. A NaN says nothing. Returns how many records
// may not be farther.
simd fn Sieve.measure(
  self,
  metric: Metric,
  own: Point,
  rival: Point,
  lens: Lens,
  first: Size,
  edit excesses: [F64],
) -> Int {
  proved require @fits(metric), metric.fits(own), metric.fits(rival)
  proved require lens.numbers.size == @numbers.size, first + excesses.size <= @slots.size

  // A category that differs from `own` in both records adds exactly 0, so it hides nothing.
  excesses.fill(if @categories.is_empty() { -lens.limit } else { 0.0 })
  for at, column in @categories {
    code = own.categories[at]
    (if_same, if_not) = if rival.categories[at] == code {
      (0.0, metric.squares[at] * (1.0 - metric.tolerance))
    } else {
      (-metric.squares[at] * (1.0 + metric.tolerance), 0.0)
    }

    codes = column[first..first + excesses.size]
    for i in 0..excesses.size {
      excesses[i] += if codes[i] == code { if_same } else { if_not }
    }
  }

  (magnification, limit) = (lens.magnification, lens.limit)
  if not @categories.is_empty() {
    for edit excess in excesses {
      excess = (if excess == 0.0 { 0.0 } else { excess * magnification }) - limit
    }
  }

  for at, column in @numbers {
    Gauge { scale, start, factor } = lens.numbers[at]
    values = column[first..first + excesses.size]
    for i in 0..excesses.size {
      gap = values[i].mul_add(scale, -start) * factor
      excesses[i] = gap.mul_add(gap, excesses[i])
    }
  }

  var through = 0
  for excess in excesses { through += Int(not (excess > 0.0)) }
  through
}
