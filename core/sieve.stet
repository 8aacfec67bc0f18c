// Quickly rules out the records that surely can't displace a neighbor, which is called the rival.
// That's nearly all of them, so this is where a search spends its time.

import parallel
import ./columns { NumberColumn }
import ./lens { Gauge, Lens, Lenses }
import ./metric { Metric }
import ./points { Point }

// How many records are measured at a time. They should stay in the processor's first cache.
const block_size = 512

// If more than this many of a block get through one lens, the spare is tried too.
const too_many = 16

// The records to be searched, stored by column so that they can be measured in vectors.
pub type Sieve {
  pub readonly slots: List<Size>,
  labels: List<Int>,
  numbers: List<List<F64>>,
  categories: List<List<Int>>,
}
  claim @labels.size == @slots.size
  claim every column in @numbers { column.size == @slots.size }
  claim every column in @categories { column.size == @slots.size }

pub spec fn Sieve.fits(self, metric: Metric) -> Bool {
  @numbers.size == metric.per_unit.size and @categories.size == metric.squares.size
}

// Takes the items at these slots from each list, in that order.
pub fn Sieve.new(
  take slots: List<Size>,
  labels: [Int],
  numbers: [NumberColumn],
  categories: [List<Int>],
) -> Sieve {
  proved require every slot in slots { slot < labels.size }
  proved require every column in numbers { column.values.size == labels.size }
  proved require every codes in categories { codes.size == labels.size }

  claim result.slots == old slots
  claim result.numbers.size == numbers.size and result.categories.size == categories.size

  Sieve {
    labels: slots.map(slot => labels[slot]),
    numbers: parallel.map(numbers, column => slots.map(slot => column.values[slot])),
    categories: parallel.map(categories, codes => slots.map(slot => codes[slot])),
    slots,
  }
}

// Returns those of `@slots[start..end]` that may come before the rival as a neighbor of `own`.
pub fn Sieve.sift(
  self,
  metric: Metric,
  own: Point,
  rival: Point,
  rival_slot: Size,
  start: Size,
  end: Size,
) -> List<Size> {
  proved require @fits(metric), metric.fits(own), metric.fits(rival), start <= end <= @slots.size

  claim never panics
  claim terminates
  claim every slot in result { @slots[start..end].has(slot) }
  claim if @slots.all_distinct(slot => slot) { result.all_distinct(slot => slot) }

  var lenses = Lenses.new(metric, own, rival), kept = List<Size>(), block = [0.0; block_size]
  for first in start..end by block_size {
    invariant @has_kept(start, first, kept) and lenses.fit(own)

    edit excesses = block[..min(block_size, end - first)]
    through = @measure(metric, own, rival, lenses.main, first, edit excesses)
    if through == 0 { continue }
    if through > too_many {
      @try_the_spare(metric, own, rival, edit lenses, first, through, edit excesses)
    }

    for i, excess in excesses {
      invariant @has_kept(start, first + i, kept)

      // A record whose excess is a NaN may be nearer, so it has to get past both tests.
      if excess > 0.0 { continue }
      loses = @loses_a_tie(first + i, own, rival, rival_slot)
      if not (excess == 0.0 and loses) { kept.push(@slots[first + i]) }
    }
  }

  kept
}

// Whether the record at index `at` would come after the rival, if they were just as far from `own`.
inline fn Sieve.loses_a_tie(self, at: Size, own: Point, rival: Point, rival_slot: Size) -> Bool {
  proved require at < @slots.size

  (@labels[at] != own.label, @slots[at]) > (rival.label != own.label, rival_slot)
}

// Measures a block again through any spare lens. Either lens is safe by itself, so a record is
// farther if either says so. If the spare lets fewer than `through` pass, it becomes the main lens.
fn Sieve.try_the_spare(
  self,
  metric: Metric,
  own: Point,
  rival: Point,
  edit lenses: Lenses,
  first: Size,
  through: Int,
  edit excesses: [F64],
) {
  proved require @fits(metric), metric.fits(own), metric.fits(rival), lenses.fit(own)
  proved require excesses.size <= block_size, first + excesses.size <= @slots.size

  claim lenses.fit(own)

  edit spare = lenses.spare else return
  var block = [0.0; block_size]
  edit again = block[..excesses.size]
  if @measure(metric, own, rival, spare, first, edit again) < through {
    swap(edit lenses.main, edit spare)
  }

  for i, edit excess in excesses {
    if again[i] > 0.0 { excess = again[i] }
  }
}

// Whether `kept` has some of `@slots[start..end]`, and none more often than that does.
spec fn Sieve.has_kept(self, start: Int, end: Int, kept: [Size]) -> Bool {
  0 <= start <= end <= @slots.size
    and (every slot in kept { @slots[start..end].has(slot) })
    and if @slots.all_distinct(slot => slot) { kept.all_distinct(slot => slot) }
}

// Works out how much farther than the rival each record from `first` on is, through the lens. Each
// term errs on the low side by more than rounding can add, so a record whose excess is above 0 is
// farther, and one whose excess is 0 is no nearer. If a record is nearer by its categories and
// farther by its numbers, and both overflow, its excess is a NaN, which says nothing. Returns how
// many records may not be farther.
simd fn Sieve.measure(
  self,
  metric: Metric,
  own: Point,
  rival: Point,
  lens: Lens,
  first: Size,
  edit excesses: [F64],
) -> Int {
  proved require @fits(metric), metric.fits(own), metric.fits(rival)
  proved require lens.numbers.size == @numbers.size, first + excesses.size <= @slots.size

  // A category that differs from `own` in both records adds exactly 0, so it hides nothing.
  excesses.fill(if @categories.is_empty() { -lens.limit } else { 0.0 })
  for at, column in @categories {
    code = own.categories[at]
    (if_same, if_not) = if rival.categories[at] == code {
      (0.0, metric.squares[at] * (1.0 - metric.tolerance))
    } else {
      (-metric.squares[at] * (1.0 + metric.tolerance), 0.0)
    }

    codes = column[first..first + excesses.size]
    for i in 0..excesses.size {
      excesses[i] += if codes[i] == code { if_same } else { if_not }
    }
  }

  // The magnification may be infinite, and 0 times that would be a NaN.
  (magnification, limit) = (lens.magnification, lens.limit)
  if not @categories.is_empty() {
    for edit excess in excesses {
      excess = (if excess == 0.0 { 0.0 } else { excess * magnification }) - limit
    }
  }

  for at, column in @numbers {
    Gauge { scale, start, factor } = lens.numbers[at]
    values = column[first..first + excesses.size]
    for i in 0..excesses.size {
      gap = values[i].mul_add(scale, -start) * factor
      excesses[i] = gap.mul_add(gap, excesses[i])
    }
  }

  var through = 0
  for excess in excesses { through += Int(not (excess > 0.0)) }
  through
}
