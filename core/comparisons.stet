// Says which of two records is nearer to a third, as exact arithmetic would.
//
// Exact arithmetic is slow, so there are three ways to compare, and each passes what it can't
// settle on to the next:
// 1. `compare_estimates` takes two estimates, which a search works out once for each record.
// 2. `compare` uses floats too, but on just the features in which the two records differ.
// 3. `compare_exactly` uses whole numbers of any size.

part of metric

// Returns -1, 0 or 1 if two estimates show that the first distance is less, equal or greater.
pub inline fn Metric.compare_estimates(self, a: Wide, b: Wide) -> Int? {
  @sure_sign(a.minus(b), a.plus(b))
}

// Returns the true sign of a difference of two distances, unless rounding leaves that in doubt.
// `size` is the sum of the sizes of its terms.
inline fn Metric.sure_sign(self, difference: Wide, size: Wide) -> Int? {
  error = size.times(Wide.of(@tolerance))
  if difference.abs().exceeds(error) { return difference.sign() }

  // The true difference is now at most twice the error, which may be too little for any but a tie.
  if @resolution.exceeds(error) { 0 } else { none }
}

// Returns -1, 0 or 1, as `a` is nearer to `own` than `b` is, just as far, or farther.
pub fn Metric.compare(self, own: Point, a: Point, b: Point) -> Int {
  proved require @fits(own), @fits(a), @fits(b)

  claim never panics
  claim terminates

  var difference = Wide.of(0.0), size = Wide.of(0.0)
  for group in @groups {
    (excess, rounded) = group.excess(own, a, b)
    if excess.is_zero() and rounded.is_zero() { continue }
    difference = difference.plus(excess.times(group.factor))

    // Scaling an excess and adding it in round it, even if it was exact within its group.
    size = size.plus(excess.abs().plus(rounded).times(group.factor))
  }

  @sure_sign(difference, size) else @compare_exactly(own, a, b)
}

// The same answer as `compare`'s, with nothing left to rounding.
fn Metric.compare_exactly(self, own: Point, a: Point, b: Point) -> Int {
  proved require @fits(own), @fits(a), @fits(b)

  var excesses = List<(read ScaleGroup, Integer)>()
  for group in @groups {
    if group.members.are_equal_in(a, b) { continue }

    excess = group.exact_excess(own, a, b)
    if not excess.is_zero() { excesses.push((group, excess)) }
  }

  // Each quotient is off by less than 1, so its product is off by less than its excess. They settle
  // nearly all but true ties, and so spare the fractions below, which grow longer with each group.
  var difference = Integer.from_int(0), error = Integer.from_int(0)
  for (group, excess) in excesses {
    difference = difference.add(times(excess, group.quotient))
    error = error.add(excess.abs())
  }

  if difference.magnitude.compare(error.magnitude) >= 0 { return difference.sign() }

  // Every bottom is above 0, so the sum of the fractions has the sign of its top.
  var top = Integer.from_int(0), bottom = Integer.from_int(1)
  for (group, excess) in excesses {
    scale = group.scale
    top = times(top, scale.bottom).add(times(times(excess, scale.top), bottom))
    bottom = times(bottom, scale.bottom)
  }

  top.sign()
}
