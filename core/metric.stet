// Says which of two records is nearer to a third, as exact arithmetic would.
//
// A number's gap is its difference, over its unit, times its weight. The unit is the feature's
// standard deviation unless one is given. A category's gap is its weight if it differs. A distance
// is the sum of the squares of the gaps.
//
// Exact arithmetic is slow, so floats are tried first: on two estimates of the distances, and then
// on just the features in which the two records differ. They only answer if rounding can't matter.

import big { Integer }
import parallel
import ./columns { Columns, NumberColumn }
import ./exact { Places, places_of, spread_of, square, times, whole }
import ./points { Point }
import ./wide { Wide }

pub type Metric {
  // About what each number's difference is multiplied by to give its gap, or 0 if it never varies.
  pub readonly per_unit: List<Wide>,
  // About what each category adds to a distance if it differs.
  pub readonly squares: List<F64>,
  // More than a sum over all the features can be off by, as a share of the size of its terms.
  pub readonly tolerance: F64,
  // The same as `per_unit`, unless one of those is too large or too small.
  everyday_per_unit: List<F64>?,
  // Two distances are equal if they're less than twice this far apart.
  resolution: Wide,
  groups: List<Group>,
}
  claim if @everyday_per_unit is some(floats) { floats.size == @per_unit.size }
  claim every group in @groups { group.members.are_within(@per_unit.size, @squares.size) }

// Just what a feature adds to a distance. Its difference times 2^places is a whole number, and it
// adds the square of that, times `top / bottom`. A category's difference is 0 or 1.
data Scale { places: Places, top: Integer, bottom: Integer }

// The features that have one scale. Their squares are added up before they're scaled, so that whole
// numbers and categories can cancel without any rounding.
data Group {
  members: Members,
  scale: Scale,
  quotient: Integer,  // `top / bottom`, to the same number of binary places in each group.
  factor: Wide,       // About what a difference of 1 adds to a distance.
  exact_below: Wide,  // Sums of products of the differences aren't rounded below this size.
}

// Indexes in a point's lists.
data Members { numbers: List<Size> = [], categories: List<Size> = [] }

spec fn Members.are_within(self, numbers: Int, categories: Int) -> Bool {
  (every at in @numbers { at < numbers }) and every at in @categories { at < categories }
}

fn Members.are_equal_in(self, a: Point, b: Point) -> Bool {
  proved require @are_within(a.numbers.size, a.categories.size),
    @are_within(b.numbers.size, b.categories.size)

  @numbers.all(at => a.numbers[at] == b.numbers[at])
    and @categories.all(at => a.categories[at] == b.categories[at])
}

spec fn Group.fits(self, point: Point) -> Bool {
  @members.are_within(point.numbers.size, point.categories.size)
}

pub spec fn Metric.fits(self, point: Point) -> Bool {
  point.numbers.size == @per_unit.size and point.categories.size == @squares.size
}

pub fn Metric.new(columns: Columns) -> Metric {
  claim result.per_unit.size == columns.numbers.size
  claim result.squares.size == columns.categories.size

  groups = groups_of(columns)
  var per_unit = List.filled(columns.numbers.size, Wide.of(0.0))
  for group in groups {
    for at in group.members.numbers { per_unit[at] = group.factor.sqrt() }
  }

  // Each distance is a whole number over the product of the bottoms, which has at most these bits.
  var bits = 0.0
  for group in groups { bits += F64(group.scale.bottom.magnitude.bit_length()) }

  Metric {
    everyday_per_unit: if per_unit.all(one => one.is_everyday()) {
      some(per_unit.map(one => one.to_float()))
    } else {
      none
    },
    per_unit,
    squares: columns.categories.map(column => column.weight * column.weight),
    tolerance: (F64(columns.numbers.size + columns.categories.size) + 20.0) * F64.epsilon(),
    resolution: Wide.of(0.5).doubled(-bits),
    groups,
  }
}

fn groups_of(columns: Columns) -> List<Group> {
  claim every group in result {
    group.members.are_within(columns.numbers.size, columns.categories.size)
  }

  var by_scale = Map<Scale, Members>()
  for at, scale in parallel.map(columns.numbers, column => Scale.of_number(column)) {
    invariant every _, members in by_scale { members.are_within(columns.numbers.size, 0) }

    by_scale.get_or_insert(scale, Members {}).numbers.push(at)
  }

  for at, column in columns.categories {
    invariant every _, members in by_scale { members.are_within(columns.numbers.size, at) }

    by_scale.get_or_insert(Scale.of_unit(1.0, column.weight, 0), Members {}).categories.push(at)
  }

  // With this many places, each quotient has at least 64 bits, and unequal ones are told apart.
  var precision: Size = 64
  for scale, _ in by_scale {
    precision = max(precision, 2 * scale.bottom.magnitude.bit_length() + 64)
  }

  var groups = List<Group>()
  for scale, members in by_scale {
    invariant every group in groups {
      group.members.are_within(columns.numbers.size, columns.categories.size)
    }

    groups.push(Group.new(members, scale, precision) else continue)
  }

  groups
}

fn Scale.of_number(column: NumberColumn) -> Scale {
  var places = places_of(column.unit else 1.0)
  for x in column.values { places = max(places, places_of(x)) }
  if column.unit is some(unit) { return Scale.of_unit(unit, column.weight, places) }

  // The variance is the spread over the square of the count.
  extra = places_of(column.weight)
  top = square(whole(column.weight, extra).mul_int(column.values.size))
  Scale { places, top, bottom: spread_of(column.values, places).shl(2 * extra) }
}

fn Scale.of_unit(unit: F64, weight: F64, places: Places) -> Scale {
  extra = places_of(weight)
  top = square(whole(weight, extra))
  Scale { places, top, bottom: square(whole(unit, places)).shl(2 * extra) }
}

// Returns none for numbers that never vary, since their bottom is 0 and they add nothing.
fn Group.new(take members: Members, take scale: Scale, precision: Size) -> Group? {
  claim if result is some(group) { identical(group.members, old members) }

  division = try scale.top.magnitude.shl(precision).long_div_rem(scale.bottom.magnitude)
  Group {
    members,
    factor: Wide.of_nat(division.quotient).doubled(F64(2 * scale.places - precision)),
    exact_below: Wide.of(1.0).doubled(F64(52 - 2 * scale.places)),
    quotient: division.quotient.to_integer(),
    scale,
  }
}

// Returns the distance between two points, give or take its share `tolerance`.
pub fn Metric.estimate(self, own: Point, other: Point) -> Wide {
  proved require @fits(own), @fits(other)

  claim never panics
  claim terminates

  var by_categories = 0.0
  for at, weight_squared in @squares {
    by_categories += F64(Int(other.categories[at] != own.categories[at])) * weight_squared
  }

  @estimate_numbers(own, other).plus(Wide.of(by_categories))
}

// The part of the estimate that's due to the numbers.
pub fn Metric.estimate_numbers(self, own: Point, other: Point) -> Wide {
  proved require @fits(own), @fits(other)

  // Floats are several times as fast, and just as good if they stay far from their limits.
  if @everyday_per_unit is some(floats) {
    var total = 0.0
    for at, per_unit in floats {
      gap = (other.numbers[at] - own.numbers[at]) * per_unit
      total += gap * gap
    }

    if 1e-200 < total < 1e200 { return Wide.of(total) }
  }

  var sum = Wide.of(0.0)
  for at, per_unit in @per_unit {
    gap = Wide.difference(other.numbers[at], own.numbers[at]).times(per_unit)
    sum = sum.plus(gap.times(gap))
  }

  sum
}

// Returns -1, 0 or 1 if two estimates show that the first distance is less, equal or greater.
pub inline fn Metric.compare_estimates(self, a: Wide, b: Wide) -> Int? {
  @sure_sign(a.minus(b), a.plus(b))
}

// Returns the true sign of a difference of two distances, unless rounding leaves that in doubt.
// `size` is the sum of the sizes of its terms.
inline fn Metric.sure_sign(self, difference: Wide, size: Wide) -> Int? {
  error = size.times(Wide.of(@tolerance))
  if difference.abs().exceeds(error) { return difference.sign() }
  if @resolution.exceeds(error) { 0 } else { none }
}

// Returns -1, 0 or 1, as `a` is nearer to `own` than `b` is, just as far, or farther.
pub fn Metric.compare(self, own: Point, a: Point, b: Point) -> Int {
  proved require @fits(own), @fits(a), @fits(b)

  claim never panics
  claim terminates

  var difference = Wide.of(0.0), size = Wide.of(0.0)
  for group in @groups {
    (excess, rounded) = group.excess(own, a, b)
    if excess.is_zero() and rounded.is_zero() { continue }
    difference = difference.plus(excess.times(group.factor))
    size = size.plus(excess.abs().plus(rounded).times(group.factor))
  }

  @sure_sign(difference, size) else @compare_exactly(own, a, b)
}

// Returns how much more the squares of `a`'s differences from `own` add up to than `b`'s do, and
// the size of the terms, or 0 if none was rounded. What `a` and `b` have in common adds nothing to
// either, so it can't drown the rest, however far it is from `own`.
inline fn Group.excess(self, own: Point, a: Point, b: Point) -> (Wide, Wide) {
  proved require @fits(own), @fits(a), @fits(b)

  var sum = Wide.of(F64(@category_excess(own, a, b))), size = sum.abs()
  for at in @members.numbers {
    (start, x, y) = (own.numbers[at], a.numbers[at], b.numbers[at])
    if x == y { continue }
    apart = Wide.difference(x, y)
    (to_x, to_y) = (Wide.difference(x, start), Wide.difference(y, start))
    sum = sum.plus(apart.times(to_x.plus(to_y)))
    size = size.plus(apart.abs().times(to_x.abs().plus(to_y.abs())))
  }

  (sum, if size.is_zero() or @exact_below.exceeds(size) { Wide.of(0.0) } else { size })
}

inline fn Group.category_excess(self, own: Point, a: Point, b: Point) -> Int {
  proved require @fits(own), @fits(a), @fits(b)

  @members.categories.count(at => a.categories[at] != own.categories[at])
    - @members.categories.count(at => b.categories[at] != own.categories[at])
}

// The same excess with nothing rounded, once each difference has been multiplied by 2^places.
fn Group.exact_excess(self, own: Point, a: Point, b: Point) -> Integer {
  proved require @fits(own), @fits(a), @fits(b)

  places = @scale.places
  (excess, rounded) = @excess(own, a, b)
  if rounded.is_zero() { return whole(excess.doubled(F64(2 * places)).to_float(), 0) }

  var sum = Integer.from_int(@category_excess(own, a, b))
  for at in @members.numbers {
    if a.numbers[at] == b.numbers[at] { continue }
    start = whole(own.numbers[at], places)
    (to_x, to_y) =
      (whole(a.numbers[at], places).sub(start), whole(b.numbers[at], places).sub(start))
    sum = sum.add(times(to_x.sub(to_y), to_x.add(to_y)))
  }

  sum
}

fn Metric.compare_exactly(self, own: Point, a: Point, b: Point) -> Int {
  proved require @fits(own), @fits(a), @fits(b)

  var excesses = List<(read Group, Integer)>()
  for group in @groups {
    if group.members.are_equal_in(a, b) { continue }

    excess = group.exact_excess(own, a, b)
    if not excess.is_zero() { excesses.push((group, excess)) }
  }

  // Each quotient is off by less than 1. They settle nearly all but true ties, and so spare the
  // fractions below, which grow longer with each group.
  var difference = Integer.from_int(0), error = Integer.from_int(0)
  for (group, excess) in excesses {
    difference = difference.add(times(excess, group.quotient))
    error = error.add(excess.abs())
  }

  if difference.magnitude.compare(error.magnitude) >= 0 { return difference.sign() }

  var top = Integer.from_int(0), bottom = Integer.from_int(1)
  for (group, excess) in excesses {
    scale = group.scale
    top = times(top, scale.bottom).add(times(times(excess, scale.top), bottom))
    bottom = times(bottom, scale.bottom)
  }

  top.sign()
}
