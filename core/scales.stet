// Works out exactly what each feature adds to a distance, and groups the features that have the
// same scale. A group can then say how much more it adds to one distance than to another.

import big { Integer }
import parallel
import ./columns { Columns, NumberColumn }
import ./exact { Places, places_of, spread_of, square, times, whole }
import ./points { Point }
import ./wide { Wide }

// A float holds every whole number below 2^53. A sum is trusted only below half of that, since the
// size that it's judged by may itself have been rounded down.
const exact_bits = 52

// Just what a feature adds to a distance. Its difference times 2^places is a whole number, and it
// adds the square of that, times `top / bottom`. A category's difference is 0 or 1.
pub data Scale { places: Places, top: Integer, bottom: Integer }

// The features that have one scale. Their squares are added up before they're scaled, so that whole
// numbers and categories can cancel without any rounding.
pub data ScaleGroup {
  members: Members,
  scale: Scale,
  quotient: Integer,  // `top / bottom`, to the same number of binary places in each group.
  factor: Wide,       // About what a difference of 1 adds to a distance.
  exact_below: Wide,  // Sums of products of the differences aren't rounded below this size.
}

// Indexes in a point's lists.
pub data Members { numbers: List<Size> = [], categories: List<Size> = [] }

pub spec fn Members.are_within(self, numbers: Int, categories: Int) -> Bool {
  (every at in @numbers { at < numbers }) and every at in @categories { at < categories }
}

pub fn Members.are_equal_in(self, a: Point, b: Point) -> Bool {
  proved require @are_within(a.numbers.size, a.categories.size),
    @are_within(b.numbers.size, b.categories.size)

  @numbers.all(at => a.numbers[at] == b.numbers[at])
    and @categories.all(at => a.categories[at] == b.categories[at])
}

spec fn ScaleGroup.fits(self, point: Point) -> Bool {
  @members.are_within(point.numbers.size, point.categories.size)
}

pub fn groups_of(columns: Columns) -> List<ScaleGroup> {
  claim every group in result {
    group.members.are_within(columns.numbers.size, columns.categories.size)
  }

  var by_scale = Map<Scale, Members>()
  for at, scale in parallel.map(columns.numbers, column => Scale.of_number(column)) {
    invariant every _, members in by_scale { members.are_within(columns.numbers.size, 0) }

    by_scale.get_or_insert(scale, Members {}).numbers.push(at)
  }

  for at, column in columns.categories {
    invariant every _, members in by_scale { members.are_within(columns.numbers.size, at) }

    by_scale.get_or_insert(Scale.of_unit(1.0, column.weight, 0), Members {}).categories.push(at)
  }

  // With this many places, each quotient has at least 64 bits, so a `factor` is off by hardly more
  // than one rounding. Unequal fractions are at least 1 over the product of their bottoms apart, so
  // their quotients differ too.
  var precision: Size = 64
  for scale, _ in by_scale {
    precision = max(precision, 2 * scale.bottom.magnitude.bit_length() + 64)
  }

  var groups = List<ScaleGroup>()
  for scale, members in by_scale {
    invariant every group in groups {
      group.members.are_within(columns.numbers.size, columns.categories.size)
    }

    groups.push(ScaleGroup.new(members, scale, precision) else continue)
  }

  groups
}

fn Scale.of_number(column: NumberColumn) -> Scale {
  var places = places_of(column.unit else 1.0)
  for x in column.values { places = max(places, places_of(x)) }
  if column.unit is some(unit) { return Scale.of_unit(unit, column.weight, places) }

  // The variance is the spread over the square of the count.
  extra = places_of(column.weight)
  top = square(whole(column.weight, extra).mul_int(column.values.size))
  Scale { places, top, bottom: spread_of(column.values, places).shl(2 * extra) }
}

fn Scale.of_unit(unit: F64, weight: F64, places: Places) -> Scale {
  extra = places_of(weight)
  top = square(whole(weight, extra))
  Scale { places, top, bottom: square(whole(unit, places)).shl(2 * extra) }
}

// Returns none for numbers that never vary, since their bottom is 0 and they add nothing.
fn ScaleGroup.new(take members: Members, take scale: Scale, precision: Size) -> ScaleGroup? {
  claim if result is some(group) { identical(group.members, old members) }

  division = try scale.top.magnitude.shl(precision).long_div_rem(scale.bottom.magnitude)

  // Each difference is a whole number of 2^-places, so their products, and sums of those, are whole
  // numbers of 2^(-2 * places). None is rounded while that whole number fits in a float.
  ScaleGroup {
    members,
    factor: Wide.of_nat(division.quotient).doubled(F64(2 * scale.places - precision)),
    exact_below: Wide.of(1.0).doubled(F64(exact_bits - 2 * scale.places)),
    quotient: division.quotient.to_integer(),
    scale,
  }
}

// Returns how much more the squares of `a`'s differences from `own` add up to than `b`'s do, and
// the size of the terms, or 0 if none was rounded. What `a` and `b` have in common adds nothing to
// either, so it can't drown the rest, however far it is from `own`.
pub inline fn ScaleGroup.excess(self, own: Point, a: Point, b: Point) -> (Wide, Wide) {
  proved require @fits(own), @fits(a), @fits(b)

  var sum = Wide.of(F64(@category_excess(own, a, b))), size = sum.abs()
  for at in @members.numbers {
    (start, x, y) = (own.numbers[at], a.numbers[at], b.numbers[at])
    if x == y { continue }

    // This is to_x^2 - to_y^2, as a product. The squares themselves could round to the same float.
    apart = Wide.difference(x, y)
    (to_x, to_y) = (Wide.difference(x, start), Wide.difference(y, start))
    sum = sum.plus(apart.times(to_x.plus(to_y)))
    size = size.plus(apart.abs().times(to_x.abs().plus(to_y.abs())))
  }

  // No difference, product or partial sum has more digits than `size` does.
  (sum, if size.is_zero() or @exact_below.exceeds(size) { Wide.of(0.0) } else { size })
}

inline fn ScaleGroup.category_excess(self, own: Point, a: Point, b: Point) -> Int {
  proved require @fits(own), @fits(a), @fits(b)

  @members.categories.count(at => a.categories[at] != own.categories[at])
    - @members.categories.count(at => b.categories[at] != own.categories[at])
}

// The same excess with nothing rounded, once each difference has been multiplied by 2^places.
pub fn ScaleGroup.exact_excess(self, own: Point, a: Point, b: Point) -> Integer {
  proved require @fits(own), @fits(a), @fits(b)

  places = @scale.places
  (excess, rounded) = @excess(own, a, b)
  if rounded.is_zero() { return whole(excess.doubled(F64(2 * places)).to_float(), 0) }

  var sum = Integer.from_int(@category_excess(own, a, b))
  for at in @members.numbers {
    if a.numbers[at] == b.numbers[at] { continue }
    start = whole(own.numbers[at], places)
    (to_x, to_y) =
      (whole(a.numbers[at], places).sub(start), whole(b.numbers[at], places).sub(start))
    sum = sum.add(times(to_x.sub(to_y), to_x.add(to_y)))
  }

  sum
}
