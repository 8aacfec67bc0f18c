// Estimates the distance between two records, and says how far off that can be. comparisons.stet
// builds exact answers on that.
//
// A number's gap is its difference, over its unit, times its weight. The unit is the feature's
// standard deviation unless one is given. A category's gap is its weight if it differs. A distance
// is the sum of the squares of the gaps.
//
// That this arithmetic is right is only tested, so the comments give the reasons. They count errors
// in roundings. One rounding moves a result by at most half an epsilon of its size.

part comparisons

import big { Integer }
import ./columns { Columns }
import ./exact { times }
import ./points { Point }
import ./scales { ScaleGroup, groups_of }
import ./wide { Wide }

// How many epsilons the tolerance has, besides one for each feature. A sum over the features rounds
// once for each, and the sieve's limit goes through two such sums, which makes that one epsilon.
// Apart from the sums, no term is off by much more than 10 roundings. A gap's square is off by 8,
// since the gap has 1 from its difference, 1.5 from `per_unit` and 1 from their product, and
// squaring doubles those and adds 1. This allows for 40. A larger number would only be slower.
const spare_epsilons = 20.0

// Plain floats are trusted with a sum of squares above this. A square that underflows can be off by
// 2.5e-324, which may be all of it, but beside such a sum that's far less than one rounding.
const least_plain_sum = 1e-200

// And below this. Whatever overflows makes the sum infinite, so any finite bound would do.
const greatest_plain_sum = 1e200

pub type Metric {
  // About what each number's difference is multiplied by to give its gap, or 0 if it never varies.
  pub readonly per_unit: List<Wide>,
  // About what each category adds to a distance if it differs.
  pub readonly squares: List<F64>,
  // More than a sum over all the features can be off by, as a share of the size of its terms.
  pub readonly tolerance: F64,
  // The same as `per_unit`, unless one of those is too large or too small.
  everyday_per_unit: List<F64>?,
  // Two distances are equal if they're less than twice this far apart.
  resolution: Wide,
  groups: List<ScaleGroup>,
}
  claim if @everyday_per_unit is some(floats) { floats.size == @per_unit.size }
  claim every group in @groups { group.members.are_within(@per_unit.size, @squares.size) }

pub spec fn Metric.fits(self, point: Point) -> Bool {
  point.numbers.size == @per_unit.size and point.categories.size == @squares.size
}

pub fn Metric.new(columns: Columns) -> Metric {
  claim result.per_unit.size == columns.numbers.size
  claim result.squares.size == columns.categories.size

  groups = groups_of(columns)
  var per_unit = List.filled(columns.numbers.size, Wide.of(0.0))
  for group in groups {
    for at in group.members.numbers { per_unit[at] = group.factor.sqrt() }
  }

  // Each distance is a whole number over the product of the bottoms, which has at most these bits.
  // So two that aren't equal are more than 2^-bits apart.
  var bits = 0.0
  for group in groups { bits += F64(group.scale.bottom.magnitude.bit_length()) }

  features = F64(columns.numbers.size + columns.categories.size)
  Metric {
    everyday_per_unit: if per_unit.all(one => one.is_everyday()) {
      some(per_unit.map(one => one.to_float()))
    } else {
      none
    },
    per_unit,
    squares: columns.categories.map(column => column.weight * column.weight),
    tolerance: (features + spare_epsilons) * F64.epsilon(),
    resolution: Wide.of(0.5).doubled(-bits),
    groups,
  }
}

// Returns the distance between two points, give or take its share `tolerance`.
pub fn Metric.estimate(self, own: Point, other: Point) -> Wide {
  proved require @fits(own), @fits(other)

  claim never panics
  claim terminates

  var by_categories = 0.0
  for at, weight_squared in @squares {
    by_categories += F64(Int(other.categories[at] != own.categories[at])) * weight_squared
  }

  @estimate_numbers(own, other).plus(Wide.of(by_categories))
}

// The part of the estimate that's due to the numbers.
pub fn Metric.estimate_numbers(self, own: Point, other: Point) -> Wide {
  proved require @fits(own), @fits(other)

  // Floats are several times as fast, and just as good if they stay far from their limits.
  if @everyday_per_unit is some(floats) {
    var total = 0.0
    for at, per_unit in floats {
      gap = (other.numbers[at] - own.numbers[at]) * per_unit
      total += gap * gap
    }

    if least_plain_sum < total < greatest_plain_sum { return Wide.of(total) }
  }

  var sum = Wide.of(0.0)
  for at, per_unit in @per_unit {
    gap = Wide.difference(other.numbers[at], own.numbers[at]).times(per_unit)
    sum = sum.plus(gap.times(gap))
  }

  sum
}
