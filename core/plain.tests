// A plain version of the rules for distance, copies and ties, which several modules' tests share.
// It measures every record in whole numbers of any size, which floats can't mislead.

import big { Integer }
import ./features { Description, Feature }
import ./records { Record }

// The number times 2^1127, which makes any float whole.
pub fn whole_of(x: F64) -> Integer {
  (fraction, exponent) = x.frexp()
  (Integer.from_float(fraction.ldexp(53)) else panic("x is finite")).shl(exponent + 1074)
}

// What the square of each feature's difference is multiplied by, all over one denominator.
pub type Ruler { numbers: List<Integer>, categories: List<Integer> }

pub fn Ruler.new(records: [Record], description: Description) -> Ruler {
  training = records.filter(record => not record.is_test)
  first = training.first() else return Ruler { numbers: [], categories: [] }
  units = List.filled_by(first.numbers.size, at => match description.units.get(at) {
    some(unit) => (whole_of(unit).pow(2), 1)
    none => variance_of(training.map(record => record.numbers[at]))
  })

  Ruler {
    numbers: List.filled_by(
      units.size,
      at => weighted(description, :number(at), units).mul_int(units[at].1),
    ),
    categories: List.filled_by(
      first.categories.size,
      at => weighted(description, :category(at), units),
    ),
  }
}

// The top and the bottom of the variance. If it's 0, so is every difference, and any will do.
fn variance_of(feature: [F64]) -> (Integer, Int) {
  var sum = Integer.from_int(0), sum_of_squares = Integer.from_int(0)
  for x in feature {
    sum = sum.add(whole_of(x))
    sum_of_squares = sum_of_squares.add(whole_of(x).pow(2))
  }

  spread = sum_of_squares.mul_int(feature.size).sub(sum.pow(2))
  if spread.is_zero() { (Integer.from_int(1), 1) } else { (spread, feature.size.pow(2)) }
}

// The square of the feature's weight, times the tops of all the other features' squared units.
fn weighted(description: Description, feature: Feature, units: [(Integer, Int)]) -> Integer {
  weight = description.weights.get(feature) else 1.0
  var product = (Integer.from_float(weight.ldexp(62)) else panic("the weight is finite")).pow(2)
  for at, (top, _) in units {
    if feature != :number(at) { product = product.mul(top) }
  }

  product
}

// The sum of the squares of the gaps, times a number that's the same for any two records.
pub fn Ruler.distance(self, a: Record, b: Record) -> Integer {
  var sum = Integer.from_int(0)
  for at, factor in @numbers {
    sum = sum.add(whole_of(a.numbers[at]).sub(whole_of(b.numbers[at])).pow(2).mul(factor))
  }

  for at, factor in @categories {
    if a.categories[at] != b.categories[at] { sum = sum.add(factor) }
  }

  sum
}

// Sorts all the training records but the copies, and returns the positions of the first few.
pub fn Ruler.nearest(self, records: [Record], position: Size, count: Int) -> List<Size> {
  own = records[position]
  var others = List<(Integer, Bool, Size)>()
  for at, other in records {
    if other.is_test { continue }
    distance = @distance(own, other)
    if other.label == own.label and distance.is_zero() { continue }
    others.push((distance, other.label != own.label, at))
  }

  others.sort_with((a, b) => (a.0.compare(b.0), a.1, a.2) < (0, b.1, b.2))
  others.first_items(count).map(other => other.2)
}
