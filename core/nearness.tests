// The search is proved to agree with nearness.stet, which rounds just as it does. These tests judge
// it by whole numbers of any size, which floats can't mislead.

import big { Integer }
import random { Rng }
import ./features { Feature, Units }
import ./samples { any_description, training_in }
import ./space { Space }

// A distance is counted in units of 2^-places, which is far finer than any two floats need.
const places = 4600

// The number times 2^1127, which makes any float whole.
fn whole(x: F64) -> Integer {
  (fraction, exponent) = x.frexp()
  (Integer.from_float(fraction.ldexp(53)) else panic("x is finite")).shl(exponent + 1074)
}

// A weight's square, times 2^124, which makes it whole.
fn weight_squared(description: Description, feature: Feature) -> Integer {
  weight = description.weights.get(feature) else 1.0
  (Integer.from_float(weight.ldexp(62)) else panic("the weight is finite")).pow(2)
}

// One over the variance, or 0 if there's none.
fn per_variance(feature: [F64]) -> Integer {
  var sum = Integer.from_int(0), sum_of_squares = Integer.from_int(0)
  for x in feature {
    sum = sum.add(whole(x))
    sum_of_squares = sum_of_squares.add(whole(x).pow(2))
  }

  spread = sum_of_squares.mul_int(feature.size).sub(sum.pow(2))
  Integer.from_int(feature.size.pow(2)).shl(places).div_rounded(spread, :half_even)
    else Integer.from_int(0)
}

fn per_square(unit: F64) -> Integer {
  Integer.from_int(1).shl(places).div_rounded(whole(unit).pow(2), :half_even)
    else panic("a unit is above 0")
}

fn exact_distance(a: Record, b: Record, description: Description, scales: [Integer]) -> Integer {
  differs = a.categories[0] != b.categories[0]
  var sum = weight_squared(description, :category(0)).mul_int(Int(differs)).shl(places)
  for column, scale in scales {
    square = whole(a.numbers[column]).sub(whole(b.numbers[column])).pow(2)
    sum = sum.add(square.mul(scale).mul(weight_squared(description, :number(column))))
  }

  sum
}

// A feature in any unit, whose zero may be so far off that only its numbers' last bits differ. The
// first number may be a wild one, of any size at all.
fn any_feature(edit rng: Rng, size: Size) -> List<F64> {
  unit = rng.between(-1074, 960)
  start = (rng.float() - 0.5).ldexp([0, 20, 52, 54][rng.below(4)])
  spread = [1, 4, 1000][rng.below(3)]
  var feature = List.filled_by(size, _ => (start + F64(rng.below(spread))).ldexp(unit))
  any_number = (rng.float() - 0.5).ldexp(rng.between(-1074, 1024))
  feature[0] = [feature[0], feature[0], any_number, F64.max_value(), -F64.max_value()][rng.below(5)]
  feature
}

// Units of any size that's allowed, for some of the features. Half are close to a difference.
fn any_units(edit rng: Rng, columns: [List<F64>]) -> Units {
  var units: Units = Map()
  for at, feature in columns {
    any_size = rng.float().ldexp(rng.between(-1074, 1024))
    unit = [any_size, (feature[0] - feature[1]).abs() * 3.0 * rng.float()][rng.below(2)]
    if unit.is_finite() and feature.all(x => x.abs() / unit <= 1e100) { units[at] = unit }
  }

  units
}

test "no neighbor is farther than the next by over one part in a billion" (seed: Int) {
  var rng = random.new(seed)
  size = Size(rng.between(2, 12))
  columns = List.filled_by(rng.between(1, 3), _ => any_feature(edit rng, size))
  records = List.filled_by(size, at => Record {
    label: ["faulty", "good"][rng.below(2)],
    numbers: columns.map(feature => feature[at]),
    categories: [["steel", "brass"][rng.below(2)]],
  })

  described = Description {
    ..any_description(seed, records[0]),
    units: any_units(edit rng, columns),
  }

  for description in [Description {}, described] {
    scales = List.filled_by(columns.size, at => match description.units.get(at) {
      some(unit) => per_square(unit)
      none => per_variance(columns[at])
    })

    space = Space.new(training_in(records), description)
    for slot, own in records {
      distances =
        space.nearest(slot, size).map(at => exact_distance(own, records[at], description, scales))
      for i in 1..distances.size {
        expect distances[i - 1].mul_int(1_000_000_000).compare(distances[i].mul_int(1_000_000_001))
          <= 0
      }
    }
  }
}
