// Arithmetic on floats that never rounds. Each float is a whole number once it has been doubled
// often enough, so it's all done in whole numbers of any size.

import big { Integer, Nat }

// No float has more binary places after its point than this.
const max_places = 1074

// How many exponents a float can have.
const exponents = 2047

// The squares of this many floats' digits add up within an i128.
const batch_size = 1 << 20

pub type Places = Int where 0 <= it <= max_places

type Digits = Int where -(1 << 53) < it < 1 << 53
type Exponent = Int where 0 <= it < exponents

// Returns the `digits` and `exponent` for which `x` is `digits * 2^(exponent - max_places)`.
inline fn take_apart(x: F64) -> (Digits, Exponent) {
  stored = Int((x.bits() >> 52) & 0x7ff)
  fraction = Int(x.bits() & 0xf_ffff_ffff_ffff)
  digits = if stored == 0 { fraction } else { fraction + (1 << 52) }
  (if x < 0.0 { -digits } else { digits }, max(stored - 1, 0))
}

// How many binary places `x` has after its point.
pub inline fn places_of(x: F64) -> Places {
  (digits, exponent) = take_apart(x)
  if digits == 0 { 0 } else { max(max_places - exponent - digits.trailing_zeros(), 0) }
}

// Returns `x * 2^places`. `x` must be finite, and have no more places than that.
pub fn whole(x: F64, places: Places) -> Integer {
  (digits, exponent) = take_apart(x)
  shifted(Integer.from_int(digits), exponent - max_places + places)
}

fn shifted(n: Integer, by: Int) -> Integer {
  require -2 * max_places <= by <= 2 * exponents

  if by >= 0 { n.shl(by) } else { n.shr(-by) }
}

// Multiplies by the schoolbook method. `Integer.mul` recurses, so a call that reached it couldn't
// be proved never to panic.
pub fn times(a: Integer, b: Integer) -> Integer {
  (xs, ys) = (a.magnitude.limbs[..], b.magnitude.limbs[..])
  var limbs = List.filled(xs.size + ys.size, u64(0))
  for i, x in xs {
    // The product of two limbs, plus two more, fits in two limbs. So only the low one wraps.
    var carry: u64 = 0
    for j, y in ys {
      low = x *% y +% carry
      sum = low +% limbs[i + j]
      carry = x.mul_high(y) +% u64(low < carry) +% u64(sum < low)
      limbs[i + j] = sum
    }

    limbs[i + ys.size] = carry
  }

  Integer.from_sign_and_magnitude(a.negative != b.negative, Nat.from_limbs(limbs))
}

pub fn square(n: Integer) -> Integer { times(n, n) }

// Returns the variance of the values, times the square of how many there are, once each has been
// multiplied by 2^places. None may have more places than that.
pub fn spread_of(values: [F64], places: Places) -> Integer {
  var sum = Integer.from_int(0), squares = Integer.from_int(0)
  for start in 0..values.size by batch_size {
    batch = values[start..min(start + batch_size, values.size)]
    for exponent, total in totals_by_exponent(batch) {
      if total.squares == 0 { continue }
      by = exponent - max_places + places
      sum = sum.add(shifted(Integer.from_i128(total.digits), by))
      squares = squares.add(shifted(Integer.from_i128(total.squares), 2 * by))
    }
  }

  squares.mul_int(values.size).sub(square(sum))
}

data Total { digits: i128 = 0, squares: i128 = 0 }

// Floats that have the same exponent can be added up exactly without allocating anything.
fn totals_by_exponent(batch: [F64]) -> List<Total> {
  require batch.size <= batch_size

  claim never panics
  claim result.size == exponents

  var totals = List.filled(exponents, Total {})
  for at, x in batch {
    invariant totals.size == exponents and every total in totals {
      -at * (1 << 53) <= total.digits <= at * (1 << 53) and 0 <= total.squares <= at * (1 << 106)
    }

    (digits, exponent) = take_apart(x)
    totals[exponent].digits += i128(digits)
    totals[exponent].squares += i128(digits) * i128(digits)
  }

  totals
}
