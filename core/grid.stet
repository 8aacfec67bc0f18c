// Finds the multiples of a step that are nearest to a number.

import big { Integer }
import ./exact { places_of, times, whole }

// A step that prints with more than 10 digits was worked out, and not typed. With more, a power of
// two could print as short by chance, and would lose its exact multiples.
const max_typed_digits = 9_999_999_999

// A step that floats can show goes into a number fewer times than this.
const max_count = 1 << 53

// What a step stands for. A float can't hold one such as 0.1 or a third.
type Step = typed(digits: Int, exponent: Exponent) | one_over(F64) | float(F64)

type Exponent = Int where -400 <= it <= 400

// Returns the multiple of `step` that's nearest to `x`, and then the one on the other side of `x`.
// If they're equally near, the higher comes first just if `prefers_higher`. A multiple that's too
// large for a float is an infinity. If `x` is 0, or floats of its size can't show the step, both
// equal `x`.
pub fn multiples_near(x: F64, step: F64, prefers_higher: Bool) -> (F64, F64) {
  claim if x == 0.0 { result.0 == 0.0 and result.1 == 0.0 }

  if x == 0.0 { return (0.0, 0.0) }
  if step <= x.abs() - x.abs().nextafter(0.0) { return (x, x) }

  // The step and the division have each rounded once, which only matters close to halfway.
  meant = Step.new(step)
  steps = x / step
  guess = steps.round().to_int_clamped(-max_count, max_count)
  is_clear = (steps - F64(guess)).abs() < 0.5 - 2.0 * F64.epsilon() * steps.abs()
  count = if is_clear { guess } else { meant.nearest_count(x, guess, prefers_higher) }

  nearest = meant.multiple(count)
  (nearest, meant.multiple(if nearest > x { count - 1 } else { count + 1 }))
}

fn Step.new(step: F64) -> Step {
  if step >= F64.smallest_normal()
      and step.decimal_digits() is some((digits, exponent))
      and digits <= max_typed_digits {
    return :typed(digits, exponent)
  }

  parts = (1.0 / step).round()
  if 1.0 / parts == step { :one_over(parts) } else { :float(step) }
}

// Returns the whole number of steps that's nearest to `x`, by exact arithmetic. Even the largest
// guess is off by no more than 3.
fn Step.nearest_count(self, x: F64, guess: Int, prefers_higher: Bool) -> Int {
  require -max_count <= guess <= max_count

  claim guess - 3 <= result <= guess + 3

  // These are `x` and half a step, on a scale that makes both whole.
  (top, bottom) = @fraction()
  (number, half) = (times(whole(x, places_of(x)), bottom).shl(1), top.shl(places_of(x)))
  for count in guess - 3..guess + 3 {
    side = number.compare(half.mul_int(2 * count + 1))
    if side < 0 or (side == 0 and not prefers_higher) { return count }
  }

  guess + 3
}

// The top and the bottom of the step.
fn Step.fraction(self) -> (Integer, Integer) {
  match self {
    :typed(digits, exponent) => (power_of_ten(exponent).mul_int(digits), power_of_ten(-exponent))
    :one_over(parts) => (Integer.from_int(1), whole(parts, 0))
    :float(size) => (whole(size, places_of(size)), whole(1.0, places_of(size)))
  }
}

// Returns 1 if the exponent is negative.
fn power_of_ten(exponent: Exponent) -> Integer {
  var power = Integer.from_int(1)
  for _ in 0..exponent { power = power.mul_int(10) }
  power
}

// Returns the float that's nearest to the multiple, so each case must round only once.
fn Step.multiple(self, count: Int) -> F64 {
  match self {
    :typed(digits, exponent) => {
      if count.checked_mul(digits) is some(product) { return F64.from_decimal(product, exponent) }
      "{i128(count) * i128(digits)}e{exponent}".to_float() else F64(count) * F64.infinity()
    }
    :one_over(parts) => F64(count) / parts
    :float(size) => F64(count) * size
  }
}
