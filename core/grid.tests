import big { Integer }
import random
import ./plain { whole_of }

fn nearest(x: F64, step: F64) -> F64 { multiples_near(x, step, true).0 }

test "the nearest multiple comes first, and then the one on the other side" {
  prefers_higher = each(false, true)
  expect multiples_near(6.37, 1.0, prefers_higher) == (6.0, 7.0)
  expect multiples_near(-8.0, 5.0, prefers_higher) == (-10.0, -5.0)
  expect multiples_near(2.5.nextafter(0.0), 1.0, prefers_higher) == (2.0, 3.0)
  expect multiples_near(2.5.nextafter(9.0), 1.0, prefers_higher) == (3.0, 2.0)
}

test "a number that's exactly halfway goes the way that's preferred" {
  (x, step, low, high) = each(
    (2.5, 1.0, 2.0, 3.0),
    (-2.5, 5.0, -5.0, 0.0),
    (20.25, 0.1, 20.2, 20.3),
    (0.75, 0.3, 0.6, 0.9),
    (0.5, 1.0 / 3.0, 1.0 / 3.0, 2.0 / 3.0),
    (0.015625, 1e-5, 0.01562, 0.01563),  // As floats subtract, these two aren't equally near.
    (4503599627370497.0, 2.0, 4503599627370496.0, 4503599627370498.0),
  )

  expect multiples_near(x, step, true) == (high, low)
  expect multiples_near(x, step, false) == (low, high)
}

test "a number that only prints as halfway goes to the nearer multiple" {
  expect multiples_near(20.15, 0.1, each(false, true)) == (20.1, 20.2)
}

test "a multiple is the number that typing it gives, at any scale" (count: i16) {
  digits = each(1, 2, 5, 25, 125, 3, 254)
  for exponent in -307..300 {
    step = "{digits}e{exponent}".to_float() else panic("that's a number")
    typed = "{Int(count) * digits}e{exponent}".to_float() else panic("that's a number")
    expect nearest(typed + 0.3 * step, step) == typed and nearest(typed, step) == typed
  }
}

test "a step that's a power of two has exact multiples, however it prints" {
  for exponent in -1072..1010 {
    step = F64.ldexp(1.0, exponent)
    for count in [3.0, 7.0, -12_345.0] {
      expect nearest((count + 0.25) * step, step) == count * step
    }
  }
}

test "zero is never -0" {
  step = each(1.0, 0.1, 1.0 / 3.0, 2.0.sqrt(), 1e-310, F64.max_value())
  prefers_higher = each(false, true)
  for x in [-0.0, -5e-324, -0.4 * step, 0.4 * step] {
    expect multiples_near(x, step, prefers_higher).0.bits() == 0
  }

  expect multiples_near(-0.6 * step, step, prefers_higher).1.bits() == 0
}

test "a step that's too fine to show leaves the number as it is" {
  (x, step) =
    each((1.5e300, 1e-300), (-1e16, 1.0), (1e15 + 0.125, 0.1), (8e-15, 1e-30), (1e-320, 5e-324))
  expect multiples_near(x, step, true) == (x, x)
}

test "a multiple that's too large for a float is an infinity" {
  expect multiples_near(1.7e308, 1e308, true) == (F64.infinity(), 1e308)
  expect multiples_near(-1.2e308, 1e308, true) == (-1e308, -F64.infinity())
}

test "any step gives a multiple on each side of any number" (
  x: F64,
  step: F64,
  prefers_higher: Bool,
) {
  if not (x.is_finite() and step.is_finite() and step > 0.0) { return }
  (first, second) = multiples_near(x, step, prefers_higher)
  expect first <= x <= second or second <= x <= first
  expect first.abs() == F64.infinity() or (first - x).abs() <= step
}

// How many steps of `top / bottom` come nearest to `x`, worked out in whole numbers of any size.
fn exact_count(x: F64, top: Integer, bottom: Integer, prefers_higher: Bool) -> Integer {
  whole_step = whole_of(1.0).mul(top)
  division = whole_of(x).mul(bottom).div_rem_floor(whole_step) else panic("a step is above 0")
  side = division.remainder.mul_int(2).compare(whole_step)
  division.quotient.add_int(Int(side > 0 or (side == 0 and prefers_higher)))
}

fn exactly_nearest(x: F64, top: Int, bottom: Int, prefers_higher: Bool) -> F64 {
  count = exact_count(x, Integer.from_int(top), Integer.from_int(bottom), prefers_higher)
  count.mul_int(top).divide_to_float(Integer.from_int(bottom)) else panic("the multiple is finite")
}

// Ties and near ties are common where a step is only a few floats wide.
test "the nearest multiple is the one that exact arithmetic gives, however coarse the floats" {
  (top, bottom) = each(
    (1, 1),
    (2, 1),
    (3, 1),
    (1000, 1),
    (5, 2),
    (1, 4),
    (1, 10),
    (1, 20),
    (1, 100_000),
    (3, 10),
    (254, 10_000),
    (1, 3),
    (1, 60),
    (1, 1 << 40),
  )

  step = F64(top) / F64(bottom)
  var rng = random.new(top + bottom)
  for bits in 0..58 {
    for _ in 0..100 {
      x = (2.0 * rng.float() - 1.0).ldexp(bits) * step
      for prefers_higher in [false, true] {
        expect multiples_near(x, step, prefers_higher).0
          == exactly_nearest(x, top, bottom, prefers_higher)
      }
    }
  }
}

// A step that's typed with up to 10 digits, or is 1 over a whole number, or is any other float. It
// comes with the top and the bottom of the fraction that it stands for.
fn any_step(edit rng: random.Rng) -> (F64, Integer, Integer) {
  (one, ten) = (Integer.from_int(1), Integer.from_int(10))
  (top, bottom) = match rng.below(4) {
    0 => (one, Integer.from_int(rng.between(1, 100_000)))
    1 => (one, one.shl(rng.below(60)))
    2 => {
      // It's odd and has 53 bits, and it's too large to be 1 over anything.
      digits = Integer.from_int(2 * rng.between(1 << 51, (1 << 52) - 1) + 1)
      (digits.shl(rng.below(900)), one.shl(51))
    }
    else => {
      digits = Integer.from_int(rng.between(1, 10.pow(rng.between(1, 10)) - 1))
      exponent = if rng.below(2) == 0 { rng.between(-25, 25) } else { rng.between(-307, 280) }
      (digits.mul(ten.pow(max(exponent, 0))), ten.pow(max(-exponent, 0)))
    }
  }

  (top.divide_to_float(bottom) else panic("the step is finite"), top, bottom)
}

test "any step that floats can show gives its nearest multiple, at every size" (seed: Int) {
  var rng = random.new(seed)
  (step, top, bottom) = any_step(edit rng)
  for bits in 0..55 {
    count = (2.0 * rng.float() - 1.0).ldexp(bits)
    halfway = (count.floor() + 0.5) * step
    for x in [count * step, halfway, halfway.nextafter(0.0), halfway.nextafter(2.0 * halfway)] {
      prefers_higher = rng.below(2) == 0
      (nearest, other) = multiples_near(x, step, prefers_higher)
      if step <= x.abs() - x.abs().nextafter(0.0) {
        expect nearest == x and other == x
        continue
      }

      steps = exact_count(x, top, bottom, prefers_higher)
      expect nearest == steps.mul(top).divide_to_float(bottom)
      expect other
        == steps.add_int(if nearest > x { -1 } else { 1 }).mul(top).divide_to_float(bottom)
    }
  }
}
