// Finds the multiples of a step that are nearest to a number.

// A step that prints with more than 10 digits was worked out, and not typed. With more, a power of
// two could print as short by chance, and would lose its exact multiples.
const max_typed_digits = 9_999_999_999

// The multiples of a step. A float can't hold a step such as 0.1 or a third, so this has it as the
// ratio `top / bottom`, and as the digits and the power of ten that were typed, if it was.
data Grid { top: F64, bottom: F64, typed: (Int, Int)? = none }

// Returns the multiple of `step` that's nearest to `x`, and then the one on the other side of `x`.
// If they're equally near, the higher comes first just if `prefers_higher`. A multiple that's too
// large for a float is an infinity. If `x` is 0, or floats of its size can't show the step, both
// equal `x`.
pub fn multiples_near(x: F64, step: F64, prefers_higher: Bool) -> (F64, F64) {
  claim if x == 0.0 { result.0 == 0.0 and result.1 == 0.0 }

  if x == 0.0 { return (0.0, 0.0) }
  if step <= x.abs() - x.abs().nextafter(0.0) { return (x, x) }

  // The division rounds, so the guess may be off by one or two.
  grid = Grid.new(step)
  guess = (x / step).round()
  beyond = grid.steps_beyond(guess, x)
  count = if prefers_higher {
    guess + beyond.round_half_ceiling()
  } else {
    guess - (-beyond).round_half_ceiling()
  }

  nearest = grid.multiple(count)
  (nearest, grid.multiple(if nearest > x { count - 1.0 } else { count + 1.0 }))
}

fn Grid.new(step: F64) -> Grid {
  if step >= F64.smallest_normal()
      and step.decimal_digits() is some((digits, exponent))
      and digits <= max_typed_digits {
    // Floats hold the powers of ten up to 1e22 exactly.
    return if -22 <= exponent < 0 {
      Grid { top: F64(digits), bottom: F64.from_decimal(1, -exponent), typed: (digits, exponent) }
    } else {
      Grid { top: step, bottom: 1.0, typed: (digits, exponent) }
    }
  }

  parts = (1.0 / step).round()
  if 1.0 / parts == step {
    Grid { top: 1.0, bottom: parts }
  } else {
    Grid { top: step, bottom: 1.0 }
  }
}

// How many steps `x` lies above the multiple at `count`. The products aren't rounded, so that a
// number that's exactly halfway gives exactly a half.
fn Grid.steps_beyond(self, count: F64, x: F64) -> F64 {
  scaled = x * @bottom
  lost = x.mul_add(@bottom, -scaled)
  (count.mul_add(-@top, scaled) + lost) / @top
}

fn Grid.multiple(self, count: F64) -> F64 {
  if @typed is some((digits, exponent))
      and count.to_int() is some(times)
      and times.checked_mul(digits) is some(product) {
    return F64.from_decimal(product, exponent)
  }

  // Adding 0 turns -0 into 0.
  count * @top / @bottom + 0.0
}
