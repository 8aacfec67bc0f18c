// Floats that neither overflow nor vanish. Beside one huge number, the squares of a feature's other
// differences are far too small for an F64.

import big { Nat }

// The product of two values between these is a normal float.
const least_value = 1e-120
const greatest_value = 1e120

// The number `value * 2^exponent`. An operation on one rounds just as it would on an F64. Everyday
// numbers keep an exponent of 0, so they cost little more than floats do. The exponent is always
// whole, and is a float so that it has no limit.
pub type Wide { value: F64, exponent: F64 }

// `x` must be finite.
pub inline fn Wide.of(x: F64) -> Wide { Wide.new(x, 0.0) }

inline fn Wide.new(value: F64, exponent: F64) -> Wide {
  if least_value <= value.abs() <= greatest_value or value == 0.0 {
    return Wide { value, exponent }
  }

  (fraction, more) = value.frexp()
  Wide { value: fraction, exponent: exponent + F64(more) }
}

// Returns `a - b`, even if that's too large for a float.
pub inline fn Wide.difference(a: F64, b: F64) -> Wide {
  if (a - b).is_finite() { Wide.of(a - b) } else { Wide.new(0.5 * a - 0.5 * b, 1.0) }
}

// Rounds the top 64 bits of `n`.
pub fn Wide.of_nat(n: Nat) -> Wide {
  dropped = max(n.bit_length() - 64, 0)
  Wide.new(F64(n.shr(dropped).low_limbs(1)[0]), F64(dropped))
}

// Returns this times 2^times, for a whole number of times.
pub fn Wide.doubled(self, times: F64) -> Wide {
  scaled = Wide { value: @value, exponent: @exponent + times }
  x = scaled.to_float()
  if least_value <= x.abs() <= greatest_value { Wide.of(x) } else { scaled }
}

// Returns the nearest float, which may be 0 or an infinity.
pub inline fn Wide.to_float(self) -> F64 {
  if @exponent == 0.0 { @value } else { @value.ldexp(@exponent.to_int_clamped(-5000, 5000)) }
}

// Returns the n for which this is at least 2^(n - 1) and less than 2^n, whatever its sign.
pub fn Wide.order(self) -> F64 { @exponent + F64(@value.frexp().1) }

// Whether this is 0, or far from the limits of a float.
pub fn Wide.is_everyday(self) -> Bool { @is_zero() or @order().abs() < 300.0 }

pub inline fn Wide.is_zero(self) -> Bool { @value == 0.0 }

pub inline fn Wide.sign(self) -> Int { Int(@value > 0.0) - Int(@value < 0.0) }

pub inline fn Wide.abs(self) -> Wide { Wide { ..self, value: @value.abs() } }

pub inline fn Wide.plus(self, other: Wide) -> Wide {
  if @exponent == other.exponent { return Wide.new(@value + other.value, @exponent) }
  if @is_zero() { return other }
  if other.is_zero() { return self }

  (high, low) = if @exponent > other.exponent { (self, other) } else { (other, self) }
  aligned = Wide { ..low, exponent: low.exponent - high.exponent }.to_float()
  Wide.new(high.value + aligned, high.exponent)
}

pub inline fn Wide.minus(self, other: Wide) -> Wide { @plus(Wide { ..other, value: -other.value }) }

pub inline fn Wide.times(self, other: Wide) -> Wide {
  Wide.new(@value * other.value, @exponent + other.exponent)
}

pub fn Wide.sqrt(self) -> Wide {
  half = (0.5 * @exponent).floor()
  Wide.new((if 2.0 * half == @exponent { @value } else { 2.0 * @value }).sqrt(), half)
}

pub inline fn Wide.exceeds(self, other: Wide) -> Bool {
  if @exponent == other.exponent { @value > other.value } else { @minus(other).value > 0.0 }
}
