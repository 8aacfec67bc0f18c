import big { Integer }
import random { Rng }

fn any_float(edit rng: Rng) -> F64 { (rng.float() - 0.5).ldexp(rng.between(-60, 60)) }

test "each operation rounds as a float's does, however far out of a float's range" (seed: Int) {
  var rng = random.new(seed)
  for far in [0.0, 380.0, -380.0, 1000.0, -1100.0, 4001.0] {
    (x, y) = (any_float(edit rng), any_float(edit rng))
    (a, b) = (Wide.of(x).doubled(far), Wide.of(y).doubled(far))
    expect a.plus(b).doubled(-far).to_float() == x + y
    expect a.minus(b).doubled(-far).to_float() == x - y
    expect a.times(b).doubled(-2.0 * far).to_float() == x * y
    expect a.abs().doubled(far).sqrt().doubled(-far).to_float() == x.abs().sqrt()
    expect a.exceeds(b) == (x > y) and F64(a.sign()) == x.sign()
    expect a.order() == far + F64(x.frexp().1)
  }
}

test "what's left when huge numbers cancel is kept" {
  (huge, tiny) = (Wide.of(F64.max_value()), Wide.of(5e-324))
  expect huge.minus(huge).plus(tiny).to_float() == 5e-324
  expect huge.plus(tiny).to_float() == F64.max_value()
  expect tiny.times(tiny).exceeds(Wide.of(0.0)) and not tiny.is_everyday()
}

test "a difference may be too large for a float" {
  difference = Wide.difference(F64.max_value(), -F64.max_value())
  expect difference.to_float() == F64.infinity()
  expect difference.doubled(-1.0).to_float() == F64.max_value()
}

test "a whole number of any size is rounded" (n: u32, shift: u16) {
  number = Integer.from_int(n).shl(shift).magnitude
  expect Wide.of_nat(number).doubled(-F64(shift)).to_float() == F64(n)
}
