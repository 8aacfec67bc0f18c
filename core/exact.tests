test places_of {
  0.0             => 0
  -96.0           => 0
  F64.max_value() => 0
  0.375           => 3
  0.1             => 55
  5e-324          => 1074
}

test "a float is whole once it's doubled for each of its places, and not before" (x: F64) {
  if not x.is_finite() { return }
  places = places_of(x)
  expect whole(x, places).divide_to_float(Integer.from_int(1).shl(places)) == x
  expect whole(x, max_places) == whole(x, places).shl(max_places - places)
  expect places == 0 or whole(x, places).magnitude.is_odd()
}

test "a product is the library's" (xs: List<u64>, ys: List<u64>, signs: (Bool, Bool)) {
  // Limbs that are all ones make the longest carries.
  ones = List.filled(each(0, 3), u64.max_value())
  a = Integer.from_sign_and_magnitude(signs.0, Nat.from_limbs(xs + ones))
  b = Integer.from_sign_and_magnitude(signs.1, Nat.from_limbs(ones + ys))
  expect times(a, b) == a.mul(b)
}

test "the spread is the variance times the square of the count" {
  expect spread_of([0.0, 1.0, 3.0, 5.0, 5.0], 0) == Integer.from_int(104)
  expect spread_of([-0.5, 0.25], 2) == Integer.from_int(9)
  expect spread_of([0.1; 7], 55).is_zero() and spread_of([], 0).is_zero()
}

test "the spread is the sum of the squares of the differences of all pairs" (drawn: List<F64>) {
  values =
    drawn.filter(x => x.is_finite()).first_items(8) + [5e-324, -F64.max_value()][..each(0, 2)]
  places = values.map(x => places_of(x)).max() else 0
  var expected = Integer.from_int(0)
  for at, x in values {
    for y in values[..at] {
      expected = expected.add(whole(x, places).sub(whole(y, places)).pow(2))
    }
  }

  expect spread_of(values, places) == expected
}

test "the spread of millions of the longest numbers doesn't overflow" {
  longest = F64((1 << 53) - 1)
  count = 2 * batch_size + 3
  expect spread_of(List.filled(count, longest) + [-longest], 0)
    == whole(longest, 1).pow(2).mul_int(count)
}
