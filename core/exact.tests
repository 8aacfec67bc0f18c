test places_of {
  0.0             => 0
  -96.0           => 0
  F64.max_value() => 0
  0.375           => 3
  0.1             => 55
  5e-324          => 1074
}

test "a float is whole once it's doubled for each of its places, and not before" (x: F64) {
  if not x.is_finite() { return }
  places = places_of(x)
  expect whole(x, places).divide_to_float(Integer.from_int(1).shl(places)) == x
  expect whole(x, max_places) == whole(x, places).shl(max_places - places)
  expect places == 0 or whole(x, places).magnitude.is_odd()
}

test "a product is the library's" (xs: List<u64>, ys: List<u64>, signs: (Bool, Bool)) {
  // Limbs that are all ones make the longest carries.
  ones = List.filled(each(0, 3), u64.max_value())
  a = Integer.from_sign_and_magnitude(signs.0, Nat.from_limbs(xs + ones))
  b = Integer.from_sign_and_magnitude(signs.1, Nat.from_limbs(ones + ys))
  expect times(a, b) == a.mul(b)
}
