const steel = Record { label: "faulty", numbers: [0.0, 10.0], categories: ["steel", "cast"] }
const brass = Record { label: "faulty", numbers: [4.0, 2.0], categories: ["brass", "milled"] }

test "a child is on the line between its parents, with the nearer one's categories" {
  expect child_of(steel, brass, 0.0) == steel
  expect child_of(steel, brass, 0.25) == Record { ..steel, numbers: [1.0, 8.0] }
  expect child_of(steel, brass, 0.5) == Record { ..brass, numbers: [2.0, 6.0] }
  expect child_of(steel, brass, 1.0) == brass
}

test "parents that agree on a number pass it on exactly" {
  x = each(0.1, -1.0 / 3.0, 5e-324, F64.max_value())
  for step in 0..100 { expect mix(x, x, F64(step) / 100.0) == x }
}

test "huge numbers of opposite signs don't overflow" {
  expect mix(-F64.max_value(), F64.max_value(), 0.5) == 0.0
  expect mix(-1.6e308, 1.6e308, 0.75).is_near(0.8e308, 1e294)
}

// The claim's bound of 1e-8 leaves out huge numbers, and says little of tiny ones.
test "a blend is as accurate in any unit" (a: i16, b: i16, step: u16) {
  exponent = each(-1000, -40, 40, 1000)
  blend = F64(step) / 65_537.0
  expect mix(F64(a).ldexp(exponent), F64(b).ldexp(exponent), blend).ldexp(-exponent)
    == mix(F64(a), F64(b), blend)
}
