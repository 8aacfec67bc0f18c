const steel = Record { label: "faulty", numbers: [0.0, 10.0], categories: ["steel", "cast"] }
const brass = Record { label: "faulty", numbers: [4.0, 2.0], categories: ["brass", "milled"] }

test "a child is on the line between its parents, with the nearer one's categories" {
  expect child_of(steel, brass, 0.0) == steel
  expect child_of(steel, brass, 0.25) == Record { ..steel, numbers: [1.0, 8.0] }
  expect child_of(steel, brass, 0.5) == Record { ..brass, numbers: [2.0, 6.0] }
  expect child_of(steel, brass, 1.0) == brass
}

test "parents that agree on a number pass it on exactly" {
  x = each(0.1, -1.0 / 3.0, 5e-324, F64.max_value())
  for step in 0..100 { expect mix(x, x, F64(step) / 100.0) == x }
}

test "huge numbers of opposite signs don't overflow" {
  expect mix(-F64.max_value(), F64.max_value(), 0.5) == 0.0
  expect mix(-1.6e308, 1.6e308, 0.75).is_near(0.8e308, 1e294)
}

// The claim's bound of 1e-8 leaves out huge numbers, and says little of tiny ones.
test "a blend is as accurate in any unit" (a: i16, b: i16, step: u16) {
  exponent = each(-1000, -40, 40, 1000)
  blend = F64(step) / 65_537.0
  expect mix(F64(a).ldexp(exponent), F64(b).ldexp(exponent), blend).ldexp(-exponent)
    == mix(F64(a), F64(b), blend)
}

fn rounded(a: F64, b: F64, blend: F64, step: F64) -> F64 {
  round_between(mix(a, b, blend), a, b, blend, step)
}

test "a number that's halfway between two multiples goes toward the second parent" {
  blends = [0.125, 0.375, 0.625, 0.875]
  expect blends.map(blend => rounded(2.0, 6.0, blend, 1.0)) == [3.0, 4.0, 5.0, 6.0]
  expect blends.map(blend => rounded(6.0, 2.0, blend, 1.0)) == [5.0, 4.0, 3.0, 2.0]
  expect blends.map(blend => rounded(-2.0, -6.0, blend, 1.0)) == [-3.0, -4.0, -5.0, -6.0]
  expect rounded(20.0, 20.5, 0.5, 0.1) == 20.3 and rounded(20.5, 20.0, 0.5, 0.1) == 20.2
}

test "a multiple beyond a parent gives way to the nearest one between the parents" {
  expect rounded(2.3, 6.0, 0.01, 1.0) == 3.0 and rounded(6.0, 2.3, 0.99, 1.0) == 3.0
  expect rounded(2.0, 5.7, 0.99, 1.0) == 5.0
  expect rounded(0.0, F64.max_value(), 0.99, 1e308) == 1e308
}

test "with no multiple between the parents, a number is the nearer parent's" {
  expect rounded(2.3, 2.6, 0.49, 1.0) == 2.3 and rounded(2.3, 2.6, 0.5, 1.0) == 2.6
  expect rounded(0.1 + 0.2, 0.1 + 0.2, 0.3, 0.1) == 0.1 + 0.2
}
