fn point(label: Int, x: F64, category: Int = 0) -> Point {
  Point { label, numbers: [x], categories: [category] }
}

test "a record isn't searched if it has as many earlier copies as there are neighbors" {
  points = [point(0, 1.0), point(0, 2.0), point(0, 1.0), point(0, 1.0), point(0, 2.0)]
  expect worth_searching(points, 1) == [0, 1]
  expect worth_searching(points, 2) == [0, 1, 2, 4]
  expect worth_searching(points, Int.max_value()) == [0, 1, 2, 3, 4]
  expect worth_searching([], 1).is_empty()
}

test "a record with another label or category is searched" {
  expect worth_searching([point(0, 1.0), point(1, 1.0), point(0, 1.0, 1)], 1) == [0, 1, 2]
}

test "records whose hashes clash aren't taken for copies" {
  first = point(0, 1.0)
  second = point(1, F64.from_bits(stirred(0) ^ stirred(1) ^ F64.bits(1.0)))
  expect hash_of(first) == hash_of(second)
  expect worth_searching([first, second, first], 1) == [0, 1]
}

test "the records are searched once each, and a sorted file isn't searched in its order" {
  order = search_order(List.filled_by(1000, at => point(0, F64(at))), 5)
  expect order.sorted() == List.filled_by(1000, at => Size(at))
  expect 450 < List.filled_by(999, at => order[at] < order[at + 1]).count(rises => rises) < 550
}
