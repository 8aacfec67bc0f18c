// A training record as the search for neighbors sees it, and which of those are copies.

// A record's label and the features that count, with a code in place of each text.
pub data Point { label: Int, numbers: List<F64>, categories: List<Int> }

// Starts to load the point into the cache, so that several can be on their way at once.
pub fn Point.prefetch(self) {
  for at in 0..min(@numbers.size, 32) by 8 { @numbers.prefetch(at) }
  @categories.prefetch(0)
}

// A record is its own copy.
pub fn are_copies(points: [Point], a: Size, b: Size) -> Bool {
  proved require a < points.size, b < points.size

  claim result == is_copy(points, a, b)

  a == b or points[a] == points[b]
}

pub spec fn is_copy(points: [Point], a: Int, b: Int) -> Bool {
  0 <= a < points.size and 0 <= b < points.size and (a == b or points[a] == points[b])
}
