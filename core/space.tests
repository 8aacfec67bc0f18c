import ./plain { Ruler }
import ./samples { any_description, awkward, line, look_alikes, scatter, training_in }
import ./split { Split }

fn space_of(records: [Record], count: Int, description: Description = Description {}) -> Space {
  Space.new(Columns.new(training_in(records), description), count)
}

fn Space.estimate(self, slot: Size, other: Size) -> F64 {
  @candidate(slot, other).estimate.to_float()
}

// Compares every `step`th training record's neighbors with the plain version's.
fn expect_plain_answers(records: [Record], description: Description, count: Size, step: Int = 1) {
  split = Split.new(records)
  space = Space.new(Columns.new(split.training, description), count)
  ruler = Ruler.new(records, description)
  for slot in 0..split.training.size by step {
    expect space.nearest(slot).map(other => split.positions[other])
      == ruler.nearest(records, split.positions[slot], count)
  }
}

// No description, and then one that's drawn from the seed.
fn descriptions_for(records: [Record], seed: Int) -> List<Description> {
  [Description {}, any_description(seed, records.first() else Record { label: "" })]
}

test "neighbors come nearest first, without the record itself" {
  records = line("a", [0.0, 9.0, 2.0, 1.0])
  expect space_of(records, 2).nearest(0) == [3, 2]
  expect space_of(records, Int.max_value()).nearest(0) == [3, 2, 1]
  expect space_of(line("a", [0.0]), 5).nearest(0).is_empty()
}

test "a tie goes to the record's own class, and then to the earlier record" {
  records = line("a", [1.0, 3.0]) + line("b", [2.0, 3.0, 1.0])
  expect space_of(records, 3).nearest(2) == [3, 4, 0]
}

test "a feature's unit doesn't matter, however large or small it is" {
  unit = each(1.0, 1000.0, -4e307, 5e-324)
  points = [(0.0, 0.0), (0.0, 3.0), (4.0, 0.0), (1.0, 1.0), (-4.0, 4.0)]
  records = points.map(((x, y)) => Record { label: "a", numbers: [x * unit, y] })
  expect space_of(records, 4).nearest(0) == [3, 2, 1, 4]
}

test "a feature that never varies doesn't matter" {
  constant = each(0.0, 0.1, F64.max_value())
  records = [0.0, 9.0, 2.0].map(x => Record { label: "a", numbers: [constant, x] })
  expect space_of(records, 2).nearest(0) == [2, 1]
}

test "the estimate of a distance between finite numbers is finite" (xs: [F64; 4]) {
  space = space_of(line("a", xs.map(x => if x.is_finite() { x } else { F64.max_value() })), 1)
  for other in 0..4 { expect space.estimate(0, other).is_finite() }
}

test "a different category counts as one standard deviation" {
  // The deviation is about 2.4.
  brass = Record { label: "a", numbers: [0.0], categories: ["brass"] }
  steel =
    [0.0, 3.0, -2.0, -3.0, 3.0].map(x => Record { ..brass, numbers: [x], categories: ["steel"] })
  expect space_of(steel + [brass], 3).nearest(0) == [2, 5, 1]
}

test "a difference of one unit ties with a category, whatever the unit" {
  steel = Record { label: "a", numbers: [0.0], categories: ["steel"] }
  brass = Record { ..steel, categories: ["brass"] }
  for unit in List.filled_by(200, i => F64(i + 1)) + [0.1, 5e-324, F64.max_value()] {
    wider = Record { ..steel, numbers: [unit] }
    description = Description { units: Map.of_pairs([(0, unit)]) }
    expect space_of([steel, brass, wider, brass], 3, description).nearest(0) == [1, 2, 3]
  }
}

test "the estimate is close even for numbers that are 1e100 units from 0" {
  (x, unit) = each((1e100, 1.0), (F64.max_value(), 1e209), (1e-224, 5e-324))
  description = Description {
    weights: Map.of_pairs([(:number(0), 1000.0)]),
    units: Map.of_pairs([(0, unit)]),
  }

  space = space_of(line("a", [x, -x]), 1, description)
  expect space.estimate(0, 0) == 0.0
  expect space.estimate(0, 1).is_near(4e6 * (x / unit).powi(2), 1e195)
}

test "the least differences are ordered in the greatest unit, at the least weight" {
  description = Description {
    weights: Map.of_pairs([(:number(0), 0.001)]),
    units: Map.of_pairs([(0, F64.max_value())]),
  }

  expect space_of(line("a", [0.0, 1.5e-323, 1.0, 5e-324, 1e-323]), 4, description).nearest(0)
    == [3, 4, 1, 2]
}

test "every category counts toward the distance" {
  rows = [["a", "b", "c"], ["a", "x", "x"], ["x", "x", "x"], ["a", "b", "x"], ["a", "b", "c"]]
  var records = rows.map(row => Record { label: "a", categories: row.map(text => Text(text)) })
  records[4].label = "b"
  expect space_of(records, 4).nearest(0) == [4, 3, 1, 2]
}

test "labels and categories are compared exactly" {
  (text, other) = each(("steel", "Steel"), ("steel", "steel "), ("\u{e9}", "e\u{301}"), ("", " "))
  texts = [text, other, text]
  expect space_of(texts.map(label => Record { label }), 2).nearest(0) == [1]
  expect space_of(line(text, [0.0]) + line(other, [1.0]) + line(text, [1.0]), 2).nearest(0)
    == [2, 1]

  var records = texts.map(one => Record { label: "a", categories: [one] })
  expect space_of(records, 2).nearest(0) == [1]
  records[0].label = "b"
  expect space_of(records, 2).nearest(0) == [2, 1]
}

test "the search gives the plain version's answers" (seed: Int, size: u8, count: u8) {
  records = scatter(seed, size % 40)
  for description in descriptions_for(records, seed) {
    expect_plain_answers(records, description, 1 + count % 12)
  }
}

test "the search gives the plain version's answers for any features" (
  seed: Int,
  size: u8,
  count: u8,
) {
  records = look_alikes(seed, size % 40)
  for description in descriptions_for(records, seed) {
    expect_plain_answers(records, description, 1 + count % 12)
  }
}

// A batch ends at 496, and the next two have one and two of the sieve's blocks.
test "the search gives the plain version's answers across batches and blocks" {
  training = scatter(1, 2000).filter(record => not record.is_test)
  size = each(495, 496, 497, 1008, 1527)
  var records = copy training[..size]
  if each(false, true) {
    for at, edit record in records { record.numbers[1] += F64(at * 37 % 101) }
  }

  count = each(5, 600)
  for description in descriptions_for(records, size) {
    expect_plain_answers(records, description, count, size / 8)
  }
}

test "records are in the order that exact arithmetic gives, whatever their numbers" (seed: Int) {
  size = Size(2 + seed.floor_mod(11))
  (records, description) = awkward(seed, size)
  expect_plain_answers(records, description, size)
}

test "the nearest few of many are the ones that exact arithmetic gives" (seed: Int, count: u8) {
  (records, description) = awkward(seed, 80)
  expect_plain_answers(records, description, 1 + count % 8, 20)
}

// The proofs of the neighbors' order hold only where this does.
test "the search's arithmetic is exact, as nearness.stet defines it" (seed: Int) {
  (records, description) = awkward(seed, 4)
  space = space_of(records, 2, description)
  claim space.is_exact(records, description)
  expect space.nearest(0) == Ruler.new(records, description).nearest(records, 0, 2)
}
