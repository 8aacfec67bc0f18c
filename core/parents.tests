import random
import ./samples { held_out, line }
import ./split { Split }
import ./survey { survey }

fn draw_faulty(records: [Record], neighbors: Int, count: Size) -> List<Lineage> {
  var rng = random.new(1)
  split = Split.new(records)
  around = survey(split.training, Description {}, Set.of(["faulty"]), neighbors)
  draw(split.training, around, "faulty", count, edit rng) catch problem {
    fail explain(records, split.place_neighborhoods(around), problem.label)
  }
}

test "a borderline record starts three times as many as a safe one, and an isolated one none" {
  records =
    line("faulty", [0.0, 1.0, 2.0, 3.0, 7.0, 30.0]) + line("good", [8.0, 9.0, 29.0, 31.0, 32.0])
  drawn = draw_faulty(records, 3, 70)
  expect List.filled_by(6, at => drawn.count(one => one.first == at)) == [10, 10, 10, 10, 30, 0]
  expect not drawn.any(one => one.second == 5)
}

test "a small growth comes from all over the class, and uses no turn twice" {
  records = line("faulty", List.filled_by(2000, at => F64(at)))
  drawn = draw_faulty(records, 2, 400)
  expect Set.of(drawn.map(one => one.first)).size == 400
  for quarter in 0..4 {
    expect 70 < drawn.count(one => one.first / 500 == quarter) < 130
  }
}

test "every partner is used, and the blends cover the line between the parents" {
  drawn = draw_faulty(line("faulty", [0.0, 1.0, 2.0]), 2, 1000)
  expect Set.of(drawn.map(one => (one.first, one.second))).size == 6
  expect drawn.all(one => 0.0 <= one.blend < 1.0)
  for tenth in 0..10 {
    expect 60 < drawn.count(one => (one.blend * 10.0).floor() == F64(tenth)) < 140
  }
}

test "distant clusters aren't joined across another class" {
  records = line("faulty", [0.0, 1.0, 20.0, 21.0]) + line("good", [8.0, 9.0, 10.0, 11.0, 12.0])
  expect draw_faulty(records, 5, 100).all(one => one.first / 2 == one.second / 2)
}

test "a class needs two training records" {
  records = line("faulty", [0.0]) + held_out(line("faulty", [0.1, 0.2])) + line("good", [9.0])
  expect draw_faulty(records, 5, 1) fails NoParents {
    label: "faulty",
    reason: :too_few_records,
    training: 1,
    isolated: 1,
    test: 2,
  }
}

test "a class needs two records that aren't isolated" {
  // The first is the second's nearest neighbor, but its own is a good part.
  records = line("faulty", [0.0, 2.0]) + line("good", [-1.0])
  expect draw_faulty(records, 1, 1) fails NoParents {
    label: "faulty",
    reason: :too_isolated,
    training: 2,
    isolated: 1,
    test: 0,
  }
}

test "a class needs two of those to be neighbors" {
  records = line("faulty", [0.0, 2.0, 50.0, 52.0]) + line("good", [-1.0, 49.0])
  expect draw_faulty(records, 1, 1) fails NoParents {
    label: "faulty",
    reason: :no_close_pair,
    training: 4,
    isolated: 2,
    test: 0,
  }
}

test "the explanation names the class, the reason and the counts" {
  (reason, why) = each(
    (Shortage.too_few_records, "it takes two training records"),
    (Shortage.too_isolated, "it takes two records that aren't isolated"),
    (Shortage.no_close_pair, "its records have only isolated ones of their class as neighbors"),
  )

  problem = NoParents { label: "worn", reason, training: 4, isolated: 3, test: 2 }
  expect "{problem}"
    == "class \"worn\" lacks suitable parents: {why} "
      + "(it has 4 for training, 3 of them isolated, and 2 for testing)"
}
