import random
import ./features { Description }
import ./samples { line, training_in }
import ./survey { survey }

test "only another class's neighbors crowd a rare record, and none crowds an isolated one" {
  records = line("faulty", [0.0, 1.0, 30.0]) + line("good", [2.0, 9.0, 29.0, 31.0])
  training = training_in(records)
  expect crowding(training, survey(training, Description {}, Set.of(["faulty"]), 2))
    == [0, 0, 0, 2, 0, 0, 0]
}

test "the records that crowd the most go first" (seed: Int) {
  var rng = random.new(seed)
  crowded: List<Size> = [9, 2, 0, 1, 0]
  expect keep([1, 2, 3, 4], crowded, 3, edit rng).sorted() == [2, 3, 4]
  expect keep([1, 2, 3, 4], crowded, 2, edit rng).sorted() == [2, 4]
  expect keep([1, 2, 3, 4], crowded, 0, edit rng).is_empty()
}

test "away from the border, the records are thinned evenly" {
  var rng = random.new(1)
  kept = keep(List.filled_by(4000, at => Size(at)), List<Size>.filled(4000, 0), 400, edit rng)
  for quarter in 0..4 { expect 70 < kept.count(at => at / 1000 == quarter) < 130 }
}
