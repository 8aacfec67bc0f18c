// Which weights are suggested, and when none are.

import rebalance { BadRecord, EmptyGroup, Options, Record, suggest_weights, to_targets }
import ../core/samples { held_out, line }
import ./helpers { count_of, drowned, part, targets_of }

fn inspected() -> List<Record> {
  [
    part("faulty", [8.0, 0.0, 7.0, 1.0], "steel"),
    part("faulty", [9.0, 9.0, 7.0, 2.0], "brass"),
    part("good", [1.0, 3.0, 7.0, 1.0], "steel"),
    part("good", [2.0, 4.0, 7.0, 2.0], "steel"),
    part("good", [3.0, 5.0, 7.0, 2.0], "steel"),
    part("good", [8.0, 6.0, 7.0, 1.0], "steel"),
    part("good", [4.0, 9.0, 7.0, 9.0], "tin"),
  ]
}

test "a suggested weight is the square of a feature's separation" (
  before: List<Record>,
  after: List<Record>,
) {
  records = held_out(before) + inspected() + held_out(after)
  expect suggest_weights(records, each("faulty", "good")) == Map.of_pairs([
    (:number(0), 0.64),
    (:number(1), 0.64),
    (:number(2), 0.01),
    (:number(3), 0.04),
    (:category(0), 0.25),
  ])
}

test "suggested weights can be passed on as they are" {
  options = Options { neighbors: 1, weights: suggest_weights(drowned(), "faulty") }
  expect count_of(to_targets(drowned(), targets_of([("faulty", 5)]), options), "faulty") == 5
}

test "no weights are suggested if either group has no training records" {
  worn = held_out([Record { ..inspected()[0], label: "worn" }])
  expect suggest_weights(inspected() + worn, "worn") fails EmptyGroup { label: "worn", group: :own }
  expect suggest_weights([], "worn") fails EmptyGroup { label: "worn", group: :own }

  records = inspected()[..2] + held_out(inspected()[2..])
  expect suggest_weights(records, "faulty") fails EmptyGroup { label: "faulty", group: :others }
}

test "a bad record is refused before any weight is suggested" {
  records = held_out(line("good", [0.0])) + line("good", [0.0, F64.infinity()])
  expect suggest_weights(records, "worn") fails BadRecord { position: 2, flaw: :not_finite(0) }
}
