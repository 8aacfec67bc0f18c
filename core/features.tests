import ./samples { held_out, line }

const bolt = Record { label: "good", numbers: [1.0, -100.0], categories: ["steel"] }

fn describe(
  weights: [(Feature, F64)],
  units: [(Size, F64)] = [],
  steps: [(Size, F64)] = [],
) -> Description {
  Description {
    weights: Map.of_pairs(weights),
    units: Map.of_pairs(units),
    steps: Map.of_pairs(steps),
  }
}

fn Description.refusal(self, records: [Record]) -> BadDescription? {
  @check(records) catch problem { return problem }
  none
}

test "a weight is 0, or from 0.001 to 1,000" {
  feature = each(Feature.number(1), Feature.category(0))
  for weight in [0.0, -0.0, 0.001, 1.0, 1000.0] { describe([(feature, weight)]).check([bolt]) }
  for weight in [-1.0, 5e-324, 0.001.nextafter(0.0), 1000.0.nextafter(1e9), F64.nan()] {
    expect describe([(feature, weight)]).refusal([bolt])
      == BadDescription { feature, reason: :bad_weight }
  }
}

test "a unit is finite and above 0, whatever the weight" {
  unit = each(0.0, -0.0, -1.0, F64.infinity(), F64.nan())
  expect describe([(:number(1), each(0.0, 1.0))], [(1, unit)]).check([bolt]) fails BadDescription {
    feature: :number(1),
    reason: :bad_unit,
  }
}

test "a step is finite and above 0, whatever the weight and even with no records" {
  weights: List<(Feature, F64)> = [(:number(1), each(0.0, 1.0))]
  records = List.filled(each(0, 1), bolt)
  for step in [5e-324, 1.0, F64.max_value()] { describe(weights, [], [(1, step)]).check(records) }
  for step in [0.0, -0.0, -1.0, F64.infinity(), F64.nan()] {
    expect describe(weights, [], [(1, step)]).refusal(records)
      == BadDescription { feature: :number(1), reason: :bad_step }
  }
}

test "a described feature has to exist, if there are training records" {
  (description, feature) = each(
    (describe([(:number(2), 1.0)]), Feature.number(2)),
    (describe([(:category(1), 0.0)]), Feature.category(1)),
    (describe([], [(1 << 50, 1.0)]), Feature.number(1 << 50)),
    (describe([], [], [(2, 1.0)]), Feature.number(2)),
  )

  wider = held_out([Record { ..bolt, numbers: [0.0; 3], categories: ["a", "b"] }])
  expect description.refusal(wider + [bolt]) == BadDescription { feature, reason: :no_such_feature }
  description.check(wider)
  description.check([])
}

test "a weight or unit that isn't allowed is refused even with no records" {
  expect describe([(:category(7), -1.0)]).check([]) fails BadDescription { reason: :bad_weight, .. }
  expect describe([], [(7, 0.0)]).check([]) fails BadDescription { reason: :bad_unit, .. }
}

test "a training value may be 1e100 units from 0, and no more unless its weight is 0" {
  records = held_out(line("a", [F64.max_value()])) + line("a", [1e100, -1e100])
  describe([], [(0, 1.0)]).check(records)

  x = each(1e100.nextafter(1e101), -2e100, F64.max_value())
  beyond = records + line("a", [x, x])
  expect describe([], [(0, 1.0)]).check(beyond) fails BadDescription {
    feature: :number(0),
    reason: :too_many_units(3),
  }

  describe([(:number(0), 0.0)], [(0, 5e-324)]).check(beyond)
}

test "the earliest feature is named, numbers first, whatever its reason" {
  weights: List<(Feature, F64)> = [(:category(3), 1.0), (:category(0), -1.0), (:number(5), -1.0)]
  expect describe(weights[..2]).check([bolt]) fails BadDescription { feature: :category(0), .. }
  expect describe(weights).check([bolt]) fails BadDescription { feature: :number(5), .. }
  expect describe(weights, [(1, 0.0), (0, 5e-324)]).check([bolt]) fails BadDescription {
    feature: :number(0),
    reason: :too_many_units(0),
  }
}

test "of one feature's faults, its weight comes first, and then its unit" {
  expect describe([(:number(9), -1.0)], [(9, 0.0)]).check([bolt]) fails BadDescription {
    reason: :bad_weight,
    ..,
  }

  expect describe([], [(9, 0.0)]).check([bolt]) fails BadDescription { reason: :bad_unit, .. }
}

test "a bad step comes just after a bad unit, and after any fault of an earlier feature" {
  (description, column, reason) = each(
    (describe([(:number(1), -1.0)], [], [(1, 0.0)]), 1, Objection.bad_weight),
    (describe([], [(1, 0.0)], [(1, 0.0)]), 1, Objection.bad_unit),
    (describe([], [], [(9, 0.0)]), 9, Objection.bad_step),
    (describe([], [(1, 5e-324)], [(1, 0.0)]), 1, Objection.bad_step),
    (describe([], [(0, 5e-324)], [(1, 0.0)]), 0, Objection.too_many_units(0)),
    (describe([(:number(1), -1.0)], [], [(1, 0.0), (0, 0.0)]), 0, Objection.bad_step),
  )

  expect description.refusal([bolt]) == BadDescription { feature: :number(Size(column)), reason }
}

fn message(feature: Feature, reason: Objection) -> Text { "{BadDescription { feature, reason }}" }

expect message(:category(0), :bad_weight)
  == "category 0 has a weight that's neither 0 nor from 0.001 to 1,000"

expect message(:number(1), :bad_unit) == "number 1 has a unit that isn't finite and above 0"

expect message(:number(0), :bad_step) == "number 0 has a step that isn't finite and above 0"

expect message(:number(2), :no_such_feature)
  == "number 2 is described, but the training records have no such feature"

expect message(:number(1), :too_many_units(7))
  == "number 1 is more than 1e100 of its units from 0 in record 7"
