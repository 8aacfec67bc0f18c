// What a user may say about each feature, and what makes that usable.

import ./records { Record, are_usable, training_of }

const min_weight = 0.001
const max_weight = 1000.0

// A training value may be at most this many of its units from 0. That's a rule of the package, and
// no part of the arithmetic, whose distances can't overflow.
const max_units = 1e100

// A feature's position among a record's numbers, or among its categories.
pub type Feature = number(Size) | category(Size)

// A weight is 0, or from 0.001 to 1,000. A feature that's left out has a weight of 1.
pub type Weights = Map<Feature, F64>

// The unit of the number at each position. One that's left out has its standard deviation.
pub type Units = Map<Size, F64>

// The step of the number at each position, to which new rows are rounded. Most numbers have none.
pub type Steps = Map<Size, F64>

pub data Description { weights: Weights = Map(), units: Units = Map(), steps: Steps = Map() }

// A feature's weight, unit or step can't be used.
pub data BadDescription { feature: Feature, reason: Objection }

pub type Objection =
  | bad_weight
  | bad_unit
  | bad_step
  | no_such_feature
  | too_many_units(position: Size)  // The training record there is over 1e100 units from 0.

Feature is Shown {
  fn text(self) -> Text {
    match self {
      :number(column) => "number {column}"
      :category(column) => "category {column}"
    }
  }
}

BadDescription is Shown {
  fn text(self) -> Text {
    detail = match @reason {
      :bad_weight => "has a weight that's neither 0 nor from 0.001 to 1,000"
      :bad_unit => "has a unit that isn't finite and above 0"
      :bad_step => "has a step that isn't finite and above 0"
      :no_such_feature => "is described, but the training records have no such feature"
      :too_many_units(position) => "is more than 1e100 of its units from 0 in record {position}"
    }

    "{@feature} {detail}"
  }
}

pub spec fn weight_of(weights: Weights, feature: Feature) -> F64 { weights.get(feature) else 1.0 }

pub spec fn unit_of(units: Units, feature: Feature) -> F64? {
  if feature is :number(column) { units.get(column) } else { none }
}

pub spec fn step_of(steps: Steps, feature: Feature) -> F64? {
  if feature is :number(column) { steps.get(column) } else { none }
}

spec fn Description.mentions(self, feature: Feature) -> Bool {
  @weights.has(feature)
    or unit_of(@units, feature) is not none
    or step_of(@steps, feature) is not none
}

// Whether one record just repeats the other, in its label and all the features that count. As
// numbers, 0 and -0 are equal.
pub spec fn are_copies(weights: Weights, a: Record, b: Record) -> Bool {
  a.label == b.label
    and a.numbers.size == b.numbers.size
    and a.categories.size == b.categories.size
    and (every column, x in a.numbers {
      if weight_of(weights, :number(column)) > 0.0 { x == b.numbers[column] }
    })
    and every column, category in a.categories {
      if weight_of(weights, :category(column)) > 0.0 { category == b.categories[column] }
    }
}

// Whether this is a reason to refuse the feature's description.
pub spec fn Objection.holds(
  self,
  records: [Record],
  description: Description,
  feature: Feature,
) -> Bool {
  weight = weight_of(description.weights, feature)
  unit = unit_of(description.units, feature)
  step = step_of(description.steps, feature)
  match self {
    :bad_weight => not (weight == 0.0 or 0.001 <= weight <= 1000.0)
    :bad_unit => unit is some(size) and not (size.is_finite() and size > 0.0)
    :bad_step => step is some(size) and not (size.is_finite() and size > 0.0)
    :no_such_feature => description.mentions(feature)
      and any record in records { not record.is_test and not has_feature(record, feature) }
    :too_many_units(position) =>
      records.get(position) is some(record) and is_too_far(record, description, feature)
  }
}

spec fn is_too_far(record: Record, description: Description, feature: Feature) -> Bool {
  not record.is_test
    and weight_of(description.weights, feature) > 0.0
    and unit_of(description.units, feature) is some(size)
    and feature is :number(column)
    and record.numbers.get(column) is some(x)
    and x.abs() / size > 1e100
}

pub spec fn has_feature(record: Record, feature: Feature) -> Bool {
  match feature {
    :number(column) => column < record.numbers.size
    :category(column) => column < record.categories.size
  }
}

pub spec fn Description.allows(self, records: [Record], feature: Feature) -> Bool {
  not Objection.bad_weight.holds(records, self, feature)
    and not Objection.bad_unit.holds(records, self, feature)
    and not Objection.bad_step.holds(records, self, feature)
    and not Objection.no_such_feature.holds(records, self, feature)
    and not any record in records { is_too_far(record, self, feature) }
}

pub spec fn Description.suits(self, records: [Record]) -> Bool {
  every feature: Feature { @allows(records, feature) }
}

spec fn is_earlier(a: Feature, b: Feature) -> Bool {
  match (a, b) {
    (:number(first), :number(second)) => first < second
    (:category(first), :category(second)) => first < second
    else => a is :number(_)
  }
}

// Whether this names the earliest feature that's wrongly described, and a reason that holds.
pub spec fn BadDescription.is_true_of(self, records: [Record], description: Description) -> Bool {
  @reason.holds(records, description, @feature) and every other: Feature {
    if is_earlier(other, @feature) { description.allows(records, other) }
  }
}

pub fn Description.weight(self, feature: Feature) -> F64 { @weights.get(feature) else 1.0 }

// Fails at the earliest feature whose description can't be used, numbers before categories.
pub fn Description.check(self, records: [Record]) fails BadDescription {
  proved require are_usable(records)

  claim succeeds == @suits(records)
  claim if fails BadDescription(problem) { problem.is_true_of(records, self) }

  described =
    @weights.keys() + (@units.keys() + @steps.keys()).map(column => Feature.number(column))
  prove every feature: Feature { described.has(feature) == @mentions(feature) }

  prove every feature: Feature { described.has(feature) or @allows(records, feature) }
  var earliest: BadDescription? = none
  for at, feature in described {
    invariant if earliest is some(problem) { problem.reason.holds(records, self, problem.feature) }
    invariant every done in described[..at] {
      @allows(records, done)
        or (earliest is some(problem) and not is_earlier(done, problem.feature))
    }

    reason = @objection(records, feature) else continue
    if earliest is some(problem) and problem.feature.rank() <= feature.rank() { continue }
    earliest = BadDescription { feature, reason }
  }

  if earliest is some(problem) { fail problem }
}

fn Feature.rank(self) -> (Int, Size) {
  match self {
    :number(column) => (0, column)
    :category(column) => (1, column)
  }
}

fn Description.objection(self, records: [Record], feature: Feature) -> Objection? {
  proved require are_usable(records)
  proved require @mentions(feature)

  claim (result is none) == @allows(records, feature)
  claim if result is some(reason) { reason.holds(records, self, feature) }

  weight = @weight(feature)
  unit: F64? = if feature is :number(column) { @units.get(column) } else { none }
  step: F64? = if feature is :number(column) { @steps.get(column) } else { none }
  if not (weight == 0.0 or min_weight <= weight <= max_weight) { return :bad_weight }
  if unit is some(size) and not (size.is_finite() and size > 0.0) { return :bad_unit }
  if step is some(size) and not (size.is_finite() and size > 0.0) { return :bad_step }

  first = try records.first_where(record => not record.is_test)
  match feature {
    :category(column) => if column >= first.categories.size { :no_such_feature } else { none }
    :number(column) if column >= first.numbers.size => :no_such_feature
    :number(_) if weight == 0.0 => none
    :number(column) => :too_many_units(try find_too_far(records, column, try unit))
  }
}

fn find_too_far(records: [Record], column: Size, unit: F64) -> Size? {
  records.find_where(
    record => not record.is_test and record.numbers[column].abs() / unit > max_units
  )
}

// Only the training records decide whether a feature's description is allowed.
pub proof fn ignores_test_records(description: Description, records: [Record]) {
  claim every feature: Feature {
    description.allows(records, feature) == description.allows(training_of(records), feature)
  }
}
