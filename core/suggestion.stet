// Suggests a weight for each feature, by how well it alone separates one class from the others.
//
// The shares of the two groups are compared in whole numbers, since floats would take a separation
// of 0.7 to a weight of 0.48.

import parallel
import ./classes { training_count }
import ./features { Feature, Weights, has_feature }
import ./records { Record, are_training }

// There's nothing to compare, since the label has no training records or no other label has any.
pub data EmptyGroup { label: Text, group: Group }

pub type Group = own | others

EmptyGroup is Shown {
  fn text(self) -> Text {
    why = match @group {
      :own => "it has no training records"
      :others => "there are no other training records"
    }

    "no weights can be suggested for class \"{@label}\": {why}"
  }
}

pub spec fn others_count(records: [Record], label: Str) -> Int {
  records.count(record => not record.is_test and record.label != label)
}

// Whether there's a weight from 0.01 to 1 for each of the record's features, and for no others.
pub spec fn weighs_all(weights: Weights, record: Record) -> Bool {
  (every feature: Feature { weights.has(feature) == has_feature(record, feature) })
    and every _, weight in weights { 0.01 <= weight <= 1.0 }
}

// The sizes of the two groups. A share is counted in parts of `whole()`.
data Sizes { own: Size, others: Size } where own >= 1, others >= 1

fn Sizes.whole(self) -> i128 { i128(@own) * @others }

// What one record adds to the lead of the label's share over the others'.
fn Sizes.lead(self, is_own: Bool) -> Int {
  if is_own { @others } else { -@own }
}

// No set of the records has a greater lead than `gains`, or a greater lag than `losses`.
spec fn gains(leads: [Int]) -> Int { leads.sum(lead => max(lead, 0)) }

spec fn losses(leads: [Int]) -> Int { leads.sum(lead => max(-lead, 0)) }

pub fn weights_for(records: [read Record], label: Str) -> Weights fails EmptyGroup {
  proved require are_training(records)

  claim never panics
  claim fails == (training_count(records, label) == 0 or others_count(records, label) == 0)
  claim if fails EmptyGroup(problem) {
    problem.label == label and (problem.group == :own) == (training_count(records, label) == 0)
  }

  claim if succeeds { weighs_all(result, records[0]) }

  own = records.count(record => record.label == label)
  if own == 0 { fail EmptyGroup { label, group: :own } }
  if own == records.size { fail EmptyGroup { label, group: :others } }

  sizes = Sizes { own, others: records.size - own }
  leads = records.map(record => sizes.lead(record.label == label))
  prove every n in 0..=records.size {
    gains(leads[..n]) == records[..n].count(record => record.label == label) * sizes.others
      and losses(leads[..n])
        == (n - records[..n].count(record => record.label == label)) * sizes.own
  }

  prove gains(leads) == sizes.whole(), losses(leads) == sizes.whole()
  all = features_of(records[0])
  separations = parallel.filled_by(all.size, at => largest_lead(records, all[at], leads))

  var weights: Weights = Map()
  for at, feature in all {
    invariant every other: Feature { weights.has(other) == all[..at].has(other) }
    invariant every _, weight in weights { 0.01 <= weight <= 1.0 }

    weights[feature] = square(separations[at], sizes.whole())
  }

  weights
}

fn features_of(record: Record) -> List<Feature> {
  claim every feature: Feature { result.has(feature) == has_feature(record, feature) }

  List.filled_by(record.numbers.size, column => Feature.number(column))
    + List.filled_by(record.categories.size, column => Feature.category(column))
}

// A feature's separation, in parts of the whole.
fn largest_lead(records: [read Record], feature: Feature, leads: [Int]) -> i128 {
  proved require leads.size == records.size,
    every record in records { has_feature(record, feature) }

  claim 0 <= result <= max(gains(leads), losses(leads))

  match feature {
    :number(column) => in_any_range(records.map(record => record.numbers[column]), leads)
    :category(column) => at_any_value(records.map(record => record.categories[column][..]), leads)
  }
}

// The largest lead, either way, of the records in one range of values. A range's lead is the
// difference of two running totals, so the largest is from the lowest total to the highest.
fn in_any_range(values: [F64], leads: [Int]) -> i128 {
  require values.size == leads.size

  claim never panics
  claim 0 <= result <= max(gains(leads), losses(leads))

  var sorted = List.filled_by(values.size, at => (values[at], leads[at]))
  sorted.sort_with((a, b) => a.0 < b.0)

  spec steps = sorted.map(item => item.1)
  prove gains(steps) == gains(leads), losses(steps) == losses(leads)
  var total: i128 = 0, lowest: i128 = 0, highest: i128 = 0
  for at, (value, lead) in sorted {
    invariant total - lowest <= gains(steps[..at]) and highest - total <= losses(steps[..at])
    invariant highest - lowest <= max(gains(steps[..at]), losses(steps[..at]))

    total += lead

    // No range ends between equal values.
    if sorted.get(at + 1) is some((next, _)) and next == value { continue }
    lowest = min(lowest, total)
    highest = max(highest, total)
  }

  highest - lowest
}

// The largest lead, either way, of the records that have one value.
fn at_any_value(values: [Str], leads: [Int]) -> i128 {
  require values.size == leads.size

  claim never panics
  claim 0 <= result <= max(gains(leads), losses(leads))

  var totals = Map<Text, i128>(), largest: i128 = 0
  for at, value in values {
    invariant every _, total in totals { -losses(leads[..at]) <= total <= gains(leads[..at]) }
    invariant every _, total in totals { -at * (1 << 63) <= total <= at * (1 << 63) }

    totals.get_or_insert(value, 0) += leads[at]
  }

  for _, total in totals { largest = max(largest, total.abs()) }
  largest
}

// The square of `part / whole`, rounded down to a hundredth, but at least 0.01.
fn square(part: i128, whole: i128) -> F64 {
  proved require 0 <= part <= whole, 1 <= whole <= 1 << 112

  claim 0.01 <= result <= 1.0

  hundredths = ((100 * part).mul_div(part, whole, :floor) else never) / whole
  prove hundredths <= 100
  F64(max(Int(hundredths), 1)) / 100.0
}
