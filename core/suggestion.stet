// Suggests a weight for each feature, by how well it alone separates one class from the others.
//
// The shares of the two groups are compared in whole numbers, since floats would take a separation
// of 0.7 to a weight of 0.48.

import parallel
import ./features { Feature, Weights }
import ./records { Record, are_training }

// There's nothing to compare, since the label has no training records or no other label has any.
pub data EmptyGroup { label: Text, group: Group }

pub type Group = own | others

EmptyGroup is Shown {
  fn text(self) -> Text {
    why = match @group {
      :own => "it has no training records"
      :others => "there are no other training records"
    }

    "no weights can be suggested for class \"{@label}\": {why}"
  }
}

// The sizes of the two groups. A share is counted in parts of `whole()`.
data Sizes { own: Size, others: Size } where own >= 1, others >= 1

fn Sizes.whole(self) -> i128 { i128(@own) * @others }

// What one record adds to the lead of the label's share over the others'.
fn Sizes.lead(self, is_own: Bool) -> Int {
  if is_own { @others } else { -@own }
}

pub fn weights_for(records: [read Record], label: Str) -> Weights fails EmptyGroup {
  proved require are_training(records)

  own = records.count(record => record.label == label)
  if own == 0 { fail EmptyGroup { label, group: :own } }
  if own == records.size { fail EmptyGroup { label, group: :others } }

  sizes = Sizes { own, others: records.size - own }
  leads = records.map(record => sizes.lead(record.label == label))
  numbers = parallel.filled_by(records[0].numbers.size, column => {
    square(in_any_range(records.map(record => record.numbers[column]), leads), sizes.whole())
  })

  categories = parallel.filled_by(records[0].categories.size, column => {
    square(at_any_value(records.map(record => record.categories[column][..]), leads), sizes.whole())
  })

  var weights: Weights = Map()
  for column, weight in numbers { weights[:number(column)] = weight }
  for column, weight in categories { weights[:category(column)] = weight }
  weights
}

// The largest lead, either way, of the records in one range of values. A range's lead is the
// difference of two running totals, so the largest is from the lowest total to the highest.
fn in_any_range(values: [F64], leads: [Int]) -> i128 {
  require values.size == leads.size

  var sorted = List.filled_by(values.size, at => (values[at], leads[at]))
  sorted.sort_with((a, b) => a.0 < b.0)

  var total: i128 = 0, lowest: i128 = 0, highest: i128 = 0
  for at, (value, lead) in sorted {
    total += lead

    // No range ends between equal values.
    if sorted.get(at + 1) is some((next, _)) and next == value { continue }
    lowest = min(lowest, total)
    highest = max(highest, total)
  }

  highest - lowest
}

// The largest lead, either way, of the records that have one value.
fn at_any_value(values: [Str], leads: [Int]) -> i128 {
  require values.size == leads.size

  var totals = Map<Text, i128>(), largest: i128 = 0
  for at, value in values { totals.get_or_insert(value, 0) += leads[at] }
  for _, total in totals { largest = max(largest, total.abs()) }
  largest
}

// The square of `part / whole`, rounded down to a hundredth, but at least 0.01.
fn square(part: i128, whole: i128) -> F64 {
  require 0 <= part <= whole, whole >= 1

  hundredths = ((100 * part).mul_div(part, whole, :floor) else never) / whole
  F64(max(Int(hundredths), 1)) / 100.0
}
