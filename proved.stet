// The rules that compare two calls.

import ./core/records { Record, are_usable, training_of }
import ./rebalance { BadRecord, NoParents, Options, Targets, to_targets }

// However many test records there are, wherever they stand and whatever they hold, the same
// training records give the same rows in the same order, or are refused alike.
pub proof fn test_records_affect_nothing(
  a: [Record],
  b: [Record],
  targets: Targets,
  options: Options,
) {
  require identical(training_of(a), training_of(b))

  claim if to_targets(a, targets, options) returns one
      and to_targets(b, targets, options) returns other {
    one.rows.size == other.rows.size
      and every i, row in one.rows { identical(row.record, other.rows[i].record) }
  }

  // Only the parents' positions may differ.
  claim if to_targets(a, targets, options) returns one
      and to_targets(b, targets, options) returns other {
    every i, row in one.rows {
      if row.origin is :invented(from) {
        other.rows[i].origin is :invented(also)
          and identical(from.blend, also.blend)
          and identical(a[from.first], b[also.first])
          and identical(a[from.second], b[also.second])
      }
    }
  }

  claim if to_targets(a, targets, options) fails _ {
    not (to_targets(b, targets, options) returns _)
  }

  claim if to_targets(a, targets, options) fails NoParents(one)
      and to_targets(b, targets, options) fails NoParents(other) {
    one.label == other.label
  }

  // This is what decides whether a call fails with BadRecord.
  claim are_usable(a) == are_usable(b)

  // Only the training records are checked, in either input.
  prove are_usable(a) == are_usable(training_of(a)), are_usable(b) == are_usable(training_of(b))
}
