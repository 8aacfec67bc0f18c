// Evens out lopsided labeled data, by drawing new records between rare neighbors and thinning
// common ones. Both concentrate on the borders between classes.

pub module

import ./core/records as input
import ./core/survey

pub type Record = input.Record
pub type BadRecord = input.BadRecord
pub type Flaw = input.Flaw
pub type Kind = survey.Kind
pub type Neighborhood = survey.Neighborhood
pub type NeighborCount = survey.NeighborCount

pub data Options {
  // How many nearest neighbors decide a record's kind, and are considered as its partners.
  neighbors: NeighborCount = 5,
}

// Classes the training records that have this label. The result has an item for each record, which
// is none for all the others.
pub fn classify(records: [Record], label: Str, options: Options = Options {}) -> List<Neighborhood?>
    fails BadRecord {
  claim succeeds == input.are_usable(records)
  claim if succeeds {
    result.size == records.size and every at, record in records {
      match result[at] {
        some(found) =>
          record.label == label and not record.is_test and found.is_classed_rightly(records, label)
        none => record.label != label or record.is_test
      }
    }
  }

  input.check(records)
  var rare = Set<Text>()
  rare.add(label)
  survey.survey(records, rare, options.neighbors)
}
