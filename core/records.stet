// The records that a user supplies, and what makes a set of them usable.

// One labeled example. Each position in `numbers` or `categories` is one feature.
pub data Record {
  label: Text,
  numbers: List<F64> = [],
  categories: List<Text> = [],
  is_test: Bool = false,
}

// A training record that can't be compared with the others. `position` is its place in the input.
pub data BadRecord { position: Size, flaw: Flaw }

pub type Flaw =
  | number_count(expected: Size, found: Size)
  | category_count(expected: Size, found: Size)
  | not_finite(column: Size)

BadRecord is Shown {
  fn text(self) -> Text {
    detail = match @flaw {
      :number_count(expected, found) =>
        "has {found.with_noun("number", "numbers")}, but the first training record has {expected}"
      :category_count(expected, found) => "has {found.with_noun("category", "categories")}, but the first training record has {expected}"
      :not_finite(column) => "has a NaN or an infinity as number {column}"
    }

    "record {@position} {detail}"
  }
}

// Whether all training records have the same features, and only finite numbers.
pub spec fn are_usable(records: [Record]) -> Bool {
  every a in records {
    a.is_test
      or (a.numbers.all(x => x.is_finite()) and every b in records {
        b.is_test or (a.numbers.size == b.numbers.size and a.categories.size == b.categories.size)
      })
  }
}

pub spec fn training_of(records: [Record]) -> [Record] {
  records.filter(record => not record.is_test)
}

// The index in `training_of` of the training record at this position.
pub spec fn slot_of(records: [Record], position: Int) -> Int {
  range_list(0, position).count(at => records.get(at) is some(record) and not record.is_test)
}

pub proof fn slots_rise(records: [Record]) {
  claim every later in 0..=records.size {
    every at in 0..later {
      records[at].is_test or slot_of(records, at) < slot_of(records, later)
    }
  }
}

// Whether the records are usable, and none is marked for testing.
pub spec fn are_training(records: [Record]) -> Bool {
  are_usable(records) and every record in records { not record.is_test }
}

// Whether this names the earliest training record that can't be used, and a flaw that it has.
pub spec fn BadRecord.is_true_of(self, records: [Record]) -> Bool {
  records.get(@position) is some(bad)
    and not bad.is_test
    and are_usable(records[..@position])
    and records.first_where(record => not record.is_test) is some(first)
    and match @flaw {
      :number_count(expected, found) =>
        expected == first.numbers.size and found == bad.numbers.size and found != expected
      :category_count(expected, found) =>
        expected == first.categories.size and found == bad.categories.size and found != expected
      :not_finite(column) => bad.numbers.get(column) is some(x) and not x.is_finite()
    }
}

// Fails at the first training record that can't be used. Test records are only ever handed back, so
// they may hold anything.
pub fn check(records: [Record]) fails BadRecord {
  claim succeeds == are_usable(records)
  claim if fails BadRecord(problem) { problem.is_true_of(records) }

  first = records.first_where(record => not record.is_test) else return
  for position, record in records {
    if not record.is_test and record.flaw(first) is some(flaw) { fail BadRecord { position, flaw } }
  }
}

fn Record.flaw(self, first: Record) -> Flaw? {
  if @numbers.size != first.numbers.size { return :number_count(first.numbers.size, @numbers.size) }
  if @categories.size != first.categories.size {
    return :category_count(first.categories.size, @categories.size)
  }

  :not_finite(try @numbers.find_where(x => not x.is_finite()))
}
