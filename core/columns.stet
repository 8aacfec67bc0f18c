// Picks out all that a distance depends on. The search for neighbors is given nothing else, so
// neither a feature of weight 0 nor a step can decide anything.

import parallel
import ./features { Description }
import ./nearness
import ./records { Record, are_training }

// The training records' labels, and a column for each feature whose weight is above 0. A record's
// slot is its index in each list.
pub type Columns {
  pub readonly labels: List<Str>,
  pub readonly numbers: List<NumberColumn>,
  pub readonly categories: List<CategoryColumn>,
}
  claim every column in @numbers { column.values.size == @labels.size }
  claim every column in @categories { column.values.size == @labels.size }

pub data NumberColumn { values: List<F64>, weight: F64, unit: F64? }

pub data CategoryColumn { values: List<Str>, weight: F64 }

// Whether this holds the records' features that count, and no others.
pub spec fn Columns.is_of(self, records: [Record], description: Description) -> Bool {
  first = records.first()
    else return @labels.is_empty() and @numbers.is_empty() and @categories.is_empty()

  numbers = nearness.counted_numbers(description, first)
  categories = nearness.counted_categories(description, first)
  @labels.size == records.size
    and (every slot, record in records { @labels[slot] == record.label })
    and @numbers.size == numbers.size
    and (every i, at in numbers { @numbers[i].is_of(records, description, at) })
    and @categories.size == categories.size
    and every i, at in categories { @categories[i].is_of(records, description, at) }
}

pub spec fn NumberColumn.is_of(
  self,
  records: [Record],
  description: Description,
  at: Size,
) -> Bool {
  identical(@values, nearness.feature_of(records, at))
    and identical(@weight, features.weight_of(description.weights, :number(at)))
    and identical(@unit, description.units.get(at))
}

pub spec fn CategoryColumn.is_of(
  self,
  records: [Record],
  description: Description,
  at: Size,
) -> Bool {
  identical(@weight, features.weight_of(description.weights, :category(at)))
    and @values.size == records.size
    and every slot, record in records {
      at < record.categories.size and @values[slot] == record.categories[at]
    }
}

pub fn Columns.new(records: [read Record], description: Description) -> Columns {
  proved require are_training(records)

  claim never panics
  claim terminates
  claim result.is_of(records, description)

  first = records.first() else return Columns { labels: [], numbers: [], categories: [] }
  numbers = counted_numbers(description, first)
  Columns {
    labels: records.map(record => record.label[..]),
    numbers: parallel.filled_by(
      numbers.size,
      i => NumberColumn.new(records, description, numbers[i]),
    ),
    categories: counted_categories(description, first)
      .map(at => CategoryColumn.new(records, description, at)),
  }
}

// The positions of the numbers whose weight is above 0.
fn counted_numbers(description: Description, record: Record) -> List<Size> {
  claim result == nearness.counted_numbers(description, record)

  positions(record.numbers.size).filter(at => description.weight(:number(at)) > 0.0)
}

fn counted_categories(description: Description, record: Record) -> List<Size> {
  claim result == nearness.counted_categories(description, record)

  positions(record.categories.size).filter(at => description.weight(:category(at)) > 0.0)
}

fn positions(size: Size) -> List<Size> {
  claim identical(result, nearness.positions(size))

  List.filled_by(size, at => Size(at))
}

fn NumberColumn.new(records: [read Record], description: Description, at: Size) -> NumberColumn {
  proved require every record in records { at < record.numbers.size }

  claim result.is_of(records, description, at)

  NumberColumn {
    values: records.map(record => record.numbers[at]),
    weight: description.weight(:number(at)),
    unit: description.units.get(at),
  }
}

fn CategoryColumn.new(
  records: [read Record],
  description: Description,
  at: Size,
) -> CategoryColumn {
  proved require every record in records { at < record.categories.size }

  claim result.is_of(records, description, at)

  CategoryColumn {
    values: records.map(record => record.categories[at][..]),
    weight: description.weight(:category(at)),
  }
}
