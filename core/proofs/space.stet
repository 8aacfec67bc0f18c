// Why the search is right, in two stages: it finds the slots that are nearest by the Space's
// columns, and those columns give the distances that nearness.stet specifies.

part of space

// Whether this holds the records' features that count.
pub spec fn Space.is_of(self, records: [Record], description: Description) -> Bool {
  are_training(records)
    and @labels.size == records.size
    and (every a in 0..records.size {
      every b in 0..records.size {
        (@labels[a] == @labels[b]) == (records[a].label == records[b].label)
      }
    })
    and if records.first() is some(first) {
      @has_numbers(records, description, nearness.counted_numbers(description, first))
        and @has_categories(records, description, nearness.counted_categories(description, first))
    }
}

spec fn Space.has_numbers(
  self,
  records: [Record],
  description: Description,
  columns: [Size],
) -> Bool {
  @numbers.size == columns.size and every i, at in columns {
    @numbers[i].is_of(
      nearness.feature_of(records, at),
      description.units.get(at),
      features.weight_of(description.weights, :number(at)),
    )
  }
}

spec fn Space.has_categories(
  self,
  records: [Record],
  description: Description,
  columns: [Size],
) -> Bool {
  @categories.size == columns.size and every i, at in columns {
    @categories[i].is_of(records, at, features.weight_of(description.weights, :category(at)))
  }
}

spec fn NumberColumn.is_of(self, feature: [F64], unit: F64?, weight: F64) -> Bool {
  opaque

  identical(@values, feature)
    and @exponent == nearness.exponent(nearness.magnitude(feature, unit))
    and match unit {
      some(size) => @unit is some(own)
        and identical(own, nearness.scaled(size, size))
        and identical(@factor, weight)
      none => @unit is none and identical(@factor, nearness.per_deviation(feature, weight))
    }
}

spec fn CategoryColumn.is_of(self, records: [Record], at: Size, weight: F64) -> Bool {
  opaque

  identical(@weight, weight) and @codes.size == records.size and every a in 0..records.size {
    every b in 0..records.size {
      (@codes[a] == @codes[b]) == (records[a].categories.get(at) == records[b].categories.get(at))
    }
  }
}

// The distance between two slots, over the first `numbers` columns and the first `categories`.
spec fn Space.partial_distance(self, slot: Int, other: Int, numbers: Int, categories: Int) -> F64 {
  require 0 <= slot < @labels.size, 0 <= other < @labels.size
  require 0 <= numbers <= @numbers.size, 0 <= categories <= @categories.size
  decreases numbers + categories

  if categories > 0 {
    column = @categories[categories - 1]
    @partial_distance(slot, other, numbers, categories - 1)
      + if column.codes[other] == column.codes[slot] { 0.0 } else { column.weight * column.weight }
  } else if numbers > 0 {
    column = @numbers[numbers - 1]
    scale = F64.ldexp(1.0, -column.exponent)
    gap = gap_of(
      column.values[other] * scale - column.values[slot] * scale,
      column.unit,
      column.factor,
    )
    @partial_distance(slot, other, numbers - 1, 0) + gap * gap
  } else {
    0.0
  }
}

spec fn Space.distance(self, slot: Int, other: Int) -> F64 {
  require 0 <= slot < @labels.size, 0 <= other < @labels.size

  @partial_distance(slot, other, @numbers.size, @categories.size)
}

// The close-up of two slots, over the first `numbers` columns.
spec fn Space.partial_close_up(self, slot: Int, other: Int, numbers: Int) -> F64 {
  require 0 <= slot < @labels.size, 0 <= other < @labels.size, 0 <= numbers <= @numbers.size

  if numbers == 0 { return 0.0 }

  column = @numbers[numbers - 1]
  length = @partial_close_up(slot, other, numbers - 1)
  difference = column.values[other] - column.values[slot]
  if difference == 0.0 { return length }
  length.hypot(gap_of(difference.ldexp(zoom - column.exponent), column.unit, column.factor))
}

// `other` as a candidate for the neighbors of `slot`.
spec fn Space.candidate(self, slot: Size, other: Size) -> Candidate {
  require slot < @labels.size, other < @labels.size

  is_tiny = @distance(slot, other) <= least_distance
  Candidate {
    distance: if is_tiny { least_distance } else { @distance(slot, other) },
    close_up: if is_tiny { @partial_close_up(slot, other, @numbers.size) } else { 0.0 },
    is_other_class: @labels[other] != @labels[slot],
    slot: other,
  }
}

// Whether `best` holds the `count` slots before `end` that are nearest to `slot`, its copies aside.
spec fn Space.are_best(self, slot: Size, count: Int, end: Int, best: [Candidate]) -> Bool {
  require slot < @labels.size, end <= @labels.size

  best.size <= count
    and best.all_distinct(one => one.slot)
    and (every one in best {
      one.slot < end
        and not @are_copies(slot, one.slot)
        and identical(one, @candidate(slot, one.slot))
    })
    and every other in 0..end {
      @are_copies(slot, other)
        or (any one in best { one.slot == other })
        or (best.size == count and every one in best { is_farther(@candidate(slot, other), one) })
    }
}

pub spec fn Space.are_nearest(self, slot: Size, count: Int, found: [Size]) -> Bool {
  slot < @labels.size
    and found.size <= count
    and (every other in found { other < @labels.size and not @are_copies(slot, other) })
    and found.all_distinct(other => other)
    and (every j in 0..found.size {
      every i in 0..j {
        is_farther(@candidate(slot, found[j]), @candidate(slot, found[i]))
      }
    })
    and every other in 0..@labels.size {
      @are_copies(slot, other)
        or found.has(other)
        or (found.size == count
          and every near in found { is_farther(@candidate(slot, other), @candidate(slot, near)) })
    }
}

// Whether any record that's beyond `reach` is sure to be turned away.
spec fn is_within(best: [Candidate], count: Int, reach: F64) -> Bool {
  reach == F64.infinity()
    or (best.size == count
      and every one in best { one.distance.ordered_bits() <= reach.ordered_bits() })
}

// A candidate that's farther than the top of a full heap is farther than all that's in it.
proof fn loses_to_the_best(
  space: Space,
  slot: Size,
  count: Int,
  next: Candidate,
  best: [Candidate],
) {
  require slot < space.labels.size, next.slot < space.labels.size, count >= 1
  require identical(next, space.candidate(slot, next.slot))
  require space.are_best(slot, count, next.slot, best), is_heap(best, is_farther)
  require best.size == count, is_farther(next, best[0])

  claim space.are_best(slot, count, next.slot + 1, best)
}

// `pushed` is the best so far with the next candidate, and `after` is that without the farthest, if
// there's one too many. Whatever was turned away before is farther than all that are left.
proof fn keeps_the_best(
  space: Space,
  slot: Size,
  count: Int,
  next: Candidate,
  before: [Candidate],
  pushed: [Candidate],
  after: [Candidate],
) {
  require slot < space.labels.size, next.slot < space.labels.size, count >= 1
  require not space.are_copies(slot, next.slot), identical(next, space.candidate(slot, next.slot))
  require space.are_best(slot, count, next.slot, before), is_permutation(pushed, before + [next])
  require if pushed.size > count {
    is_permutation(after + [pushed[0]], pushed) and is_minimum(pushed[0], pushed, is_farther)
  } else {
    identical(after, pushed)
  }

  claim space.are_best(slot, count, next.slot + 1, after)

  permutation_distinct(pushed, before + [next], one => one.slot)
  prove every other in 0..next.slot + 1 {
    if other == next.slot or (any one in before { one.slot == other }) {
      any one in pushed { one.slot == other }
    }
  }

  if pushed.size > count {
    spec dropped = pushed[0]
    prove after.all_distinct(one => one.slot)
    prove every one in after { one.slot != dropped.slot and is_farther(dropped, one) }

    prove every other in 0..next.slot {
      if not space.are_copies(slot, other) and not (any one in before { one.slot == other }) {
        every one in after { is_farther(space.candidate(slot, other), one) }
      }
    }
  }
}

proof fn measures_as_specified(
  space: Space,
  records: [Record],
  description: Description,
  slot: Int,
  other: Int,
) {
  require space.is_of(records, description), 0 <= slot < records.size, 0 <= other < records.size

  claim identical(
    space.distance(slot, other),
    nearness.distance(records, description, records[slot], records[other]),
  )

  claim identical(
    space.partial_close_up(slot, other, space.numbers.size),
    nearness.close_up(
      records,
      description,
      records[slot],
      records[other],
      nearness.counted_numbers(description, records[slot]),
    ),
  )

  spec a = records[slot]
  spec b = records[other]
  spec numbers = nearness.counted_numbers(description, a)
  spec categories = nearness.counted_categories(description, a)
  prove every n in 0..=space.numbers.size {
    identical(
      space.partial_distance(slot, other, n, 0),
      nearness.over_numbers(records, description, a, b, numbers[..n]),
    )
  }

  prove every n in 0..=space.numbers.size {
    identical(
      space.partial_close_up(slot, other, n),
      nearness.close_up(records, description, a, b, numbers[..n]),
    )
  }

  prove every n in 0..=space.categories.size {
    identical(
      space.partial_distance(slot, other, space.numbers.size, n),
      nearness.plus_categories(
        nearness.over_numbers(records, description, a, b, numbers),
        description,
        a,
        b,
        categories[..n],
      ),
    )
  }
}

proof fn orders_as_specified(
  space: Space,
  records: [Record],
  description: Description,
  slot: Size,
) {
  require space.is_of(records, description), slot < records.size

  claim every a in 0..records.size {
    every b in 0..records.size {
      is_farther(space.candidate(slot, b), space.candidate(slot, a))
        == nearness.is_nearer(records, description, slot, a, b)
    }
  }

  prove every other in 0..records.size {
    (
      space.candidate(slot, other).distance.ordered_bits(),
      space.candidate(slot, other).close_up.ordered_bits(),
    ) == nearness.remoteness(training_of(records), description, records[slot], records[other])
  } by {
    measures_as_specified(space, records, description, slot, other)
  }
}

proof fn copies_as_specified(
  space: Space,
  records: [Record],
  description: Description,
  slot: Size,
  other: Size,
) {
  require space.is_of(records, description), slot < records.size, other < records.size

  claim space.are_copies(slot, other)
    == (other == slot or features.are_copies(description.weights, records[slot], records[other]))

  spec a = records[slot]
  spec b = records[other]
  spec numbers = nearness.counted_numbers(description, records[0])
  spec categories = nearness.counted_categories(description, records[0])
  prove space.numbers.all(column => column.values[other] == column.values[slot])
    == every at in numbers { a.numbers[at] == b.numbers[at] }
  prove space.categories.all(column => column.codes[other] == column.codes[slot])
    == every at in categories { a.categories[at] == b.categories[at] }
}

pub proof fn finds_the_nearest(
  space: Space,
  records: [Record],
  description: Description,
  slot: Size,
  count: Int,
  found: [Size],
) {
  require space.is_of(records, description),
    slot < records.size,
    space.are_nearest(slot, count, found)

  claim nearness.are_nearest(records, description, slot, count, found)

  orders_as_specified(space, records, description, slot)
  prove every other in 0..records.size {
    space.are_copies(slot, other) == not nearness.may_be_neighbor(records, description, slot, other)
  } by {
    copies_as_specified(space, records, description, slot, other)
  }
}
