// Why the search is right, in two stages: it finds the slots that come first by the Space's own
// comparisons, and if those are exact, these are the nearest records as nearness.stet defines them.

part of space

// Whether the search's arithmetic is right for these training records: the metric orders any two as
// exact distances do, and the sieve keeps each record that comes before its rival. The prover can't
// relate floats to exact numbers, so it takes this as a condition, and space.tests tests it.
pub spec fn Space.is_exact(self, records: [Record], description: Description) -> Bool {
  opaque

  records.size == @points.size and every slot, own in records {
    distances = records.map(other => nearness.distance(records, description, own, other))
    @compares_by(Size(slot), distances) and @sifts_safely(Size(slot))
  }
}

spec fn Space.compares_by(self, slot: Size, distances: [Int]) -> Bool {
  require slot < @points.size, distances.size == @points.size

  every a, to_a in distances {
    every b, to_b in distances {
      (one, other) = (@candidate(slot, Size(a)), @candidate(slot, Size(b)))
      @compare(slot, one, other) returns _
        and @compare(slot, one, other) == Int(to_a > to_b) - Int(to_a < to_b)
    }
  }
}

spec fn Space.sifts_safely(self, slot: Size) -> Bool {
  opaque

  every rival in 0..@points.size {
    every end in 0..=@sieve.slots.size {
      every start in 0..=end {
        if slot < @points.size and @sift(slot, Size(rival), Size(start), Size(end)) returns kept {
          every other in @sieve.slots[start..end] {
            if @precedes(slot, other, rival) { kept.has(other) }
          }
        }
      }
    }
  }
}

// Whether the search puts `a` before `b` among the neighbors of `slot`.
spec fn Space.precedes(self, slot: Size, a: Int, b: Int) -> Bool {
  opaque

  @finds_farther(slot, b, a, true)
}

spec fn Space.finds_farther(self, slot: Size, a: Int, b: Int, answer: Bool) -> Bool {
  opaque

  slot < @points.size
    and 0 <= a < @points.size
    and 0 <= b < @points.size
    and @is_farther(slot, @candidate(slot, Size(a)), @candidate(slot, Size(b))) returns _
    and @is_farther(slot, @candidate(slot, Size(a)), @candidate(slot, Size(b))) == answer
}

// All that the search needs of its arithmetic: it puts the slots in a line, with copies in their
// own order, and the sieve keeps to that.
spec fn Space.is_consistent(self, slot: Size) -> Bool {
  opaque

  @sifts_safely(slot) and every a in 0..@points.size {
    not @precedes(slot, a, a) and every b in 0..@points.size {
      @finds_farther(slot, b, a, @precedes(slot, a, b))
        and (a == b or @precedes(slot, a, b) or @precedes(slot, b, a))
        and (if a < b and @points[a] == @points[b] { @precedes(slot, a, b) })
        and every c in 0..@points.size {
          if @precedes(slot, a, b) and @precedes(slot, b, c) { @precedes(slot, a, c) }
        }
    }
  }
}

spec fn are_codes_of(coded: [Int], texts: [Str]) -> Bool {
  coded.size == texts.size and every a in 0..texts.size {
    every b in 0..texts.size { (coded[a] == coded[b]) == (texts[a] == texts[b]) }
  }
}

// Whether there's a point for each record, and two are equal just where the records are.
spec fn are_points_of(points: [Point], columns: Columns) -> Bool {
  points.size == columns.labels.size
    and (every slot, point in points {
      identical(point.numbers, columns.numbers.map(column => column.values[slot]))
        and point.categories.size == columns.categories.size
    })
    and every a, one in points {
      every b, other in points {
        (one.label == other.label) == (columns.labels[a] == columns.labels[b])
          and every at, column in columns.categories {
            (one.categories[at] == other.categories[at]) == (column.values[a] == column.values[b])
          }
      }
    }
}

pub spec fn Space.is_of(self, columns: Columns) -> Bool { are_points_of(@points, columns) }

// Whether this is what the search returns for the slot.
pub spec fn Space.answers(self, slot: Int, slots: [Int]) -> Bool {
  0 <= slot < @points.size and @nearest(Size(slot)) returns _ and @nearest(Size(slot)) == slots
}

// Whether `best` holds the nearest of the slots in `seen`, apart from copies and those that are
// still `waiting`.
spec fn Space.are_best(self, slot: Size, seen: [Size], waiting: [Size], best: [Size]) -> Bool {
  best.size <= @count
    and best.all_distinct(one => one)
    and (every one in best {
      one < @points.size
        and seen.has(one)
        and not waiting.has(one)
        and not is_copy(@points, slot, one)
    })
    and every other in seen { waiting.has(other) or @accounts_for(slot, best, other) }
}

// Whether `other` is among the best, or else has no place there.
spec fn Space.accounts_for(self, slot: Size, best: [Size], other: Int) -> Bool {
  is_copy(@points, slot, other)
    or best.has(other)
    or (best.size == @count
      and if @is_consistent(slot) {
        every one in best { @precedes(slot, one, other) }
      })
}

spec fn slots_of(candidates: [Candidate]) -> [Size] { candidates.map(one => one.slot) }

spec fn Space.are_candidates(self, slot: Size, candidates: [Candidate]) -> Bool {
  slot < @points.size and every one in candidates {
    one.slot < @points.size and identical(one, @candidate(slot, one.slot))
  }
}

spec fn Space.is_heap_of(self, slot: Size, best: [Candidate]) -> Bool {
  @are_candidates(slot, best)
    and if @is_consistent(slot) { is_heap(best, (a, b) => @is_farther(slot, a, b)) }
}

spec fn Space.is_in_order(self, slot: Size, found: [Size]) -> Bool {
  if @is_consistent(slot) {
    every j in 0..found.size {
      every i in 0..j { @precedes(slot, found[i], found[j]) }
    }
  }
}

// Whether `found` has the slots that come first by the Space's own comparisons, in their order.
// Only `is_exact` ties those to true distances.
pub spec fn Space.ranks_first(self, slot: Size, found: [Size]) -> Bool {
  found.size <= @count
    and found.all_distinct(one => one)
    and (every one in found { one < @points.size and not is_copy(@points, slot, one) })
    and @is_in_order(slot, found)
    and every other in 0..@points.size { @accounts_for(slot, found, other) }
}

proof fn permutes_slots(a: [Candidate], b: [Candidate]) {
  require is_permutation(a, b)

  claim is_permutation(slots_of(a), slots_of(b))
}

// Candidates can be sorted, and put in a heap.
proof fn candidates_are_ordered(space: Space, slot: Size, candidates: [Candidate]) {
  require space.are_candidates(slot, candidates), space.is_consistent(slot)

  claim every a in candidates {
    every b in candidates {
      space.is_farther(slot, a, b) returns _
        and space.is_farther(slot, a, b) == space.precedes(slot, b.slot, a.slot)
    }
  }

  claim is_strict_weak_order(candidates, (a, b) => space.is_farther(slot, a, b))
  claim is_strict_weak_order(candidates, (a, b) => space.is_farther(slot, b, a))
}

proof fn top_is_farthest(space: Space, slot: Size, best: [Candidate]) {
  require space.is_heap_of(slot, best), best.size > 0

  claim if space.is_consistent(slot) {
    every one in slots_of(best) {
      one == best[0].slot or space.precedes(slot, one, best[0].slot)
    }
  }

  if space.is_consistent(slot) { candidates_are_ordered(space, slot, best) }
}

// A record that doesn't come before the farthest of a full heap comes after all that's in it.
proof fn loses_to_the_best(space: Space, slot: Size, best: [Candidate], other: Size) {
  require space.is_heap_of(slot, best), best.size == space.count, other < space.points.size
  require if space.is_consistent(slot) { not space.precedes(slot, other, best[0].slot) }

  claim space.accounts_for(slot, slots_of(best), other)

  top_is_farthest(space, slot, best)
}

// Whether `waiting` has all that's needed of the slots from `start` to `end`.
spec fn Space.is_batch(
  self,
  slot: Size,
  best: [Size],
  start: Size,
  end: Size,
  waiting: [Size],
) -> Bool {
  start <= end <= @sieve.slots.size
    and waiting.all_distinct(one => one)
    and (every one in waiting { @sieve.slots[start..end].has(one) })
    and every other in @sieve.slots[start..end] {
      waiting.has(other) or @accounts_for(slot, best, other)
    }
}

// Whether `after` is what offering `other` makes of `before`, whose first slot is its farthest.
spec fn Space.follows(self, slot: Size, other: Size, before: [Size], after: [Size]) -> Bool {
  (identical(after, before) and @accounts_for(slot, before, other))
    or (not is_copy(@points, slot, other)
      and if before.size < @count {
        is_permutation(after, before + [other])
      } else {
        is_permutation(after, before.with_item_at(0, other))
          and if @is_consistent(slot) {
            every one in before.with_item_at(0, other) { @precedes(slot, one, before[0]) }
          }
      })
}

// Whatever was turned away before is farther than all that are left.
proof fn keeps_the_best(
  space: Space,
  slot: Size,
  seen: [Size],
  waiting: [Size],
  before: [Size],
  after: [Size],
) {
  require space.are_best(slot, seen, waiting, before), every one in seen { one < space.points.size }
  require waiting.size > 0, waiting.all_distinct(one => one), seen.has(waiting[0])
  require space.follows(slot, waiting[0], before, after)

  claim space.are_best(slot, seen, waiting[1..], after)

  spec next = waiting[0]
  is_unchanged = identical(after, before) and space.accounts_for(slot, before, next)
  if not is_unchanged and before.size == space.count {
    spec changed = before.with_item_at(0, next)
    prove every other in seen {
      waiting[1..].has(other) or space.accounts_for(slot, changed, other)
    }
  }
}

// A record that isn't searched comes after `count` copies of it that are.
proof fn covers_the_rest(space: Space, slot: Size, found: [Size], other: Int) {
  require slot < space.points.size, 0 <= other < space.points.size
  require found.size <= space.count, found.all_distinct(near => near)
  require every searched in space.sieve.slots { space.accounts_for(slot, found, searched) }

  claim space.accounts_for(slot, found, other)

  spec twins = space.sieve.slots.filter(one => one < other and is_copy(space.points, one, other))
  if not space.sieve.slots.has(other) and not is_copy(space.points, slot, other) {
    prove twins.size >= space.count and twins.all_distinct(twin => twin)
    prove every twin in twins {
      not is_copy(space.points, slot, twin)
        and space.accounts_for(slot, found, twin)
        and if space.is_consistent(slot) { space.precedes(slot, twin, other) }
    }

    if every twin in twins { found.has(twin) } { pigeonhole(twins, twin => twin, found) }
  }
}

proof fn copies_as_specified(
  space: Space,
  records: [Record],
  description: Description,
  columns: Columns,
  a: Int,
  b: Int,
) {
  require are_training(records),
    columns.is_of(records, description),
    are_points_of(space.points, columns)
  require 0 <= a < records.size, 0 <= b < records.size

  claim (space.points[a].label == space.points[b].label) == (records[a].label == records[b].label)
  claim (space.points[a] == space.points[b])
    == features.are_copies(description.weights, records[a], records[b])

  spec numbers = nearness.counted_numbers(description, records[0])
  spec categories = nearness.counted_categories(description, records[0])
  prove every i, at in numbers {
    identical(space.points[a].numbers[i], records[a].numbers[at])
      and identical(space.points[b].numbers[i], records[b].numbers[at])
  }

  prove every i, at in categories {
    (space.points[a].categories[i] == space.points[b].categories[i])
      == (records[a].categories[at] == records[b].categories[at])
  }

  prove (space.points[a].numbers == space.points[b].numbers)
    == every at in numbers { records[a].numbers[at] == records[b].numbers[at] }
  prove (space.points[a].categories == space.points[b].categories)
    == every at in categories { records[a].categories[at] == records[b].categories[at] }
}

proof fn orders_as_specified(
  space: Space,
  records: [Record],
  description: Description,
  columns: Columns,
  slot: Size,
) {
  require are_training(records),
    columns.is_of(records, description),
    are_points_of(space.points, columns)
  require slot < records.size, space.is_exact(records, description)

  claim every a in 0..records.size {
    every b in 0..records.size {
      space.precedes(slot, a, b) == nearness.is_nearer(records, description, slot, a, b)
    }
  }

  claim space.is_consistent(slot)

  spec distances =
    records.map(other => nearness.distance(records, description, records[slot], other))
  prove identical(training_of(records), records)
  prove space.compares_by(slot, distances) and space.sifts_safely(slot)
  prove every a in 0..records.size {
    every b in 0..records.size {
      space.finds_farther(slot, b, a, nearness.is_nearer(records, description, slot, a, b))
    }
  } by {
    copies_as_specified(space, records, description, columns, a, slot)
    copies_as_specified(space, records, description, columns, b, slot)
  }

  prove every a in 0..records.size {
    every b in 0..records.size {
      if a < b and space.points[a] == space.points[b] {
        nearness.is_nearer(records, description, slot, a, b)
      }
    }
  } by {
    copies_as_specified(space, records, description, columns, a, b)
    if space.points[a] == space.points[b] {
      nearness.copies_are_equally_far(records, description, records[slot], records[a], records[b])
    }
  }

  nearness.is_a_line(records, description, slot)
}

pub proof fn finds_the_nearest(
  space: Space,
  records: [Record],
  description: Description,
  columns: Columns,
  slot: Size,
  found: [Size],
) {
  require are_training(records), columns.is_of(records, description), space.is_of(columns)
  require slot < records.size, space.ranks_first(slot, found)

  claim nearness.are_enough(records, description, slot, space.count, found)
  claim if space.is_exact(records, description) {
    nearness.are_nearest(records, description, slot, found)
  }

  prove every other in 0..records.size {
    is_copy(space.points, slot, other)
      == not nearness.may_be_neighbor(records, description, slot, other)
  } by {
    copies_as_specified(space, records, description, columns, slot, other)
  }

  if space.is_exact(records, description) {
    orders_as_specified(space, records, description, columns, slot)
  }
}
