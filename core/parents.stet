// Chooses the parents of a class's new records, or explains why there are none.

import random { Rng }
import ./features { Description }
import ./records { Record, are_training }
import ./survey { Neighborhood, are_well_formed, is_survey_of }

// How many new records a borderline record starts for each one that a safe record starts.
const borderline_turns = 3

// An invented record is the fraction `blend` of the way from `first` to `second`, which are
// positions in the input.
pub data Lineage { first: Size, second: Size, blend: F64 }

// A class has to grow, but has no suitable pair of parents. `isolated` counts those of its training
// records that are isolated.
pub data NoParents { label: Text, reason: Shortage, training: Size, isolated: Size, test: Size }

pub type Shortage =
  | too_few_records  // The class has fewer than two training records.
  | too_isolated     // It has two or more, but fewer than two that aren't isolated.
  | no_close_pair    // Two or more aren't isolated, but none of those is another's neighbor.

NoParents is Shown {
  fn text(self) -> Text {
    why = match @reason {
      :too_few_records => "it takes two training records"
      :too_isolated => "it takes two records that aren't isolated"
      :no_close_pair => "its records have only isolated ones of their class as neighbors"
    }

    counts = "{@training} for training, {@isolated} of them isolated, and {@test} for testing"
    "class \"{@label}\" lacks suitable parents: {why} (it has {counts})"
  }
}

// A class has no suitable pair. `explain` turns this into a NoParents.
pub data NoPair { label: Text }

// A record that can be a first parent, and those that can be its second.
data Starter { position: Size, partners: List<Size> }

// Whether this is a training record of the class that has been classed, and isn't isolated.
pub spec fn may_be_parent(
  records: [Record],
  around: [Neighborhood?],
  label: Str,
  at: Size,
) -> Bool {
  at < records.size
    and records[at].label == label
    and not records[at].is_test
    and at < around.size
    and around[at] is some(found)
    and found.kind != :isolated
}

// The second parent has to be one of the first's neighbors among all classes. If it were only the
// nearest of its own class, the line between them could cross another class's ground.
pub spec fn is_suitable_pair(
  records: [Record],
  around: [Neighborhood?],
  label: Str,
  first: Size,
  second: Size,
) -> Bool {
  first != second
    and may_be_parent(records, around, label, first)
    and may_be_parent(records, around, label, second)
    and around[first] is some(found)
    and found.neighbors.has(second)
}

pub spec fn has_suitable_pair(records: [Record], around: [Neighborhood?], label: Str) -> Bool {
  any first in 0..records.size {
    any second in 0..records.size { is_suitable_pair(records, around, label, first, second) }
  }
}

// Draws the parents and blends of `count` new records. `around` has each record's neighborhood.
pub fn draw(
  records: [read Record],
  around: [Neighborhood?],
  label: Str,
  count: Size,
  edit rng: Rng,
) -> List<Lineage> fails NoPair {
  require around.size == records.size
  proved require are_training(records), are_well_formed(around)

  claim never panics
  claim succeeds == has_suitable_pair(records, around, label)
  claim if fails NoPair(problem) { problem.label == label }
  claim if succeeds {
    result.size == count and every drawn in result {
      is_suitable_pair(records, around, label, drawn.first, drawn.second)
        and 0.0 <= drawn.blend < 1.0
    }
  }

  var turns = turns_to_start(records, around, label)
  if turns.is_empty() { fail NoPair { label } }

  // Going round a shuffled list spreads the new records more evenly than independent draws would.
  rng.shuffle(edit turns)
  var lineages = List<Lineage>()
  for i in 0..count {
    starter = turns[i % turns.size]
    second = starter.partners[rng.below(starter.partners.size)]
    lineages.push(Lineage { first: starter.position, second, blend: rng.float() })
  }

  lineages
}

// Lists each record that has a partner, once for each of its turns.
fn turns_to_start(records: [read Record], around: [Neighborhood?], label: Str) -> List<Starter> {
  require around.size == records.size
  proved require are_training(records), are_well_formed(around)

  claim never panics
  claim result.is_empty() == not has_suitable_pair(records, around, label)
  claim every starter in result { starter.is_suitable(records, around, label) }

  var turns = List<Starter>()
  for position in 0..records.size {
    invariant if turns.is_empty() {
      every first in 0..position {
        every second in 0..records.size {
          not is_suitable_pair(records, around, label, first, second)
        }
      }
    }

    partners = partners_of(records, around, label, position)
    if partners.is_empty() { continue }
    count = if around[position]?.kind == :borderline { borderline_turns } else { 1 }
    turns.grow_by(count, Starter { position, partners })
  }

  turns
}

spec fn Starter.is_suitable(self, records: [Record], around: [Neighborhood?], label: Str) -> Bool {
  @partners.size > 0
    and every second in @partners { is_suitable_pair(records, around, label, @position, second) }
}

fn partners_of(
  records: [read Record],
  around: [Neighborhood?],
  label: Str,
  first: Size,
) -> List<Size> {
  require around.size == records.size
  proved require are_training(records), are_well_formed(around), first < records.size

  claim never panics
  claim every second in result { is_suitable_pair(records, around, label, first, second) }
  claim every second in 0..records.size {
    if is_suitable_pair(records, around, label, first, second) { result.has(second) }
  }

  found = around[first] else return []
  if not is_eligible(records, around, label, first) { return [] }
  found.neighbors.filter(at => at != first and is_eligible(records, around, label, at))
}

fn is_eligible(records: [read Record], around: [Neighborhood?], label: Str, at: Size) -> Bool {
  around[at]?.kind is some(:safe | :borderline) and records[at].label == label
}

// Whether the counts are the class's, and the reason is the one that they give.
pub spec fn NoParents.is_true_of(self, records: [Record], around: [Neighborhood?]) -> Bool {
  @training == records.count(record => record.label == @label and not record.is_test)
    and @test == records.count(record => record.label == @label and record.is_test)
    and @isolated
      == range_list(0, records.size).count(at => is_isolated(records, around, @label, at))
    and match @reason {
      :too_few_records => @training < 2
      :too_isolated => @training >= 2 and @training - @isolated < 2
      :no_close_pair => @training - @isolated >= 2
    }
}

pub spec fn is_isolated(records: [Record], around: [Neighborhood?], label: Str, at: Int) -> Bool {
  records.get(at) is some(record)
    and record.label == label
    and around.get(at) is some(some(found))
    and found.kind == :isolated
}

// Says why a class has no suitable pair. `records` is the whole input, with its test records.
pub fn explain(records: [Record], around: [Neighborhood?], label: Str) -> NoParents {
  claim result.label == label and result.is_true_of(records, around)

  var training: Size = 0, isolated: Size = 0, test: Size = 0
  for at, record in records {
    // Each count is right for the records so far.
    invariant training == records[..at].count(one => one.label == label and not one.is_test)
    invariant test == records[..at].count(one => one.label == label and one.is_test)
    invariant isolated == range_list(0, at).count(one => is_isolated(records, around, label, one))

    if record.label != label { continue }
    if record.is_test { test += 1 } else { training += 1 }
    if around[at]?.kind == :isolated { isolated += 1 }
  }

  reason: Shortage = if training < 2 {
    :too_few_records
  } else if training - isolated < 2 {
    :too_isolated
  } else {
    :no_close_pair
  }

  NoParents { label, reason, training, isolated, test }
}

// A refusal that's right by one survey of the class is right by all of them.
pub proof fn holds_for_any_survey(
  records: [Record],
  description: Description,
  count: Int,
  around: [Neighborhood?],
  refusal: NoParents,
) {
  require is_survey_of(records, description, refusal.label, count, around)
  require refusal.is_true_of(records, around), not has_suitable_pair(records, around, refusal.label)

  claim every other: List<Neighborhood?> {
    if is_survey_of(records, description, refusal.label, count, other) {
      refusal.is_true_of(records, other) and not has_suitable_pair(records, other, refusal.label)
    }
  } by {
    survey.surveys_agree(records, description, refusal.label, count, around, other)
    count_same(
      range_list(0, records.size),
      at => is_isolated(records, around, refusal.label, at),
      at => is_isolated(records, other, refusal.label, at),
    )
  }
}
