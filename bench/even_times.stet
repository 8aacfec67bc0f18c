// Checks that awkward input takes little longer than ordinary input of its size. It prints the
// times.

import random
import rebalance { Options, Record }
import ./made_up { Sizes, make_parts }

data TooSlow { title: Text, time: Duration, usual: Duration }
data WrongNeighbors { title: Text }

// The other scripts run at the same time, and may slow any one call.
const tries = 4

fn time_of(records: [Record], options: Options) -> Duration {
  faulty = records.count(record => record.label == "faulty")
  start = Clock.monotonic()
  _ = rebalance.to_targets(records, Map.of_pairs([("faulty", Size(2 * faulty))]), options)
  Clock.monotonic() - start
}

fn expect_within(
  times: Int,
  title: Str,
  awkward: [Record],
  ordinary: [Record],
  options: Options = Options {},
) {
  for attempt in 1..=tries {
    (usual, time) = (time_of(ordinary, options), time_of(awkward, options))
    Console.print("{title}: {time}, against {usual}")
    if time <= usual * times { return }
    if attempt == tries or time > usual * 5 * times { fail TooSlow { title, time, usual } }
  }
}

fn with_wild(parts: [Record], label: Str, wild: F64) -> List<Record> {
  parts + [Record { ..parts[0], label, numbers: parts[0].numbers.map(_ => wild) }]
}

fn check_the_largest_float() {
  title = "A record full of the largest float"
  parts = make_parts(Sizes { faulty: 5000, good: 50_000 }, [1.0; 20])
  wild = with_wild(parts, "good", F64.max_value())
  expect_within(3, title, wild, parts)

  units: rebalance.Units = Map.of_pairs(List.filled_by(20, at => (Size(at), 1.0)))
  expected = rebalance.classify(parts, "faulty", Options { units }) + [none]
  if rebalance.classify(wild, "faulty") != expected { fail WrongNeighbors { title } }
}

// Beside a wild record, the other gaps may be too small for a float, or be drowned by a category,
// or all but tie.
fn check_any_wild_record() {
  var rng = random.new(2)
  parts = make_parts(Sizes { faulty: 2000, good: 20_000 }, [1.0; 20])
  sorts = [
    ("fine numbers", parts),
    (
      "whole numbers",
      parts.map(part => Record { ..part, numbers: part.numbers.map(x => x.round()) }),
    ),
    (
      "categories",
      parts.map(part => Record {
        ..part,
        categories: List.filled_by(4, _ => "kind {rng.below(5)}"),
      }),
    ),
    ("a serial", parts.map(part => Record { ..part, categories: ["part {rng.below(1 << 40)}"] })),
  ]

  for (sort, ordinary) in sorts {
    for (label, wild) in [
      ("good", 1e20),
      ("good", 1e157),
      ("faulty", 1e290),
      ("faulty", -F64.max_value()),
    ] {
      expect_within(3, "A {label} {wild}, with {sort}", with_wild(ordinary, label, wild), ordinary)
    }
  }
}

fn shuffled(take records: List<Record>) -> List<Record> {
  var rng = random.new(3)
  rng.shuffle(edit records)
  records
}

// Records at 0, 1, 2 and so on. The last one in thirty is faulty.
fn rising(size: Size) -> List<Record> {
  List.filled_by(size, at => Record {
    label: if at < size - size / 30 { "good" } else { "faulty" },
    numbers: [F64(at)],
  })
}

fn check_a_sorted_file() {
  title = "A sorted file"
  records = rising(300_000)
  expect_within(2, title, records, shuffled(records))

  expected = rebalance.Neighborhood {
    kind: :safe,
    neighbors: [290001, 289999, 290002, 289998, 290003],
  }

  if rebalance.classify(records, "faulty")[290_000] != expected { fail WrongNeighbors { title } }
}

fn check_a_log() {
  var rng = random.new(4)
  log = List.filled_by(500_000, time => Record {
    label: if rng.float() < 0.02 { "faulty" } else { "good" },
    numbers: [F64(time), rng.normal(), rng.normal()],
  })

  expect_within(2, "A log in time order", log, shuffled(log), Options {
    units: Map.of_pairs([(0, 60.0)]),
  })
}

// The rare records are at one end of a number, or spread along it.
fn check_any_order() {
  var rng = random.new(5)
  spread = List.filled_by(120_000, at => Record {
    label: if rng.below(30) == 0 { "faulty" } else { "good" },
    numbers: [F64(at)],
    categories: ["shift {at / 10_000}"],
  })

  for (sort, records) in [("at one end", rising(120_000)), ("spread out", spread)] {
    middle = F64(records.size / 2)
    orders = [
      ("Rising", copy records),
      ("Falling", records.reversed()),
      ("From both ends", records.sorted_by(record => -(record.numbers[0] - middle).abs())),
      ("From the middle", records.sorted_by(record => (record.numbers[0] - middle).abs())),
      ("In 16 sorted runs", records.sorted_by(record => record.numbers[0].floor_mod(16.0))),
      ("By label", records.sorted_by(record => record.label[..])),
    ]

    ordinary = shuffled(records)
    for (order, ordered) in orders { expect_within(2, "{order}, {sort}", ordered, ordinary) }
  }
}

fn main() {
  check_any_order()
  check_a_sorted_file()
  check_a_log()
  check_any_wild_record()
  check_the_largest_float()
}
