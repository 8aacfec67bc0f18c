import random
import ./columns { Columns }
import ./features { Description }
import ./plain { Ruler }
import ./records { Record }
import ./samples { awkward, codes_of, points_in, training_in }

data Bench { sieve: Sieve, metric: Metric, points: List<Point> }

// The sieve has the records in reverse, so that no slot is mistaken for an index.
fn Bench.new(records: [Record], description: Description = Description {}) -> Bench {
  counted = Columns.new(training_in(records), description)
  slots = List.filled_by(records.size, at => Size(records.size - 1 - at))
  categories = counted.categories.map(column => codes_of(column.values))
  Bench {
    sieve: Sieve.new(slots, codes_of(counted.labels), counted.numbers, categories),
    metric: Metric.new(counted),
    points: points_in(counted),
  }
}

fn Bench.sift(self, own: Size, rival: Size, start: Size = 0) -> List<Size> {
  @sieve.sift(@metric, @points[own], @points[rival], rival, start, @points.size)
}

test "no record is ruled out that comes before the rival" (seed: Int) {
  (records, description) = awkward(seed, 50)
  (bench, ruler) = (Bench.new(records, description), Ruler.new(records, description))
  for own in 0..3 {
    order = ruler.nearest(records, own, records.size)
    for at, rival in order {
      kept = bench.sift(own, rival)
      expect order[..at].all(nearer => kept.has(nearer))
    }
  }
}

test "every farther record is ruled out, whatever a wild one holds, in any block" {
  var rng = random.new(1)
  kinds = each(1, 2, 1 << 40)
  var records = List.filled_by(2 * block_size + 7, _ => Record {
    label: "a",
    numbers: [rng.normal(), rng.normal()],
    categories: ["kind {rng.below(kinds)}"],
  })

  wild = each(0.0, 1e20, 1e157, F64.max_value())
  records[1].numbers = [wild, -wild]
  order = Ruler.new(records, Description {}).nearest(records, 0, 11)

  // A few farther ones may get through the last block, which is too short to try a second lens on.
  start = each(0, 3)
  kept = Bench.new(records).sift(0, order[10], start).filter(slot => slot >= 7)
  expected = order.filter(slot => 7 <= slot < records.size - start)
  expect kept.sorted() == expected.sorted()
}

test "of the records that differ from the rival in no way that counts, the losers are ruled out" {
  records = List.filled_by(8, at => Record {
    label: if at % 2 == 0 { "a" } else { "b" },
    numbers: [1.0],
    categories: ["part {at}"],
  })

  expect Bench.new(records).sift(0, 3) == [6, 4, 3, 2, 1, 0]
}

test "a number that's a hair less than the rival's category gets through" {
  own = Record { label: "a", numbers: [0.0], categories: ["steel"] }
  unit = F64(each(1..50))
  records = [
    own,
    Record { ..own, categories: ["brass"] },
    Record { ..own, numbers: [unit.nextafter(0.0)] },
  ]

  expect Bench.new(records, Description { units: Map.of_pairs([(0, unit)]) }).sift(0, 1).has(2)
}

test "a record that trades the rival's category for a slightly lighter one gets through" {
  weight = 0.3 + F64(each(0..20))
  records = [["a", "a"], ["b", "a"], ["a", "b"]].map(row => Record {
    label: "a",
    categories: row.map(text => Text(text)),
  })

  weights: features.Weights =
    Map.of_pairs([(:category(0), weight), (:category(1), weight.nextafter(0.0))])
  expect Bench.new(records, Description { weights }).sift(0, 1).has(2)
}
