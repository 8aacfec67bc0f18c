// Thins two common classes of about 100,000 records each, with 24 numbers. That's only quick if
// neither is searched for neighbors, so it counts the searches. It prints the time, and that for
// one common class of the same size.

import rebalance
import ../bench/made_up { Sizes, make_parts }

data WrongRecordsClassed { count: Int }

const faulty = 50
const common = 200_000

fn thin_grades(grade_b: Size) {
  var parts = make_parts(Sizes { faulty, good: common }, [1.0; 24])
  for at, edit part in parts[faulty..] {
    part.label = if at < common - grade_b { "A" } else { "B" }
  }

  targets: rebalance.Targets =
    Map.of_pairs([("faulty", 5000), ("A", 5000), ("B", min(grade_b, 5000))])
  start = Clock.monotonic()
  dataset = rebalance.to_targets(parts, targets)
  Console.print("{common - grade_b} of A and {grade_b} of B in {Clock.monotonic() - start}")

  count = dataset.neighborhoods.count(found => found is not none)
  if count != faulty or dataset.neighborhoods[..faulty].any(found => found is none) {
    fail WrongRecordsClassed { count }
  }
}

fn main() {
  thin_grades(0)
  thin_grades(90_000)
}
