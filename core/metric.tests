import ./features { Description }
import ./plain { Ruler }
import ./records { Record }
import ./samples { awkward, line, points_in, training_in }

// Tries each way of comparing by itself, on any two records.
fn expect_exact_comparisons(records: [Record], description: Description) {
  counted = Columns.new(training_in(records), description)
  (metric, points, ruler) =
    (Metric.new(counted), points_in(counted), Ruler.new(records, description))
  for slot, own in points {
    distances = records.map(other => ruler.distance(records[slot], other))
    estimates = points.map(other => metric.estimate(own, other))
    for i, a in points {
      for j, b in points {
        order = distances[i].compare(distances[j])
        expect metric.compare(own, a, b) == order and metric.compare_exactly(own, a, b) == order
        if metric.compare_estimates(estimates[i], estimates[j]) is some(sure) {
          expect sure == order
        }
      }
    }
  }
}

test "each comparison is exact, or else says that it isn't sure" (seed: Int) {
  (records, description) = awkward(seed, 6)
  expect_exact_comparisons(records, description)
}

test "gaps in different units can tie, at any scale" {
  // From the first record, the next three are (5, 0), (3, 4) and (-4, 3) units away.
  size = each(1.0, 1_000_000_007.0, F64.ldexp(1.0, -550), 5e-324, F64.ldexp(1.0, 900))
  records = [(0.0, 0.0), (15.0, 0.0), (9.0, 28.0), (-12.0, 21.0), (1.0, 1.0)].map(
    ((x, y)) => Record { label: "a", numbers: [x * size, y * size] }
  )
  description = Description {
    weights: Map.of_pairs([(:number(0), 0.3), (:number(1), 0.3)]),
    units: Map.of_pairs([(0, 3.0 * size), (1, 7.0 * size)]),
  }

  expect_exact_comparisons(records, description)
}

test "floats settle a tie of whole numbers, and see past a huge number" {
  records = line("a", [0.0, 3.0, -3.0, 4.0, each(9.0, F64.max_value())])
  counted = Columns.new(training_in(records), Description {})
  (metric, points) = (Metric.new(counted), points_in(counted))
  (excess, rounded) = metric.groups[0].excess(points[0], points[1], points[2])
  expect excess.is_zero() and rounded.is_zero()
  (near, far) = (metric.estimate(points[0], points[1]), metric.estimate(points[0], points[3]))
  expect metric.compare_estimates(near, far) == -1
}

test "whole numbers are told apart where their squares are too long for a float" {
  // From the first record, the second's distance is just 1 more than the third's.
  m = F64((1 << each(20..40)) + 12_345)
  records = [(0.0, 0.0), (2.0 * m + 1.0, m - 1.0), (m + 1.0, 2.0 * m)].map(((x, y)) => Record {
    label: "a",
    numbers: [x, y],
  })

  expect_exact_comparisons(records, Description { units: Map.of_pairs([(0, 1.0), (1, 1.0)]) })
}
