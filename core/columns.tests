import ./samples { training_in }

test "there's a column for each feature of weight above 0, with its weight and unit" {
  records = [
    Record { label: "a", numbers: [1.0, 2.0, 3.0], categories: ["steel", "x"] },
    Record { label: "b", numbers: [4.0, 5.0, 6.0], categories: ["brass", "y"] },
  ]

  description = Description {
    weights: Map.of_pairs([(:number(1), 0.0), (:number(2), 2.0), (:category(0), -0.0)]),
    units: Map.of_pairs([(1, 7.0), (2, 0.1)]),
    steps: Map.of_pairs([(0, 1.0)]),
  }

  found = Columns.new(training_in(records), description)
  expect found.labels == ["a", "b"]
  expect found.numbers == [
    NumberColumn { values: [1.0, 4.0], weight: 1.0, unit: none },
    NumberColumn { values: [3.0, 6.0], weight: 2.0, unit: 0.1 },
  ]

  expect found.categories == [CategoryColumn { values: ["x", "y"], weight: 1.0 }]
}

test "no records have no columns" {
  found = Columns.new([], Description {})
  expect found.labels.is_empty() and found.numbers.is_empty() and found.categories.is_empty()
}
