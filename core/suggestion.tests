import ./samples { line, look_alikes, scatter, training_in }

fn suggest(records: [Record], label: Str) -> Weights { weights_for(training_in(records), label) }

test "the square is exact before it's rounded down" {
  records = line("faulty", [0.0; 7]) + line("faulty", [1.0; 3]) + line("good", [1.0])
  expect suggest(records, "faulty").values() == [0.49]

  // These are as large as two groups can be.
  tenth = i128(1 << 52) * (1 << 52)
  for tenths in 2..=10 {
    expect square(tenths * tenth, 10 * tenth) == F64(tenths * tenths) / 100.0
    expect square(tenths * tenth - 1, 10 * tenth) == F64(tenths * tenths - 1) / 100.0
  }
}

test "a class that lies in the middle, or at both ends, is wholly separated" {
  records = line("ends", [-F64.max_value(), F64.max_value()]) + line("middle", [0.0, 5e-324])
  expect suggest(records, each("ends", "middle")).values() == [1.0]
}

test "0 and -0 are one value" {
  expect suggest(line("a", [0.0]) + line("b", [-0.0]), each("a", "b")).values() == [0.01]
}

test "records with no features get no weights" {
  expect suggest([Record { label: "a" }, Record { label: "b" }], "a").is_empty()
}

test "the failure says which group is empty" {
  expect "{EmptyGroup { label: "worn", group: :own }}"
    == "no weights can be suggested for class \"worn\": it has no training records"
  expect "{EmptyGroup { label: "worn", group: :others }}"
    == "no weights can be suggested for class \"worn\": there are no other training records"
}

// The plain version tries every range and every value, and then every hundredth.
fn plain_weights(records: [Record], label: Str) -> Weights {
  own = records.filter(record => not record.is_test and record.label == label)
  others = records.filter(record => not record.is_test and record.label != label)
  all = own + others

  var weights: Weights = Map()
  for column in 0..own[0].numbers.size {
    xs = all.map(record => record.numbers[column])
    weights[:number(column)] = xs
        .flat_map(
          low => xs.map(
            high => plain_weight(own, others, record => low <= record.numbers[column] <= high)
          )
        )
        .max()
      else panic("there are records")
  }

  for column in 0..own[0].categories.size {
    weights[:category(column)] = all
        .map(
          one => plain_weight(
            own,
            others,
            record => record.categories[column] == one.categories[column],
          )
        )
        .max()
      else panic("there are records")
  }

  weights
}

fn plain_weight(own: [Record], others: [Record], is_in: fn(Record) -> Bool) -> F64 {
  difference = own.count(is_in) * others.size - others.count(is_in) * own.size
  for hundredths in reverse 2..101 {
    if hundredths * (own.size * others.size).pow(2) <= 100 * difference.pow(2) {
      return F64(hundredths) / 100.0
    }
  }

  0.01
}

test "the weights are the plain version's" (seed: Int, size: u8) {
  (records, label) =
    each((scatter(seed, size % 30), "worn"), (look_alikes(seed, size % 30), "steel"))
  training = records.filter(record => not record.is_test)
  if training.all(record => record.label != label) {
    expect suggest(records, label) fails EmptyGroup { group: :own, .. }
  } else if training.all(record => record.label == label) {
    expect suggest(records, label) fails EmptyGroup { group: :others, .. }
  } else {
    expect suggest(records, label) == plain_weights(records, label)
  }
}
