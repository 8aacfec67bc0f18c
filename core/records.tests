const bolt = Record { label: "good", numbers: [1.0, 2.0], categories: ["steel"] }

test "records with the same features are usable, and so are none at all" {
  check([bolt, bolt])
  check([])
}

test "a record with other features is refused" {
  expect check([bolt, Record { ..bolt, numbers: [1.0] }]) fails BadRecord {
    position: 1,
    flaw: :number_count(2, 1),
  }

  expect check([bolt, bolt, Record { ..bolt, categories: [] }]) fails BadRecord {
    position: 2,
    flaw: :category_count(1, 0),
  }
}

test "a number that isn't finite is refused" {
  bad = each(F64.nan(), F64.infinity(), -F64.infinity())
  expect check([Record { ..bolt, numbers: [1.0, bad] }]) fails BadRecord {
    position: 0,
    flaw: :not_finite(1),
  }
}

test "a test record may hold anything" {
  check([Record { label: "good", numbers: [F64.nan()], is_test: true }, bolt])
}

fn message(flaw: Flaw) -> Text { BadRecord { position: 7, flaw }.text() }

expect message(:number_count(2, 1)) == "record 7 has 1 number, but the first training record has 2"

expect message(:category_count(1, 0))
  == "record 7 has 0 categories, but the first training record has 1"

expect message(:not_finite(3)) == "record 7 has a NaN or an infinity as number 3"
