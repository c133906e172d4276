// 1,000 L aboard, in tanks that hold 1,200, and 300 L at the Shelf.
fn stocked() -> Books {
  var books = Books.new()
  books.post(Line { supplied: 1_300, carried: 1_000, cached: 300 }, "Shelf", 1_200)
  books
}

test "each line adds to the totals" {
  var books = stocked()
  books.post(Line { carried: -400, cached: 400 }, "Glacier", 1_200)
  books.post(Line { carried: -110, burned: 100, difference: 10 }, "Glacier", 1_200)
  expect books.totals()
    == Line { supplied: 1_300, carried: 490, cached: 700, burned: 100, difference: 10 }
  expect books.stock_at("Shelf") == 300 and books.stock_at("Glacier") == 400
}

test "fuel can't be taken from where it isn't, or put where it doesn't fit" {
  var books = stocked()
  expect books.post(
    Line { carried: -1_001, burned: 1_001 },
    "Shelf",
    1_200,
  ) fails :not_enough_aboard
  expect books.post(Line { carried: 1, cached: -1 }, "Glacier", 1_200) fails :not_enough_in_depot
  expect books.post(Line { carried: 201, cached: -201 }, "Shelf", 1_200) fails :over_capacity
  expect books.post(
    Line { supplied: 4_999_701, cached: 4_999_701 },
    "Shelf",
    1_200,
  ) fails :depot_full
  expect books == stocked()
}

test "a depot that's been emptied is no longer listed" {
  var books = stocked()
  books.post(Line { carried: 300, cached: -300 }, "Shelf", 1_300)
  expect books.depots.is_empty()
}
