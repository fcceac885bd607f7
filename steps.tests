const thousands = Step { unit: :thousands, places: 1, label: "K" }
const millions = Step { unit: :millions, places: 1, label: "M" }

test "a step begins where the digits before it would round up to its start" {
  expect largest_before([thousands, millions], 0, Digits {}) == 999.499999999999
  expect largest_before([thousands, millions], 1, Digits {}) == 999_949.999999999
  expect largest_before([Step { ..millions, start: :hundred }], 0, Digits {}) == 99_999_999.4999999
  expect largest_before([Step { unit: :ones }], 0, Digits {}) == 0.499999999999999
}

test "optional places count in the rounding, up to the 15th digit" {
  finer = Step { ..thousands, optional_places: 1 }
  expect largest_before([finer, millions], 1, Digits {}) == 999_994.999999999
  expect largest_before([thousands], 0, Digits { optional_places: 30 }) == 999.999999999999
}

test "a step has its own places, and the display's grouping and width" {
  own = Digits { places: 2, optional_places: 3, min_width: 5, is_grouped: true }
  expect millions.digits(own).code() == "00,000.0,,"
}
