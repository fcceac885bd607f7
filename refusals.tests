import ./bands { bands_for }

fn check_one(range: Range) {
  check_rules([Rule { range, display: Display {} }], Display {})
}

test "bad ranges are refused" {
  bound = each(0.1 + 0.2, F64.nan(), F64.infinity(), -F64.infinity())
  expect check_one(Range.exactly(bound)) fails :unwritable_bound(_)
  expect check_one(Range.above(1).and_at_most(1)) fails :empty_range(_)
}

test "a bound that a spreadsheet would change is refused at either end" {
  bound = each(0.1 + 0.2, 5e-324, -1e308)
  range = each(Range.above(bound), Range.at_least(bound), Range.below(bound), Range.at_most(bound))
  expect check_one(range) fails :unwritable_bound(_)
}

// Returns how many bands there are, once their text has passed.
fn count_checked(range: Range, display: Display) -> Int {
  merged = bands_for([Rule { range, display }], Display {})
  check_text(merged)
  merged.size
}

test "a dash is fine for zero, but not as a negative number's second sign" {
  dash = Display.only_text("-")
  near_zero = Range.above(-1).and_below(1)
  expect count_checked(Range.exactly(0), dash) == 3
  expect count_checked(near_zero, dash) fails :sign_in_text(_)
  expect count_checked(near_zero, Display { ..dash, sign: :hidden }) == 3
}

expect count_checked(Range.everything(), Display { suffix: "\r" }) fails :control_character(_)
