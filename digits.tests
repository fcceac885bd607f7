import ./tests/helpers { has_only_zeros }

test "placeholders" {
  expect Digits {}.code() == "0"
  expect Digits { is_grouped: true, places: 2 }.code() == "#,##0.00"
  expect Digits { places: 1, optional_places: 2 }.code() == "0.0##"
  expect Digits { places: 1, scale: :millions }.code() == "0.0,,"
  expect Digits { is_grouped: true, scale: :thousands }.code() == "#,##0,"
  expect Digits { scale: :percent }.code() == "0%"
  expect Digits { min_width: 5 }.code() == "00000"
  expect Digits { min_width: 5, is_grouped: true }.code() == "00,000"
}

test "halves round away from zero, by their decimal digits" {
  expect Digits {}.show(2.5) == "3" and Digits {}.show(-2.5) == "3"
  expect Digits {}.show(2.49) == "2"
  expect Digits { places: 2 }.show(1.005) == "1.01"
  expect Digits { places: 1, is_grouped: true }.show(999.95) == "1,000.0"
}

test "scaling" {
  expect Digits { places: 1, scale: :thousands }.show(12_450) == "12.5"
  expect Digits { scale: :trillions }.show(499e9) == "0"
  expect Digits { places: 1, scale: :percent }.show(0.0725) == "7.3%"
}

test "optional places drop their zeros but keep the point" {
  expect Digits { places: 1, optional_places: 2 }.show(1.25) == "1.25"
  expect Digits { places: 1, optional_places: 2 }.show(100) == "100.0"
  expect Digits { optional_places: 2 }.show(50) == "50."
}

test "padding" {
  expect Digits { min_width: 5, is_grouped: true }.show(42) == "00,042"
  expect Digits { places: 3 }.show(0) == "0.000"
}

test "only 15 significant digits are shown" {
  expect Digits { places: 17 }.show(0.1 + 0.2) == "0.30000000000000000"
  expect Digits {}.show(1234567890123456.0) == "1234567890123460"
  expect Digits {}.show(1e300) == "1" + "0".repeat(300)
  expect Digits { places: 30 }.show(5e-324) == "0." + "0".repeat(30)
}

test "nothing from the smallest visible number up rounds to zero" (digits: Digits, value: F64) {
  smallest = digits.smallest_visible()
  expect not digits.rounds_to_zero(smallest) and digits.rounds_to_zero(smallest * 0.999)
  if value.is_finite() and value.abs() >= smallest { expect not digits.rounds_to_zero(value) }
  if value.is_finite() {
    expect digits.rounds_to_zero(value) == has_only_zeros(digits.show(value))
  }
}

test "at every scale and place, a number rounds to zero just when it shows only zeros" {
  digits = Digits { places: each(0..=30), scale: each(Scale.all) }
  smallest = digits.smallest_visible()
  largest = digits.largest_invisible()
  edges = [smallest, smallest.nextafter(0), largest, largest.nextafter(smallest)]
  for size in edges[..] + [smallest * 0.999_999_999_999_99, 5e-324, 1e308] {
    expect digits.rounds_to_zero(-size) == has_only_zeros(digits.show(-size))
  }
}

test "which numbers a spreadsheet reads back" {
  expect is_writable(each(0.0, -0.1, 999_999_999_999_999.0, 1e307, 1e-307))
  expect not is_writable(each(0.1 + 0.2, 1234567890123456.0, 1e308, 5e-324, F64.nan()))
}

// Whether the number shows as at least 10 to this power, going by how many digits it shows.
fn shows_power(digits: Digits, value: F64, magnitude: Magnitude) -> Bool {
  significant = digits.show(value).bytes.filter(byte => byte.is_digit())
  size = significant.size - significant.skip(0, "0")
  size > 0 and size - digits.places - digits.scale.power > magnitude
}

test "at every scale and place, a power of ten is first shown by the next number of 15 digits" {
  digits = Digits { places: each(0..=30), scale: each(Scale.all) }
  for magnitude in 0..=14 {
    largest = digits.largest_under(magnitude)
    (significand, exponent) = largest.decimal_digits() else panic("it's finite")
    expect "{significand}".size == 15 and is_writable(largest)
    expect not shows_power(digits, largest, magnitude)
    expect shows_power(digits, F64.from_decimal(significand + 1, exponent), magnitude)
  }
}
