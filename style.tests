test "the sign only sets styles apart where there are negative numbers" {
  losses = Style { sign: :parentheses }
  expect losses.agrees_with(Style {}, Range.at_least(0))
  expect not losses.agrees_with(Style {}, Range.at_least(-1))
  expect not Style { look: Look { color: :red } }.agrees_with(Style {}, Range.at_least(0))
}
