test "text that reads as a sign" {
  expect Look { prefix: each("-", " −", "$-", "-$", "–") }.has_sign_in_text()
  expect Look { suffix: " -" }.has_sign_in_text()
  expect Look { prefix: "($", suffix: "K)" }.has_sign_in_text()
  expect Look { digits: none, prefix: "(loss)" }.has_sign_in_text()
}

test "text that doesn't" {
  expect not Look {
    prefix: each("", "$"),
    suffix: each(".-", " (est.)", "-ish"),
  }.has_sign_in_text()

  expect not Look { prefix: "(est.) " }.has_sign_in_text()
  expect not Look { prefix: "(a) ", suffix: " (b)" }.has_sign_in_text()
}
