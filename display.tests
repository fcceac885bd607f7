test "the sign only sets displays apart where there are negative numbers" {
  losses = Display { sign: :parentheses }
  expect losses.agrees_with(Display {}, Range.at_least(0))
  expect not losses.agrees_with(Display {}, Range.at_least(-1))
  expect not Display { color: :red }.agrees_with(Display {}, Range.at_least(0))
}

test "text that reads as a sign" {
  expect Display { prefix: each("-", " −", "$-", "-$", "–") }.look().has_sign_in_text()
  expect Display { suffix: " -" }.look().has_sign_in_text()
  expect Display { prefix: "($", suffix: "K)" }.look().has_sign_in_text()
  expect Display.only_text("(loss)").look().has_sign_in_text()
}

test "text that doesn't" {
  expect not Display { prefix: each("", "$"), suffix: each(".-", " (est.)", "-ish") }.look()
    .has_sign_in_text()

  expect not Display { prefix: "(est.) " }.look().has_sign_in_text()
  expect not Display { prefix: "(a) ", suffix: " (b)" }.look().has_sign_in_text()
}

test "control characters" {
  expect Display { suffix: "a{Char(u8(0))}" }.has_unstorable_text()
  expect not Display { prefix: "a\n\té" }.has_unstorable_text()
}
