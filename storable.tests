test "control characters" {
  expect has_unstorable_char("a{Char(u8(0))}")
  expect not has_unstorable_char("a\n\té")
}
