test "a label is written out as part of the suffix, or with no digits, of the prefix" {
  display = Display { prefix: "a", label: "b", suffix: "c" }
  expect display.written_out(0).look == Look { prefix: "a", suffix: "bc" }
  expect Display { ..display, digits: none }.written_out(0).look
    == Look { digits: none, prefix: "abc" }
}
