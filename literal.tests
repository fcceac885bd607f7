test "symbols that would scale or stand for digits are quoted" {
  expect quoted("%") == `"%"`
  expect quoted(",0#?.E+;[Red]@*_") == `",0#?.E+;[Red]@*_"`
  expect quoted("€ 万") == `"€ 万"`
  expect quoted("") == ""
}

test "quote marks and backslashes are escaped outside the quotes" {
  expect quoted(`"`) == `\"`
  expect quoted(`5"0`) == `"5"\""0"`
  expect quoted(`é\"%`) == `"é"\\\""%"`
}

test "an underscore is only escaped where it could start one of a workbook's escapes" {
  expect quoted("_x0041_") == `\_"x0041_"`
  expect quoted("a__x") == `"a_"\_"x"`
  expect quoted("a_b_") == `"a_b_"`
}

test "any text can be quoted" (text: Text) { expect quoted(text).size >= text.size }

const bits = ["a", "_", "x", `"`, `\`, "é"]
type Bit = Int where 0 <= it < 6

test "joining two texts never makes their code longer" (start: List<Bit>, rest: List<Bit>) {
  (a, b) = (start.map(bit => bits[bit]).join(""), rest.map(bit => bits[bit]).join(""))
  for (left, right) in [(a, b), ("{a}_", "x{b}")] {
    expect tightly_quoted(left + right).size <= quoted(left).size + quoted(right).size
  }
}
