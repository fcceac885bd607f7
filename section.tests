import ./digits { Digits }
import ./style { Sign }

const credit = Sign.mark(Mark { after: " CR" })

const signs: List<Sign> = [
  :minus,
  :minus_unless_zero,
  :parentheses,
  :trailing_minus,
  :hidden,
  credit,
]

fn written(sign: Sign, range: Range, own_minus: OwnMinus) -> Text? {
  style = Style { look: Look { prefix: "$" }, sign }
  Section.showing(style, range, own_minus).map(section => section.code(""))
}

test "where the spreadsheet drops the minus, the section writes the sign" {
  expect written(:minus, Range.below(0), :dropped) == `-"$"0`
  expect written(:parentheses, Range.below(0), :dropped) == `("$"0)`
  expect written(:trailing_minus, Range.below(0), :dropped) == `"$"0-`
  expect written(:hidden, Range.below(0), :dropped) == `"$"0`
  expect written(credit, Range.below(0), :dropped) == `"$"0" CR"`
  expect written(:mark(Mark { before: "▲" }), Range.below(0), :dropped) == `"▲$"0`
}

test "where it adds the minus, no other sign is possible" {
  expect written(:minus_unless_zero, Range.below(0), :added) == `"$"0`
  expect written(each(:parentheses, :trailing_minus, :hidden), Range.below(0), :added) is none
  expect written(credit, each(Range.below(0), Range.exactly(-0.1)), :added) is none
}

test "the two kinds of minus only differ near zero" {
  expect written(:minus, Range.at_most(-0.5), :added) == `"$"0`
  expect written(:minus, Range.at_most(-0.49), :added) is none
  expect written(:minus_unless_zero, Range.at_most(-0.5), :dropped) == `-"$"0`
  expect written(:minus_unless_zero, Range.at_most(-0.49), :dropped) is none
}

test "a minus that's never shown is the same as a hidden one" {
  sign = each(Sign.minus_unless_zero, Sign.hidden)
  expect written(sign, Range.at_least(-0.49).and_below(0), each(:added, :dropped)) == `"$"0`

  // The first number above -0.5 still rounds to -1.
  expect written(:minus_unless_zero, Range.above(-0.5).and_below(0), :dropped) is none
  expect written(:hidden, Range.above(-0.5).and_below(0), :added) is none
}

test "an uncertain minus is never relied on, and other numbers get no sign" {
  expect written(each(signs), Range.below(0), :uncertain) is none
  expect written(each(signs), Range.at_least(0), each(OwnMinus.all)) == `"$"0`
  expect written(:parentheses, Range.at_most(0), :dropped) is none
}

test "a section's code and what it shows" {
  look = Look { digits: Digits { scale: :thousands }, suffix: "K", color: :palette(10) }
  section = Section { look, sign: :parentheses }
  expect section.code("[<0]") == `[Color10][<0](0,"K")`
  expect section.show(-12_500, :dropped) == "(13K)"

  plain = Section { look }
  expect plain.show(-500, :added) == "-1K" and plain.show(-499, :added) == "0K"
  expect Section { look: Look { digits: none } }.code("") == `""`
}
