import ./tests/helpers { suffixed }

fn shown(format: Format, values: [F64]) -> List<Text> {
  format.previews(values).map(preview => preview.text)
}

test "one display for every number" {
  money = Display {
    digits: Digits { places: 2, is_grouped: true },
    prefix: "$",
    sign: :parentheses,
  }

  format = compile([], money)
  expect format.code() == `"$"#,##0.00;("$"#,##0.00)`
  expect format.extra_rules.is_empty()
  expect shown(format, [1234.5, -0.0, -0.001]) == ["$1,234.50", "$0.00", "($0.00)"]
}

test "a negative number that rounds to zero keeps its sign unless asked not to" {
  expect compile([], Display {}).code() == "0;-0"
  expect shown(compile([], Display {}), [-0.2, -0.5]) == ["-0", "-1"]

  relaxed = compile([], Display { sign: :minus_unless_zero })
  expect relaxed.code() == "0"
  expect shown(relaxed, [-0.2, -0.5]) == ["0", "-1"]
}

test "a preview rounds the shortest decimal that reads back as the number" {
  // The stored number is 38.549999999999947, whose first 15 digits would give 38.5.
  expect shown(compile([], Display { digits: Digits { places: 1 } }), [38.54999999999995])
    == ["38.6"]
}

test "a literal percent sign doesn't scale" {
  expect shown(compile([], Display { suffix: "%" }), [5]) == ["5%"]
  expect shown(compile([], Display { digits: Digits { scale: :percent } }), [5]) == ["500%"]
}

test "ranges that don't fit the code get extra rules" {
  format = compile([
    suffixed(Range.below(-1e21), "a"),
    suffixed(Range.at_least(-1e21).and_at_most(-5), "b"),
    suffixed(Range.above(-5).and_below(0), "c"),
    suffixed(Range.exactly(0), "d"),
    suffixed(Range.above(0).and_below(5), "e"),
    suffixed(Range.exactly(5), "f"),
    suffixed(Range.above(5), "g"),
  ])

  rules = format.extra_rules.map(rule => "{rule.formula("B2")} {rule.code()}")
  expect rules.has(`AND(ISNUMBER(B2),B2<-1E+21) 0"a"`)
  expect rules.has(`AND(ISNUMBER(B2),B2>=-1E+21,B2<=-5) 0"b"`)
  expect rules.has(`AND(ISNUMBER(B2),B2=5) 0"f"`)
  expect rules.has(`AND(ISNUMBER(B2),B2>5) 0"g"`)
  expect shown(format, [-5, -4, 0, 4, 5, 6]) == ["-5b", "-4c", "0d", "4e", "5f", "6g"]
}

test "a preview has the color" {
  format = compile([Rule { range: Range.below(0), display: Display { color: :red } }], Display {})
  expect format.preview(-3) == Preview { value: -3, text: "-3", color: :red }
  expect format.preview(3).color is none
  expect format.preview(each(F64.nan(), F64.infinity())) fails :not_finite(_)
  expect format.previews([1, -F64.infinity()]) fails :not_finite(_)
  expect format.previews([]).is_empty()
}

test "a code may have 255 characters, and no more" {
  longest = Display { suffix: "x".repeat(252), sign: :minus_unless_zero }
  expect compile([], longest).code().size == 255
  expect compile([], Display { ..longest, suffix: "x".repeat(253) }) fails :too_long(_)
}

const dash_for_zero = Rule { range: Range.exactly(0), display: Display.only_text("-") }

fn scaled(range: Range, scale: Scale, suffix: Str) -> Rule {
  Rule { range, display: Display { digits: Digits { places: 1, scale }, suffix } }
}

const thousands = scaled(Range.at_least(1_000).and_below(1_000_000), :thousands, "K")
const millions = scaled(Range.at_least(1_000_000), :millions, "M")
const plain = Display { sign: :minus_unless_zero }

test "losses in parentheses and a dash for zero need no conditions" {
  grouped = Display { digits: Digits { is_grouped: true } }
  losses = Rule {
    range: Range.below(0),
    display: Display { ..grouped, color: :red, sign: :parentheses },
  }

  format = compile([dash_for_zero, losses], grouped)
  expect format.code() == `#,##0;[Red](#,##0);"-"`
  expect format.extra_rules.is_empty()
}

test "thousands and millions fit in one code" {
  format = compile([millions, thousands], plain)
  expect format.code() == `[<1000]0;[<1000000]0.0,"K";0.0,,"M"`
  expect format.extra_rules.is_empty()
  expect shown(format, [-5, 999, 1_000, 1_000_000]) == ["-5", "999", "1.0K", "1.0M"]
}

test "ranges on both sides of zero share a section" {
  negative_thousands = scaled(Range.at_most(-1_000), :thousands, "K")
  format = compile([negative_thousands, Rule { ..thousands, range: Range.at_least(1_000) }], plain)
  expect format.code() == `[<=-1000]-0.0,"K";[<1000]0;0.0,"K"`
  expect format.extra_rules.is_empty()
  expect shown(format, [-1_000, -999, 1_000]) == ["-1.0K", "-999", "1.0K"]
}

test "single values are picked out of a range" {
  format = compile([dash_for_zero, suffixed(Range.exactly(1), " day")], Display {
    ..plain,
    suffix: " days",
  })

  expect format.code() == `[=0]"-";[=1]0" day";0" days"`
  expect format.extra_rules.is_empty()
}

test "negative numbers that all round to zero need no extra rule" {
  blue = Rule { range: Range.above(-0.4).and_below(0), display: Display { ..plain, color: :blue } }
  format = compile([blue], Display {})
  expect format.code() == "[<=-0.4]-0;[Blue][<0]0;0" and format.extra_rules.is_empty()
  expect shown(format, [-5, -0.4, -0.39, 0]) == ["-5", "-0", "0", "0"]
  expect format.previews([-5, -0.4, -0.39, 0]).map(it => it.color) == [none, none, :blue, none]
}

test "nor do those that round to zero in thousands" {
  display = Display { digits: Digits { scale: :thousands }, suffix: "K" }
  blue = Display { ..display, color: :blue, sign: :minus_unless_zero }
  format = compile([Rule { range: Range.at_least(-400).and_below(0), display: blue }], display)
  expect format.extra_rules.is_empty()
  expect shown(format, [-401, -400, 5000]) == ["-0K", "0K", "5K"]
  expect format.previews([-401, -400, 5000]).map(it => it.color) == [none, :blue, none]
}

test "a hidden sign needs no section of its own where the numbers all round to zero" {
  small = Range.above(-0.4).and_below(0.4)
  blue = Rule { range: small, display: Display { color: :blue, sign: :hidden } }
  format = compile([blue], Display {})
  expect format.code() == "[<=-0.4]-0;[Blue][<0.4]0;0" and format.extra_rules.is_empty()
}

test "a section for numbers that round to zero doesn't catch a larger loss" {
  blue = Rule { range: Range.above(-0.4).and_below(0), display: Display { ..plain, color: :blue } }
  format = compile([blue, dash_for_zero], Display {})

  // With `0;[Blue]0;"-"`, a viewer that ignores extra rules would show -5 as 5.
  expect format.code() == `0;-0;"-"`
  expect format.extra_rules.map(rule => rule.range) == [blue.range]
}

test "when they don't all fit, the code keeps the ranges nearest to zero" {
  format = compile([millions, thousands, dash_for_zero], Display { sign: :parentheses })
  expect format.code() == `0;(0);"-"`
  expect format.extra_rules.map(rule => rule.range) == [thousands.range, millions.range]
}

test "of two ranges as near to zero, the code keeps the positive one" {
  loss = suffixed(Range.at_most(-1), "a".repeat(200))
  format = compile([loss, suffixed(Range.at_least(1), "b".repeat(200))], plain)
  expect format.extra_rules.map(rule => rule.range) == [loss.range]
}

test "the search reaches the eighth range from zero" {
  // The six in between are too long to share a code.
  between = List.filled_by(
    6,
    n => suffixed(Range.above(F64(n + 1)).and_at_most(F64(n + 2)), "{n}".repeat(250)),
  )
  format = compile(between + [suffixed(Range.above(7), "far")], plain)
  expect format.code() == `[>7]0"far";0` and format.extra_rules.size == 6
}

test "ranges whose signs show alike don't use up the search" {
  (unit, sign) = each((-1.0, Sign.minus), (-0.01, Sign.hidden))
  alike = List.filled_by(10, n => Rule {
    range: Range.exactly(unit * F64(n + 1)),
    display: Display { sign },
  })

  format = compile(alike + [suffixed(Range.below(-100), "far")], plain)
  expect format.extra_rules.is_empty()
  expect shown(format, [-101, -5, -0.05]) == ["-101far", "-5", "0"]
}

test "sections that are too long together are split up" {
  long = [suffixed(Range.exactly(1), "a".repeat(200)), suffixed(Range.exactly(2), "b".repeat(200))]
  format = compile(long, plain)
  expect format.code().size <= 255 and format.extra_rules.size == 1
}

test "a long display isn't written twice to make its minus certain" {
  far = suffixed(each(Range.below(-10), Range.at_most(-10)), "far")
  format = compile([far], Display { ..plain, suffix: "x".repeat(130) })
  expect format.extra_rules.is_empty()
  expect format.code().ends_with(`x";0`)
  expect shown(format, [-11, -5]) == ["-11far", "-5" + "x".repeat(130)]
}

test "a long bound isn't written twice to make a minus certain" {
  losses = Rule { range: Range.below(-1_000_000), display: Display { sign: :parentheses } }
  suffix = "x".repeat(each(224..=230))
  format = compile([losses], Display { ..plain, suffix })
  expect format.extra_rules.is_empty()
  expect shown(format, [-2_000_000, -5]) == ["(2000000)", "-5{suffix}"]
}

test "sections that come to exactly 255 characters stay in one code" {
  first = suffixed(Range.exactly(1), "a".repeat(119))
  full = compile([first, suffixed(Range.exactly(2), "b".repeat(119))], plain)
  expect full.code().size == 255 and full.extra_rules.is_empty()

  over = compile([first, suffixed(Range.exactly(2), "b".repeat(120))], plain)
  expect over.code() == `[=1]0"` + "a".repeat(119) + `";0`
  expect over.extra_rules.map(rule => rule.range) == [Range.exactly(2)]
}

test "an extra rule's code may have 255 characters, counted in UTF-16 units" {
  suffix = each("x".repeat(252), "€".repeat(252), "😀".repeat(126), `"`.repeat(126))
  format = compile([suffixed(Range.above(1), suffix)], plain)
  expect format.extra_rules.size == 1 and shown(format, [2]) == ["2{suffix}"]
  expect compile([suffixed(Range.above(1), "{suffix}x")], plain) fails :too_long(Range.above(1))
}

test "losses and gains that only fit apart aren't refused for looking alike" {
  gains = Display { suffix: "x".repeat(130) }
  losses = Rule { range: Range.below(0), display: Display { ..gains, sign: :parentheses } }
  format = compile([losses], gains)
  expect format.code() == `0"` + gains.suffix + `"`
  expect format.extra_rules.map(rule => rule.range) == [losses.range]
  expect shown(format, [-5, 0]) == ["(5{gains.suffix})", "0{gains.suffix}"]
}

test "thousands of ranges" {
  rules = List.filled_by(5_000, n => suffixed(Range.at_least(F64(n)).and_below(F64(n + 1)), "/{n}"))
  format = compile(rules, plain)
  expect format.extra_rules.size == 4_999
  expect shown(format, [0, 1, 4_999, 5_000]) == ["0/0", "1/1", "4999/4999", "5000"]
}
