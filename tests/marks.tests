// Displays with a mark of their own for negative numbers. Each answer is both the preview and what
// the stand-in spreadsheet shows.

import numformat {
  Digits, Display, Mark, MarkFault, Problem, Range, Rule, Sign, compile, standard_steps,
}
import ./helpers { expect_shown, problem_of }

const credit = Sign.mark(Mark { after: " CR" })
const debit = Sign.mark(Mark { after: " DR" })

test "a mark can go after the number, even one that rounds to zero" {
  digits = Digits { places: 2, is_grouped: true }
  format = compile([], Display { digits, prefix: "$", sign: credit })
  expect format.code() == `"$"#,##0.00;"$"#,##0.00" CR"` and format.extra_rules.is_empty()
  expect_shown(format, [
    (-1_234.5, "$1,234.50 CR"),
    (1_234.5, "$1,234.50"),
    (0.0, "$0.00"),
    (-0.0, "$0.00"),
    (-0.001, "$0.00 CR"),
  ])
}

test "a mark can go before the prefix" {
  yen = Display {
    digits: Digits { is_grouped: true },
    prefix: "¥",
    sign: :mark(Mark { before: "▲" }),
  }

  expect_shown(compile([], yen), [(-1_234.0, "▲¥1,234"), (1_234.0, "¥1,234")])
}

test "a mark can be a true minus" {
  digits = Digits { places: 1, scale: :percent }
  format = compile([], Display { digits, sign: :mark(Mark { before: "\u{2212}" }) })
  expect_shown(format, [(-0.125, "\u{2212}12.5%"), (0.125, "12.5%")])
}

test "a mark can go on both sides, outside the suffix" {
  weight = Display { suffix: " kg" }
  losses = Rule {
    range: Range.below(0),
    display: Display { ..weight, color: :red, sign: :mark(Mark { before: "<", after: ">" }) },
  }

  zero = Rule { range: Range.exactly(0), display: Display.only_text("nil") }
  format = compile([losses, zero], weight)
  expect format.extra_rules.is_empty()
  expect_shown(format, [(-1_234.0, "<1234 kg>")], "Red")
  expect_shown(format, [(0.0, "nil"), (5.0, "5 kg")])
}

test "a mark is the same at every step" {
  format = compile([], Display { prefix: "$", steps: standard_steps, sign: credit })
  expect_shown(format, [(-950.0, "$950 CR"), (-999_950.0, "$1.0M CR"), (999_950.0, "$1.0M")])
}

test "a display with only text gets its mark" {
  large = Display { ..Display.only_text("large"), sign: credit }
  format = compile([Rule { range: Range.below(-100), display: large }], Display { sign: credit })
  expect format.code() == `[<-100]"large CR";[<0]0" CR";0` and format.extra_rules.is_empty()
  expect_shown(format, [(-101.0, "large CR"), (-100.0, "100 CR"), (100.0, "100")])
}

fn signed(range: Range, sign: Sign) -> Rule { Rule { range, display: Display { sign } } }

test "different marks only conflict on negative numbers" {
  low = signed(Range.at_most(10), credit)
  format = compile([low, signed(Range.at_least(0), debit)])
  expect_shown(format, [(-5.0, "5 CR"), (5.0, "5"), (50.0, "50")])
  expect compile([low, signed(Range.at_least(-1), credit)]).code() == format.code()

  other = each(debit, Sign.mark(Mark { before: " CR" }), Sign.minus, Sign.hidden)
  shared_range = Range.at_least(-1).and_at_most(10)
  expect compile([low, signed(Range.at_least(-1), other)]) fails :overlap(shared_range)
}

test "a mark that's spelled like another sign shares its section" {
  (mark, sign) = each(
    (Mark { before: "-" }, Sign.minus),
    (Mark { before: "(", after: ")" }, Sign.parentheses),
    (Mark { after: "-" }, Sign.trailing_minus),
  )

  zero = Rule { range: Range.exactly(0), display: Display.only_text("nil") }
  format = compile([signed(Range.below(-5), :mark(mark)), zero], Display { sign })
  expect format.code() == compile([zero], Display { sign }).code()
  expect format.extra_rules.is_empty()
  expect_shown(format, [(-6.0, "{mark.before}6{mark.after}")])

  // It's still another choice of sign.
  expect compile([:mark(mark), sign].map(it => signed(Range.everything(), it))) fails :overlap(_)
}

test "a mark that's a plain minus can be the spreadsheet's own" {
  far = signed(Range.at_most(-1), :mark(Mark { before: "-" }))
  format = compile([far], Display { sign: :minus_unless_zero })
  expect format.code() == "0" and format.extra_rules.is_empty()
}

test "marks that differ take a section each, and then extra rules" {
  rules = [signed(Range.below(-10), debit), signed(Range.at_least(-10), credit)]
  expect compile(rules).code() == `[<-10]0" DR";[<0]0" CR";0`

  far = signed(Range.below(-100), :mark(Mark { before: "▲" }))
  format = compile([far, signed(Range.at_least(-100).and_below(-10), debit), rules[1]])
  expect format.extra_rules.map(rule => rule.code()) == [`0;"▲"0`]
  expect_shown(format, [(-101.0, "▲101"), (-100.0, "100 DR"), (-10.0, "10 CR"), (0.0, "0")])
}

test "a mark counts toward a code's length, where there are negative numbers" {
  longest = Sign.mark(Mark { after: "x".repeat(250) })
  expect_shown(compile([], Display { sign: longest }), [(-5.0, "5" + "x".repeat(250)), (5.0, "5")])

  over = Sign.mark(Mark { after: each("x".repeat(251), "😀".repeat(126)) })
  expect compile([], Display { sign: over }) fails :too_long(Range.below(0))
  expect compile([signed(Range.at_least(0), over)], Display {}).code() == "0;-0"
}

// Makes a mark from a picture such as "<#>", where the # stands for the number.
fn mark_from(picture: Str) -> Sign {
  (before, after) = picture.cut('#')
  :mark(Mark { before, after: after else panic("a picture has a #") })
}

// The mark has to be refused just where a negative number would take it.
fn expect_bad_mark(picture: Str, fault: MarkFault) {
  sign = mark_from(picture)
  expect compile([], Display { sign }) fails :bad_mark(Range.everything(), fault)
  for range in [Range.below(0), Range.exactly(-5), Range.above(-1e-9)] {
    expect compile([signed(range, sign)], Display { color: :blue }) fails :bad_mark(range, fault)
  }

  gains = Rule { range: Range.at_least(0), display: Display { suffix: "!", sign } }
  expect_shown(compile([gains], Display {}), [(-5.0, "-5"), (5.0, "5!")])
}

test "a mark that can't be seen is refused" {
  blank = each("", " ", "\t\n", "\u{a0}\u{3000}", "\u{200b}", "\u{200e} ", "\u{7f}")
  expect_bad_mark(each("@#", "#@", "@#@").replace("@", blank), :blank)
}

test "a mark with two signs is refused" {
  picture = each("-#-", "--#", "#--", "(-#)", "-(#)", "(#-)", "(#)-", "((#))", "（-\u{200e}#）")
  expect_bad_mark(picture.replace("-", each("-", "−")), :two_signs)
}

test "a mark with a plus before the digits is refused" {
  expect_bad_mark(each("+#", "＋#", "+# CR", "(+#)", "-+#", "\u{200e}+ #"), :plus)
}

test "a mark with one sign and other text is accepted" {
  picture = each("-# CR", "(#) CR", "-# (CR)", "(# write-off)", "- write-off #", "#+", "▲#▲", " #−")
  expect_shown(compile([], Display { sign: mark_from(picture) }), [
    (-5.0, picture.replace("#", "5")),
  ])
}

test "a mark that a workbook can't store is refused" {
  sign = mark_from(each("@#", "#@").replace("@", each("CR\r", "\u{1}", "a\u{ffff}")))
  expect compile([], Display { sign }) fails :control_character(Range.everything())
  expect compile([signed(Range.at_least(0), sign)], Display {}) succeeds
}

test "any mark is refused for a reason, or adds just its text to a loss" (mark: Mark, whole: i32) {
  text = mark.before + mark.after
  format = compile([], Display { sign: :mark(mark) }) catch problem {
    expect match problem {
      :too_long(_) => text.size > 50
      :control_character(_) => text.chars.any(char => char < ' ' or char >= '\u{fffe}')
      :bad_mark(_, :blank) => not text.bytes.any(byte => byte is '!'..='~')
      :bad_mark(_, :two_signs) => text.bytes.count(byte => byte is '-' | '(' | 0x80..=0xff) > 1
      :bad_mark(_, :plus) => mark.before.has('+') or mark.before.contains("＋")
      else => false
    }

    return
  }

  size = Int(whole).abs()
  wanted = if whole < 0 { "{mark.before}{size}{mark.after}" } else { "{size}" }
  expect_shown(format, [(F64(whole), wanted)])
  expect format.preview(-5).text.trim() != "5"
}

test "a refusal of a mark says what to change" {
  messages = MarkFault.all.map(fault => "{Problem.bad_mark(Range.below(0), fault)}")
  expect messages.map(text => text.strip_prefix("the mark for (-Infinity, 0) can't be used: ")) == [
    "give it text that can be seen, or set the sign to :hidden",
    "it looks like two signs, so remove one",
    "it puts a plus before a loss, so remove the plus",
  ]
}

test "a mark that the text repeats, or adds a sign to, is refused" {
  display = each(
    Display { sign: credit, suffix: " CR" },
    Display { sign: credit, suffix: " USD CR" },
    Display { sign: credit, label: " CR" },
    Display { sign: mark_from("▲#"), prefix: "▲¥" },
    Display { sign: mark_from("-(#"), suffix: ")" },
    Display { sign: mark_from("-#)"), prefix: "(" },
  )

  expect compile([], display) fails :sign_in_text(Range.everything())
  losses = Rule { range: Range.below(-5), display }
  expect compile([losses], Display {}) fails :sign_in_text(losses.range)
  expect compile([Rule { range: Range.at_least(0), display }], Display {}) succeeds
}

test "with no digits, the mark is judged with the whole text" {
  (picture, text) = each(
    ("# CR", "large CR"),
    ("<#>", "<large>"),
    ("-(#", "large)"),
    ("(-#", "large)"),
    ("#-)", "(large"),
  )

  at = each(0, 1, text.size)
  display = Display {
    digits: none,
    prefix: text[..at],
    suffix: text[at..],
    sign: mark_from(picture),
  }

  expect compile([], display) fails :sign_in_text(Range.everything())
}

test "text that's only like the mark is accepted" {
  (display, text) = each(
    (Display { sign: credit, suffix: " SCR" }, "5 SCR CR"),
    (Display { sign: mark_from("(#)"), suffix: " (est.)" }, "(5 (est.))"),
    (Display { sign: mark_from("(#)"), prefix: "(a) ", suffix: " (b)" }, "((a) 5 (b))"),
    (Display { sign: mark_from("<#>"), prefix: "<" }, "<<5>"),
    (Display { ..Display.only_text("short- or long"), sign: mark_from("−#") }, "−short- or long"),
  )

  expect_shown(compile([], display), [(-5.0, text)])
}

const snippets = ["-", "(", ")", " ", "CR", "▲"]
type SnippetIndex = Int where 0 <= it < 6

// The mark's text before, the prefix, the label, the suffix and the mark's text after.
data DrawnTexts { fields: [[SnippetIndex?; 2]; 5] }

fn DrawnTexts.text(self, field: Int) -> Text {
  @fields[field].filter_map(index => index).map(index => snippets[index]).join("")
}

fn check_together(mark: Mark, own: Display) {
  // The mark and the text are each fine alone.
  if problem_of([], own) is not none or problem_of([], Display { sign: :mark(mark) }) is not none {
    return
  }

  // A reader sees only what's shown, so that's judged as if it were all a mark.
  bare = compile([], own).preview(5).text
  shown = "{mark.before}{bare}{mark.after}"
  has_two = problem_of([], Display { sign: mark_from(shown.replace("5", "#")) })
    is some(:bad_mark(_, :two_signs))

  is_repeated = bare.starts_with(mark.before) and bare.ends_with(mark.after)
  is_built_in = ["-5", "(5)", "5-"].has("{mark.before}5{mark.after}")
  problem = problem_of([], Display { ..own, sign: :mark(mark) })
  if not is_built_in and (has_two or is_repeated) {
    expect (shown, problem) == (shown, some(:sign_in_text(Range.everything())))
  } else {
    expect (shown, problem) == (shown, none)
  }
}

test "a mark and its text are refused just where a loss would show two signs" (
  drawn: [DrawnTexts; 8],
) {
  for texts in drawn {
    mark = Mark { before: texts.text(0), after: texts.text(4) }
    own = Display { prefix: texts.text(1), label: texts.text(2), suffix: texts.text(3) }
    check_together(mark, own)
    check_together(mark, Display { ..own, prefix: mark.before + own.prefix, suffix: mark.after })
  }
}
