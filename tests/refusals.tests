// Which literal text `compile` refuses, and which it has to accept.

import numformat { Digits, Display, Mark, Problem, Range, Rule, Sign, compile }
import ./helpers { SignIndex, problem_of, signs }

const shown_signs = signs.filter(sign => sign != :hidden)
const minuses = ["-", "−", "–", "\u{2010}", "\u{2011}", "\u{2012}", "\u{fe63}", "\u{ff0d}"]
const spaces = [" ", "\u{a0}", "\u{202f}"]

// Makes a display from a picture such as "$(#)", where a # stands for the digits.
fn display_from(picture: Str, sign: Sign) -> Display {
  (prefix, after) = picture.cut('#')
  suffix = after else return Display { digits: none, prefix, sign }
  Display { prefix, suffix, sign }
}

// The text has to be refused just where a negative number would get a second sign from it.
fn expect_sign(picture: Str) {
  for sign in shown_signs {
    display = display_from(picture, sign)
    expect compile([], display) fails :sign_in_text(Range.everything())
    for range in [Range.below(0), Range.exactly(-5), Range.above(-1e-9)] {
      expect compile([Rule { range, display }], Display {}) fails :sign_in_text(range)
    }

    gains = compile([Rule { range: Range.at_least(0), display }], Display {})
    expect gains.preview(5).text == picture.replace("#", "5")
  }

  expect compile([], display_from(picture, :hidden)).preview(-5).text == picture.replace("#", "5")
}

test "a minus of any kind in the text is a second sign" {
  picture = each("-#", "-$#", "$-#", "#-", "#K-", "#-€", "-", "-n/a", "n/a-")
  expect_sign(picture.replace("-", each(minuses)))
}

test "parentheses around the digits are a second sign, whatever is outside them" {
  expect_sign(each("(#)", "($#K)", "$(#)", "(#)€", "$(#)K", "((#))", "((a)#(b))", "a)(#)(b"))
}

test "parentheses around all of a text are a second sign" {
  expect_sign(each("(loss)", "((loss))", "(loss (est.))", "()"))
  expect compile([], Display { digits: none, prefix: "(lo", suffix: "ss)" }) fails :sign_in_text(_)
}

test "a space of any kind doesn't hide a second sign" {
  picture = each(" -$#", "$- #", "# - ", "# €- ", "#- €", " $ ( # ) ", " (loss) ")
  expect_sign(picture.replace(" ", each(spaces)))
}

test "a sign is found beside a direction mark, and in full-width parentheses" {
  expect_sign(each("\u{200e}-₪#", "#\u{200f}-\u{200f}", "（#）"))
}

test "a minus is found between a label and the currency" { expect_sign(each("Loss: -$#", "#K- €")) }

test "with no digits, a minus that starts the suffix is a sign" {
  expect compile([], Display { digits: none, suffix: "-n/a" }) fails :sign_in_text(_)
  expect compile([], Display { digits: none, prefix: "write-", suffix: "off" }) succeeds
}

test "with no digits, a sign in the suffix is found as a reader sees it" {
  suffix = each("\u{200e}-n/a", "（n/a）")
  expect compile([], Display { digits: none, suffix }) fails :sign_in_text(Range.everything())
}

test "other dashes and parentheses are only text" {
  dashes = ["#.-", "#,--", "#/-", "#-day", "#-й", "# - est.", "year-end #", "write-off"]
  parentheses = ["(est.) #", "# (est.)", "(a) # (b)", "(a) # b)", "(a # (b)", "(a) or (b)", "a (b)"]
  labels = ["Total - $#", "#.- net", "# short- or long-term"]
  picture = each(dashes[..] + parentheses + labels).replace("-", each("-", "–"))
  for sign in shown_signs { expect compile([], display_from(picture, sign)) succeeds }
  expect compile([], display_from(picture, :minus)).preview(-5).text
    == "-" + picture.replace("#", "5")
}

const second_sign = Problem.sign_in_text(Range.everything())

const symbols = ["-", "(", ")", " ", ".", "$", "a"]
type SymbolIndex = Int where 0 <= it < 7

fn text_of(drawn: [SymbolIndex]) -> Text {
  drawn.first_items(4).map(index => symbols[index]).join("")
}

// Direction marks, an isolate, a zero-width space, a word joiner and a byte order mark.
const invisibles = [
  "\u{200e}",
  "\u{200f}",
  "\u{61c}",
  "\u{2066}",
  "\u{200b}",
  "\u{2060}",
  "\u{feff}",
]

// Returns other ways to write this ASCII text, which a reader can't tell from it.
fn lookalikes(text: Str) -> List<Text> {
  var others: List<Text> = [text.replace("(", "（"), text.replace(")", "）")]
  for at in 0..=text.size {
    others.append(invisibles.map(mark => "{text[..at]}{mark}{text[at..]}"))
  }

  others
}

test "text that looks the same is judged the same" (
  before: List<SymbolIndex>,
  after: List<SymbolIndex>,
) {
  for picture in ["{text_of(before)}#{text_of(after)}", text_of(before)] {
    problem = problem_of([], display_from(picture, :minus))
    expect problem is none or problem == second_sign
    for other in lookalikes(picture) {
      expect (other, problem_of([], display_from(other, :minus))) == (other, problem)
    }
  }
}

test "with no digits, it doesn't matter where the prefix ends and the suffix starts" (
  drawn: List<SymbolIndex>,
) {
  text = text_of(drawn)
  problem = problem_of([], display_from(text, :minus))
  expect problem is none or problem == second_sign
  for at in 0..=text.size {
    split = Display { digits: none, prefix: text[..at], suffix: text[at..] }
    other_prefixes = lookalikes(split.prefix).map(prefix => Display { ..split, prefix })
    other_suffixes = lookalikes(split.suffix).map(suffix => Display { ..split, suffix })
    for display in other_prefixes + other_suffixes + [split] {
      expect (display, problem_of([], display)) == (display, problem)
    }
  }
}

// Whatever the package itself writes as a sign has to count as one. A mark is the caller's text.
const built_in_signs = shown_signs.filter(sign => sign is not :mark(_))

test "a preview's own sign can't be given back as text" {
  texts = ["", "$", " €", "(est.)", "a-b"]
  prefix = each(texts)
  suffix = each(texts)
  for sign in built_in_signs {
    picture = compile([], Display { prefix, suffix, sign }).preview(-5).text.replace("5", "#")
    expect compile([], display_from(picture, :minus)) fails :sign_in_text(_)
  }
}

test "a number's sign is still one with other words around it" {
  number = Display { prefix: each("", "$", "US$"), suffix: each("", "K", "€") }
  for sign in built_in_signs {
    picture = compile([], Display { ..number, sign }).preview(-5).text.replace("5", "#")
    for space in spaces {
      for sentence in ["Net loss: @", "@ a year", "year-end @ (est.)"] {
        whole = sentence.replace(" ", space).replace("@", picture)
        expect problem_of([], display_from(whole, :minus)) == second_sign
      }
    }
  }
}

test "a sign that the package won't write can be given as text, with the sign hidden" {
  far = Display.only_text("<-999%")
  expect compile([], far).preview(-20).text == "-<-999%"
  expect compile([], Display { sign: :mark(Mark { before: "-/- " }) }) fails :bad_mark(
    _, :two_signs,
  )
  expect compile([], Display { suffix: ":-" }) fails :sign_in_text(_)

  (losses, gains, texts) = each(
    (far, Display {}, ["<-999%", "100"]),
    (Display { prefix: "-/- " }, Display {}, ["-/- 100", "100"]),
    (Display { prefix: "-", suffix: ":-" }, Display { suffix: ":-" }, ["-100:-", "100:-"]),
  )

  hidden = Rule { range: Range.below(0), display: Display { ..losses, sign: :hidden } }
  expect compile([hidden], gains).previews([-100, 100]).map(it => it.text) == [texts[0], texts[1]]
}

const percent = Digits { places: 1, scale: :percent }

test "a plus on a loss is refused" {
  prefix = each("+", "＋", "$+", "Change: +$", "\u{200e}+")
  expect compile([], Display { digits: percent, prefix }) fails :plus_in_text(Range.everything())
  expect compile([], Display { prefix: "+$", sign: :parentheses }) fails :plus_in_text(_)

  losses = Rule { range: Range.at_most(-5), display: Display.only_text(prefix) }
  expect compile([losses], Display {}) fails :plus_in_text(losses.range)
}

test "a plus can be given to just the gains" {
  gains = Rule { range: Range.above(0), display: Display { digits: percent, prefix: "+" } }
  format = compile([gains], Display { digits: percent })
  expect format.code() == `"+"0.0%;-0.0%;0.0%` and format.extra_rules.is_empty()
  expect format.previews([-0.052, 0, 0.052]).map(it => it.text) == ["-5.2%", "0.0%", "+5.2%"]
}

test "a plus is allowed after the digits, inside a word, and where the sign is hidden" {
  expect compile([], Display { suffix: "+" }).preview(-5).text == "-5+"
  expect compile([], Display { prefix: "A+B: " }).preview(-5).text == "-A+B: 5"
  expect compile([], Display { prefix: "+", sign: :hidden }).preview(-5).text == "+5"
}

test "a plus is refused just where a dash in the prefix is" (
  before: List<SymbolIndex>,
  after: List<SymbolIndex>,
  drawn: SignIndex,
) {
  sign = signs[drawn]
  prefix = text_of(before)
  suffix = text_of(after)
  for plus in ["+", "＋", "\u{200e}+\u{200f}"] {
    with_plus = Display {
      prefix: prefix.replace("-", plus),
      suffix: suffix.replace("-", plus),
      sign,
    }

    pairs = [
      // After digits, a plus is text like any other.
      (with_plus, Display { prefix, suffix: suffix.replace("-", "a"), sign }),
      (Display { ..with_plus, digits: none }, Display { digits: none, prefix, suffix, sign }),
    ]

    for range in [Range.everything(), Range.exactly(-5), Range.above(-1e-9), Range.at_least(0)] {
      for (display, with_dash) in pairs {
        rule = Rule { range, display }
        is_refused = problem_of([Rule { range, display: with_dash }], Display {}) is not none
        expect (rule, problem_of([rule], Display {}) is not none) == (rule, is_refused)
      }
    }
  }
}

test "each control character is refused on either side, apart from a tab or a line feed" {
  code_point = each(0..=0xa0)
  text = "a{Char(u8(code_point))}b"
  is_refused = code_point is 0..=8 | 11..=31
  range = Range.above(0)
  for display in [Display { prefix: text }, Display { suffix: text }, Display.only_text(text)] {
    rules = [Rule { range, display }]
    if is_refused {
      expect compile(rules, Display {}) fails :control_character(range)
      expect compile([], display) fails :control_character(Range.everything())
    } else {
      expect compile(rules, Display {}).preview(5).text.contains(text)
    }
  }
}

test "the two other characters that XML can't hold are refused, and not their neighbors" {
  expect compile([], Display { suffix: each("\u{fffe}", "a\u{ffff}") }) fails :control_character(_)
  expect compile([], Display { prefix: "\u{d7ff}\u{e000}\u{fffd}\u{10000}\u{10ffff}" }) succeeds
}

test "rules are only too long together if one of them is by itself" {
  // One section has room for 252 characters of text, and two for 124 each at most.
  look = Display {
    digits: each(some(Digits {}), none),
    suffix: "x".repeat(each(123, 126, 249, 253)),
  }

  (low, high) = each(
    (Range.below(0), Range.at_least(0)),
    (Range.at_least(-1).and_below(0), Range.exactly(0)),
    (Range.at_most(-1), Range.above(-1).and_below(0)),
    (Range.exactly(0), Range.above(0)),
  )

  for sign in signs {
    rules = [low, high].map(range => Rule { range, display: Display { ..look, sign } })
    together = problem_of(rules, Display {})
    apart = rules.filter_map(rule => problem_of([rule], Display {}))
    expect together is none | some(:too_long(_)) and apart.all(problem => problem is :too_long(_))
    expect (sign, together is none) == (sign, apart.is_empty())
  }
}

fn message(problem: Problem) -> Text { "{problem}" }

test "a message says what's wrong, and names the range or the number" {
  range = Range.at_least(1).and_below(2)
  expect message(:empty_range(range)) == "the range [1, 2) has no numbers in it"
  expect message(:overlap(range)) == "two rules give different displays for [1, 2)"
  expect message(:gap(range)).starts_with("no rule covers [1, 2)")
  expect message(:sign_in_text(range)).starts_with("the text for [1, 2) looks like a second sign")
  expect message(:plus_in_text(range))
    == "the text for [1, 2) puts a plus on a loss: give the plus only to a range above zero"
  expect message(:control_character(range))
    == "the text for [1, 2) has a character that a workbook can't store"
  expect message(:too_long(range)).starts_with("the code for [1, 2) is over")
  expect message(:unwritable_bound(5e-324)).contains("can't hold the bound 5e-324")
  expect message(:not_finite(F64.nan())) == "a cell can't hold NaN"
}
