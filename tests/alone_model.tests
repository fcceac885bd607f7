// Draws rules that are easy to mix up, and reads the cell's own code in the stand-in spreadsheet,
// as a viewer that ignores extra rules would.

import numformat { Color, Digits, Display, Mark, Range, Rule, Sign, compile }
import ./helpers { Span, has_digits, has_only_zeros, previewed, shown_alone }
import ./sheet { Account, Cell }

const all_digits: List<Digits?> = [Digits {}, Digits { scale: :thousands }, none]
const prefixes = ["", "▲", "+", "-"]
const colors: List<Color?> = [none, :green, :red]

const few_signs: List<Sign> = [
  :minus,
  :minus_unless_zero,
  :parentheses,
  :hidden,
  :mark(Mark { after: " CR" }),
]

type DigitsIndex = Int where 0 <= it < 3
type PrefixIndex = Int where 0 <= it < 4
type ColorIndex = Int where 0 <= it < 3
type FewSignsIndex = Int where 0 <= it < 5

data DrawnStyle {
  digits: DigitsIndex,
  prefix: PrefixIndex,
  has_suffix: Bool,
  color: ColorIndex,
  sign: FewSignsIndex,
}

fn DrawnStyle.display(self, has_losses: Bool) -> Display {
  prefix = prefixes[@prefix]
  Display {
    digits: all_digits[@digits],
    prefix,
    suffix: if @has_suffix { " up" } else { "" },
    color: colors[@color],
    // A loss can only have a sign in its text if its own is hidden.
    sign: if has_losses and prefix is "+" | "-" { :hidden } else { few_signs[@sign] },
  }
}

const spans: List<Span> = [
  Span { range: Range.below(-2_000), ends: [-5e6, -2_000.5] },
  Span { range: Range.at_least(-2_000).and_below(-400), ends: [-2_000, -400.5] },
  Span { range: Range.at_least(-400).and_below(-0.4), ends: [-400, -0.41] },
  Span { range: Range.at_least(-0.4).and_below(0), ends: [-0.4, -1e-9] },
  Span { range: Range.exactly(0), ends: [0, 0] },
  Span { range: Range.above(0).and_below(1), ends: [1e-9, 0.99] },
  Span { range: Range.exactly(1), ends: [1, 1] },
  Span { range: Range.above(1).and_below(10), ends: [1.01, 9.99] },
  Span { range: Range.at_least(10).and_below(100), ends: [10, 99] },
  Span { range: Range.at_least(100).and_below(2_000), ends: [100, 1_999] },
  Span { range: Range.at_least(2_000), ends: [2_000, 5e6] },
]

// Returns a rule for each span. One with no style of its own goes on with the one before.
fn rules_for(first: DrawnStyle, styles: [DrawnStyle?]) -> List<Rule> {
  var rules = List<Rule>(), style = first
  for at, span in spans {
    style = styles[at] else style
    rules.push(Rule { range: span.range, display: style.display(span.ends[0] < 0) })
  }

  rules
}

// Whether a reader is misled by this cell. `wanted` is the number's own display, and `others` are
// the cells that zero and the losses ask for.
fn misleads(cell: Cell, x: F64, wanted: Display, others: [Cell]) -> Bool {
  if wanted.digits is not none and not has_digits(cell.text) { return true }
  if x >= 0 or wanted.sign == :hidden { return false }

  count = ["-", "(", " CR"].sum(sign => cell.text.count(sign))
  is_zero = has_digits(cell.text) and has_only_zeros(cell.text)
  gain_texts = ["▲", " up"].filter(text => not others.any(it => it.text.contains(text)))
  not (count == 1 or (count == 0 and is_zero))
    or cell.text.has('+')
    or gain_texts.any(text => cell.text.contains(text))
    or not (cell.color == "" or others.any(other => other.color == cell.color))
}

test "the code alone drops no digits, and shows no loss as a gain" (
  first: DrawnStyle,
  styles: [DrawnStyle?; 11],
  kept: [Bool; 11],
) {
  fewer = List.filled_by(11, at => if kept[at] { styles[at] } else { none })
  for rules in [rules_for(first, styles), rules_for(first, fewer)] {
    format = compile(rules)
    others = spans[..5].map(span => previewed(format, span.ends[0]))
    for at, span in spans {
      for x in span.ends {
        for account in Account.all {
          cell = shown_alone(format, x, account)
          expect (x, cell, misleads(cell, x, rules[at].display, others)) == (x, cell, false)
        }
      }
    }
  }
}

const few_spans: List<Span> = [Span { range: Range.below(-400), ends: [-5e6, -400.5] }]
  + spans[2..6]
  + [Span { range: Range.at_least(1), ends: [1, 5e6] }]

// Each way to cut the number line between two of those, or to pick out zero.
const conditions = [
  "[<-400]",
  "[>=-400]",
  "[<-0.4]",
  "[>=-0.4]",
  "[<0]",
  "[>=0]",
  "[=0]",
  "[<=0]",
  "[>0]",
  "[<1]",
  "[>=1]",
]

type ConditionIndex = Int where 0 <= it < 11

// Returns sections with the display's look, and each sign that could be written in one.
fn sections_like(display: Display) -> List<Text> {
  digits = match display.digits {
    none => ""
    some(Digits { scale: :thousands, .. }) => "0,"
    else => "0"
  }

  color = if display.color is some(:palette(index)) { "[Color{index}]" } else { "" }
  body = "\"{display.prefix}\"{digits}\"{display.suffix}\""
  [body, "-{body}", "({body})", "{body}\" CR\""].map(text => color + text)
}

// Returns how many of the rules a code with these conditions can serve, without misleading anyone.
// No two look alike, so a section serves one at most, and plain digits will do for the others.
fn most_served(rules: [Rule], wanted: [[Cell; 2]], first: Str, second: Str) -> Int {
  others = wanted[..4].map(cells => cells[0])
  plain = "{first}0;{second}0;0"
  var served = Set<Int>()
  for at, rule in rules {
    ends = few_spans[at].ends
    index = sheet.section_for(plain, ends[0])
    is_dropped = sheet.drops_minus(plain, ends[0], :by_wording)
    if ends[0] < 0 and is_dropped != sheet.drops_minus(plain, ends[0], :by_reach) { return 0 }

    for section in sections_like(rule.display) {
      var texts: List<Text> = ["0", "0", "0"]
      texts[index] = section
      code = "{first}{texts[0]};{second}{texts[1]};{texts[2]}"
      if ends.map(x => sheet.show(code, x, :by_wording)) != wanted[at][..] { continue }

      var is_safe = true
      for other, span in few_spans {
        for x in span.ends.filter(x => sheet.section_for(code, x) == index) {
          own = rules[other].display

          // A dash in another number's text isn't trusted as a sign.
          is_borrowed = x < 0 and own.sign != :hidden and rule.display.prefix == "-"
          cell = sheet.show(code, x, :by_wording)
          if is_borrowed or misleads(cell, x, own, others) { is_safe = false }
        }
      }

      if is_safe { served.add(index) }
    }
  }

  served.size
}

test "the code serves as many ranges as any other that misleads nobody" (
  styles: [DrawnStyle; 6],
  tried: [(ConditionIndex, ConditionIndex); 6],
) {
  rules = List.filled_by(6, at => {
    Span { range, ends } = few_spans[at]
    Rule { range, display: Display { ..styles[at].display(ends[0] < 0), color: :palette(at + 1) } }
  })

  format = compile(rules)
  wanted = few_spans.map(span => [previewed(format, span.ends[0]), previewed(format, span.ends[1])])
  for (first, second) in tried {
    expect 6 - format.extra_rules.size
      >= most_served(rules, wanted, conditions[first], conditions[second])
  }
}
