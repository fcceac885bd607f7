// Displays with no digits, whose text can be in any of their fields.

import numformat { Display, Mark, Range, Rule, compile }
import ./helpers { SignIndex, expect_shown, signs }

test "the same text is one display, as a prefix, a suffix or a label" {
  zero = Rule { range: Range.exactly(0), display: Display { digits: none, prefix: "n/a" } }
  small = Rule {
    range: each(Range.above(0), Range.at_least(0)).and_below(1),
    display: each(
      Display { digits: none, suffix: "n/a" },
      Display { digits: none, label: "n/a" },
      Display { digits: none, prefix: "n/", suffix: "a" },
    ),
  }

  format = compile([zero, small], Display {})
  expect format.extra_rules.is_empty()
  expect_shown(format, [(-5.0, "-5"), (0.0, "n/a"), (0.5, "n/a"), (5.0, "5")])
}

const texts = ["", "n/a", "(a)", "a CR", `"_x`]

const ranges = [
  Range.below(-1),
  Range.at_least(-1).and_below(0),
  Range.above(-1).and_at_most(1),
  Range.exactly(0),
  Range.above(0).and_below(1),
  Range.at_least(1),
]

type TextIndex = Int where 0 <= it < 5
type RangeIndex = Int where 0 <= it < 6

// `cuts` says where the prefix and the label end.
data Wish { range: RangeIndex, text: TextIndex, sign: SignIndex, cuts: [u8; 2] }

fn Wish.rule(self) -> Rule {
  text = texts[@text]
  cuts = @cuts.map(cut => Int(cut) % (text.size + 1)).sorted()
  display = Display {
    digits: none,
    prefix: text[..cuts[0]],
    label: text[cuts[0]..cuts[1]],
    suffix: text[cuts[1]..],
    sign: signs[@sign],
  }

  Rule { range: ranges[@range], display }
}

// All that a caller gets back.
fn outcome(wishes: [Wish]) -> List<Text> {
  format = compile(wishes.map(wish => wish.rule()), Display {}) catch problem {
    return ["{problem}"]
  }

  format.extra_rules.map(rule => "{rule.range} {rule.code()}") + [format.code()]
}

test "it makes no difference which fields hold the text" (wishes: List<Wish>) {
  for count in 1..=min(wishes.size, 4) {
    // Displays that are all alike are the ones that can share a section or overlap.
    alike = wishes[..count].map(wish => Wish { ..wishes[0], range: wish.range, cuts: wish.cuts })
    for tried in [copy wishes[..count], alike] {
      expect outcome(tried) == outcome(tried.map(wish => Wish { ..wish, cuts: [0, 0] }))
    }
  }
}

test "a text that fits in two fields isn't too long once they're joined" {
  prefix = each("a".repeat(249) + "_", `"_x` + "a".repeat(244) + "_")
  display = Display { digits: none, prefix, suffix: "x" }
  format = compile([Rule { range: Range.at_least(0), display }], Display {})
  expect format.extra_rules.map(rule => rule.code().size) == [255]
  expect_shown(format, [(5.0, "{prefix}x")])
}

test "a workbook's escape shows as it's written, however it's quoted" {
  text = "a_x0041_"
  alone = Display.only_text(text)
  for_zero = compile([Rule { range: Range.exactly(0), display: alone }], Display {})
  expect for_zero.code() == `0;-0;"a_""x0041_"`
  expect_shown(for_zero, [(0.0, text)])

  as_prefix = compile([], Display { prefix: text, sign: :minus_unless_zero })
  expect as_prefix.code() == `"a"\_"x0041_"0`
  expect_shown(as_prefix, [(5.0, "{text}5")])

  marked = Display { ..alone, sign: :mark(Mark { after: " CR" }) }
  for_losses = compile([Rule { range: Range.below(0), display: marked }], Display {})
  expect for_losses.code() == `0;"a"\_"x0041_ CR"`
  expect_shown(for_losses, [(-5.0, "{text} CR")])
}
