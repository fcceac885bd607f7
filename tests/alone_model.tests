// Draws rules that are easy to mix up, and reads the cell's own code in the stand-in spreadsheet,
// as a viewer that ignores extra rules would.

import numformat { Color, Digits, Display, Mark, Range, Rule, Sign, compile }
import ./model { previewed }
import ./sheet { Account, Cell }

const all_digits: List<Digits?> = [Digits {}, Digits { scale: :thousands }, none]
const prefixes = ["", "▲", "+", "-"]
const colors: List<Color?> = [none, :green, :red]

const signs: List<Sign> = [
  :minus,
  :minus_unless_zero,
  :parentheses,
  :hidden,
  :mark(Mark { after: " CR" }),
]

type Three = Int where 0 <= it < 3
type Four = Int where 0 <= it < 4
type Five = Int where 0 <= it < 5
data Style { digits: Three, prefix: Four, has_suffix: Bool, color: Three, sign: Five }

fn Style.display(self, has_losses: Bool) -> Display {
  prefix = prefixes[@prefix]
  Display {
    digits: all_digits[@digits],
    prefix,
    suffix: if @has_suffix { " up" } else { "" },
    color: colors[@color],
    // A loss can only have a sign in its text if its own is hidden.
    sign: if has_losses and prefix is "+" | "-" { :hidden } else { signs[@sign] },
  }
}

// A range, with numbers at or near its ends.
data Piece { range: Range, ends: [F64; 2] }

const pieces: List<Piece> = [
  Piece { range: Range.below(-2_000), ends: [-5e6, -2_000.5] },
  Piece { range: Range.at_least(-2_000).and_below(-400), ends: [-2_000, -400.5] },
  Piece { range: Range.at_least(-400).and_below(-0.4), ends: [-400, -0.41] },
  Piece { range: Range.at_least(-0.4).and_below(0), ends: [-0.4, -1e-9] },
  Piece { range: Range.exactly(0), ends: [0, 0] },
  Piece { range: Range.above(0).and_below(1), ends: [1e-9, 0.99] },
  Piece { range: Range.exactly(1), ends: [1, 1] },
  Piece { range: Range.above(1).and_below(10), ends: [1.01, 9.99] },
  Piece { range: Range.at_least(10).and_below(100), ends: [10, 99] },
  Piece { range: Range.at_least(100).and_below(2_000), ends: [100, 1_999] },
  Piece { range: Range.at_least(2_000), ends: [2_000, 5e6] },
]

// Returns a rule for each piece. One with no style of its own goes on with the one before.
fn rules_for(first: Style, styles: [Style?]) -> List<Rule> {
  var rules = List<Rule>(), style = first
  for at, piece in pieces {
    style = styles[at] else style
    rules.push(Rule { range: piece.range, display: style.display(piece.ends[0] < 0) })
  }

  rules
}

fn has_digits(cell: Cell) -> Bool { cell.text.bytes.any(byte => byte.is_digit()) }

// Whether a reader is misled by this cell. `wanted` is the number's own display, and `others` are
// the cells that zero and the losses ask for.
fn misleads(cell: Cell, x: F64, wanted: Display, others: [Cell]) -> Bool {
  if wanted.digits is not none and not has_digits(cell) { return true }
  if x >= 0 or wanted.sign == :hidden { return false }

  count = ["-", "(", " CR"].sum(sign => cell.text.count(sign))
  is_zero = has_digits(cell) and not cell.text.bytes.any(byte => byte is '1'..='9')
  gain_texts = ["▲", " up"].filter(text => not others.any(it => it.text.contains(text)))
  not (count == 1 or (count == 0 and is_zero))
    or cell.text.has('+')
    or gain_texts.any(text => cell.text.contains(text))
    or not (cell.color == "" or others.any(other => other.color == cell.color))
}

test "the code alone drops no digits, and shows no loss as a gain" (
  first: Style,
  styles: [Style?; 11],
  kept: [Bool; 11],
) {
  fewer = List.filled_by(11, at => if kept[at] { styles[at] } else { none })
  for rules in [rules_for(first, styles), rules_for(first, fewer)] {
    format = compile(rules)
    others = pieces[..5].map(piece => previewed(format, piece.ends[0]))
    for at, piece in pieces {
      for x in piece.ends {
        for account in Account.all {
          cell = sheet.show(format.code(), x, account)
          expect (x, cell, misleads(cell, x, rules[at].display, others)) == (x, cell, false)
        }
      }
    }
  }
}
