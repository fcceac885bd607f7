// What several files of tests need to make rules, to read a format back and to see a refusal.

import numformat { Display, Format, Mark, Problem, Range, Rule, Sign, compile }
import ./sheet { Account, Cell }

// Every kind of sign. There are few marks too, so that two displays often have the same one.
pub const signs: List<Sign> = [
  :minus,
  :minus_unless_zero,
  :parentheses,
  :trailing_minus,
  :hidden,
  :mark(Mark { after: " CR" }),
  :mark(Mark { before: "▲" }),
  :mark(Mark { before: "<", after: ">" }),
  :mark(Mark { before: "-" }),
]

pub type SignIndex = Int where 0 <= it < 9

// Returns a rule that's told from others by its suffix.
pub fn suffixed(range: Range, suffix: Str) -> Rule { Rule { range, display: Display { suffix } } }

// A range, with numbers at or near its ends.
pub data Span { range: Range, ends: [F64; 2] }

// What the stand-in spreadsheet shows, given the code and its extra rules.
pub fn in_sheet(format: Format, x: F64, account: Account) -> Cell {
  codes =
    format.extra_rules.filter(rule => sheet.is_true(rule.formula("A1"), x)).map(rule => rule.code())
  if codes.size > 1 { panic("extra rules overlap") }
  sheet.show(sheet.reopened(codes.first() else format.code()), x, account)
}

// What it shows if it ignores the extra rules.
pub fn shown_alone(format: Format, x: F64, account: Account = :by_wording) -> Cell {
  sheet.show(format.code(), x, account)
}

pub fn previewed(format: Format, x: F64) -> Cell {
  preview = format.preview(x)
  color = match preview.color {
    none => ""
    some(:palette(index)) => "Color{index}"
    some(named) => "{named}"[..1].upper_ascii() + "{named}"[1..]
  }

  Cell { text: preview.text, color }
}

// Each answer has to be both the preview and what the stand-in spreadsheet shows.
pub fn expect_shown(format: Format, answers: [(F64, Str)], color: Str = "") {
  for (x, text) in answers {
    wanted = Cell { text, color }
    expect (x, previewed(format, x)) == (x, wanted)
    for account in Account.all { expect (x, in_sheet(format, x, account)) == (x, wanted) }
  }
}

pub fn expect_alone(format: Format, answers: [(F64, Str)], color: Str = "") {
  for (x, text) in answers {
    for account in Account.all {
      expect (x, shown_alone(format, x, account)) == (x, Cell { text, color })
    }
  }
}

pub fn has_digits(shown: Str) -> Bool { shown.bytes.any(byte => byte.is_digit()) }

// Whether any digits that it has are 0.
pub fn has_only_zeros(shown: Str) -> Bool { not shown.bytes.any(byte => byte is '1'..='9') }

// Returns none if `compile` accepts these.
pub fn problem_of(rules: [Rule], otherwise: Display) -> Problem? {
  _ = compile(rules, otherwise) catch problem { return problem }
  none
}
