// Compiles three formats for a report, and prints what an exporter would put in the workbook.

import numformat { Digits, Display, Format, Range, Rule, compile, standard_steps }

fn main() {
  dollars = Display { digits: Digits { is_grouped: true }, prefix: "$" }
  zero = Rule { range: Range.exactly(0), display: Display.only_text("-") }
  losses = Rule {
    range: Range.below(0),
    display: Display { ..dollars, color: :red, sign: :parentheses },
  }

  describe("Profit", compile([zero, losses], otherwise: dollars))

  // A fourth display doesn't fit in one code, so it comes back as an extra rule.
  millions = Rule {
    range: Range.at_least(1_000_000),
    display: Display { digits: Digits { places: 1, scale: :millions }, prefix: "$", suffix: "M" },
  }

  describe("Profit, shortened", compile([zero, losses, millions], otherwise: dollars))

  // With steps, 999,999 rolls over to a million.
  describe("Profit, in steps", compile([], otherwise: Display { ..dollars, steps: standard_steps }))
}

fn describe(title: Str, format: Format) {
  Console.print("{title}: {format.code()}")
  for rule in format.extra_rules { Console.print("  if {rule.formula("B2")}: {rule.code()}") }

  for preview in format.previews([-1234.5, 0, 999_999, 1_000_000]) {
    color = preview.color.map(color => " in {color}") else ""
    Console.print("  {"{preview.value}".pad_start(8)} shows as {preview.text}{color}")
  }
}
