// Text that would act as part of a code if it weren't quoted.

import numformat { Digits, Display, Mark, Range, Rule, Sign, compile }
import ./helpers { in_sheet, previewed }

const tricky = [`"`, `\`, "%", ",", "0", "#", "?", ";", "[Red]", "E+", "*", "é", "_", "x0022_"]
type TrickyIndex = Int where 0 <= it < 14

test "literal text is shown as it is, and leaves the number alone" (
  before: List<TrickyIndex>,
  after: Text,
) {
  prefix = before.map(index => tricky[index]).join("")
  display = Display { digits: Digits { places: 1 }, prefix, suffix: after, sign: :hidden }
  format = compile([], display) catch problem {
    expect problem is :too_long(_) and prefix.size + after.size > 20
      or problem is :control_character(_)
        and after.char_list().any(char => char < ' ' or char is '\u{fffe}' | '\u{ffff}')
    return
  }

  expect in_sheet(format, -1234.5, :by_wording).text == "{prefix}1234.5{after}"
}

test "literal text stays in its own section, in the code and in extra rules" (
  texts: [(TrickyIndex, TrickyIndex); 5],
) {
  rules = List.filled_by(5, n => {
    prefix = tricky[texts[n].0]

    // A loss can only have a prefix that ends in a plus if its sign is hidden.
    sign: Sign = if prefix == "E+" { :hidden } else { :parentheses }
    display = Display { prefix, suffix: tricky[texts[n].1], sign }
    Rule { range: Range.exactly(F64(n - 2)), display }
  })

  format = compile(rules, Display {})
  for n, rule in rules {
    unsigned = "{rule.display.prefix}{(n - 2).abs()}{rule.display.suffix}"
    wanted = if n < 2 and rule.display.sign != :hidden { "({unsigned})" } else { unsigned }
    expect in_sheet(format, F64(n - 2), :by_wording).text == wanted
  }
}

test "a mark is literal text, in the code and in extra rules" (
  texts: [[TrickyIndex; 4]; 4],
  is_number: Bool,
) {
  var rules = List<Rule>(), wanted = List<Text>()
  for n, drawn in texts {
    // A plus can't come just before the digits of a loss.
    parts = drawn.map(index => tricky[index].replace("+", "+0"))
    (before, suffix, after) = (parts[0], parts[2], parts[3])

    // Nor can the text have the whole mark already.
    is_repeated = parts[1].starts_with(before) and suffix.ends_with(after)
    prefix = if is_repeated { "a{parts[1]}" } else { parts[1] }
    digits: Digits? = if is_number { Digits {} } else { none }
    display = Display { digits, prefix, suffix, sign: :mark(Mark { before, after }) }
    rules.push(Rule { range: Range.exactly(F64(-n - 1)), display })
    wanted.push("{before}{prefix}{if is_number { "{n + 1}" } else { "" }}{suffix}{after}")
  }

  format = compile(rules, Display {})
  for n, text in wanted {
    expect in_sheet(format, F64(-n - 1), :by_wording).text == text
    expect previewed(format, F64(-n - 1)).text == text
  }
}

test "text that looks like one of a workbook's escapes stays as it is" {
  suffix = each("_x0022_%_x0022_", " per_x0020_unit")
  expect in_sheet(compile([], Display { suffix }), 5, :by_wording).text == "5{suffix}"
}
