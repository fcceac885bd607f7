// A stand-in for a spreadsheet, which knows only the text of a code or a formula. It shares nothing
// with the package, and panics at anything that it doesn't expect in one.

pub data Cell { text: Text, color: Text }

// Two accounts of when Excel drops the minus in a code with conditions: by how the conditions are
// written, or whenever no positive number can reach the section. A code has to be right under both.
pub type Account = by_wording | by_reach

data Test { operator: Text, bound: F64 }

// `pattern` has the placeholders, and the text on each side of them is in `before` and `after`.
data Part {
  test: Test? = none,
  color: Text = "",
  before: Text = "",
  pattern: Text = "",
  after: Text = "",
}

pub fn show(code: Str, value: F64, account: Account) -> Cell {
  parts = parse(code)
  part = parts[chosen(parts, value)]
  number = if part.pattern.is_empty() { "" } else { fill(part.pattern, value.abs()) }
  is_zero = not number.is_empty() and not number.bytes.any(byte => byte is '1'..='9')
  has_minus = value < 0 and not is_zero and not drops_minus(code, value, account)
  Cell {
    text: "{if has_minus { "-" } else { "" }}{part.before}{number}{part.after}",
    color: part.color,
  }
}

// Returns the code that's read back from an .xlsx file, where _xHHHH_ stands for the character with
// that hex number (ST_Xstring in ECMA-376).
pub fn reopened(code: Str) -> Text {
  (before, after) = code.cut_text("_x")
  rest = after else return code
  if rest.get(4) == '_' and rest.bytes[..4].parse_digits(16) is some(number) {
    "{before}{Char.of(u32(number)) else '\u{fffd}'}{reopened(rest[5..])}"
  } else {
    "{before}_x{reopened(rest)}"
  }
}

pub fn section_for(code: Str, value: F64) -> Int { chosen(parse(code), value) }

// Whether the section that this negative value goes to shows it without a minus.
pub fn drops_minus(code: Str, value: F64, account: Account) -> Bool {
  parts = parse(code)
  index = chosen(parts, value)
  first = parts[0].test else return index == 1

  match account {
    :by_wording if parts[index].test is some(test) =>
      not test.passes(0) and not test.passes(1e308) and test.bound <= 0
    :by_wording =>
      parts.size == 2 and first.operator != "=" and (first.operator.has('<') or first.bound < 0)
    :by_reach => {
      bounds = parts.filter_map(part => part.test.map(test => test.bound)) + [0.0]
      probes = bounds.flat_map(bound => [bound, bound.nextafter(1e308)])
      not probes.any(probe => probe > 0 and chosen(parts, probe) == index)
    }
  }
}

// Works out a formula about the cell A1.
pub fn is_true(formula: Str, value: F64) -> Bool {
  rest = formula.strip_prefix("AND(ISNUMBER(A1)")?.strip_suffix(")") else panic("an odd formula")
  rest.split_text(",A1").all(test => test.is_empty() or parse_test(test).passes(value))
}

fn Test.passes(self, value: F64) -> Bool {
  @operator.has(if value < @bound { '<' } else if value > @bound { '>' } else { '=' })
}

fn chosen(parts: [Part], value: F64) -> Int {
  if parts[0].test is not none {
    return parts.find_where(part => part.test.map(test => test.passes(value)) else true)
      else panic("no section takes the value")
  }

  if value < 0 and parts.size > 1 { 1 } else if value == 0 and parts.size > 2 { 2 } else { 0 }
}

fn parse_test(text: Str) -> Test {
  size = text.skip(0, ascii_set("<=>"))
  Test { operator: text[..size], bound: text[size..].to_float() else panic("an odd bound") }
}

fn parse(code: Str) -> List<Part> {
  var parts: List<Part> = [Part {}], rest = code
  while rest.char_list().first() is some(char) {
    rest = rest[char.utf8_size()..]
    if char == ';' {
      parts.push(Part {})
      continue
    }

    edit part = parts[parts.size - 1]
    var literal = ""
    match char {
      '[' => {
        (inside, after) = rest.cut(']')
        if inside[0].is_letter() { part.color = inside } else { part.test = parse_test(inside) }
        rest = after else panic("an open bracket")
      }
      '"' => {
        (inside, after) = rest.cut('"')
        literal = inside
        rest = after else panic("an open quote")
      }
      '\\' => {
        literal = rest[..1]
        rest = rest[1..]
      }
      '-' | '(' | ')' => literal = "{char}"
      '0' | '#' | ',' | '.' | '%' if part.after.is_empty() => part.pattern.push_char(char)
      else => panic("a stray character")
    }

    if part.pattern.is_empty() { part.before.add(literal) } else { part.after.add(literal) }
  }

  // A fourth section would be for text, and the last has to take whatever is left.
  if parts.size > 3 or parts[parts.size - 1].test is not none { panic("too many sections") }
  parts
}

// Fills in the placeholders, working on the number's digits as one would on paper.
fn fill(pattern: Str, value: F64) -> Text {
  percents = pattern.count("%")
  with_commas = pattern.trim_suffix("%")
  places = with_commas.trim_chars(",")
  (whole_places, after_point) = places.cut('.')
  fraction_places = after_point else ""

  // The padding leaves room to move the point, and to carry.
  padding = "0".repeat(300)
  written = value.without_exponent()
  (whole, fraction) = written.cut('.')
  var digits = "{padding}{whole}{fraction else ""}{padding}".into_bytes()
  point = padding.size + whole.size + 2 * percents - 3 * (with_commas.size - places.size)
  if digits.find_where(digit => digit != '0') is some(first) { round_at(edit digits, first + 15) }
  round_at(edit digits, point + fraction_places.size)

  start = min(digits.skip(0, "0"), point - whole_places.count("0"))
  var text = ""
  for at in start..point {
    text.push_char(Char(digits[at]))
    if whole_places.has(',') and (point - at) % 3 == 1 and at < point - 1 { text.push(',') }
  }

  if after_point is not none { text.push('.') }
  for at, place in fraction_places.bytes {
    if place == '0' or digits[point + at..].any(digit => digit != '0') {
      text.push_char(Char(digits[point + at]))
    }
  }

  text + "%".repeat(percents)
}

// Sets the digits from `end` on to 0, and carries if they came to a half or more.
fn round_at(edit digits: List<u8>, end: Int) {
  var has_carry = digits[end] >= '5'
  for edit digit in digits[end..] { digit = '0' }
  for at in reverse 0..end {
    if not has_carry { break }
    has_carry = digits[at] == '9'
    digits[at] = if has_carry { '0' } else { digits[at] + 1 }
  }
}

expect reopened("_x0041__x00e9_ _x005F_x0041_ _x41_ _x") == "Aé _x0041_ _x41_ _x"

test "codes that are well known show what Excel shows" {
  account = each(Account.all)
  expect show("#,##0.00", -1234.567, account).text == "-1,234.57"
  expect show("0.00", -0.001, account).text == "0.00"
  expect show(`#,##0;[Red](#,##0);"-"`, -1234, account) == Cell { text: "(1,234)", color: "Red" }
  expect show(`#,##0;[Red](#,##0);"-"`, 0, account).text == "-"
  expect show(`0.0,,"M"`, 12_200_000, account).text == "12.2M"
  expect show("0.0#%", 0.08, account).text == "8.0%"

  in_thousands = `[>=1000]#,##0,"K";[<=-1000]-#,##0,"K";0`
  expect [12_500.0, -12_500.0, -5.0].map(value => show(in_thousands, value, account).text)
    == ["13K", "-13K", "-5"]
}
