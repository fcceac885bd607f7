// Recognizes literal text that a reader would take for a sign.

import unicode

// Returns the text as a reader sees it, which is what the functions below expect. It has nothing
// invisible, such as a direction mark, and its full-width parentheses are plain ones.
pub fn as_seen(text: Str) -> Text {
  var seen = ""
  for char in text.chars {
    match char {
      '（' => seen.push('(')
      '）' => seen.push(')')
      _ if unicode.is_default_ignorable(char) => {}
      else => seen.push_char(char)
    }
  }

  seen
}

pub fn is_blank(text: Str) -> Bool {
  text.chars.all(char => char.is_space() or char.is_unsafe_to_print())
}

// Whether the text on the two sides of some digits has a negative sign.
pub fn has_sign(prefix: Str, suffix: Str) -> Bool {
  is_in_parentheses = leaves_open(prefix) and find_close(suffix) is not none
  is_in_parentheses or is_minus_prefix(prefix) or is_minus_suffix(suffix)
}

// Whether it has a sign whichever dash or parenthesis is left out, as "(-5)" and "--5" do. This can
// take time for each pair of characters, so it's only for text that fits in a code.
pub fn has_two_signs(prefix: Str, suffix: Str) -> Bool {
  has_sign(prefix, suffix)
    and without_each_symbol(prefix).all(shorter => has_sign(shorter, suffix))
    and without_each_symbol(suffix).all(shorter => has_sign(prefix, shorter))
}

fn without_each_symbol(text: Str) -> List<Text> {
  var shorter = List<Text>()
  for (at, char) in unicode.char_indices(text) {
    if is_minus(char) or char is '(' | ')' {
      shorter.push(text[..at] + text[at + char.utf8_size()..])
    }
  }

  shorter
}

pub fn is_minus_prefix(prefix: Str) -> Bool { sign_places(prefix).any(is_minus) }
pub fn is_plus_prefix(prefix: Str) -> Bool { sign_places(prefix).any(is_plus) }

// Returns the characters of a prefix that stand where a sign can.
fn sign_places(prefix: Str) -> List<Char> {
  trimmed = unicode.trim(prefix)
  (_, last_word) = unicode.split_suffix_where(trimmed, char => not char.is_space())

  // These are the dashes in "-US $5", "Loss: -$5" and "$-5".
  ends = [trimmed.char_list().first(), last_word.char_list().first(), trimmed.char_list().last()]
  ends.filter_map(end => end)
}

fn is_minus_suffix(suffix: Str) -> Bool {
  // The dash in "5-€" is a sign, but the one in "5-day" is a hyphen.
  if suffix.char_list() is [first, next, ..] and is_minus(first) and not unicode.is_letter(next) {
    return true
  }

  // A word that touches the digits can end in a sign too, as in "5K- a year".
  (touching, _) = unicode.split_prefix_where(suffix, char => not char.is_space())
  ends_in_minus(unicode.trim(suffix)) or ends_in_minus(touching)
}

// The dash in "5K-" is a sign, but those in "5.-", "5,--" and "5/-" mark a price with no cents.
fn ends_in_minus(text: Str) -> Bool {
  (rest, dashes) = unicode.split_suffix_where(text, is_minus)
  not dashes.is_empty() and not [".", ",", "/"].any(mark => rest.ends_with(mark))
}

// Whether one pair of parentheses goes around all of the text.
pub fn is_parenthesized(text: Str) -> Bool {
  rest = unicode.trim(text).strip_prefix("(") else return false
  find_close(rest) == rest.size - 1
}

// Whether the text opens a parenthesis that it doesn't close.
fn leaves_open(text: Str) -> Bool {
  var depth = 0
  for byte in text.bytes {
    if byte == '(' { depth += 1 }
    if byte == ')' and depth > 0 { depth -= 1 }
  }

  depth > 0
}

// Returns where the text first closes a parenthesis that it didn't open.
fn find_close(text: Str) -> Int? {
  var depth = 0
  for at, byte in text.bytes {
    if byte == '(' { depth += 1 }
    if byte == ')' { depth -= 1 }
    if depth < 0 { return at }
  }

  none
}

// The ASCII minus, Unicode's own, the hyphens and dashes up to the en dash, and the small and
// full-width forms.
fn is_minus(char: Char) -> Bool {
  char is '-' | '\u{2212}' | '\u{2010}'..='\u{2013}' | '\u{fe63}' | '\u{ff0d}'
}

// The ASCII plus, and the full-width form.
fn is_plus(char: Char) -> Bool { char is '+' | '\u{ff0b}' }
