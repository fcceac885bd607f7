// Which characters a workbook can store.

// These are the characters of XML 1.0, apart from a carriage return, which its readers change.
pub spec fn is_storable(text: Str) -> Bool {
  every char in utf8_chars(text) { char is 0x09 | 0x0a | 0x20..=0xfffd | 0x10000..=0x10ffff }
}

pub fn has_unstorable_char(text: Str) -> Bool {
  claim result == not is_storable(text)

  text.char_list().any(is_unstorable)
}

// A workbook's XML can't hold these, and a NUL could cut a code short.
fn is_unstorable(char: Char) -> Bool {
  (char < ' ' and char != '\t' and char != '\n') or char is '\u{fffe}' | '\u{ffff}'
}
