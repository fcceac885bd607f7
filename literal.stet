// Writes a caller's text into a format code so that none of it has any effect there.

// Where a spreadsheet is as it reads a code.
type Mode = unquoted | quoted | escaped

// What a spreadsheet has made of a code so far. It shows `literal` as it is, and acts on `active`,
// which holds the placeholders, the scaling, the conditions and the breaks between sections.
spec data Reading { mode: Mode, literal: List<u8>, active: List<u8> }

spec fn Reading.after(self, byte: u8) -> Reading {
  match @mode {
    :unquoted if byte == '"' => Reading { ..self, mode: :quoted }
    :unquoted if byte == '\\' => Reading { ..self, mode: :escaped }
    :unquoted => Reading { ..self, active: @active + [byte] }
    :quoted if byte == '"' => Reading { ..self, mode: :unquoted }
    :quoted => Reading { ..self, literal: @literal + [byte] }
    :escaped => Reading { ..self, mode: :unquoted, literal: @literal + [byte] }
  }
}

spec fn reading_of(code: [u8]) -> Reading {
  last = code.last() else return Reading { mode: :unquoted, literal: [], active: [] }
  reading_of(code[..code.size - 1]).after(last)
}

// Puts the text in quotes. A quote mark can't go inside them, and readers disagree about a
// backslash there, so those two are escaped outside.
pub fn quoted(text: Str) -> Text {
  claim reading_of(result.bytes) == Reading { mode: :unquoted, literal: text.bytes, active: [] }

  var code = List<u8>(), is_open = false
  for at, byte in text.bytes {
    invariant reading_of(code) == Reading {
      mode: if is_open { :quoted } else { :unquoted },
      literal: text.bytes[..at],
      active: [],
    }

    needs_escape = byte == '"' or byte == '\\'
    if is_open == needs_escape {
      code.push('"')
      is_open = not is_open
    }

    if needs_escape { code.push('\\') }
    code.push(byte)
  }

  if is_open { code.push('"') }
  code.into_text() else panic("only ASCII was added, and only next to ASCII or at an end")
}
