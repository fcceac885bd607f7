// Writes a caller's text into a format code so that none of it has any effect there.

// Where a spreadsheet is as it reads a code.
type Mode = unquoted | quoted | escaped

// A spreadsheet shows a literal byte as it is, and acts on the others. Those are the placeholders,
// the scaling, the signs, the colors, the conditions and the breaks between sections.
pub data Token { byte: u8, is_literal: Bool }

pub spec fn as_literal(text: [u8]) -> [Token] { text.map(byte => Token { byte, is_literal: true }) }
pub spec fn as_active(code: [u8]) -> [Token] { code.map(byte => Token { byte, is_literal: false }) }

// What a spreadsheet has made of a code so far.
spec data Reading { mode: Mode, tokens: List<Token> }

spec fn Reading.after(self, byte: u8) -> Reading {
  match @mode {
    :unquoted if byte == '"' => Reading { ..self, mode: :quoted }
    :unquoted if byte == '\\' => Reading { ..self, mode: :escaped }
    :unquoted => Reading { ..self, tokens: @tokens + [Token { byte, is_literal: false }] }
    :quoted if byte == '"' => Reading { ..self, mode: :unquoted }
    :quoted => Reading { ..self, tokens: @tokens + [Token { byte, is_literal: true }] }
    :escaped => Reading { mode: :unquoted, tokens: @tokens + [Token { byte, is_literal: true }] }
  }
}

spec fn reading_of(code: [u8]) -> Reading {
  last = code.last() else return Reading { mode: :unquoted, tokens: [] }
  reading_of(code[..code.size - 1]).after(last)
}

pub spec fn tokens_in(code: [u8]) -> [Token] {
  opaque

  reading_of(code).tokens
}

// Whether the code leaves no quote or escape open.
pub spec fn is_closed(code: [u8]) -> Bool {
  opaque

  reading_of(code).mode == :unquoted
}

// In an .xlsx file, _xHHHH_ stands for another character, even inside quotes. This says that
// nothing in the code could start one of those, whatever is added after it.
pub spec fn survives_storage(code: [u8]) -> Bool {
  every at in 0..code.size {
    if code[at] == '_' { at + 1 < code.size and code[at + 1] != 'x' }
  }
}

pub spec fn reads_as(code: [u8], tokens: [Token]) -> Bool {
  survives_storage(code) and is_closed(code) and tokens_in(code) == tokens
}

// Whether the code has nothing that starts a quote or an escape, a workbook's included.
pub spec fn has_no_quoting(code: [u8]) -> Bool {
  every byte in code { byte != '"' and byte != '\\' and byte != '_' }
}

pub proof fn unquoted_code_is_active(code: [u8]) {
  about has_no_quoting(code)

  claim if has_no_quoting(code) { reads_as(code, as_active(code)) }
}

pub proof fn readings_join(start: [u8], rest: [u8]) {
  about is_closed(start + rest)

  claim if is_closed(start) and is_closed(rest) {
    is_closed(start + rest) and tokens_in(start + rest) == tokens_in(start) + tokens_in(rest)
  }

  if is_closed(start) { reading_goes_on(start, rest) }
}

pub spec fn active_part(tokens: [Token]) -> [Token] {
  opaque

  tokens.filter(token => not token.is_literal)
}

pub proof fn active_parts_join(start: [Token], rest: [Token]) {
  about active_part(start + rest)

  claim active_part(start + rest) == active_part(start) + active_part(rest)
}

pub proof fn literal_text_is_not_active(text: [u8]) { claim active_part(as_literal(text)) == [] }

proof fn reading_goes_on(start: [u8], rest: [u8]) {
  require reading_of(start).mode == :unquoted

  claim reading_of(start + rest)
    == Reading { ..reading_of(rest), tokens: reading_of(start).tokens + reading_of(rest).tokens }

  if rest.size > 0 { reading_goes_on(start, rest[..rest.size - 1]) }
}

// Puts the text in quotes. A quote mark can't go inside them, and readers disagree about a
// backslash there, so those two are escaped outside. So is an underscore before an x, which a
// workbook could take for one of its own escapes.
pub fn quoted(text: Str) -> Text {
  claim reads_as(result, as_literal(text))

  var code = List<u8>(), is_open = false
  for at, byte in text.bytes {
    invariant reading_of(code) == Reading {
      mode: if is_open { :quoted } else { :unquoted },
      tokens: as_literal(text.bytes[..at]),
    }

    // An underscore before an x is left outside the quotes, so a quote mark comes next.
    invariant every i in 0..code.size - 1 { code[i] != '_' or code[i + 1] != 'x' }
    invariant if code.last() == '_' { is_open != (text.get(at) == 'x') }

    needs_escape = byte == '"' or byte == '\\' or (byte == '_' and text.get(at + 1) == 'x')
    if is_open == needs_escape {
      code.push('"')
      is_open = not is_open
    }

    if needs_escape { code.push('\\') }
    code.push(byte)
  }

  if is_open { code.push('"') }
  code.into_text() else panic("only ASCII was added, and only next to ASCII or at an end")
}

// Quotes the text in two parts, if that saves a character. It does where ending the first after an
// underscore avoids an escape that would interrupt the quotes.
pub fn tightly_quoted(text: Str) -> Text {
  claim reads_as(result, as_literal(text))

  for at in 2..text.size {
    if text[at] == 'x' and text[at - 1] == '_' and text[at - 2] is not '"' | '\\' {
      return quoted(text[..at]) + quoted(text[at..])
    }
  }

  quoted(text)
}
