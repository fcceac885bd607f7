// What a display asks for one number, once the number's step is known.

import ./look { Look }
import ./mark { Mark }
import ./range { Range }

// How a negative number shows its sign. `minus_unless_zero` is what a spreadsheet does by itself:
// it leaves the minus out when every digit shown is 0. That often saves a section.
pub type Sign = minus | minus_unless_zero | parentheses | trailing_minus | hidden | mark(Mark)

// Returns the sign that a mark is spelled like, if there is one, so that the two can share a
// section.
internal fn Sign.simplest(self) -> Sign {
  match self {
    :mark(Mark { before: "-", after: "" }) => :minus
    :mark(Mark { before: "(", after: ")" }) => :parentheses
    :mark(Mark { before: "", after: "-" }) => :trailing_minus
    else => self
  }
}

// Only `Display.written_out` turns a caller's display into one of these.
pub data Style { look: Look = Look {}, sign: Sign = :minus }

// Whether two styles show the numbers in this range alike.
pub fn Style.agrees_with(self, other: Style, range: Range) -> Bool {
  @look == other.look and (@sign == other.sign or not range.has_negatives())
}

pub spec fn is_alike_at(value: F64, a: Style, b: Style) -> Bool {
  a.look == b.look and (value >= 0 or a.sign == b.sign)
}

// The text that this style asks for, given the number's digits and whether they round to zero.
pub spec fn Style.text_for(self, value: F64, digits: [u8], is_zero: Bool) -> [u8] {
  unsigned = @look.prefix.bytes + digits + @look.suffix.bytes
  match @sign {
    _ if value >= 0 => unsigned
    :hidden => unsigned
    :minus_unless_zero if is_zero => unsigned
    :minus | :minus_unless_zero => "-".bytes + unsigned
    :parentheses => "(".bytes + unsigned + ")".bytes
    :trailing_minus => unsigned + "-".bytes
    :mark(mark) => mark.before.bytes + unsigned + mark.after.bytes
  }
}
