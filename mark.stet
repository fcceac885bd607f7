// A caller's own sign for negative numbers, such as the " CR" in "1,234.50 CR".

import ./sign_text

// Both texts are literal, and go outside the display's prefix and suffix. No space is added.
pub data Mark { before: Text = "", after: Text = "" }

// Why a mark is refused.
pub type MarkFault = blank | two_signs | plus

MarkFault is Shown {
  fn text(self) -> Text {
    match self {
      :blank => "give it text that can be seen, or set the sign to :hidden"
      :two_signs => "it looks like two signs, so remove one"
      :plus => "it puts a plus before a loss, so remove the plus"
    }
  }
}

internal spec fn Mark.is_one_sign(self) -> Bool {
  opaque

  @find_fault() is none
}

pub proof fn one_sign_has_text(mark: Mark) {
  require mark.is_one_sign()

  claim mark.before.size + mark.after.size > 0
}

// Returns why a reader wouldn't see just one negative sign in this mark, around some digits.
internal fn Mark.find_fault(self) -> MarkFault? {
  before = sign_text.as_seen(@before)
  after = sign_text.as_seen(@after)
  if sign_text.is_blank(before) and sign_text.is_blank(after) { return :blank }
  if sign_text.has_two_signs(before, after) { return :two_signs }
  if sign_text.is_plus_prefix(before) { :plus } else { none }
}

// Whether a reader would see two signs in this mark and the text inside it, around some digits.
internal fn Mark.has_two_signs_with(self, prefix: Str, suffix: Str) -> Bool {
  sign_text.has_two_signs(sign_text.as_seen(@before + prefix), sign_text.as_seen(suffix + @after))
}
