// A caller's own sign for negative numbers, such as the " CR" in "1,234.50 CR".

// Both texts are literal, and go outside the display's prefix and suffix. No space is added.
pub data Mark { before: Text = "", after: Text = "" }
