// What stands around the digits to say that a number is positive or negative.

import ./characters { is_padding }
import ./definitions/grammar { unpadded }

// Spaces and direction marks in a sign are written, but are ignored when an entry is read. So
// `Sign { after: " CR" }` reads "5CR" too.
pub data Sign { before: Text = "", after: Text = "" }

pub const unsigned = Sign {}
pub const plus = Sign { before: "+" }
pub const minus = Sign { before: "-" }
pub const typeset_minus = Sign { before: "\u{2212}" }
pub const trailing_minus = Sign { after: "-" }
pub const parentheses = Sign { before: "(", after: ")" }

fn without_padding(chars: [Char]) -> List<Char> {
  claim result == unpadded(chars)

  chars.filter(char => not is_padding(char))
}

// Whether this sign is what an entry has before and after its digits.
internal fn Sign.matches(self, before: [Char], after: [Char]) -> Bool {
  without_padding(before) == without_padding(@before.char_list())
    and without_padding(after) == without_padding(@after.char_list())
}

internal fn Sign.looks_like(self, other: Sign) -> Bool {
  @matches(other.before.char_list(), other.after.char_list())
}

internal fn Sign.has_side(self, side: [Char]) -> Bool {
  without_padding(side) == without_padding(@before.char_list())
    or without_padding(side) == without_padding(@after.char_list())
}
