// What stands around the digits to say that a number is positive or negative.

import ./grammar { counts_as_dash, counts_as_padding }

// Spaces and direction marks in a sign are written, but are ignored when an entry is read. So
// `Sign { after: " CR" }` reads "5CR" too.
pub data Sign { before: Text = "", after: Text = "" }

pub const unsigned = Sign {}
pub const plus = Sign { before: "+" }
pub const minus = Sign { before: "-" }
pub const typeset_minus = Sign { before: "\u{2212}" }
pub const trailing_minus = Sign { after: "-" }
pub const parentheses = Sign { before: "(", after: ")" }

// Formatters for right-to-left scripts put direction marks beside a sign, and the first cell of a
// file may begin with a byte order mark, which counts as one. None of them can be seen.
pub fn is_direction_mark(char: Char) -> Bool {
  char is '\u{61c}' | '\u{200e}' | '\u{200f}' | '\u{feff}'
}

// These say nothing about a number's value.
pub fn is_padding(char: Char) -> Bool {
  claim result == counts_as_padding(char)

  char.is_space() or is_direction_mark(char)
}

// Hyphens, dashes and minus signs, including the small and full-width ones.
pub fn is_dash(char: Char) -> Bool {
  claim result == counts_as_dash(char)

  char is '-' | '\u{2010}'..='\u{2015}' | '\u{2212}' | '\u{fe58}' | '\u{fe63}' | '\u{ff0d}'
}

fn without_padding(chars: [Char]) -> List<Char> { chars.filter(char => not is_padding(char)) }

// Whether this sign is what an entry has before and after its digits.
internal fn Sign.matches(self, before: [Char], after: [Char]) -> Bool {
  without_padding(before) == without_padding(@before.char_list())
    and without_padding(after) == without_padding(@after.char_list())
}

internal fn Sign.looks_like(self, other: Sign) -> Bool {
  @matches(other.before.char_list(), other.after.char_list())
}

internal fn Sign.has_side(self, side: [Char]) -> Bool {
  without_padding(side) == without_padding(@before.char_list())
    or without_padding(side) == without_padding(@after.char_list())
}
