// The code's lists of characters. Each is proved to match one in definitions/alphabet.stet.

import unicode
import ./definitions/alphabet {
  counts_as_combining, counts_as_dash, counts_as_direction_mark, counts_as_padding,
}

// Formatters for right-to-left scripts put direction marks beside a sign, and the first cell of a
// file may begin with a byte order mark, which counts as one. None of them can be seen.
pub fn is_direction_mark(char: Char) -> Bool {
  claim result == counts_as_direction_mark(char)

  char is '\u{61c}' | '\u{200e}' | '\u{200f}' | '\u{feff}'
}

// These say nothing about a number's value.
pub fn is_padding(char: Char) -> Bool {
  claim result == counts_as_padding(char)

  char.is_space() or is_direction_mark(char)
}

// Hyphens, dashes and minus signs, including the small and full-width ones.
pub fn is_dash(char: Char) -> Bool {
  claim result == counts_as_dash(char)

  char is '-' | '\u{2010}'..='\u{2015}' | '\u{2212}' | '\u{fe58}' | '\u{fe63}' | '\u{ff0d}'
}

// Accents and vowel signs, which belong to the letter before them.
pub fn is_combining(char: Char) -> Bool {
  claim result == counts_as_combining(char)

  unicode.category(char) is :nonspacing_mark | :spacing_mark | :enclosing_mark
}
