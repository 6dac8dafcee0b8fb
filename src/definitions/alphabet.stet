// The definitions' lists of characters. The code has its own, in src/characters.stet.

import unicode

// Unicode's white space.
pub spec fn counts_as_space(char: Char) -> Bool {
  char is '\t'..='\r' | ' ' | '\u{85}' | '\u{a0}' | '\u{1680}' | '\u{2000}'..='\u{200a}'
    or char is '\u{2028}' | '\u{2029}' | '\u{202f}' | '\u{205f}' | '\u{3000}'
}

// The byte order mark counts as one.
pub spec fn counts_as_direction_mark(char: Char) -> Bool {
  char is '\u{61c}' | '\u{200e}' | '\u{200f}' | '\u{feff}'
}

pub spec fn counts_as_padding(char: Char) -> Bool {
  counts_as_space(char) or counts_as_direction_mark(char)
}

pub spec fn counts_as_dash(char: Char) -> Bool {
  char is '-' | '\u{2010}'..='\u{2015}' | '\u{2212}' | '\u{fe58}' | '\u{fe63}' | '\u{ff0d}'
}

// This and the next read Unicode's tables, as the code does. Those are ordinary code, so no
// `proved require` may reach them (see grammar.stet).
pub spec fn counts_as_letter(char: Char) -> Bool { unicode.is_letter(char) }

pub spec fn counts_as_combining(char: Char) -> Bool {
  unicode.category(char) is :nonspacing_mark | :spacing_mark | :enclosing_mark
}
