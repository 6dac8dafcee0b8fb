// Shows an entry, a unit or a label in a message.

import unicode

// A message shows this many characters of a text.
const max_chars_in_quote = 60

pub fn quoted(text: Str) -> Text {
  shown = text.first_chars(max_chars_in_quote)
  ellipsis = if shown.size < text.size { "..." } else { "" }
  "\"{shown.char_list().map(escaped).join("")}\"{ellipsis}"
}

pub fn quoted_at(text: Str, index: Size) -> Text { "{quoted(text)} (index {index})" }

// The text comes from outside, and a character that can't be seen may be just what's wrong with it.
fn escaped(char: Char) -> Text {
  if char is '"' | '\\' { return "\\{char}" }
  if unicode.is_printable(char) and not unicode.is_default_ignorable(char) { return "{char}" }
  "\\u\{{Int(char).hex(1)}\}"
}
