import ../tests/helpers { dashes }

fn chars_where(is_wanted: fn(Char) -> Bool) -> List<Char> {
  var wanted = List<Char>()
  for code in 0..=0x10ffff {
    if Char.of(u32(code)) is some(char) and is_wanted(char) { wanted.push(char) }
  }

  wanted
}

test "of all Unicode, only white space, direction marks and the byte order mark are padding" {
  white_space = "\t\n\u{b}\u{c}\r \u{85}\u{a0}\u{1680}\u{2000}\u{2001}\u{2002}\u{2003}\u{2004}"
    + "\u{2005}\u{2006}\u{2007}\u{2008}\u{2009}\u{200a}\u{2028}\u{2029}\u{202f}\u{205f}\u{3000}"
  marks = "\u{61c}\u{200e}\u{200f}\u{feff}"
  expect chars_where(is_padding) == (white_space + marks).char_list().sorted()
  expect chars_where(is_direction_mark) == marks.char_list()
}

test "of all Unicode, only these are dashes" {
  expect Text.from_chars(chars_where(is_dash)) == dashes
}
