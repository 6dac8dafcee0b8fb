// Shows that a text has only one cut into a number's parts, and that it's the one that the reader
// finds by searching for numerals.

part of number

spec fn point_in(notation: Notation, text: [Char]) -> Int {
  text.find_where(char => char == notation.decimal_mark) else text.size
}

spec fn is_unsigned(notation: Notation, text: [Char]) -> Bool {
  point = point_in(notation, text)
  is_whole_part(notation, text[..point])
    and is_fraction(notation, text[point..])
    and (point > 0 or text.size > 1)
    and not is_like_a_fraction(notation, text)
}

spec fn is_found_by_search(notation: Notation, text: [Char]) -> Bool {
  start = text.find_where(char => is_numeral(notation, char)) else return false
  last = text.find_last_where(char => is_numeral(notation, char)) else return false
  before = text[..start]
  after = text[last + 1..]
  is_unsigned(notation, text[start..last + 1])
    and (is_sign(notation.positives, before, after) or is_sign(notation.negatives, before, after))
    and (text[last] != notation.decimal_mark or not after.any(counts_as_dash))
}

proof fn search_finds_parts(notation: Notation, text: [Char]) {
  require is_usable(notation)

  claim is_number(notation, text) == is_found_by_search(notation, text)

  if is_found_by_search(notation, text) {
    found_parts_fit(notation, text)
  } else {
    prove every end in 0..=text.size {
      every point in 0..=end {
        every start in 0..=point { not has_parts_at(notation, text, start, point, end) }
      }
    } by {
      parts_are_found(notation, text, start, point, end)
    }
  }
}

pub proof fn number_has_either_sign(notation: Notation, text: [Char]) {
  require is_usable(notation)

  claim if is_number(notation, text) { has_either_sign(notation, text) }

  search_finds_parts(notation, text)
}

proof fn found_parts_fit(notation: Notation, text: [Char]) {
  require is_found_by_search(notation, text)

  claim is_number(notation, text)

  start = text.find_where(char => is_numeral(notation, char)) else 0
  end = (text.find_last_where(char => is_numeral(notation, char)) else 0) + 1
  body = text[start..end]
  point = point_in(notation, body)

  // This is the cut that `is_number` asks for.
  parts_make_number(notation, text, start, start + point, end)
}

proof fn parts_make_number(notation: Notation, text: [Char], start: Int, point: Int, end: Int) {
  require 0 <= start <= point <= end <= text.size, has_parts_at(notation, text, start, point, end)

  claim is_number(notation, text)
}

proof fn parts_are_found(notation: Notation, text: [Char], start: Int, point: Int, end: Int) {
  require is_usable(notation), 0 <= start <= point <= end <= text.size
  require has_parts_at(notation, text, start, point, end)

  claim is_found_by_search(notation, text)

  sign_has_no_numeral(notation, text[..start], text[end..])
  parts_make_unsigned(notation, text[start..point], text[point..end])
}

proof fn parts_make_unsigned(notation: Notation, whole: [Char], fraction: [Char]) {
  require is_usable(notation), is_whole_part(notation, whole), is_fraction(notation, fraction)
  require whole.size > 0 or fraction.size > 1, not is_like_a_fraction(notation, whole + fraction)

  spec body = whole + fraction

  claim is_unsigned(notation, body) and not whole.has(notation.decimal_mark)
  claim is_numeral(notation, body[0]) and is_numeral(notation, body[body.size - 1])
  claim (body[body.size - 1] == notation.decimal_mark) == (fraction.size == 1)

  if not are_digits(notation, whole) {
    shape_of_groups(notation, whole, notation.grouping.last_size)
  }
}

proof fn sign_has_no_numeral(notation: Notation, before: [Char], after: [Char]) {
  require is_usable(notation)
  require is_sign(notation.positives, before, after) or is_sign(notation.negatives, before, after)

  claim has_no_numeral(notation, before) and has_no_numeral(notation, after)

  prove has_no_numeral(notation, unpadded(before)) and has_no_numeral(notation, unpadded(after))
}
