// Reads and writes one number in one notation. A number stays a list of digits throughout, so
// there's nothing to round and no limit on its length.

part proofs/number, proofs/whole_part, proofs/parts, proofs/spelling

import ./characters { is_dash }
import ./definitions/alphabet { counts_as_dash }
import ./definitions/cleaning { has_either_sign }
import ./definitions/grammar {
  are_digits, chars_of, has_no_numeral, has_no_repeat, has_parts_at, has_sign, in_groups, is_digit,
  is_fraction, is_grouped, is_like_a_fraction, is_number, is_numeral, is_sign, is_usable,
  is_whole_part, takes_marks, unpadded,
}
import ./definitions/value {
  Value, first_sign, fraction_spelling, meaning, spelling, whole_spelling,
}
import ./digits { Digit, DigitSet }
import ./grouping { GroupSize }
import ./notation { Notation }

// Leading and trailing zeros are kept, so 1.5 and 1.50 are different Numbers.
pub data Number { is_negative: Bool, whole: List<Digit>, fraction: List<Digit> }
  where whole.size > 0 or fraction.size > 0

pub spec fn Number.value(self) -> Value {
  Value { is_negative: @is_negative, whole: @whole, fraction: @fraction }
}

// The text's digits before its decimal mark are the number's whole part, and the rest are its
// fraction.
pub spec fn has_digits_of(notation: Notation, text: [Char], number: Number) -> Bool {
  mark_at = text.find_where(char => char == notation.decimal_mark) else text.size
  notation.digits.digits_of(text[..mark_at]) == number.whole
    and notation.digits.digits_of(text[mark_at..]) == number.fraction
}

pub fn write(notation: Notation, number: Number) -> List<Char> {
  proved require is_usable(notation)

  claim result == spelling(notation, number.value())
  claim parse(notation, result) == number

  sign = if number.is_negative { notation.negatives[0] } else { notation.positives[0] }
  sign.before.char_list() + write_unsigned(notation, number) + sign.after.char_list()
}

fn write_unsigned(notation: Notation, number: Number) -> List<Char> {
  proved require is_usable(notation)

  claim result
    == whole_spelling(notation, number.whole) + fraction_spelling(notation, number.fraction)
  claim parse_unsigned(notation, result, number.is_negative) == number
  claim result.first() is some(first) and notation.is_numeral(first)
  claim result.last() is some(last) and notation.digits.has(last)

  whole = write_whole(notation, number.whole)
  if number.fraction.is_empty() { return whole }
  fraction = notation.digits.spell(number.fraction)
  proof splits_at_mark(notation, whole, fraction)
  whole + [notation.decimal_mark] + fraction
}

fn write_whole(notation: Notation, whole: [Digit]) -> List<Char> {
  proved require is_usable(notation)

  claim result == whole_spelling(notation, whole)
  claim parse_whole(notation, result) is some(parsed) and parsed == whole
  claim not result.has(notation.decimal_mark)
  claim result.is_empty() == whole.is_empty()
  claim if result.size > 0 {
    notation.digits.has(result[0]) and notation.digits.has(result[result.size - 1])
  }

  digits = notation.digits.spell(whole)
  if not is_written_in_groups(notation, whole) { return digits }
  mark = notation.group_marks[0]
  grouped = notation.grouping.insert_marks(digits, mark)
  prove notation.digits.digits_of(grouped) == whole by {
    digits_of_unmarked(notation.digits, grouped, mark)
    digits_of_unmarked(notation.digits, digits, mark)
  }

  prove with_one_mark(notation.group_marks, grouped) == grouped
  prove is_well_grouped(notation, grouped, whole)
  grouped
}

// A number that's padded with zeros isn't grouped, since 0123 would look like a fraction as 0,123.
fn is_written_in_groups(notation: Notation, whole: [Digit]) -> Bool {
  not notation.group_marks.is_empty()
    and whole.size > notation.grouping.last_size
    and whole.size >= notation.grouping.min_digits
    and whole[0] != 0
}

// Returns none if the text contradicts the notation.
pub fn parse(notation: Notation, text: [Char]) -> Number? {
  claim if is_usable(notation) { (result is not none) == is_number(notation, text) }
  claim if result is some(number) { has_digits_of(notation, text, number) }
  claim if is_usable(notation) and result is some(number) {
    has_sign(notation, text, notation.negatives) == number.is_negative
      and has_sign(notation, text, notation.positives) != number.is_negative
  }

  proof if is_usable(notation) { search_finds_parts(notation, text) }
  start = try text.find_where(char => notation.is_numeral(char))
  last = try text.find_last_where(char => notation.is_numeral(char))
  after = text[last + 1..]

  // "5." is five, but on a Swiss or German price "5.-" is five too, and not minus five.
  if text[last] == notation.decimal_mark and after.any(is_dash) { return none }

  is_negative = try parse_sign(notation, text[..start], after)
  number = try parse_unsigned(notation, text[start..last + 1], is_negative)
  proof sign_adds_no_digits(notation, text[..start], text[start..last + 1], after, number)
  number
}

// Whether what stands around the text's numerals is one of the notation's signs, which may be the
// empty sign of an unsigned number.
pub fn matches_a_sign(notation: Notation, text: [Char]) -> Bool {
  claim if is_usable(notation) { result == has_either_sign(notation, text) }

  start = text.find_where(char => notation.is_numeral(char)) else return false
  last = text.find_last_where(char => notation.is_numeral(char)) else return false
  parse_sign(notation, text[..start], text[last + 1..]) is not none
}

// Returns whether the sign is negative, or none if the notation has no such sign.
fn parse_sign(notation: Notation, before: [Char], after: [Char]) -> Bool? {
  claim (result == false) == is_sign(notation.positives, before, after)
  claim if is_usable(notation) {
    (result == true) == is_sign(notation.negatives, before, after)
  }

  if notation.positives.any(sign => sign.matches(before, after)) { return false }
  if notation.negatives.any(sign => sign.matches(before, after)) { return true }
  none
}

fn parse_unsigned(notation: Notation, text: [Char], is_negative: Bool) -> Number? {
  claim if result is some(number) { has_digits_of(notation, text, number) }
  claim if is_usable(notation) { (result is not none) == is_unsigned(notation, text) }

  if passes_for_a_fraction(notation, text) { return none }
  mark_at = text.find(notation.decimal_mark) else text.size
  whole = try parse_whole(notation, text[..mark_at])
  fraction = try parse_fraction(notation, text[mark_at..])
  if whole.is_empty() and fraction.is_empty() { return none }
  Number { is_negative, whole, fraction }
}

// "0,123" is far more often a fraction than a padded 123, so it's evidence against the comma as a
// group mark. "0,123.50" and "0 123" can only be padded numbers.
fn passes_for_a_fraction(notation: Notation, text: [Char]) -> Bool {
  [first, mark, ..] = text else return false
  first == notation.digits.chars[0]
    and mark is ',' | '.'
    and notation.group_marks.has(mark)
    and text[2..].all(char => notation.digits.has(char))
}

// The text is empty, or begins with the decimal mark.
fn parse_fraction(notation: Notation, text: [Char]) -> List<Digit>? {
  if text.size > 0 and not text[1..].all(char => notation.digits.has(char)) { return none }
  notation.digits.values_in(text)
}

fn parse_whole(notation: Notation, text: [Char]) -> List<Digit>? {
  claim if is_usable(notation) { (result is not none) == is_whole_part(notation, text) }
  claim if is_usable(notation) and result is some(whole) { whole.is_empty() == text.is_empty() }

  whole = notation.digits.values_in(text)
  fits = if whole.size == text.size {
    not (notation.grouping.is_required and is_written_in_groups(notation, whole))
  } else {
    is_well_grouped(notation, text, whole)
  }

  if fits { whole } else { none }
}

// Whether the text is these digits, with a group mark wherever the pattern has one and nowhere
// else.
fn is_well_grouped(notation: Notation, text: [Char], whole: [Digit]) -> Bool {
  claim if is_usable(notation)
      and whole == notation.digits.digits_of(text)
      and not are_digits(notation, text) {
    result == is_whole_part(notation, text)
  }

  proof digits_spell_back(notation, text)
  proof if is_usable(notation) {
    grouped_is_rewritten(notation, text, notation.grouping.last_size)
  }

  mark = notation.group_marks.first() else return false
  with_one_mark(notation.group_marks, text)
    == notation.grouping.insert_marks(notation.digits.spell(whole), mark)
}

// Replaces each of the marks with the first of them.
fn with_one_mark(marks: [Char], text: [Char]) -> List<Char> {
  text.map(char => if marks.has(char) { marks[0] } else { char })
}
