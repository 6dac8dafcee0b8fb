// Shows that a number's spelling means that number.

part of number

pub proof fn spelling_means_its_value(notation: Notation, value: Value) {
  require is_usable(notation), value.whole.size > 0 or value.fraction.size > 0

  claim meaning(notation, spelling(notation, value)) == value

  sign = first_sign(notation, value)
  (before, after) = (chars_of(sign.before), chars_of(sign.after))
  prove is_sign(notation.negatives, before, after) == value.is_negative
  whole_reads_back(notation, value.whole)
  fraction_reads_back(notation, value.fraction)
  meaning_of_parts(
    notation,
    before,
    whole_spelling(notation, value.whole),
    fraction_spelling(notation, value.fraction),
    after,
  )
}

pub proof fn sign_is_outside_numerals(notation: Notation, value: Value) {
  require is_usable(notation), value.whole.size > 0 or value.fraction.size > 0

  spec sign = first_sign(notation, value)
  spec text = spelling(notation, value)

  claim text.find_where(char => is_numeral(notation, char)) is some(start)
    and start == chars_of(sign.before).size
    and (text[start] == notation.decimal_mark) == (value.whole.size == 0)
  claim text.find_last_where(char => is_numeral(notation, char)) is some(last)
    and last + 1 == text.size - chars_of(sign.after).size

  whole_reads_back(notation, value.whole)
  fraction_reads_back(notation, value.fraction)
  parts_make_unsigned(
    notation,
    whole_spelling(notation, value.whole),
    fraction_spelling(notation, value.fraction),
  )
}

proof fn meaning_of_parts(
  notation: Notation,
  before: [Char],
  whole: [Char],
  fraction: [Char],
  after: [Char],
) {
  require is_usable(notation), is_whole_part(notation, whole), is_fraction(notation, fraction)
  require is_sign(notation.positives, before, after) or is_sign(notation.negatives, before, after)
  require whole.size + fraction.size > 0, fraction.size != 1
  require not is_like_a_fraction(notation, whole + fraction)

  spec text = before + (whole + fraction) + after

  claim meaning(notation, text) == Value {
    is_negative: is_sign(notation.negatives, before, after),
    whole: notation.digits.digits_of(whole),
    fraction: notation.digits.digits_of(fraction),
  }

  start = before.size
  point = start + whole.size
  end = point + fraction.size
  parts_make_number(notation, text, start, point, end)
  sign_has_no_numeral(notation, before, after)
  parts_make_unsigned(notation, whole, fraction)
  digits_of_parts(notation, before, whole, fraction, after)
}

proof fn digits_of_parts(
  notation: Notation,
  before: [Char],
  whole: [Char],
  fraction: [Char],
  after: [Char],
) {
  require has_no_numeral(notation, before), has_no_numeral(notation, after)
  require not whole.has(notation.decimal_mark), is_fraction(notation, fraction)

  spec text = before + (whole + fraction) + after
  spec set = notation.digits

  claim set.digits_of(text[..point_in(notation, text)]) == set.digits_of(whole)
  claim set.digits_of(text[point_in(notation, text)..]) == set.digits_of(fraction)

  digits_of_none(set, before)
  digits_of_none(set, after)
}

proof fn digits_read_back(notation: Notation, values: [Digit]) {
  require has_no_repeat(notation.digits)

  spec chars = values.map(digit => notation.digits.chars[digit])

  claim are_digits(notation, chars) and notation.digits.digits_of(chars) == values
}

proof fn fraction_reads_back(notation: Notation, fraction: [Digit]) {
  require is_usable(notation)

  spec text = fraction_spelling(notation, fraction)

  claim is_fraction(notation, text) and notation.digits.digits_of(text) == fraction

  digits_read_back(notation, fraction)
}

proof fn whole_reads_back(notation: Notation, whole: [Digit]) {
  require has_no_repeat(notation.digits), has_no_numeral(notation, notation.group_marks)

  spec text = whole_spelling(notation, whole)

  claim is_whole_part(notation, text) and notation.digits.digits_of(text) == whole

  digits = whole.map(digit => notation.digits.chars[digit])
  digits_read_back(notation, whole)
  if takes_marks(notation, digits) {
    groups_read_back(notation, digits, notation.grouping.last_size)
  }
}

proof fn groups_read_back(notation: Notation, digits: [Char], last_size: GroupSize) {
  require has_no_numeral(notation, notation.group_marks), notation.group_marks.size > 0
  require digits.size > 0, are_digits(notation, digits)
  decreases digits.size

  spec mark = notation.group_marks[0]
  spec other_size = notation.grouping.other_size
  spec text = in_groups(digits, mark, last_size, other_size)

  claim is_grouped(notation, text, last_size) and text[0] == digits[0]
  claim notation.digits.digits_of(text) == notation.digits.digits_of(digits)
  claim if digits.size > last_size { not are_digits(notation, text) }

  if digits.size > last_size {
    start = digits.size - last_size
    groups_read_back(notation, digits[..start], other_size)
  }
}
