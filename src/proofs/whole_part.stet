// Shows that a whole part is grouped as the grammar says exactly when writing its digits in groups
// gives it back, which is how the reader tests it.

part of number

spec fn only_digits(notation: Notation, text: [Char]) -> [Char] {
  text.filter(char => is_digit(notation, char))
}

spec fn unified(marks: [Char], text: [Char]) -> [Char] {
  text.map(char => if marks.has(char) { marks[0] } else { char })
}

spec fn is_rewritten(notation: Notation, text: [Char], last_size: GroupSize) -> Bool {
  mark = notation.group_marks.first() else return false
  text.size > 0
    and unified(notation.group_marks, text)
      == in_groups(only_digits(notation, text), mark, last_size, notation.grouping.other_size)
}

proof fn digits_spell_back(notation: Notation, text: [Char]) {
  spec values = notation.digits.digits_of(text)

  claim values.map(digit => notation.digits.chars[digit]) == only_digits(notation, text)
  claim (values.size == text.size) == are_digits(notation, text)
  claim if are_digits(notation, text) { only_digits(notation, text) == text }
}

proof fn grouped_is_rewritten(notation: Notation, text: [Char], last_size: GroupSize) {
  require has_no_numeral(notation, notation.group_marks)

  claim if notation.group_marks.size > 0 {
    is_grouped(notation, text, last_size) == is_rewritten(notation, text, last_size)
  }

  if notation.group_marks.size > 0 and is_grouped(notation, text, last_size) {
    rewrites_grouped(notation, text, last_size)
  }

  if is_rewritten(notation, text, last_size) {
    writes_grouped(notation, text, only_digits(notation, text), last_size)
  }
}

proof fn rewrites_grouped(notation: Notation, text: [Char], last_size: GroupSize) {
  require has_no_numeral(notation, notation.group_marks), notation.group_marks.size > 0
  require is_grouped(notation, text, last_size)
  decreases text.size

  claim is_rewritten(notation, text, last_size)

  if text.size > last_size {
    mark_at = text.size - last_size - 1
    head = text[..mark_at]
    group = text[mark_at + 1..]
    rewrites_grouped(notation, head, notation.grouping.other_size)
    digits_are_kept(notation, group)
  }
}

proof fn writes_grouped(notation: Notation, text: [Char], digits: [Char], last_size: GroupSize) {
  require has_no_numeral(notation, notation.group_marks), notation.group_marks.size > 0
  require text.size > 0, are_digits(notation, digits)
  require unified(notation.group_marks, text)
    == in_groups(digits, notation.group_marks[0], last_size, notation.grouping.other_size)
  decreases digits.size

  claim is_grouped(notation, text, last_size)

  marks = notation.group_marks
  other_size = notation.grouping.other_size
  if digits.size > last_size {
    start = digits.size - last_size
    head = in_groups(digits[..start], marks[0], other_size, other_size)
    writes_grouped(notation, text[..head.size], digits[..start], other_size)
  }
}

proof fn digits_are_kept(notation: Notation, text: [Char]) {
  require has_no_numeral(notation, notation.group_marks), are_digits(notation, text)

  claim unified(notation.group_marks, text) == text and only_digits(notation, text) == text
}

proof fn shape_of_groups(notation: Notation, text: [Char], last_size: GroupSize) {
  require is_grouped(notation, text, last_size)

  claim text.size > 0 and is_digit(notation, text[0]) and is_digit(notation, text[text.size - 1])
  claim every char in text { is_digit(notation, char) or notation.group_marks.has(char) }

  if text.size > last_size {
    shape_of_groups(notation, text[..text.size - last_size - 1], notation.grouping.other_size)
  }
}
