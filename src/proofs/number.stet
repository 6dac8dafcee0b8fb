// Lemmas for the claims in number.stet.

part of number

proof fn digits_of_join(set: DigitSet, a: [Char], b: [Char]) {
  claim set.digits_of(a + b) == set.digits_of(a) + set.digits_of(b)
}

proof fn digits_of_none(set: DigitSet, chars: [Char]) {
  require every char in chars { not set.has(char) }

  claim set.digits_of(chars).size == 0
}

proof fn digits_of_unmarked(set: DigitSet, chars: [Char], mark: Char) {
  require not set.has(mark)

  claim set.digits_of(chars.filter(char => char != mark)) == set.digits_of(chars)
}

proof fn splits_at_mark(notation: Notation, whole: [Char], fraction: [Char]) {
  require not whole.has(notation.decimal_mark), not notation.digits.has(notation.decimal_mark)

  spec text = whole + [notation.decimal_mark] + fraction

  claim text[whole.size] == notation.decimal_mark
  claim text.find_where(char => char == notation.decimal_mark) is some(at) and at == whole.size
  claim text[..whole.size] == whole and text[whole.size..][1..] == fraction
  claim notation.digits.digits_of(text[whole.size..]) == notation.digits.digits_of(fraction)
}

proof fn sign_adds_no_digits(
  notation: Notation,
  before: [Char],
  body: [Char],
  after: [Char],
  number: Number,
) {
  require has_digits_of(notation, body, number)
  require every char in before { not notation.is_numeral(char) }
  require every char in after { not notation.is_numeral(char) }

  claim has_digits_of(notation, before + body + after, number)

  text = before + body + after
  digits_of_none(notation.digits, before)
  digits_of_none(notation.digits, after)
  if body.find_where(char => char == notation.decimal_mark) is some(at) {
    prove text[..before.size + at] == before + body[..at]
  } else {
    digits_of_join(notation.digits, before + body, after)
  }
}
