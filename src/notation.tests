const sound = Notation { name: "sound", decimal_mark: '.', group_marks: [',', ' '] }

fn with_digits(zero_to_nine: Str) -> Notation {
  Notation { ..sound, digits: DigitSet.from_text(zero_to_nine) else panic("ten characters") }
}

expect sound.flaw() is none

test "no character may have two jobs" {
  expect with_digits("0123456780").flaw() == :repeated_digit
  expect with_digits(each("012345678.", ",123456789")).flaw() == :mark_is_digit
  expect Notation { ..sound, decimal_mark: ',' }.flaw() == :same_marks
  expect Notation { ..sound, decimal_mark: '\t' }.flaw() == :blank_numeral
  expect with_digits("\t123456789").flaw() == :blank_numeral
  expect Notation { ..sound, negatives: [Sign { after: " Cr." }] }.flaw() == :numeral_in_sign
  expect Notation { ..sound, positives: [Sign { before: "0" }] }.flaw() == :numeral_in_sign
}

test "positive and negative numbers have to be told apart" {
  expect Notation { ..sound, positives: [] }.flaw() == :missing_sign
  expect Notation { ..sound, negatives: [] }.flaw() == :missing_sign
  expect Notation { ..sound, positives: [unsigned, parentheses] }.flaw() == :same_signs
  expect Notation { ..sound, negatives: [Sign { before: " " }] }.flaw() == :same_signs
}
