// The number that a text stands for, and the text that a number is written as. Only claims use
// these. Since neither calls the reader or the writer, a claim about them needs no call to return.
//
// `DigitSet.digits_of` looks up a digit with the code's `value_of`, which has its own claims.

import ../digits { Digit }
import ../notation { Notation }
import ../sign { Sign, unsigned }
import ./grammar { chars_of, has_sign, in_groups, is_number, takes_marks, unpadded }

pub spec data Value { is_negative: Bool, whole: List<Digit>, fraction: List<Digit> }

// Whether the entry is neither blank nor a number in this notation.
pub spec fn is_against(entry: Str, notation: Notation) -> Bool {
  opaque

  not is_only_padding(entry) and not is_number(notation, chars_of(entry))
}

pub spec fn is_only_padding(entry: Str) -> Bool { unpadded(chars_of(entry)).size == 0 }

pub spec fn could_be_in(entries: [Str], notation: Notation) -> Bool {
  every entry in entries { not is_against(entry, notation) }
}

// Whether the text means in the target notation what the entry does in the source, and is written
// as the target writes it.
pub spec fn is_rewriting(entry: Str, source: Notation, text: Str, target: Notation) -> Bool {
  meaning(source, chars_of(entry)) is some(value)
    and meaning(target, chars_of(text)) == value
    and chars_of(text) == spelling(target, value)
}

pub spec fn meaning(notation: Notation, text: [Char]) -> Value? {
  opaque

  if not is_number(notation, text) { return none }
  point = text.find_where(char => char == notation.decimal_mark) else text.size
  Value {
    is_negative: has_sign(notation, text, notation.negatives),
    whole: notation.digits.digits_of(text[..point]),
    fraction: notation.digits.digits_of(text[point..]),
  }
}

pub spec fn spelling(notation: Notation, value: Value) -> [Char] {
  opaque

  sign = first_sign(notation, value)
  chars_of(sign.before)
    + (whole_spelling(notation, value.whole) + fraction_spelling(notation, value.fraction))
    + chars_of(sign.after)
}

pub spec fn first_sign(notation: Notation, value: Value) -> Sign {
  signs = if value.is_negative { notation.negatives } else { notation.positives }
  signs.first() else unsigned
}

pub spec fn whole_spelling(notation: Notation, whole: [Digit]) -> [Char] {
  digits = whole.map(digit => notation.digits.chars[digit])
  if not takes_marks(notation, digits) { return digits }
  pattern = notation.grouping
  in_groups(digits, notation.group_marks[0], pattern.last_size, pattern.other_size)
}

pub spec fn fraction_spelling(notation: Notation, fraction: [Digit]) -> [Char] {
  if fraction.size == 0 { return [] }
  [notation.decimal_mark] + fraction.map(digit => notation.digits.chars[digit])
}
