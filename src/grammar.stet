// What a text means in a notation. The claims hold the reader and the writer to this.
//
// It mustn't call the code that it judges, or one slip would change both. The exception is
// `is_padding`, which is a list of characters, and is tested on all of Unicode.

import ./digits { DigitSet }
import ./grouping { GroupSize }
import ./notation { Notation }
import ./sign { Sign, is_padding }

pub spec fn chars_of(text: Str) -> [Char] { text.chars.remaining() }

pub spec fn is_digit(notation: Notation, char: Char) -> Bool { notation.digits.chars.has(char) }

pub spec fn is_numeral(notation: Notation, char: Char) -> Bool {
  is_digit(notation, char) or char == notation.decimal_mark
}

pub spec fn has_no_numeral(notation: Notation, text: [Char]) -> Bool {
  every char in text { not is_numeral(notation, char) }
}

pub spec fn visible(text: [Char]) -> [Char] { text.filter(char => not is_padding(char)) }

// Whether what stands before and after a number is one of these signs, apart from padding.
pub spec fn is_sign(signs: [Sign], before: [Char], after: [Char]) -> Bool {
  any sign in signs {
    visible(before) == visible(chars_of(sign.before))
      and visible(after) == visible(chars_of(sign.after))
  }
}

// Whether one of these signs is what stands before the text's first numeral and after its last.
pub spec fn has_sign(notation: Notation, text: [Char], signs: [Sign]) -> Bool {
  first = text.find_where(char => is_numeral(notation, char)) else return false
  last = text.find_last_where(char => is_numeral(notation, char)) else return false
  is_sign(signs, text[..first], text[last + 1..])
}

// Whether no numeral has a second job, and positive numbers can be told from negative ones.
pub spec fn is_usable(notation: Notation) -> Bool {
  has_no_repeat(notation.digits)
    and not is_digit(notation, notation.decimal_mark)
    and has_no_numeral(notation, notation.group_marks)
    and not is_padding(notation.decimal_mark)
    and not notation.digits.chars.any(is_padding)
    and are_usable_signs(notation, notation.positives)
    and are_usable_signs(notation, notation.negatives)
    and every negative in notation.negatives {
      not is_sign(notation.positives, chars_of(negative.before), chars_of(negative.after))
    }
}

pub spec fn has_no_repeat(set: DigitSet) -> Bool {
  every i in 0..10 {
    every j in 0..10 { i == j or set.chars[i] != set.chars[j] }
  }
}

pub spec fn are_usable_signs(notation: Notation, signs: [Sign]) -> Bool {
  signs.size > 0 and every sign in signs {
    has_no_numeral(notation, chars_of(sign.before))
      and has_no_numeral(notation, chars_of(sign.after))
  }
}

// The digits, with a mark before the last group and before each of the others but the first.
pub spec fn in_groups(
  digits: [Char],
  mark: Char,
  last_size: GroupSize,
  other_size: GroupSize,
) -> [Char] {
  if digits.size <= last_size { return digits }
  start = digits.size - last_size
  in_groups(digits[..start], mark, other_size, other_size) + [mark] + digits[start..]
}
