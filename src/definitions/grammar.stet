// What a text means in a notation. The claims hold the reader and the writer to this.
//
// It mustn't call the code that it judges, or one slip would change both. Outside its claims, it
// mustn't call other ordinary code either, even std's `is_space` or `chars`. These words are used
// in `proved require` lines, and if one of those reaches such code, an importer that says
// `must not panic` can't be released. Only slow/importer.sh notices that.

part proofs/grammar

import ../digits { DigitSet }
import ../grouping { GroupSize }
import ../notation { Notation }
import ../sign { Sign }
import ./alphabet { counts_as_dash, counts_as_padding }

// Whether the text can be cut into the parts of a number.
pub spec fn is_number(notation: Notation, text: [Char]) -> Bool {
  opaque

  any end in 0..=text.size {
    any point in 0..=end {
      any start in 0..=point { has_parts_at(notation, text, start, point, end) }
    }
  }
}

// Whether `start..point` is a whole part, `point..end` is a fraction, and the rest is a sign.
pub spec fn has_parts_at(
  notation: Notation,
  text: [Char],
  start: Int,
  point: Int,
  end: Int,
) -> Bool {
  opaque

  require 0 <= start <= point <= end <= text.size

  before = text[..start]
  whole = text[start..point]
  fraction = text[point..end]
  after = text[end..]
  has_digit = whole.size > 0 or fraction.size > 1
  is_like_a_price = fraction.size == 1 and after.any(counts_as_dash)  // "5.-"

  is_whole_part(notation, whole)
    and is_fraction(notation, fraction)
    and (is_sign(notation.positives, before, after) or is_sign(notation.negatives, before, after))
    and has_digit
    and not is_like_a_price
    and not is_like_a_fraction(notation, text[start..end])
}

pub spec fn is_whole_part(notation: Notation, text: [Char]) -> Bool {
  pattern = notation.grouping
  if are_digits(notation, text) {
    return not (pattern.is_required and takes_marks(notation, text))
  }

  is_grouped(notation, text, pattern.last_size)
}

// Whether the text's only mark is a grouping comma or period after a lone zero, as in "0,123".
pub spec fn is_like_a_fraction(notation: Notation, text: [Char]) -> Bool {
  text.size >= 2
    and text[0] == notation.digits.chars[0]
    and (text[1] == ',' or text[1] == '.')
    and notation.group_marks.has(text[1])
    and are_digits(notation, text[2..])
}

// Whether these digits would be written with group marks.
pub spec fn takes_marks(notation: Notation, digits: [Char]) -> Bool {
  notation.group_marks.size > 0
    and digits.size >= max(notation.grouping.last_size + 1, notation.grouping.min_digits)
    and digits[0] != notation.digits.chars[0]
}

// Whether the text is one group, which may be short, or is groups, a mark and a full group.
pub spec fn is_grouped(notation: Notation, text: [Char], last_size: GroupSize) -> Bool {
  if text.size <= last_size { return text.size > 0 and are_digits(notation, text) }
  mark_at = text.size - last_size - 1
  is_grouped(notation, text[..mark_at], notation.grouping.other_size)
    and notation.group_marks.has(text[mark_at])
    and are_digits(notation, text[mark_at + 1..])
}

pub spec fn is_fraction(notation: Notation, text: [Char]) -> Bool {
  text.size == 0 or (text[0] == notation.decimal_mark and are_digits(notation, text[1..]))
}

pub spec fn are_digits(notation: Notation, text: [Char]) -> Bool {
  every char in text { is_digit(notation, char) }
}

// No program can hold a longer text. Without this test, each lemma about entries would have to show
// that again, and an importer's proof fails to.
pub spec fn chars_of(text: Str) -> [Char] {
  opaque

  claim result == if text.size <= max_text_size { text.chars.remaining() } else { [] } by {
    if text.size <= max_text_size { codes_are_chars(text) }
  }

  if text.size <= max_text_size { utf8_chars(text).map(char_with_code) } else { [] }
}

const max_text_size = Size.max_items()

// Every code in a text is a character's.
spec fn char_with_code(code: Int) -> Char {
  if 0 <= code < 0xd800 or 0xe000 <= code <= 0x10ffff { Char(u32(code)) } else { '\u{fffd}' }
}

pub spec fn is_digit(notation: Notation, char: Char) -> Bool { notation.digits.chars.has(char) }

pub spec fn is_numeral(notation: Notation, char: Char) -> Bool {
  is_digit(notation, char) or char == notation.decimal_mark
}

pub spec fn has_no_numeral(notation: Notation, text: [Char]) -> Bool {
  every char in text { not is_numeral(notation, char) }
}

// The text without its spaces and direction marks, wherever they stand.
pub spec fn unpadded(text: [Char]) -> [Char] { text.filter(char => not counts_as_padding(char)) }

// Whether what stands before and after a number is one of these signs, apart from padding.
pub spec fn is_sign(signs: [Sign], before: [Char], after: [Char]) -> Bool {
  any sign in signs {
    unpadded(before) == unpadded(chars_of(sign.before))
      and unpadded(after) == unpadded(chars_of(sign.after))
  }
}

// Whether one of these signs is what stands before the text's first numeral and after its last.
pub spec fn has_sign(notation: Notation, text: [Char], signs: [Sign]) -> Bool {
  first = text.find_where(char => is_numeral(notation, char)) else return false
  last = text.find_last_where(char => is_numeral(notation, char)) else return false
  is_sign(signs, text[..first], text[last + 1..])
}

// Whether no numeral has a second job, and positive numbers can be told from negative ones.
pub spec fn is_usable(notation: Notation) -> Bool {
  has_no_repeat(notation.digits)
    and not is_digit(notation, notation.decimal_mark)
    and has_no_numeral(notation, notation.group_marks)
    and not counts_as_padding(notation.decimal_mark)
    and not notation.digits.chars.any(counts_as_padding)
    and are_usable_signs(notation, notation.positives)
    and are_usable_signs(notation, notation.negatives)
    and every negative in notation.negatives {
      not is_sign(notation.positives, chars_of(negative.before), chars_of(negative.after))
    }
}

pub spec fn has_no_repeat(set: DigitSet) -> Bool {
  every i in 0..10 {
    every j in 0..10 { i == j or set.chars[i] != set.chars[j] }
  }
}

pub spec fn are_usable_signs(notation: Notation, signs: [Sign]) -> Bool {
  signs.size > 0 and every sign in signs {
    has_no_numeral(notation, chars_of(sign.before))
      and has_no_numeral(notation, chars_of(sign.after))
  }
}

// The digits, with a mark before the last group and before each of the others but the first.
pub spec fn in_groups(
  digits: [Char],
  mark: Char,
  last_size: GroupSize,
  other_size: GroupSize,
) -> [Char] {
  if digits.size <= last_size { return digits }
  start = digits.size - last_size
  in_groups(digits[..start], mark, other_size, other_size) + [mark] + digits[start..]
}
