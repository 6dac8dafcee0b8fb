// A way of writing numbers, and the faults that would let one text mean two things in it.

import ./characters { is_padding }
import ./definitions/grammar { is_usable }
import ./digits { DigitSet, latin }
import ./grouping { Grouping }
import ./sign { Sign, minus, parentheses, plus, trailing_minus, typeset_minus, unsigned }

// In each list, every item is read, and the first is the one that's written.
pub data Notation {
  // What results and failures call this notation.
  name: Text,
  decimal_mark: Char,
  // If there are none, digits are never grouped.
  group_marks: List<Char> = [],
  grouping: Grouping = Grouping {},
  digits: DigitSet = latin,
  positives: List<Sign> = [unsigned, plus],
  negatives: List<Sign> = [minus, typeset_minus, parentheses, trailing_minus],
}

pub table Flaw    | description: Str {
  repeated_digit  | "two of its digits are the same character"
  mark_is_digit   | "one of its marks is also a digit"
  same_marks      | "its decimal mark is also a group mark"
  blank_numeral   | "one of its digits, or its decimal mark, is a space or a direction mark"
  missing_sign    | "it needs a positive sign and a negative one"
  numeral_in_sign | "one of its signs holds a digit or the decimal mark"
  same_signs      | "one of its signs is both positive and negative"
}

// A numeral is a digit or the decimal mark. What lies outside a number's numerals is its sign.
internal fn Notation.is_numeral(self, char: Char) -> Bool {
  char == @decimal_mark or @digits.has(char)
}

fn Notation.has_numeral_in(self, sign: Sign) -> Bool {
  sign.before.char_list().any(char => @is_numeral(char))
    or sign.after.char_list().any(char => @is_numeral(char))
}

// Returns a reason why this notation can't be used, if there is one.
pub fn Notation.flaw(self) -> Flaw? {
  claim (result is none) == is_usable(self)

  if not @digits.is_distinct() { return :repeated_digit }
  if @digits.has(@decimal_mark) or @group_marks.any(mark => @digits.has(mark)) {
    return :mark_is_digit
  }

  if @group_marks.has(@decimal_mark) { return :same_marks }
  if is_padding(@decimal_mark) or @digits.chars.any(is_padding) { return :blank_numeral }
  if @positives.is_empty() or @negatives.is_empty() { return :missing_sign }
  if @positives.any(sign => @has_numeral_in(sign)) { return :numeral_in_sign }
  if @negatives.any(sign => @has_numeral_in(sign)) { return :numeral_in_sign }
  if @negatives.any(negative => @positives.any(positive => positive.looks_like(negative))) {
    return :same_signs
  }

  none
}
