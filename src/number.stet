// Reads and writes one number in one notation. A number stays a list of digits throughout, so
// there's nothing to round and no limit on its length.

import ./digits { Digit }
import ./notation { Notation }

// Leading and trailing zeros are kept, so 1.5 and 1.50 are different Numbers.
pub data Number { is_negative: Bool, whole: List<Digit>, fraction: List<Digit> }
  where whole.size > 0 or fraction.size > 0

pub fn write(notation: Notation, number: Number) -> List<Char> {
  proved require notation.flaw() is none

  sign = if number.is_negative { notation.negatives[0] } else { notation.positives[0] }
  sign.before.char_list() + write_unsigned(notation, number) + sign.after.char_list()
}

fn write_unsigned(notation: Notation, number: Number) -> List<Char> {
  whole = write_whole(notation, number.whole)
  if number.fraction.is_empty() { return whole }
  whole + [notation.decimal_mark] + notation.digits.spell(number.fraction)
}

fn write_whole(notation: Notation, whole: [Digit]) -> List<Char> {
  digits = notation.digits.spell(whole)
  if not is_written_in_groups(notation, whole) { return digits }
  notation.grouping.insert_marks(digits, notation.group_marks[0])
}

// A number that's padded with zeros isn't grouped, since 0123 would look like a fraction as 0,123.
fn is_written_in_groups(notation: Notation, whole: [Digit]) -> Bool {
  not notation.group_marks.is_empty()
    and whole.size > notation.grouping.last_size
    and whole.size >= notation.grouping.min_digits
    and whole[0] != 0
}
