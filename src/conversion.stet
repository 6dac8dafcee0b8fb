// What one entry says about a notation, and what becomes of it once the survivors are known.

import ./characters { is_padding }
import ./definitions/grammar { chars_of, is_number, is_usable }
import ./definitions/outcome { is_outcome_of }
import ./definitions/value { is_against, is_only_padding, meaning, spelling }
import ./notation { Notation }
import ./number { Number, parse, spelling_means_its_value, write }
import ./reading { Outcome, Reading }

pub fn number_in(entry: Str, notation: Notation) -> Number? {
  claim if is_usable(notation) { (result is not none) == is_number(notation, chars_of(entry)) }
  claim if is_usable(notation) and result is some(number) {
    meaning(notation, chars_of(entry)) == number.value()
  }

  parse(notation, entry.char_list())
}

pub fn is_blank(entry: Str) -> Bool {
  claim result == is_only_padding(entry)

  entry.chars.all(is_padding)
}

pub fn contradicts(entry: Str, notation: Notation) -> Bool {
  claim if is_usable(notation) { result == is_against(entry, notation) }

  number_in(entry, notation) is none and not is_blank(entry)
}

pub fn convert(entry: Str, survivors: [Notation], target: Notation) -> Outcome {
  proved require survivors.size > 0 and is_usable(target)
  proved require every survivor in survivors {
    is_usable(survivor) and not is_against(entry, survivor)
  }

  claim is_outcome_of(result, entry, survivors, target)

  if is_blank(entry) { return :blank }
  numbers =
    survivors.map(survivor => number_in(entry, survivor) else panic("a survivor reads every entry"))
  if numbers.all(number => number == numbers[0]) { return :converted(text_of(numbers[0], target)) }
  :ambiguous(List.filled_by(survivors.size, at => Reading {
    notation: survivors[at].name,
    text: text_of(numbers[at], target),
  }))
}

fn text_of(number: Number, target: Notation) -> Text {
  proved require is_usable(target)

  claim chars_of(result) == spelling(target, number.value())
  claim meaning(target, chars_of(result)) == number.value()
  claim number_in(result, target) == number

  proof spelling_means_its_value(target, number.value())
  joined(write(target, number))
}

// `Text.from_chars` only claims the characters' codes, and the search is slow without this.
pub fn joined(chars: [Char]) -> Text {
  claim chars_of(result) == chars

  text = Text.from_chars(chars)

  // Reading the text back gives the same codes.
  prove text.char_list().map(char => Int(u32(char))) == chars.map(char => Int(u32(char)))
  text
}
