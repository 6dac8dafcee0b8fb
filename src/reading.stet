// What one entry says about a notation, and what becomes of it once the survivors are known.

import ./notation { Notation }
import ./number { Number, parse, write }
import ./sign { is_padding }

// What an entry would become if it were in the notation with this name.
pub data Reading { notation: Text, text: Text }

// An ambiguous entry has a reading for each surviving notation.
pub type Outcome = converted(Text) | ambiguous(List<Reading>) | blank

pub fn number_in(entry: Str, notation: Notation) -> Number? { parse(notation, entry.char_list()) }

pub fn is_blank(entry: Str) -> Bool { entry.char_list().all(is_padding) }

pub fn contradicts(entry: Str, notation: Notation) -> Bool {
  number_in(entry, notation) is none and not is_blank(entry)
}

pub fn fits(notation: Notation, entries: [Str]) -> Bool {
  not entries.any(entry => contradicts(entry, notation))
}

// Whether the notations all read the same number in the entry, down to its zeros.
pub spec fn all_agree(entry: Str, notations: [Notation]) -> Bool {
  every one in notations {
    every other in notations { number_in(entry, one) == number_in(entry, other) }
  }
}

pub fn convert(entry: Str, survivors: [Notation], target: Notation) -> Outcome {
  proved require survivors.size > 0 and target.flaw() is none
  proved require every survivor in survivors { not contradicts(entry, survivor) }

  claim (result is :blank) == is_blank(entry)
  claim (result is :converted(_)) == (not is_blank(entry) and all_agree(entry, survivors))
  claim if result is :converted(text) {
    if number_in(text, target) returns written {
      every survivor in survivors { written == number_in(entry, survivor) }
    }
  }

  if is_blank(entry) { return :blank }
  numbers =
    survivors.map(survivor => number_in(entry, survivor) else panic("a survivor reads every entry"))
  if numbers.all(number => number == numbers[0]) { return :converted(text_of(numbers[0], target)) }
  :ambiguous(List.filled_by(survivors.size, at => Reading {
    notation: survivors[at].name,
    text: text_of(numbers[at], target),
  }))
}

fn text_of(number: Number, target: Notation) -> Text {
  proved require target.flaw() is none

  claim number_in(result, target) == number

  Text.from_chars(write(target, number))
}
