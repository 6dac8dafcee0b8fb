// Finds the unit beside a number, such as "$" or "kr.", and takes it out.

import unicode
import ./characters { is_combining, is_dash, is_direction_mark, is_padding }
import ./definitions/cleaning {
  first_fit, fits_between, has_last_letter, is_after_digits, is_before_digits, is_longest_to_fit,
  is_placed_well, is_usable_unit, rest_without,
}
import ./definitions/grammar { is_usable }
import ./notation { Notation }
import ./number { matches_a_sign }
import ./types { Side, Term }

pub table UnitFlaw | description: Str {
  blank            | "it's blank"
  holds_digit      | "it holds a digit of a candidate or the target"
  is_mark          | "it's a decimal mark or a group mark of a candidate or the target"
  is_sign          | "it's one side of a sign of a candidate or the target"
  is_misread       | "a number that's written with it would be misread in the target"
}

// Returns a reason why this unit can't be used with these notations, if there is one.
pub fn unit_flaw(unit: [Char], notations: [Notation]) -> UnitFlaw? {
  claim (result is none) == is_usable_unit(unit, notations)

  if unit.is_empty() { return :blank }
  if notations.any(notation => unit.any(char => notation.digits.has(char))) { return :holds_digit }
  if unit is [char]
      and notations.any(
        notation => char == notation.decimal_mark or notation.group_marks.has(char)
      ) {
    return :is_mark
  }

  if notations.any(
    notation => (notation.positives + notation.negatives).any(sign => sign.has_side(unit))
  ) {
    return :is_sign
  }

  none
}

// A unit's place in its list, where it starts in a text, and what's left of the text without it.
pub data Split { unit_at: Size, start: Size, rest: List<Char> }

// Takes out the longest unit that fits. The digits and marks that it leaves have no say in that, or
// "S/.5000" could fall back from the unit "S/." to "S/", and become a fraction.
pub fn split_unit(text: [Char], units: [Term], candidates: [Notation]) -> Split? {
  proved require candidates.all(is_usable)

  claim if result is some(split) {
    is_longest_to_fit(split.unit_at, text, units, candidates)
      and first_fit(text, units[split.unit_at].chars, candidates) == split.start
      and rest_without(text, units[split.unit_at].chars, candidates) == split.rest
  } else {
    every unit in units { rest_without(text, unit.chars, candidates) is none }
  }

  var best: Split? = none
  for unit_at, unit in units {
    if best is some(split) and units[split.unit_at].chars.size >= unit.chars.size { continue }
    start = find_unit(text, unit.chars, candidates) else continue
    best = Split { unit_at, start, rest: text[..start] + text[start + unit.chars.size..] }
  }

  best
}

fn find_unit(text: [Char], unit: [Char], candidates: [Notation]) -> Size? {
  proved require candidates.all(is_usable)

  claim result == first_fit(text, unit, candidates)

  for start, char in text {
    if unit.first() != char { continue }  // This is much quicker than comparing slices.
    trail = text[start..].strip_prefix(unit) else continue
    if fits(text[..start], unit, trail, candidates) { return start }
  }

  none
}

// All of the candidates will be given the same rest, so the unit has to be in its place for each
// one that could read it.
fn fits(lead: [Char], unit: [Char], trail: [Char], candidates: [Notation]) -> Bool {
  proved require candidates.all(is_usable)

  claim result == fits_between(lead, unit, trail, candidates)

  if not candidates.any(candidate => is_in_place(candidate, lead, unit, trail)) { return false }
  rest = lead + trail
  candidates.any(candidate => matches_a_sign(candidate, rest))
    and candidates.all(
      candidate => is_in_place(candidate, lead, unit, trail) or not matches_a_sign(candidate, rest)
    )
}

// A unit stands on one side of the digits, unless taking it out there could change the amount.
// `is_placed_well` gives the reason for each exception.
fn is_in_place(notation: Notation, lead: [Char], unit: [Char], trail: [Char]) -> Bool {
  claim result == is_placed_well(notation, lead, unit, trail)

  side = side_of_digits(notation, lead, trail) else return false
  not risks_false_fraction(notation, unit, trail) and not risks_wrong_sign(side, unit, trail)
}

// A unit stands at either end of its entry, or next to the first or the last numeral. Each search
// goes outward from the unit, which keeps an entry that's full of units from taking quadratic time.
fn side_of_digits(notation: Notation, lead: [Char], trail: [Char]) -> Side? {
  claim (result == :after) == is_after_digits(notation, lead, trail)
  claim if result != :after {
    (result == :before) == is_before_digits(notation, lead, trail)
  }

  next = trail.first_where(char => not is_padding(char)) else return :after
  previous = lead.last_where(char => not is_padding(char)) else return :before
  if notation.is_numeral(next) and lead.find_last_where(char => notation.is_numeral(char)) is none {
    return :before
  }

  if notation.is_numeral(previous) and trail.find_where(char => notation.is_numeral(char)) is none {
    return :after
  }

  none
}

// Whether the decimal mark after the unit may really be part of it, as in "Rs.500".
fn risks_false_fraction(notation: Notation, unit: [Char], trail: [Char]) -> Bool {
  if trail.first() == notation.decimal_mark { return ends_in_letter(unit) }
  first_past_direction_marks(trail) == notation.decimal_mark
}

// Whether the unit may hold a minus, as in "Fr.-5", or leave a dash that isn't one, as in "5 Fr.-".
fn risks_wrong_sign(side: Side, unit: [Char], trail: [Char]) -> Bool {
  match side {
    :before => begins_or_ends_with_dash(unit)
    :after =>
      unit.last() == '.' and first_past_direction_marks(trail) is some(next) and is_dash(next)
  }
}

fn first_past_direction_marks(text: [Char]) -> Char? {
  try text.first_where(char => not is_direction_mark(char))
}

fn begins_or_ends_with_dash(unit: [Char]) -> Bool {
  (unit.first() is some(first) and is_dash(first)) or (unit.last() is some(last) and is_dash(last))
}

// An accent or a vowel sign belongs to the letter before it, as in "रु".
fn ends_in_letter(unit: [Char]) -> Bool {
  claim result == has_last_letter(unit)

  unit.last_where(char => not is_combining(char)) is some(base) and unicode.is_letter(base)
}
