// Which entries have a unit or are a label, and what's left of them. The claims hold the code to
// this.
//
// It mustn't call the code that it judges. It shares the notations, the data in src/types.stet and
// `DigitSet.digits_of`.

import ../notation { Notation }
import ../types { Cell, Term }
import ./alphabet {
  counts_as_combining, counts_as_dash, counts_as_direction_mark, counts_as_letter,
  counts_as_padding,
}
import ./grammar { chars_of, has_no_numeral, has_sign, is_digit, is_number, is_numeral, unpadded }

// Whether the cell has the entry's unit and label, and just what's left without them.
pub spec fn is_cell_of(
  cell: Cell,
  entry: Str,
  units: [Term],
  labels: [Term],
  candidates: [Notation],
) -> Bool {
  opaque

  text = chars_of(entry)
  if is_amount(text, units, candidates) { return is_cell_of_amount(cell, entry, units, candidates) }
  if is_label(trimmed(text), units, labels) {
    return is_cell_of_label(cell, trimmed(text), units, labels)
  }

  is_untouched(cell, entry)
}

// The harm that cleaning must never do, whichever rules say where a unit may stand.
pub spec fn keeps_number(cell: Cell, entry: Str, candidates: [Notation]) -> Bool {
  opaque

  every candidate in candidates {
    if cell.label is none {
      candidate.digits.digits_of(chars_of(cell.bare)) == candidate.digits.digits_of(chars_of(entry))
    } else {
      not is_number(candidate, chars_of(entry))
    }
  }
}

// A dash before the digits may be a minus, so it's never the first or last character of a unit.
pub spec fn keeps_minus(cell: Cell, candidates: [Notation]) -> Bool {
  opaque

  listed = cell.unit else return true
  (unit, bare) = (trimmed(chars_of(listed)), chars_of(cell.bare))
  is_before_a_digit = any candidate in candidates {
    is_number(candidate, bare)
      and any at, char in bare { at >= cell.unit_start and is_digit(candidate, char) }
  }

  not (is_before_a_digit and has_outer_dash(unit))
}

pub spec fn is_untouched(cell: Cell, entry: Str) -> Bool {
  cell.bare == entry and cell.unit is none and cell.label is none
}

// Whether some candidate reads the text as a number, with or without a unit.
pub spec fn is_amount(text: [Char], units: [Term], candidates: [Notation]) -> Bool {
  is_number_in_any(text, candidates) or any at, unit in units {
    is_longest_to_fit(at, text, units, candidates)
      and rest_without(text, unit.chars, candidates) is some(rest)
      and is_number_in_any(rest, candidates)
  }
}

pub spec fn is_cell_of_amount(
  cell: Cell,
  entry: Str,
  units: [Term],
  candidates: [Notation],
) -> Bool {
  text = chars_of(entry)
  if is_number_in_any(text, candidates) { return is_untouched(cell, entry) }
  cell.label is none
    and is_number_in_any(chars_of(cell.bare), candidates)
    and any at, unit in units {
      is_longest_to_fit(at, text, units, candidates)
        and cell.unit == unit.listed
        and first_fit(text, unit.chars, candidates) == cell.unit_start
        and rest_without(text, unit.chars, candidates) == chars_of(cell.bare)
    }
}

pub spec fn is_number_in_any(text: [Char], candidates: [Notation]) -> Bool {
  any candidate in candidates { is_number(candidate, text) }
}

// Whether the unit at this place in the list is the first of the longest that fit.
pub spec fn is_longest_to_fit(
  at: Int,
  text: [Char],
  units: [Term],
  candidates: [Notation],
) -> Bool {
  unit = units.get(at) else return false
  rest_without(text, unit.chars, candidates) is not none and every other_at, other in units {
    rest_without(text, other.chars, candidates) is none
      or other.chars.size < unit.chars.size
      or (other.chars.size == unit.chars.size and other_at >= at)
  }
}

// What's left of the text if the unit is taken out at the first place where it fits.
pub spec fn rest_without(text: [Char], unit: [Char], candidates: [Notation]) -> [Char]? {
  opaque

  start = try first_fit(text, unit, candidates)
  text[..start] + text[start + unit.size..]
}

pub spec fn first_fit(text: [Char], unit: [Char], candidates: [Notation]) -> Int? {
  opaque

  claim if result is some(start) { fits_at(text, start, unit, candidates) }
  claim every at in 0..(result else text.size) { not fits_at(text, at, unit, candidates) }

  range_list(0, text.size).find_where(at => fits_at(text, at, unit, candidates))
}

pub spec fn fits_at(text: [Char], start: Int, unit: [Char], candidates: [Notation]) -> Bool {
  end = start + unit.size
  0 <= start < end <= text.size
    and text[start..end] == unit
    and fits_between(text[..start], unit, text[end..], candidates)
}

// Whether what's left has a candidate's sign, and the unit is placed well for each such candidate.
pub spec fn fits_between(
  lead: [Char],
  unit: [Char],
  trail: [Char],
  candidates: [Notation],
) -> Bool {
  opaque

  candidates.any(candidate => has_either_sign(candidate, lead + trail))
    and every candidate in candidates {
      not has_either_sign(candidate, lead + trail) or is_placed_well(candidate, lead, unit, trail)
    }
}

pub spec fn has_either_sign(notation: Notation, text: [Char]) -> Bool {
  opaque

  has_sign(notation, text, notation.positives) or has_sign(notation, text, notation.negatives)
}

// A unit stands before the digits or after them. There are four exceptions, and in each of them,
// taking the unit out could change the amount.
pub spec fn is_placed_well(notation: Notation, lead: [Char], unit: [Char], trail: [Char]) -> Bool {
  opaque

  fits_before = is_before_digits(notation, lead, trail) and not has_outer_dash(unit)
  fits_after = is_after_digits(notation, lead, trail) and not is_like_a_whole_price(unit, trail)

  (fits_before or fits_after)
    and not is_like_an_abbreviation(notation, unit, trail)
    and not has_hidden_gap(notation, trail)
}

// Whether a unit between these is first in its entry, or just before the first numeral.
pub spec fn is_before_digits(notation: Notation, lead: [Char], trail: [Char]) -> Bool {
  opaque

  (before, after) = (unpadded(lead), unpadded(trail))
  before.size == 0
    or (has_no_numeral(notation, lead) and after.size > 0 and is_numeral(notation, after[0]))
}

// Whether a unit between these is last in its entry, or just after the last numeral.
pub spec fn is_after_digits(notation: Notation, lead: [Char], trail: [Char]) -> Bool {
  opaque

  (before, after) = (unpadded(lead), unpadded(trail))
  after.size == 0
    or (has_no_numeral(notation, trail)
      and before.size > 0
      and is_numeral(notation, before[before.size - 1]))
}

// Before the digits, a dash at either end of a unit may be a minus, as in "Fr.-5" or "-$5".
pub spec fn has_outer_dash(unit: [Char]) -> Bool {
  unit.size > 0 and (counts_as_dash(unit[0]) or counts_as_dash(unit[unit.size - 1]))
}

// The dash in "5 Fr.-" stands for no cents, as it does in "5.-". Without "Fr." it would be a minus.
spec fn is_like_a_whole_price(unit: [Char], trail: [Char]) -> Bool {
  unit.last() == '.' and trail.get(hidden_gap_size(trail)) is some(next) and counts_as_dash(next)
}

// The period in "Rs.500" more likely belongs to a spelling of the unit that wasn't listed, and
// taking out "Rs" would turn five hundred into a half.
spec fn is_like_an_abbreviation(notation: Notation, unit: [Char], trail: [Char]) -> Bool {
  trail.first() == notation.decimal_mark and has_last_letter(unit)
}

// A direction mark before that period can't be seen, but would keep even a listed "Rs." from
// matching. So no unit fits if only direction marks part it from a decimal mark.
spec fn has_hidden_gap(notation: Notation, trail: [Char]) -> Bool {
  gap_size = hidden_gap_size(trail)
  gap_size > 0 and trail.get(gap_size) == notation.decimal_mark
}

// The number of direction marks that the trail begins with.
spec fn hidden_gap_size(trail: [Char]) -> Int {
  trail.find_where(char => not counts_as_direction_mark(char)) else trail.size
}

pub spec fn has_last_letter(unit: [Char]) -> Bool {
  unit.find_last_where(char => not counts_as_combining(char)) is some(at)
    and counts_as_letter(unit[at])
}

// Whether a text with no padding at its ends is a label, alone or with a unit.
pub spec fn is_label(text: [Char], units: [Term], labels: [Term]) -> Bool {
  any label in labels {
    label.chars == text or any unit in units { is_pair(text, unit.chars, label.chars) }
  }
}

pub spec fn is_cell_of_label(cell: Cell, text: [Char], units: [Term], labels: [Term]) -> Bool {
  cell.bare == "" and any label in labels {
    cell.label == label.listed
      and if cell.unit is some(listed) {
        any unit in units {
          unit.listed == listed and is_pair(text, unit.chars, label.chars)
        }
      } else {
        label.chars == text
      }
  }
}

// Whether the text is the unit and the label in either order, with only padding between them.
pub spec fn is_pair(text: [Char], unit: [Char], label: [Char]) -> Bool {
  opaque

  rest_size = text.size - unit.size
  if rest_size < 0 { return false }
  (text[..unit.size] == unit and trimmed(text[unit.size..]) == label)
    or (text[rest_size..] == unit and trimmed(text[..rest_size]) == label)
}

pub spec fn trimmed(text: [Char]) -> [Char] {
  opaque

  start = text.find_where(char => not counts_as_padding(char)) else return []
  last = text.find_last_where(char => not counts_as_padding(char)) else return []
  text[start..last + 1]
}

pub spec fn are_as_listed(terms: [Term]) -> Bool {
  every term in terms { term.chars == trimmed(chars_of(term.listed)) }
}

pub spec fn hold_no_digit(units: [Term], notations: [Notation]) -> Bool {
  every unit in units {
    every notation in notations { not unit.chars.any(char => is_digit(notation, char)) }
  }
}

pub spec fn is_usable_unit(unit: [Char], notations: [Notation]) -> Bool {
  unit.size > 0 and every notation in notations {
    not unit.any(char => is_digit(notation, char))
      and unit != [notation.decimal_mark]
      and notation.group_marks.all(mark => unit != [mark])
      and every sign in notation.positives + notation.negatives {
        unpadded(unit) != unpadded(chars_of(sign.before))
          and unpadded(unit) != unpadded(chars_of(sign.after))
      }
  }
}

pub spec fn is_usable_label(label: Term, units: [Term], notations: [Notation]) -> Bool {
  label.chars.size > 0
    and every notation in notations { not is_amount(chars_of(label.listed), units, [notation]) }
}
