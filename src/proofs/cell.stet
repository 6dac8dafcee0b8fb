// Shows that taking out a unit takes out no digit, and no minus from before the digits.

part of cell

proof fn cell_keeps_number(
  cell: Cell,
  entry: Str,
  units: [Term],
  labels: [Term],
  candidates: [Notation],
) {
  require is_cell_of(cell, entry, units, labels, candidates), hold_no_digit(units, candidates)

  claim keeps_number(cell, entry, candidates)

  text = chars_of(entry)
  prove every unit in units {
    every candidate in candidates {
      if rest_without(text, unit.chars, candidates) is some(rest) {
        candidate.digits.digits_of(rest) == candidate.digits.digits_of(text)
      }
    }
  } by {
    rest_keeps_digits(candidate, text, unit.chars, candidates)
  }
}

proof fn rest_keeps_digits(notation: Notation, text: [Char], unit: [Char], candidates: [Notation]) {
  require not unit.any(char => is_digit(notation, char))

  claim if rest_without(text, unit, candidates) is some(rest) {
    notation.digits.digits_of(rest) == notation.digits.digits_of(text)
  }

  if first_fit(text, unit, candidates) is some(start) {
    prove notation.digits.digits_of(unit).size == 0
  }
}

proof fn dash_fits_after_digits(text: [Char], start: Int, unit: [Char], candidates: [Notation]) {
  require fits_at(text, start, unit, candidates), candidates.all(is_usable)

  spec lead = text[..start]
  spec trail = text[start + unit.size..]

  claim every candidate in candidates {
    if has_outer_dash(unit) and is_number(candidate, lead + trail) {
      has_no_numeral(candidate, trail)
    }
  } by {
    number_has_either_sign(candidate, lead + trail)
    prove is_placed_well(candidate, lead, unit, trail)
  }
}
