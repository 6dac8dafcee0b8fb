// Takes the unit or the label out of an entry before any notation is weighed, so that neither is
// ever evidence.

part proofs/cell

import ./conversion { joined }
import ./definitions/cleaning {
  are_as_listed, first_fit, fits_at, has_outer_dash, hold_no_digit, is_amount, is_cell_of,
  is_cell_of_amount, is_cell_of_label, is_label, is_number_in_any, is_pair, is_placed_well,
  is_untouched, is_usable_label, keeps_minus, keeps_number, rest_without, trimmed,
}
import ./definitions/grammar { chars_of, has_no_numeral, is_digit, is_number, is_usable }
import ./notation { Notation }
import ./number { number_has_either_sign, parse }
import ./term { TermIndex, trim }
import ./types { Cell, Term }
import ./unit { split_unit }

pub fn cells_of(
  entries: [Str],
  units: [Term],
  labels: [Term],
  candidates: [Notation],
) -> List<Cell> {
  proved require candidates.all(is_usable)

  claim result.size == entries.size
  claim every cell in result { cell.unit_start <= chars_of(cell.bare).size }
  claim every index, cell in result { is_cell_of(cell, entries[index], units, labels, candidates) }
  claim if are_as_listed(units) {
    every cell in result { keeps_minus(cell, candidates) }
  }

  claim if units.is_empty() and labels.is_empty() {
    every index, cell in result { is_untouched(cell, entries[index]) }
  }

  claim if hold_no_digit(units, candidates) {
    every index, cell in result { keeps_number(cell, entries[index], candidates) }
  }

  label_index = TermIndex(labels)
  entries.map(entry => cell_of(entry, units, label_index, candidates))
}

pub fn bare_texts(cells: [Cell]) -> List<Str> {
  claim result.size == cells.size and every index, cell in cells { result[index] == cell.bare }

  cells.map(cell => cell.bare[..])
}

// A unit and a label can spell a number together, as "m" and "5 k" do if "km" is listed too. That
// number mustn't be skipped, so it's tried first.
fn cell_of(entry: Str, units: [Term], labels: TermIndex, candidates: [Notation]) -> Cell {
  proved require candidates.all(is_usable)

  claim is_cell_of(result, entry, units, labels.terms, candidates)
  claim if are_as_listed(units) { keeps_minus(result, candidates) }
  claim if hold_no_digit(units, candidates) { keeps_number(result, entry, candidates) } by {
    cell_keeps_number(result, entry, units, labels.terms, candidates)
  }

  as_number(entry, units, candidates) else as_label(entry, units, labels) else Cell { bare: entry }
}

// Returns none unless some candidate reads the entry as a number, with or without a unit.
fn as_number(entry: Str, units: [Term], candidates: [Notation]) -> Cell? {
  proved require candidates.all(is_usable)

  claim (result is not none) == is_amount(chars_of(entry), units, candidates)
  claim if result is some(cell) { is_cell_of_amount(cell, entry, units, candidates) }
  claim if are_as_listed(units) and result is some(cell) { keeps_minus(cell, candidates) }

  text = entry.char_list()

  // This comes first, or a unit such as "R" could be taken out of a sign such as "CR".
  if is_read(text, candidates) { return Cell { bare: entry } }

  split = try split_unit(text, units, candidates)
  if not is_read(split.rest, candidates) { return none }
  proof dash_fits_after_digits(text, split.start, units[split.unit_at].chars, candidates)
  Cell { bare: joined(split.rest), unit: units[split.unit_at].listed, unit_start: split.start }
}

fn is_read(text: [Char], candidates: [Notation]) -> Bool {
  proved require candidates.all(is_usable)

  claim result == is_number_in_any(text, candidates)

  candidates.any(candidate => parse(candidate, text) is not none)
}

fn as_label(entry: Str, units: [Term], labels: TermIndex) -> Cell? {
  claim (result is not none) == is_label(trimmed(chars_of(entry)), units, labels.terms)
  claim if result is some(cell) {
    is_cell_of_label(cell, trimmed(chars_of(entry)), units, labels.terms)
  }

  chars = entry.char_list()
  text = trim(chars)
  if labels.find(text) is some(label) { return Cell { bare: "", label } }

  fitting = units.filter(unit => find_label_beside(text, unit.chars, labels) is not none)
  unit = try fitting.max_by(unit => unit.chars.size)
  Cell { bare: "", unit: unit.listed, label: try find_label_beside(text, unit.chars, labels) }
}

fn find_label_beside(text: [Char], unit: [Char], labels: TermIndex) -> Str? {
  claim if result is some(listed) {
    any label in labels.terms { label.listed == listed and is_pair(text, unit, label.chars) }
  } else {
    every label in labels.terms { not is_pair(text, unit, label.chars) }
  }

  if text.strip_prefix(unit) is some(rest) and labels.find(trim(rest)) is some(listed) {
    return listed
  }

  labels.find(trim(try text.strip_suffix(unit)))
}

pub table LabelFlaw | description: Str {
  blank             | "it's blank"
  is_number         | "a candidate or the target reads it as a number"
}

// Returns a reason why this label can't be used with these units and notations, if there is one.
pub fn label_flaw(label: Term, units: [Term], notations: [Notation]) -> LabelFlaw? {
  proved require notations.all(is_usable)

  claim (result is none) == is_usable_label(label, units, notations)

  if label.chars.is_empty() { return :blank }
  if notations.any(notation => as_number(label.listed, units, [notation]) is not none) {
    return :is_number
  }

  none
}
