// Takes the unit or the label out of an entry before any notation is weighed, so that neither is
// ever evidence.

import ./notation { Notation }
import ./number { parse }
import ./term { Term, trim }
import ./unit { split_unit }

// `bare` is all that the notations get to see: a number without its unit, nothing for a label, and
// any other entry as it stands.
pub data Cell { bare: Text, unit: Text? = none, label: Text? = none }

// A unit and a label can spell a number together, as "m" and "5 k" do if "km" is listed too. That
// number mustn't be skipped, so it's tried first.
pub fn cell_of(entry: Str, units: [Term], labels: [Term], candidates: [Notation]) -> Cell {
  as_number(entry, units, candidates) else as_label(entry, units, labels) else Cell { bare: entry }
}

// Returns none unless some candidate reads the entry as a number, with or without a unit.
fn as_number(entry: Str, units: [Term], candidates: [Notation]) -> Cell? {
  text = entry.char_list()

  // This comes first, or a unit such as "R" could be taken out of a sign such as "CR".
  if is_read(text, candidates) { return Cell { bare: entry } }

  split = try split_unit(text, units, candidates)
  if not is_read(split.rest, candidates) { return none }
  Cell { bare: Text.from_chars(split.rest), unit: units[split.unit_at].listed }
}

fn is_read(text: [Char], candidates: [Notation]) -> Bool {
  candidates.any(candidate => parse(candidate, text) is not none)
}

fn as_label(entry: Str, units: [Term], labels: [Term]) -> Cell? {
  chars = entry.char_list()
  text = trim(chars)
  if find_label(text, labels) is some(at) { return Cell { bare: "", label: labels[at].listed } }

  fitting = units.filter(unit => find_label_beside(text, unit.chars, labels) is not none)
  unit = try fitting.max_by(unit => unit.chars.size)
  at = try find_label_beside(text, unit.chars, labels)
  Cell { bare: "", unit: unit.listed, label: labels[at].listed }
}

fn find_label_beside(text: [Char], unit: [Char], labels: [Term]) -> Size? {
  if text.strip_prefix(unit) is some(rest) and find_label(trim(rest), labels) is some(at) {
    return at
  }

  find_label(trim(try text.strip_suffix(unit)), labels)
}

fn find_label(text: [Char], labels: [Term]) -> Size? {
  labels.find_where(label => label.chars == text)
}

pub table LabelFlaw | description: Str {
  blank             | "it's blank"
  is_number         | "a candidate or the target reads it as a number"
}

// Returns a reason why this label can't be used with these units and notations, if there is one.
pub fn label_flaw(label: Term, units: [Term], notations: [Notation]) -> LabelFlaw? {
  if label.chars.is_empty() { return :blank }
  if notations.any(notation => as_number(label.listed, units, [notation]) is not none) {
    return :is_number
  }

  none
}
