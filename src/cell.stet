// Takes the unit out of an entry before any notation is weighed, so that it's never evidence.

import ./notation { Notation }
import ./number { parse }
import ./term { Term }
import ./unit { split_unit }

// `bare` is all that the notations get to see: the number alone, or else the entry as it stands.
pub data Cell { bare: Text, unit: Text? = none }

pub fn cell_of(entry: Str, units: [Term], candidates: [Notation]) -> Cell {
  as_number(entry, units, candidates) else Cell { bare: entry }
}

// Returns none unless some candidate reads the entry as a number, with or without a unit.
pub fn as_number(entry: Str, units: [Term], candidates: [Notation]) -> Cell? {
  text = entry.char_list()

  // This comes first, or a unit such as "R" could be taken out of a sign such as "CR".
  if is_read(text, candidates) { return Cell { bare: entry } }

  split = try split_unit(text, units, candidates)
  if not is_read(split.rest, candidates) { return none }
  Cell { bare: Text.from_chars(split.rest), unit: units[split.unit_at].listed }
}

fn is_read(text: [Char], candidates: [Notation]) -> Bool {
  candidates.any(candidate => parse(candidate, text) is not none)
}
