// How a number is spelled with its unit. The claims hold the code to this.
//
// It mustn't call the code that it judges. It shares the notations, and the data in src/types.stet
// and src/reading.stet. That includes the table of spacings, so no proof would notice a mistake in
// that table.

import ../notation { Notation }
import ../reading { Outcome }
import ../types { Cell, Side, Spacing, Term }
import ./alphabet { counts_as_space }
import ./cleaning { is_longest_to_fit, rest_without, trimmed }
import ./grammar { chars_of, is_digit, is_number }
import ./outcome { all_agree, is_plain_outcome_of }
import ./value { Value, first_sign, fraction_spelling, is_only_padding, meaning, whole_spelling }

pub spec data Placement { unit: List<Char>, side: Side, has_space: Bool }

// How the unit stood in the cell's entry, if that's read in the source notation.
pub spec fn placement_in(cell: Cell, listed: Str, source: Notation) -> Placement {
  opaque

  bare = chars_of(cell.bare)
  follows_no_digit = every at, char in bare { at >= cell.unit_start or not is_digit(source, char) }
  side: Side = if follows_no_digit { :before } else { :after }
  has_space = any at, char in bare {
    counts_as_space(char)
      and if side == :before {
        at >= cell.unit_start and every other in 0..at { not is_digit(source, bare[other]) }
      } else {
        at < cell.unit_start and every other, later in bare {
          not (at < other < cell.unit_start and is_digit(source, later))
        }
      }
  }

  Placement { unit: trimmed(chars_of(listed)), side, has_space }
}

pub spec fn spelling_with(
  target: Notation,
  value: Value,
  placement: Placement,
  spacing: Spacing,
) -> [Char] {
  opaque

  sign = first_sign(target, value)
  numerals = whole_spelling(target, value.whole) + fraction_spelling(target, value.fraction)
  is_at_mark = placement.side == :before and value.whole.size == 0
  inner = gap(placement.has_space or (is_at_mark and spacing.before_mark))
  outer = gap(spacing.beside_sign)
  inside = if placement.side == :before {
    outer + placement.unit + inner + numerals
  } else {
    numerals + inner + placement.unit + outer
  }

  chars_of(sign.before) + inside + chars_of(sign.after)
}

spec fn gap(has_space: Bool) -> [Char] {
  if has_space { [' '] } else { [] }
}

// Whether the target, given these units, reads this value in the text and finds no other unit.
pub spec fn reads_as(
  text: [Char],
  value: Value,
  unit: [Char],
  units: [Term],
  target: Notation,
) -> Bool {
  opaque

  if is_number(target, text) { return meaning(target, text) == value }
  any at, found in units {
    is_longest_to_fit(at, text, units, [target])
      and found.chars == unit
      and rest_without(text, found.chars, [target]) is some(rest)
      and meaning(target, rest) == value
  }
}

// The spelling with the first spacing that isn't misread, if there is one.
pub spec fn kept_spelling(
  value: Value,
  placement: Placement,
  units: [Term],
  target: Notation,
) -> [Char]? {
  opaque

  claim if result is some(text) { reads_as(text, value, placement.unit, units, target) }

  at = try Spacing.all.find_where(
    spacing => reads_as(
      spelling_with(target, value, placement, spacing),
      value,
      placement.unit,
      units,
      target,
    )
  )
  spelling_with(target, value, placement, Spacing.all[at])
}

// Whether the text is the entry's number in the source, spelled with its unit, and reads back so.
pub spec fn is_kept_rewriting(
  bare: Str,
  source: Notation,
  text: Str,
  placement: Placement,
  units: [Term],
  target: Notation,
) -> Bool {
  meaning(source, chars_of(bare)) is some(value)
    and kept_spelling(value, placement, units, target) == chars_of(text)
    and reads_as(chars_of(text), value, placement.unit, units, target)
}

// What becomes of a cell if units are kept. Only a number that has one comes out differently.
pub spec fn is_kept_outcome_of(
  outcome: Outcome,
  cell: Cell,
  survivors: [Notation],
  units: [Term],
  target: Notation,
) -> Bool {
  opaque

  claim if result { is_read_back(outcome, cell, survivors, units, target) }

  placement =
    placement_of(cell, survivors) else return is_plain_outcome_of(outcome, cell, survivors, target)
  if all_agree(cell.bare, survivors) {
    outcome is :converted(text) and every survivor in survivors {
      is_kept_rewriting(cell.bare, survivor, text, placement, units, target)
    }
  } else {
    outcome is :ambiguous(readings)
      and readings.size == survivors.size
      and every at, reading in readings {
        reading.notation == survivors[at].name
          and is_kept_rewriting(cell.bare, survivors[at], reading.text, placement, units, target)
      }
  }
}

// Wherever its unit is written, a converted number must read as itself, and with no other unit.
pub spec fn is_read_back(
  outcome: Outcome,
  cell: Cell,
  survivors: [Notation],
  units: [Term],
  target: Notation,
) -> Bool {
  opaque

  listed = cell.unit else return true
  :converted(text) = outcome else return true
  every source in survivors {
    meaning(source, chars_of(cell.bare)) is some(value)
      and reads_as(chars_of(text), value, trimmed(chars_of(listed)), units, target)
  }
}

// Whether the cell has a unit, and some reading of it would be misread with that in every spacing.
pub spec fn is_misread(cell: Cell, survivors: [Notation], units: [Term], target: Notation) -> Bool {
  opaque

  placement_of(cell, survivors) is some(placement) and any survivor in survivors {
    meaning(survivor, chars_of(cell.bare)) is some(value)
      and kept_spelling(value, placement, units, target) is none
  }
}

// This is none unless the cell is a number with a unit.
pub spec fn placement_of(cell: Cell, survivors: [Notation]) -> Placement? {
  if cell.label is not none or is_only_padding(cell.bare) { return none }
  placement_in(cell, try cell.unit, try survivors.first())
}
