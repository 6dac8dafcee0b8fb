// Writes an entry's unit back beside its rewritten number.

import ./cell { Cell }
import ./notation { Notation }
import ./reading { Outcome, Reading, joined }
import ./term { trim }

// A unit as it's written, which side of the digits it was on, and whether a space parted them.
pub data KeptUnit { chars: List<Char>, is_before: Bool, has_space: Bool }

// Returns the outcome with the cell's unit in each of its numbers. `source` reads the cell.
pub fn with_unit(outcome: Outcome, cell: Cell, source: Notation, target: Notation) -> Outcome {
  listed = cell.unit else return outcome
  unit = kept_unit(listed, cell, source)
  match outcome {
    :converted(text) => :converted(text_with(text, unit, target))
    :ambiguous(readings) => :ambiguous(readings.map(reading => Reading {
      ..reading,
      text: text_with(reading.text, unit, target),
    }))
    :blank | :label(_) => outcome
  }
}

fn kept_unit(listed: Str, cell: Cell, source: Notation) -> KeptUnit {
  bare = cell.bare.char_list()
  (lead, trail) = (bare[..cell.unit_start], bare[cell.unit_start..])
  last_digit = lead.find_last_where(char => source.digits.has(char))
  between = if last_digit is some(last) {
    lead[last + 1..]
  } else {
    trail[..trail.find_where(char => source.digits.has(char)) else trail.size]
  }

  KeptUnit {
    chars: trim(listed.char_list()),
    is_before: last_digit is none,
    has_space: between.any(char => char.is_space()),
  }
}

fn text_with(text: Str, unit: KeptUnit, target: Notation) -> Text {
  joined(insert_unit(text.char_list(), unit, target))
}

// What lies outside a number's numerals is its sign, so a unit next to them is inside the sign.
fn insert_unit(number: [Char], unit: KeptUnit, target: Notation) -> List<Char> {
  if unit.is_before {
    start = number.find_where(char => target.is_numeral(char)) else number.size
    number[..start] + unit.chars + space_if(unit.has_space) + number[start..]
  } else {
    end = number.find_last_where(char => target.is_numeral(char)).map(last => last + 1) else 0
    number[..end] + space_if(unit.has_space) + unit.chars + number[end..]
  }
}

fn space_if(is_wanted: Bool) -> List<Char> {
  if is_wanted { [' '] } else { [] }
}
