// Writes an entry's unit back beside its rewritten number.

import ./cell { Cell }
import ./notation { Notation }
import ./number { Number, parse }
import ./reading { Outcome, Reading, joined }
import ./term { Term, trim }
import ./unit { split_unit }

// A unit as it's written, which side of the digits it was on, and whether a space parted them.
pub data KeptUnit { chars: List<Char>, is_before: Bool, has_space: Bool }

// Where spaces may be added to keep a number from being misread, in the order that they're tried.
pub table Spacing | before_mark: Bool | beside_sign: Bool {
  tight           | false             | false
  from_mark       | true              | false
  from_sign       | false             | true
  from_both       | true              | true
}

// Returns the outcome with the unit in each of its numbers, or none if one of them would be
// misread however it's spaced.
pub fn with_unit(outcome: Outcome, unit: KeptUnit, units: [Term], target: Notation) -> Outcome? {
  match outcome {
    :converted(text) => :converted(try text_with(text, unit, units, target))
    :ambiguous(readings) => {
      var kept = List<Reading>()
      for reading in readings {
        kept.push(Reading { ..reading, text: try text_with(reading.text, unit, units, target) })
      }

      :ambiguous(kept)
    }
    :blank | :label(_) => outcome
  }
}

// Works out how the unit stood in the cell's entry. `source` is a notation that reads the cell.
pub fn unit_to_keep(listed: Str, cell: Cell, source: Notation) -> KeptUnit {
  bare = cell.bare.char_list()
  (lead, trail) = (bare[..cell.unit_start], bare[cell.unit_start..])
  last_digit = lead.find_last_where(char => source.digits.has(char))
  between = if last_digit is some(last) {
    lead[last + 1..]
  } else {
    trail[..trail.find_where(char => source.digits.has(char)) else trail.size]
  }

  KeptUnit {
    chars: trim(listed.char_list()),
    is_before: last_digit is none,
    has_space: between.any(char => char.is_space()),
  }
}

// A unit can join its new neighbors to spell another unit or a sign. "Rs-.50" mustn't become
// "-Rs.50", which is minus fifty if "Rs." is listed. So each text is read back before it's used.
fn text_with(text: Str, unit: KeptUnit, units: [Term], target: Notation) -> Text? {
  bare = text.char_list()
  number = parse(target, bare)
  for spacing in Spacing.all {
    written = insert_unit(bare, unit, spacing, target)
    if reads_back(written, number, unit.chars, units, target) { return joined(written) }
  }

  none
}

// Whether the target reads this number in the text, and finds no other unit there.
fn reads_back(
  text: [Char],
  number: Number?,
  unit: [Char],
  units: [Term],
  target: Notation,
) -> Bool {
  if parse(target, text) is some(found) { return found == number }
  split = split_unit(text, units, [target]) else return false
  units[split.unit_at].chars == unit and parse(target, split.rest) == number
}

// What lies outside a number's numerals is its sign, so a unit next to them is inside the sign.
fn insert_unit(bare: [Char], unit: KeptUnit, spacing: Spacing, target: Notation) -> List<Char> {
  outer = space_if(spacing.beside_sign)
  if unit.is_before {
    start = bare.find_where(char => target.is_numeral(char)) else bare.size
    is_before_mark = bare.get(start) == target.decimal_mark
    inner = space_if(unit.has_space or (is_before_mark and spacing.before_mark))
    bare[..start] + (outer + unit.chars + inner) + bare[start..]
  } else {
    end = bare.find_last_where(char => target.is_numeral(char)).map(last => last + 1) else 0
    bare[..end] + (space_if(unit.has_space) + unit.chars + outer) + bare[end..]
  }
}

fn space_if(is_wanted: Bool) -> List<Char> {
  if is_wanted { [' '] } else { [] }
}
