// Writes an entry's unit back beside its rewritten number.

import ./conversion { joined }
import ./definitions/grammar { chars_of, is_usable }
import ./definitions/keeping {
  Placement, is_kept_outcome_of, is_kept_rewriting, is_misread, kept_spelling, placement_in,
  reads_as, spelling_with,
}
import ./definitions/outcome { is_plain_outcome_of }
import ./definitions/value { meaning, spelling }
import ./notation { Notation }
import ./number { Number, parse, sign_is_outside_numerals }
import ./reading { Outcome, Reading }
import ./term { trim }
import ./types { Cell, Side, Spacing, Term }
import ./unit { split_unit }

// A unit as it's written, which side of the digits it was on, and whether a space parted them.
data KeptUnit { chars: List<Char>, side: Side, has_space: Bool }

spec fn KeptUnit.placement(self) -> Placement {
  Placement { unit: @chars, side: @side, has_space: @has_space }
}

// A unit, as it was listed, with which a number would be misread however it's spaced.
pub data Misread { unit: Text }

// Returns the outcome with the cell's unit in each of its numbers.
pub fn with_unit(
  outcome: Outcome,
  cell: Cell,
  survivors: [Notation],
  units: [Term],
  target: Notation,
) -> Outcome fails Misread {
  proved require survivors.size > 0 and survivors.all(is_usable) and is_usable(target)
  proved require cell.unit_start <= chars_of(cell.bare).size

  claim if is_plain_outcome_of(outcome, cell, survivors, target) {
    fails == is_misread(cell, survivors, units, target)
      and if succeeds { is_kept_outcome_of(result, cell, survivors, units, target) }
  }

  claim if fails Misread { unit } { cell.unit == unit }

  listed = cell.unit else return outcome
  kept = unit_to_keep(listed, cell, survivors[0])
  match outcome {
    :converted(text) =>
      :converted(text_with(text, kept, units, target) else fail Misread { unit: listed })
    :ambiguous(readings) => {
      var written = List<Reading>()
      spec placement = kept.placement()
      for reading in readings {
        // Without this, the claim needs the longer search, and no importer can be released.
        invariant if is_plain_outcome_of(outcome, cell, survivors, target) {
          every at, done in written {
            done.notation == survivors[at].name
              and is_kept_rewriting(cell.bare, survivors[at], done.text, placement, units, target)
          }
        }

        text = text_with(reading.text, kept, units, target) else fail Misread { unit: listed }
        written.push(Reading { ..reading, text })
      }

      :ambiguous(written)
    }
    :blank | :label(_) => outcome
  }
}

// Works out how the unit stood in the cell's entry. `source` is a notation that reads the cell.
fn unit_to_keep(listed: Str, cell: Cell, source: Notation) -> KeptUnit {
  proved require is_usable(source) and cell.unit_start <= chars_of(cell.bare).size

  claim result.placement() == placement_in(cell, listed, source)

  bare = cell.bare.char_list()
  (lead, trail) = (bare[..cell.unit_start], bare[cell.unit_start..])
  last_digit = lead.find_last_where(char => source.digits.has(char))
  between = if last_digit is some(last) {
    lead[last + 1..]
  } else {
    trail[..trail.find_where(char => source.digits.has(char)) else trail.size]
  }

  KeptUnit {
    chars: trim(listed.char_list()),
    side: if last_digit is none { :before } else { :after },
    has_space: between.any(char => char.is_space()),
  }
}

// A unit can join its new neighbors to spell another unit or a sign. "Rs-.50" mustn't become
// "-Rs.50", which is minus fifty if "Rs." is listed. So each text is read back before it's used.
fn text_with(text: Str, unit: KeptUnit, units: [Term], target: Notation) -> Text? {
  proved require is_usable(target)

  claim if meaning(target, chars_of(text)) is some(value)
      and chars_of(text) == spelling(target, value) {
    if result is some(kept) {
      kept_spelling(value, unit.placement(), units, target) == chars_of(kept)
    } else {
      kept_spelling(value, unit.placement(), units, target) is none
    }
  }

  bare = text.char_list()
  number = parse(target, bare)
  for spacing in Spacing.all {
    written = insert_unit(bare, unit, spacing, target)
    if reads_back(written, number, unit.chars, units, target) { return joined(written) }
  }

  none
}

// Whether the target reads this number in the text, and finds no other unit there.
fn reads_back(
  text: [Char],
  number: Number?,
  unit: [Char],
  units: [Term],
  target: Notation,
) -> Bool {
  proved require is_usable(target)

  claim if number is some(wanted) {
    result == reads_as(text, wanted.value(), unit, units, target)
  }

  if parse(target, text) is some(found) { return found == number }
  split = split_unit(text, units, [target]) else return false
  units[split.unit_at].chars == unit and parse(target, split.rest) == number
}

// What lies outside a number's numerals is its sign, so a unit next to them is inside the sign.
fn insert_unit(bare: [Char], unit: KeptUnit, spacing: Spacing, target: Notation) -> List<Char> {
  claim if is_usable(target)
      and meaning(target, bare) is some(value)
      and value.whole.size + value.fraction.size > 0
      and bare == spelling(target, value) {
    result == spelling_with(target, value, unit.placement(), spacing)
  }

  proof if is_usable(target)
      and meaning(target, bare) is some(value)
      and value.whole.size + value.fraction.size > 0 {
    sign_is_outside_numerals(target, value)
  }

  outer = space_if(spacing.beside_sign)
  if unit.side == :before {
    start = bare.find_where(char => target.is_numeral(char)) else bare.size
    is_before_mark = bare.get(start) == target.decimal_mark
    inner = space_if(unit.has_space or (is_before_mark and spacing.before_mark))
    bare[..start] + (outer + unit.chars + inner) + bare[start..]
  } else {
    end = bare.find_last_where(char => target.is_numeral(char)).map(last => last + 1) else 0
    bare[..end] + (space_if(unit.has_space) + unit.chars + outer) + bare[end..]
  }
}

fn space_if(is_wanted: Bool) -> List<Char> {
  if is_wanted { [' '] } else { [] }
}
