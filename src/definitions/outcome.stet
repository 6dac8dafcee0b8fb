// What each entry has to become once the survivors are known. keeping.stet adds the kept units.

import ../notation { Notation }
import ../reading { Outcome, Reading }
import ../types { Cell }
import ./grammar { chars_of }
import ./value { is_only_padding, is_rewriting, meaning }

// Whether the notations all read the same number in the entry, down to its zeros.
pub spec fn all_agree(entry: Str, notations: [Notation]) -> Bool {
  every one in notations {
    every other in notations {
      meaning(one, chars_of(entry)) == meaning(other, chars_of(entry))
    }
  }
}

// Whether there's a reading for each survivor, in order, and the readings aren't all the same.
pub spec fn are_rival_readings(
  readings: [Reading],
  entry: Str,
  survivors: [Notation],
  target: Notation,
) -> Bool {
  readings.size == survivors.size
    and readings.any(reading => reading.text != readings[0].text)
    and every at, reading in readings {
      reading.notation == survivors[at].name
        and is_rewriting(entry, survivors[at], reading.text, target)
    }
}

// What becomes of an entry that has no unit and isn't a label.
pub spec fn is_outcome_of(
  outcome: Outcome,
  entry: Str,
  survivors: [Notation],
  target: Notation,
) -> Bool {
  opaque

  if is_only_padding(entry) { return outcome is :blank }
  if all_agree(entry, survivors) {
    outcome is :converted(text)
      and every survivor in survivors { is_rewriting(entry, survivor, text, target) }
  } else {
    outcome is :ambiguous(readings) and are_rival_readings(readings, entry, survivors, target)
  }
}

// What becomes of a cell if units aren't kept.
pub spec fn is_plain_outcome_of(
  outcome: Outcome,
  cell: Cell,
  survivors: [Notation],
  target: Notation,
) -> Bool {
  if cell.label is some(label) { return outcome == :label(label) }
  is_outcome_of(outcome, cell.bare, survivors, target)
}
