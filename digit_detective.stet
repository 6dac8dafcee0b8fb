// Rewrites numbers from one regional notation to another, and works out from the whole batch
// whether commas and periods mark groups or decimals. notations.stet has notations to pass in.

pub module

// Entries come from outside, so none may crash or hang the program that imports this.
must not panic
must terminate
must be proved

// These are parts because a program that saves a public type stops compiling if the type moves to
// another module.
part src/report, src/refusal, src/batch

import ./notations { Flaw, Notation }
import ./src/cell { bare_texts, cells_of, label_flaw }
import ./src/conflict { explain, is_explained, is_requoted, leaves_no_candidate, requote_conflict }
import ./src/conversion { convert }
import ./src/definitions/cleaning { is_usable_label, is_usable_unit, keeps_minus, keeps_number }
import ./src/definitions/grammar { chars_of, is_usable }
import ./src/definitions/keeping { is_kept_outcome_of, is_misread, is_read_back }
import ./src/definitions/outcome { is_plain_outcome_of }
import ./src/definitions/value { could_be_in, is_rewriting }
import ./src/evidence { are_decisive, are_requoted, find_clues, is_ruled_out, requote_clues }
import ./src/kept_unit { with_unit }
import ./src/quote { quoted, quoted_at }
import ./src/reading
import ./src/term { terms_of }
import ./src/types { Cell, Term }
import ./src/unit { unit_flaw }

pub type Clue = evidence.Clue
pub type Conflict = conflict.Conflict
pub type Entry = conflict.Entry
pub type LabelFlaw = cell.LabelFlaw
pub type Outcome = reading.Outcome
pub type Reading = reading.Reading
pub type UnitFlaw = unit.UnitFlaw

// Rules out each candidate that an entry contradicts, and rewrites in the target notation each
// entry that the survivors agree on. A number may carry one of the `units`, such as "$", and an
// entry may be one of the `labels`, such as a header or "N/A". A number is written without its
// unit, unless `keep_units` is set.
pub fn rewrite(
  entries: [Str],
  candidates: [Notation],
  target: Notation,
  units: [Str] = [],
  labels: [Str] = [],
  keep_units: Bool = false,
) -> Report fails Refusal {
  spec unit_list = terms_of(units)
  spec label_list = terms_of(labels)
  spec all_given = candidates + [target]
  spec are_notations_usable = candidates.size > 0
    and is_usable(target)
    and every candidate in candidates { is_usable(candidate) }
  spec bad_unit = unit_list.find_where(term => not is_usable_unit(term.chars, all_given))
  spec bad_label = label_list.find_where(term => not is_usable_label(term, unit_list, all_given))
  spec are_usable = are_notations_usable and bad_unit is none and bad_label is none

  // `bare` is the batch with its units removed and its labels blanked, as `cells_of` claims.
  spec cells = cells_of(entries, unit_list, label_list, candidates)
  spec bare = if units.is_empty() and labels.is_empty() { entries } else { bare_texts(cells) }
  spec has_fit = any candidate in candidates { could_be_in(bare, candidate) }
  spec fitting = candidates.filter(candidate => could_be_in(bare, candidate))
  spec misread = if keep_units {
    cells.find_where(parts => is_misread(parts, fitting, unit_list, target))
  } else {
    none
  }

  claim never panics
  claim terminates
  claim succeeds == (are_usable and has_fit and misread is none)
  claim (fails :no_candidates) == candidates.is_empty()
  claim if not are_notations_usable and not candidates.is_empty() {
    fails :flawed_notation(name, _)
      and any given in all_given { given.name == name and not is_usable(given) }
  }

  claim if are_notations_usable and bad_unit is some(at) {
    fails :flawed_unit(listed, _) and listed == units[at]
  }

  claim if are_notations_usable and bad_unit is none and bad_label is some(at) {
    fails :flawed_label(listed, _) and listed == labels[at]
  }

  claim if are_usable and has_fit and misread is some(at) {
    fails :flawed_unit(listed, :is_misread) and cells[at].unit == listed
  }

  claim if are_usable and not has_fit {
    fails :conflict(found) and any of_bare: Conflict {
      is_explained(of_bare, bare, candidates)
        and leaves_no_candidate(of_bare, candidates)
        and is_requoted(found, of_bare, entries)
    }
  }

  claim if succeeds {
    result.survivors == fitting and result.shows_units == keep_units
  }

  claim if succeeds {
    result.survivors.size > 0 and result.outcomes.size == entries.size
  }

  // Each entry has just its own unit, and just the outcome that its cell calls for.
  claim if succeeds {
    every index, parts in cells {
      result.units[index] == parts.unit
        and bare[index] == parts.bare
        and if keep_units and parts.unit is not none {
          is_kept_outcome_of(result.outcomes[index], parts, result.survivors, unit_list, target)
        } else {
          is_plain_outcome_of(result.outcomes[index], parts, result.survivors, target)
        }
    }
  }

  // Whichever candidate the batch was really written in, no number is changed.
  claim if succeeds {
    every index, entry in bare {
      if result.outcomes[index] is :converted(text)
          and (not keep_units or result.units[index] is none) {
        every source in candidates {
          if could_be_in(bare, source) { is_rewriting(entry, source, text, target) }
        }
      }
    }
  }

  // Nor is one that's written with its unit, and it reads back with no other.
  claim if succeeds and keep_units {
    every index, parts in cells {
      is_read_back(result.outcomes[index], parts, result.survivors, unit_list, target)
    }
  }

  // Whatever is listed, no number is skipped as a label, and no digit is taken out with a unit.
  claim if succeeds {
    every index, parts in cells { keeps_number(parts, entries[index], candidates) }
  }

  // Nor does a unit begin or end with a dash that stood before the digits.
  claim if succeeds {
    every parts in cells { keeps_minus(parts, candidates) }
  }

  // The clues are entries of the batch, they rule out all that it does, and each is needed.
  // Like the survivors and the units, they're fixed by a term that has no `keep_units` in it.
  claim if succeeds and are_usable {
    of_bare = find_clues(bare, candidates)
    are_decisive(of_bare, bare, candidates) and are_requoted(result.clues, of_bare, entries)
  }

  if candidates.is_empty() { fail :no_candidates }
  for candidate in candidates { refuse_if_flawed(candidate) }
  refuse_if_flawed(target)

  // Making cells would slow such a call by up to 40%.
  if units.is_empty() and labels.is_empty() {
    return Report { ..rewrite_bare(entries, candidates, target), shows_units: keep_units }
  }

  unit_terms = terms_of(units)
  label_terms = terms_of(labels)
  refuse_flawed_terms(unit_terms, label_terms, candidates + [target])
  batch = cells_of(entries, unit_terms, label_terms, candidates)
  report = rewrite_cells(batch, entries, candidates, target)
  if keep_units { with_units(report, batch, unit_terms, target) } else { report }
}
