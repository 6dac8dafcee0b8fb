// Picks the few entries that rule out as much as their whole batch does.

part proofs/evidence

import ./grammar { is_usable }
import ./notation { Notation }
import ./reading { contradicts }
import ./value { could_be_in, is_against }

// An entry, its place in the batch counted from 0, and all the candidates that it contradicts.
pub data Clue { index: Size, text: Text, rules_out: List<Notation> }

// Whether the clues' texts rule out just what the batch does, and each rules out a candidate that
// no other does. They have to be in the batch's order, too.
pub spec fn are_decisive(clues: [Clue], entries: [Str], candidates: [Notation]) -> Bool {
  clues.all(clue => is_accurate(clue, entries, candidates))
    and are_in_order(clues)
    and candidates.all(
      candidate => could_be_in(entries, candidate) != is_contradicted(candidate, clues)
    )
    and has_no_spare(clues, candidates)
}

pub spec fn is_accurate(clue: Clue, entries: [Str], candidates: [Notation]) -> Bool {
  clue.index < entries.size
    and entries[clue.index] == clue.text
    and clue.rules_out == candidates.filter(candidate => is_against(clue.text, candidate))
}

pub spec fn are_in_order(clues: [Clue]) -> Bool {
  every later in 0..clues.size {
    every earlier in 0..later { clues[earlier].index <= clues[later].index }
  }
}

pub spec fn is_contradicted(candidate: Notation, clues: [Clue]) -> Bool {
  any clue in clues { is_against(clue.text, candidate) }
}

pub spec fn has_no_spare(clues: [Clue], candidates: [Notation]) -> Bool {
  every clue in clues {
    any candidate in candidates {
      is_against(clue.text, candidate)
        and clues.count(other => is_against(other.text, candidate)) == 1
    }
  }
}

pub fn is_ruled_out(candidate: Notation, clues: [Clue]) -> Bool {
  clues.any(clue => clue.rules_out.has(candidate))
}

// Whether some candidate would survive without this one of the clues.
fn is_needed(clue: Clue, clues: [Clue]) -> Bool {
  clue.rules_out.any(candidate => clues.count(other => other.rules_out.has(candidate)) == 1)
}

// Returns clues in the batch's order. None can be spared, though a shorter list may exist, since
// finding the shortest is the set cover problem.
pub fn find_clues(entries: [Str], candidates: [Notation]) -> List<Clue> {
  proved require candidates.all(is_usable)

  claim are_decisive(result, entries, candidates)

  clues = without_spares(first_contradictions(entries, candidates).sorted_by(clue => clue.index))
  proof needed_clues_are_decisive(clues, entries, candidates)
  clues
}

// Takes the first entry against each candidate that isn't yet ruled out.
fn first_contradictions(entries: [Str], candidates: [Notation]) -> List<Clue> {
  proved require candidates.all(is_usable)

  claim every clue in result { is_accurate(clue, entries, candidates) }
  claim every candidate in candidates {
    is_ruled_out(candidate, result) or could_be_in(entries, candidate)
  }

  var clues = List<Clue>()
  for candidate in candidates {
    if is_ruled_out(candidate, clues) { continue }
    index = entries.find_where(entry => contradicts(entry, candidate)) else continue
    clues.push(clue_at(index, entries, candidates))
  }

  clues
}

fn clue_at(index: Size, entries: [Str], candidates: [Notation]) -> Clue {
  require index < entries.size
  proved require candidates.all(is_usable)

  claim result.index == index and is_accurate(result, entries, candidates)

  text = entries[index]
  Clue { index, text, rules_out: candidates.filter(candidate => contradicts(text, candidate)) }
}

fn without_spares(found: [Clue]) -> List<Clue> {
  claim every clue in result { found.has(clue) }
  claim every clue in found {
    every candidate in clue.rules_out { is_ruled_out(candidate, result) }
  }

  claim every clue in result { is_needed(clue, result) }
  claim if are_in_order(found) { are_in_order(result) }

  var clues = copy found
  while clues.find_where(clue => not is_needed(clue, clues)) is some(spare) {
    decreases clues.size
    invariant every clue in found {
      every candidate in clue.rules_out { clues.count(other => other.rules_out.has(candidate)) > 0 }
    }

    _ = clues.remove(spare)
  }

  clues
}
