// Picks the few entries that rule out as much as their whole batch does.

import ./notation { Notation }
import ./reading { contradicts, fits }

// An entry, its place in the batch counted from 0, and all the candidates that it contradicts.
pub data Clue { index: Size, text: Text, rules_out: List<Notation> }

pub fn is_ruled_out(candidate: Notation, clues: [Clue]) -> Bool {
  clues.any(clue => clue.rules_out.has(candidate))
}

// Whether some candidate would survive without this one of the clues.
pub fn is_needed(clue: Clue, clues: [Clue]) -> Bool {
  clue.rules_out.any(candidate => clues.count(other => other.rules_out.has(candidate)) == 1)
}

// Returns clues in the batch's order. None can be spared, though a shorter list may exist, since
// finding the shortest is the set cover problem.
pub fn find_clues(entries: [Str], candidates: [Notation]) -> List<Clue> {
  claim every clue in result {
    clue.index < entries.size and entries[clue.index] == clue.text
  }

  claim every clue in result {
    every ruled in clue.rules_out {
      candidates.has(ruled) and contradicts(entries[clue.index], ruled)
    }
  }

  claim every candidate in candidates {
    is_ruled_out(candidate, result) or fits(candidate, entries)
  }

  claim every clue in result { is_needed(clue, result) }

  without_spares(first_contradictions(entries, candidates).sorted_by(clue => clue.index))
}

// Takes the first entry against each candidate that isn't yet ruled out.
fn first_contradictions(entries: [Str], candidates: [Notation]) -> List<Clue> {
  claim every clue in result {
    clue.index < entries.size and entries[clue.index] == clue.text
  }

  claim every clue in result {
    every ruled in clue.rules_out {
      candidates.has(ruled) and contradicts(entries[clue.index], ruled)
    }
  }

  claim every candidate in candidates {
    is_ruled_out(candidate, result) or fits(candidate, entries)
  }

  var clues = List<Clue>()
  for candidate in candidates {
    if is_ruled_out(candidate, clues) { continue }
    index = entries.find_where(entry => contradicts(entry, candidate)) else continue
    clues.push(clue_at(index, entries, candidates))
  }

  clues
}

fn clue_at(index: Size, entries: [Str], candidates: [Notation]) -> Clue {
  require index < entries.size

  claim result.index == index and result.text == entries[index]
  claim every ruled in result.rules_out {
    candidates.has(ruled) and contradicts(entries[index], ruled)
  }

  claim every candidate in candidates {
    if contradicts(entries[index], candidate) { result.rules_out.has(candidate) }
  }

  text = entries[index]
  Clue { index, text, rules_out: candidates.filter(candidate => contradicts(text, candidate)) }
}

fn without_spares(found: [Clue]) -> List<Clue> {
  claim every clue in result { found.has(clue) }
  claim every clue in found {
    every candidate in clue.rules_out { is_ruled_out(candidate, result) }
  }

  claim every clue in result { is_needed(clue, result) }

  var clues = copy found
  while clues.find_where(clue => not is_needed(clue, clues)) is some(spare) {
    decreases clues.size
    invariant every clue in found {
      every candidate in clue.rules_out { clues.count(other => other.rules_out.has(candidate)) > 0 }
    }

    _ = clues.remove(spare)
  }

  clues
}
