// Shows that clues which are picked from the end of the batch backward are all needed.

part of evidence

spec fn is_first_against(index: Size, candidate: Notation, entries: [Str]) -> Bool {
  index < entries.size
    and is_against(entries[index], candidate)
    and every earlier in 0..index { not is_against(entries[earlier], candidate) }
}

// Whether each clue is, for some candidate, the first entry against it and the only such clue.
spec fn are_first_and_only(clues: [Clue], entries: [Str], candidates: [Notation]) -> Bool {
  every clue in clues {
    any candidate in candidates {
      is_first_against(clue.index, candidate, entries)
        and clues.count(other => is_against(other.text, candidate)) == 1
    }
  }
}

proof fn earlier_clue_spares_none(
  added: Clue,
  objection: Objection,
  clues: [Clue],
  entries: [Str],
  candidates: [Notation],
) {
  require are_first_and_only(clues, entries, candidates)
  require candidates.has(objection.candidate), not is_contradicted(objection.candidate, clues)
  require is_first_against(added.index, objection.candidate, entries)
  require is_accurate(added, entries, candidates)
  require every clue in clues {
    is_accurate(clue, entries, candidates) and added.index <= clue.index
  }

  claim are_first_and_only([added] + clues, entries, candidates)

  prove every clue in clues { added.index < clue.index }
  prove clues.count(other => is_against(other.text, objection.candidate)) == 0
}
