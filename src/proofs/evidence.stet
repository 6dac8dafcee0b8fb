// Shows that clues which are picked from the end of the batch backward are all needed.

part of evidence

spec fn is_first_against(index: Size, candidate: Notation, entries: [Str]) -> Bool {
  index < entries.size
    and is_against(entries[index], candidate)
    and every earlier in 0..index { not is_against(entries[earlier], candidate) }
}

// Whether each clue is, for some candidate, the first entry against it and the only such clue.
spec fn are_first_and_only(clues: [Clue], entries: [Str], candidates: [Notation]) -> Bool {
  every clue in clues {
    any candidate in candidates {
      is_first_against(clue.index, candidate, entries)
        and clues.count(other => is_against(other.text, candidate)) == 1
    }
  }
}
