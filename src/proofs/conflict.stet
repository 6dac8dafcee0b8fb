// Lemmas for the claims about a conflict. Most show that what's found once the unreadable entries
// are blanked is true of the batch itself.

part of conflict

spec fn is_blanked(rest: [Str], entries: [Str], candidates: [Notation]) -> Bool {
  rest.size == entries.size and every index, entry in entries {
    if is_against_all(entry, candidates) { rest[index] == "" } else { rest[index] == entry }
  }
}

proof fn blanking_keeps_closest(
  closest: Notation,
  rest: [Str],
  entries: [Str],
  candidates: [Notation],
) {
  require is_blanked(rest, entries, candidates), is_closest(closest, rest, candidates)

  claim is_closest(closest, entries, candidates)

  // An unreadable entry counts against every candidate alike.
  blanked = entries.count(entry => is_against_all(entry, candidates))
  prove every candidate in candidates {
    count_against(candidate, entries) == count_against(candidate, rest) + blanked
  }
}

proof fn blanking_leaves_outliers(
  outliers: [Entry],
  closest: Notation,
  rest: [Str],
  entries: [Str],
  candidates: [Notation],
) {
  require is_blanked(rest, entries, candidates)
  require are_just(outliers, rest, entry => is_against(entry, closest))

  claim are_just(
    outliers,
    entries,
    entry => is_against(entry, closest) and not is_against_all(entry, candidates),
  )
}

proof fn blanking_leaves_clash(
  clashing: [Clue],
  rest: [Str],
  entries: [Str],
  candidates: [Notation],
) {
  require is_blanked(rest, entries, candidates)
  require if candidates.any(candidate => could_be_in(rest, candidate)) {
    clashing.size == 0
  } else {
    are_decisive(clashing, rest, candidates)
  }

  claim is_clash_named(clashing, entries, candidates)
}

proof fn explanation_leaves_no_candidate(
  conflict: Conflict,
  entries: [Str],
  candidates: [Notation],
) {
  require is_explained(conflict, entries, candidates)
  require every candidate in candidates { not could_be_in(entries, candidate) }

  claim leaves_no_candidate(conflict, candidates)
}
