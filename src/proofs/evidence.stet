// Lemmas for the claims about clues.

part of evidence

// The code only looks at each clue's `rules_out`, and the claims are about its text.
proof fn needed_clues_are_decisive(clues: [Clue], entries: [Str], candidates: [Notation]) {
  require every clue in clues { is_accurate(clue, entries, candidates) }
  require are_in_order(clues)
  require every clue in clues { is_needed(clue, clues) }
  require every candidate in candidates {
    is_ruled_out(candidate, clues) or could_be_in(entries, candidate)
  }

  claim are_decisive(clues, entries, candidates)

  prove every candidate in candidates {
    every clue in clues {
      clue.rules_out.has(candidate) == is_against(clue.text, candidate)
    }
  }

  prove every clue in clues {
    every ruled in clue.rules_out { candidates.has(ruled) }
  }
}

pub proof fn survivors_need_no_clues(clues: [Clue], entries: [Str], candidates: [Notation]) {
  spec ruled_out = candidates.filter(candidate => not could_be_in(entries, candidate))

  require are_decisive(clues, entries, ruled_out)

  claim are_decisive(clues, entries, candidates)

  prove every clue in clues { is_accurate(clue, entries, candidates) } by {
    prove is_accurate(clue, entries, ruled_out)
    entry_rules_out_no_survivor(entries, clue.index, candidates)
  }
}

proof fn entry_rules_out_no_survivor(entries: [Str], index: Size, candidates: [Notation]) {
  require index < entries.size

  claim candidates
      .filter(candidate => not could_be_in(entries, candidate))
      .filter(candidate => is_against(entries[index], candidate))
    == candidates.filter(candidate => is_against(entries[index], candidate))
}
