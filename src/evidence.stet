// Picks the few entries that rule out as much as their whole batch does.

part proofs/evidence

import ./conversion { contradicts }
import ./definitions/grammar { is_usable }
import ./definitions/value { could_be_in, is_against }
import ./notation { Notation }

// An entry, its place in the batch counted from 0, and all the candidates that it contradicts.
pub data Clue { index: Size, text: Text, rules_out: List<Notation> }

// Whether the clues' texts rule out just what the batch does, and each rules out a candidate that
// no other does. They have to be in the batch's order, too.
pub spec fn are_decisive(clues: [Clue], entries: [Str], candidates: [Notation]) -> Bool {
  clues.all(clue => is_accurate(clue, entries, candidates))
    and are_in_order(clues)
    and candidates.all(
      candidate => could_be_in(entries, candidate) != is_contradicted(candidate, clues)
    )
    and has_no_spare(clues, candidates)
}

pub spec fn is_accurate(clue: Clue, entries: [Str], candidates: [Notation]) -> Bool {
  clue.index < entries.size
    and entries[clue.index] == clue.text
    and clue.rules_out == candidates.filter(candidate => is_against(clue.text, candidate))
}

pub spec fn are_in_order(clues: [Clue]) -> Bool {
  every later in 0..clues.size {
    every earlier in 0..later { clues[earlier].index <= clues[later].index }
  }
}

pub spec fn is_contradicted(candidate: Notation, clues: [Clue]) -> Bool {
  any clue in clues { is_against(clue.text, candidate) }
}

pub spec fn has_no_spare(clues: [Clue], candidates: [Notation]) -> Bool {
  every clue in clues {
    any candidate in candidates {
      is_against(clue.text, candidate)
        and clues.count(other => is_against(other.text, candidate)) == 1
    }
  }
}

// This reads the clues again, since searching their `rules_out` is slow with many candidates.
pub fn is_ruled_out(candidate: Notation, clues: [Clue]) -> Bool {
  claim if is_usable(candidate) { result == is_contradicted(candidate, clues) }

  clues.any(clue => contradicts(clue.text, candidate))
}

// A candidate, and the place of the first entry that contradicts it.
data Objection { candidate: Notation, index: Size }

// Returns clues in the batch's order. None can be spared, though a shorter list may exist, since
// finding the shortest is the set cover problem.
pub fn find_clues(entries: [Str], candidates: [Notation]) -> List<Clue> {
  proved require candidates.all(is_usable)

  claim are_decisive(result, entries, candidates)

  objections = objections_to(candidates, entries).sorted_by(objection => objection.index)

  // Going backward keeps every clue needed: those that are added after it come earlier in the batch
  // than anything that contradicts its candidate.
  var clues = List<Clue>()
  for at, objection in reverse objections {
    invariant every clue in clues { is_accurate(clue, entries, candidates) }
    invariant every done in at..objections.size {
      is_contradicted(objections[done].candidate, clues)
    }

    invariant every clue in clues {
      every left in 0..at { objections[left].index <= clue.index }
    }

    invariant are_in_order(clues)
    invariant are_first_and_only(clues, entries, candidates)

    if is_ruled_out(objection.candidate, clues) { continue }
    clues.insert(0, clue_at(objection.index, entries, candidates))
  }

  clues
}

fn objections_to(candidates: [Notation], entries: [Str]) -> List<Objection> {
  proved require candidates.all(is_usable)

  claim every objection in result {
    candidates.has(objection.candidate)
      and is_first_against(objection.index, objection.candidate, entries)
  }

  claim every candidate in candidates {
    could_be_in(entries, candidate) or any objection in result { objection.candidate == candidate }
  }

  var objections = List<Objection>()
  for candidate in candidates {
    index = entries.find_where(entry => contradicts(entry, candidate)) else continue
    objections.push(Objection { candidate, index })
  }

  objections
}

fn clue_at(index: Size, entries: [Str], candidates: [Notation]) -> Clue {
  require index < entries.size
  proved require candidates.all(is_usable)

  claim result.index == index and is_accurate(result, entries, candidates)

  text = entries[index]
  Clue { index, text, rules_out: candidates.filter(candidate => contradicts(text, candidate)) }
}

// Whether these are the same clues, apart from having the texts that this batch has in their
// places.
pub spec fn are_requoted(quoted: [Clue], clues: [Clue], entries: [Str]) -> Bool {
  quoted.size == clues.size and every at, clue in quoted {
    clue.index == clues[at].index
      and clue.rules_out == clues[at].rules_out
      and clue.index < entries.size
      and clue.text == entries[clue.index]
  }
}

// Returns the same clues, with the texts that this batch has in their places.
pub fn requote_clues(clues: [Clue], entries: [Str]) -> List<Clue> {
  proved require every clue in clues { clue.index < entries.size }

  claim are_requoted(result, clues, entries)

  clues.map(clue => Clue { ..clue, text: entries[clue.index] })
}
