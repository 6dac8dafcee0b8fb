// Explains why no notation fits a batch.

part proofs/conflict

import ./conversion { contradicts }
import ./definitions/grammar { is_usable }
import ./definitions/value { could_be_in, is_against }
import ./evidence {
  Clue, are_decisive, are_requoted, find_clues, is_contradicted, is_ruled_out, requote_clues,
}
import ./notation { Notation }
import ./quote { quoted_at }

// A message names this many entries of a list, and counts the rest.
const max_entries_in_message = 5

// An entry, and its place in the batch counted from 0.
pub data Entry { index: Size, text: Text }

pub data Conflict {
  // Every entry that contradicts all of the candidates, such as a header that isn't listed.
  unreadable: List<Entry>,
  // Entries that each fit some candidate, but rule out all of them together. None can be spared.
  // This is empty if the unreadable entries are the only trouble.
  clashing: List<Clue>,
  // The candidate that the fewest entries contradict, or the first of several.
  closest: Notation,
  // Every entry that contradicts `closest`, apart from the unreadable ones.
  outliers: List<Entry>,
}

// Whether the entries that are named really do conflict, by their texts alone.
pub spec fn leaves_no_candidate(conflict: Conflict, candidates: [Notation]) -> Bool {
  every candidate in candidates {
    conflict.unreadable.any(entry => is_against(entry.text, candidate))
      or is_contradicted(candidate, conflict.clashing)
  }
}

// Whether each field of the conflict holds what its comment says.
pub spec fn is_explained(conflict: Conflict, entries: [Str], candidates: [Notation]) -> Bool {
  are_just(conflict.unreadable, entries, entry => is_against_all(entry, candidates))
    and is_closest(conflict.closest, entries, candidates)
    and are_just(
      conflict.outliers,
      entries,
      entry => is_against(entry, conflict.closest) and not is_against_all(entry, candidates),
    )
    and is_clash_named(conflict.clashing, entries, candidates)
}

pub spec fn is_against_all(entry: Str, candidates: [Notation]) -> Bool {
  every candidate in candidates { is_against(entry, candidate) }
}

// Whether these are all the entries that are wanted and no others, each once and in order.
pub spec fn are_just(named: [Entry], entries: [Str], is_wanted: fn(Str) -> Bool) -> Bool {
  are_true = every entry in named {
    entry.index < entries.size
      and entries[entry.index] == entry.text
      and is_wanted(entries[entry.index])
  }

  are_complete = every index in 0..entries.size {
    not is_wanted(entries[index]) or any entry in named { entry.index == index }
  }

  are_true and are_complete and every at in 1..named.size { named[at - 1].index < named[at].index }
}

// Whether it's the first of the candidates that the fewest entries contradict.
pub spec fn is_closest(closest: Notation, entries: [Str], candidates: [Notation]) -> Bool {
  fewest = count_against(closest, entries)
  candidates.all(other => fewest <= count_against(other, entries))
    and any at, candidate in candidates {
      candidate == closest
        and every earlier in 0..at { fewest < count_against(candidates[earlier], entries) }
    }
}

pub spec fn count_against(candidate: Notation, entries: [Str]) -> Int {
  entries.count(entry => is_against(entry, candidate))
}

// A clash is named exactly when the readable entries leave no candidate, and it has only those.
pub spec fn is_clash_named(clashing: [Clue], entries: [Str], candidates: [Notation]) -> Bool {
  has_clash = every candidate in candidates {
    any entry in entries {
      is_against(entry, candidate) and not is_against_all(entry, candidates)
    }
  }

  if not has_clash { return clashing.size == 0 }
  are_decisive(clashing, entries, candidates)
    and every clue in clashing { not is_against_all(clue.text, candidates) }
}

// Whether it's the same conflict, apart from having this batch's texts in the places that it names.
pub spec fn is_requoted(quoted: Conflict, conflict: Conflict, entries: [Str]) -> Bool {
  are_entries_requoted(quoted.unreadable, conflict.unreadable, entries)
    and are_requoted(quoted.clashing, conflict.clashing, entries)
    and quoted.closest == conflict.closest
    and are_entries_requoted(quoted.outliers, conflict.outliers, entries)
}

pub spec fn are_entries_requoted(quoted: [Entry], named: [Entry], entries: [Str]) -> Bool {
  quoted.size == named.size and every at, entry in quoted {
    entry.index == named[at].index
      and entry.index < entries.size
      and entry.text == entries[entry.index]
  }
}

pub fn explain(entries: [Str], candidates: [Notation]) -> Conflict {
  proved require candidates.size > 0 and candidates.all(is_usable)
  proved require every candidate in candidates { not could_be_in(entries, candidate) }

  claim is_explained(result, entries, candidates)
  claim leaves_no_candidate(result, candidates) by {
    explanation_leaves_no_candidate(result, entries, candidates)
  }

  unreadable = unreadable_in(entries, candidates)

  // An unreadable entry would hide a clash among the others, so it's blanked, which keeps their
  // places.
  var rest = copy entries
  for done, entry in unreadable {
    invariant rest.size == entries.size
    invariant every at in 0..done { rest[unreadable[at].index] == "" }
    invariant every index, text in rest {
      text == entries[index] or (text == "" and is_against_all(entries[index], candidates))
    }

    rest[entry.index] = ""
  }

  prove is_blanked(rest, entries, candidates)
  closest = closest_to(rest, candidates)
  proof blanking_keeps_closest(closest, rest, entries, candidates)
  outliers = unreadable_in(rest, [closest])
  proof blanking_leaves_outliers(outliers, closest, rest, entries, candidates)
  clashing = clash_in(rest, candidates)
  proof blanking_leaves_clash(clashing, rest, entries, candidates)
  Conflict { unreadable, clashing, closest, outliers }
}

fn unreadable_in(entries: [Str], candidates: [Notation]) -> List<Entry> {
  proved require candidates.all(is_usable)

  claim are_just(result, entries, entry => is_against_all(entry, candidates))

  entries_where(entries, entry => is_unreadable(entry, candidates))
}

fn closest_to(entries: [Str], candidates: [Notation]) -> Notation {
  proved require candidates.size > 0 and candidates.all(is_usable)

  claim is_closest(result, entries, candidates)

  candidates.min_by(candidate => count_contradictions(candidate, entries))
    else panic("there's a candidate")
}

fn count_contradictions(candidate: Notation, entries: [Str]) -> Int {
  proved require is_usable(candidate)

  claim result == count_against(candidate, entries)

  entries.count(entry => contradicts(entry, candidate))
}

fn clash_in(entries: [Str], candidates: [Notation]) -> List<Clue> {
  proved require candidates.all(is_usable)

  claim if candidates.any(candidate => could_be_in(entries, candidate)) {
    result.size == 0
  } else {
    are_decisive(result, entries, candidates)
  }

  clues = find_clues(entries, candidates)
  if candidates.all(candidate => is_ruled_out(candidate, clues)) { clues } else { [] }
}

fn is_unreadable(entry: Str, candidates: [Notation]) -> Bool {
  claim if candidates.all(is_usable) { result == is_against_all(entry, candidates) }

  candidates.all(candidate => contradicts(entry, candidate))
}

fn entries_where(entries: [Str], is_wanted: pure fn(Str) -> Bool) -> List<Entry> {
  claim are_just(result, entries, is_wanted)

  var wanted = List<Entry>()
  for index, text in entries {
    if is_wanted(text) { wanted.push(Entry { index, text }) }
  }

  wanted
}

// Returns the same conflict, with the texts that this batch has in the places that it names.
pub fn requote_conflict(conflict: Conflict, entries: [Str]) -> Conflict {
  proved require every entry in conflict.unreadable { entry.index < entries.size }
  proved require every clue in conflict.clashing { clue.index < entries.size }
  proved require every entry in conflict.outliers { entry.index < entries.size }

  claim is_requoted(result, conflict, entries)

  Conflict {
    unreadable: requote(conflict.unreadable, entries),
    clashing: requote_clues(conflict.clashing, entries),
    closest: conflict.closest,
    outliers: requote(conflict.outliers, entries),
  }
}

fn requote(named: [Entry], entries: [Str]) -> List<Entry> {
  proved require every entry in named { entry.index < entries.size }

  claim are_entries_requoted(result, named, entries)

  named.map(entry => Entry { ..entry, text: entries[entry.index] })
}

pub Conflict is Shown {
  fn text(self) -> Text {
    var reasons = List<Text>()
    if not @unreadable.is_empty() { reasons.push("no candidate reads {listed(@unreadable)}") }
    if not @clashing.is_empty() {
      clashing = @clashing.map(clue => quoted_at(clue.text, clue.index))
      reasons.push("no one candidate reads {clashing.join(" and ")}")
      reasons.push("{@closest.name} comes closest, but doesn't read {listed(@outliers)}")
    }

    reasons.join("; ")
  }
}

fn listed(entries: [Entry]) -> Text {
  named =
    entries.first_items(max_entries_in_message).map(entry => quoted_at(entry.text, entry.index))
  unnamed = entries.size - named.size
  if unnamed == 0 { named.join(", ") } else { "{named.join(", ")} or {unnamed} more" }
}
