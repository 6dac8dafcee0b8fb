// Explains why no notation fits a batch.

import ./evidence { Clue, find_clues, is_needed, is_ruled_out }
import ./notation { Notation }
import ./reading { contradicts, fits }

// A message names this many entries of a list, and counts the rest.
const max_entries_in_message = 5

// An entry, and its place in the batch counted from 0.
pub data Entry { index: Size, text: Text }

pub data Conflict {
  // Every entry that contradicts all of the candidates, such as a header or "N/A".
  unreadable: List<Entry>,
  // Entries that each fit some candidate, but rule out all of them together. None can be spared.
  // This is empty if the unreadable entries are the only trouble.
  clashing: List<Clue>,
  // The candidate that the fewest entries contradict, or the first of several.
  closest: Notation,
  // Every entry that contradicts `closest`, apart from the unreadable ones.
  outliers: List<Entry>,
}

pub fn explain(entries: [Str], candidates: [Notation]) -> Conflict {
  proved require candidates.size > 0
  proved require every candidate in candidates {
    fits(candidate, entries) returns _ and not fits(candidate, entries)
  }

  // Each entry that's named is in the batch, and contradicts what it's said to.
  claim every entry in result.unreadable {
    entry.index < entries.size
      and entries[entry.index] == entry.text
      and is_unreadable(entries[entry.index], candidates)
  }

  claim every clue in result.clashing {
    clue.index < entries.size
      and entries[clue.index] == clue.text
      and is_needed(clue, result.clashing)
      and every ruled in clue.rules_out { contradicts(entries[clue.index], ruled) }
  }

  // Between them they leave no candidate.
  claim result.unreadable.size > 0
    or every candidate in candidates { is_ruled_out(candidate, result.clashing) }
  claim candidates.has(result.closest)

  unreadable = entries_where(entries, entry => is_unreadable(entry, candidates))

  // An unreadable entry would hide a clash among the others, so it's blanked, which keeps their
  // places.
  var rest = copy entries
  for entry in unreadable {
    invariant rest.size == entries.size
    invariant if unreadable.size == 0 { identical(rest, entries) }
    invariant every index, text in rest {
      text == entries[index] or (text == "" and unreadable.size > 0)
    }

    rest[entry.index] = ""
  }

  closest = candidates.min_by(candidate => rest.count(entry => contradicts(entry, candidate)))
    else panic("there's a candidate")
  outliers = entries_where(rest, entry => contradicts(entry, closest))
  clues = find_clues(rest, candidates)

  prove if unreadable.size == 0 {
    every candidate in candidates { is_ruled_out(candidate, clues) }
  }

  clashing = if candidates.all(candidate => is_ruled_out(candidate, clues)) { clues } else { [] }
  Conflict { unreadable, clashing, closest, outliers }
}

pub fn is_unreadable(entry: Str, candidates: [Notation]) -> Bool {
  candidates.all(candidate => contradicts(entry, candidate))
}

fn entries_where(entries: [Str], is_wanted: pure fn(Str) -> Bool) -> List<Entry> {
  claim every entry in result {
    entry.index < entries.size
      and entries[entry.index] == entry.text
      and is_wanted(entries[entry.index])
  }

  var wanted = List<Entry>()
  for index, text in entries {
    if is_wanted(text) { wanted.push(Entry { index, text }) }
  }

  wanted
}

pub Conflict is Shown {
  fn text(self) -> Text {
    var reasons = List<Text>()
    if not @unreadable.is_empty() { reasons.push("no candidate reads {listed(@unreadable)}") }
    if not @clashing.is_empty() {
      clashing = @clashing.map(clue => quoted(clue.text, clue.index))
      reasons.push("no one candidate reads {clashing.join(" and ")}")
      reasons.push("{@closest.name} comes closest, but doesn't read {listed(@outliers)}")
    }

    reasons.join("; ")
  }
}

fn listed(entries: [Entry]) -> Text {
  named = entries.first_items(max_entries_in_message).map(entry => quoted(entry.text, entry.index))
  unnamed = entries.size - named.size
  if unnamed == 0 { named.join(", ") } else { "{named.join(", ")} or {unnamed} more" }
}

fn quoted(text: Str, index: Size) -> Text { "\"{text}\" (index {index})" }
