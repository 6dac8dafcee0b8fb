// The steps that take a whole batch to its report, once the notations are known to be usable.

part of digit_detective

// Rewrites entries that have no units or labels.
fn rewrite_bare(entries: [Str], candidates: [Notation], target: Notation) -> Report fails Refusal {
  proved require candidates.size > 0 and candidates.all(is_usable) and is_usable(target)

  clues = find_clues(entries, candidates)
  survivors = candidates.filter(candidate => not is_ruled_out(candidate, clues))
  if survivors.is_empty() { fail :conflict(explain(entries, candidates)) }

  outcomes = entries.map(entry => convert(entry, survivors, target))
  Report { outcomes, survivors, clues, units: List.filled_by(entries.size, _ => none) }
}

// Rewrites what's left of the entries without their units and labels, and then reports those too.
fn rewrite_cells(cells: [Cell], entries: [Str], candidates: [Notation], target: Notation) -> Report
    fails Refusal {
  proved require cells.size == entries.size
  proved require candidates.size > 0 and candidates.all(is_usable) and is_usable(target)

  spec bare = bare_texts(cells)

  claim succeeds == any candidate in candidates { could_be_in(bare, candidate) }
  claim if succeeds {
    result.survivors == candidates.filter(candidate => could_be_in(bare, candidate))
      and result.outcomes.size == cells.size
      and every index, cell in cells {
        result.units[index] == cell.unit
          and is_plain_outcome_of(result.outcomes[index], cell, result.survivors, target)
      }
  }

  var report = rewrite_bare(bare_texts(cells), candidates, target) catch :conflict(found) {
    fail :conflict(requote_conflict(found, entries))
  }

  report.clues = requote_clues(report.clues, entries)
  for index, cell in cells {
    report.units[index] = cell.unit
    if cell.label is some(label) { report.outcomes[index] = :label(label) }
  }

  report
}

// Units go back once all else is settled, so that keeping them can change nothing but the texts.
fn with_units(take report: Report, cells: [Cell], units: [Term], target: Notation) -> Report
    fails Refusal {
  proved require report.outcomes.size == cells.size and report.survivors.size > 0
  proved require report.survivors.all(is_usable) and is_usable(target)
  proved require every cell in cells { cell.unit_start <= chars_of(cell.bare).size }

  spec given = old report
  spec is_plain = every at, cell in cells {
    is_plain_outcome_of(given.outcomes[at], cell, given.survivors, target)
  }

  claim if succeeds {
    result == Report { ..given, outcomes: result.outcomes, shows_units: true }
  }

  claim if is_plain {
    if cells.find_where(cell => is_misread(cell, given.survivors, units, target)) is some(at) {
      fails :flawed_unit(listed, :is_misread) and cells[at].unit == listed
    } else {
      succeeds and every at, cell in cells {
        is_kept_outcome_of(result.outcomes[at], cell, given.survivors, units, target)
      }
    }
  }

  for index, cell in cells {
    invariant if is_plain {
      every at in 0..index {
        not is_misread(cells[at], given.survivors, units, target)
          and is_kept_outcome_of(report.outcomes[at], cells[at], given.survivors, units, target)
      }
    }

    report.outcomes[index] = with_unit(
      report.outcomes[index],
      cell,
      report.survivors,
      units,
      target,
    ) catch misread {
      fail :flawed_unit(misread.unit, :is_misread)
    }
  }

  report.shows_units = true
  report
}
