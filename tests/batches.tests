// Compares the package with the model on generated batches.

import unicode
import ../digit_detective { Clue, Conflict, Entry, Outcome, Reading, Report, rewrite }
import ../notations {
  Grouping, Notation, Sign, arabic, english, french, german, indian, international, parentheses,
  plain,
}
import ./model { model_value }

const pool: List<Notation> = [
  english,
  german,
  indian,
  arabic,
  Notation { ..french, negatives: [Sign { after: " CR" }] },
  Notation { ..international, negatives: [parentheses] },
  Notation { ..german, name: "Spanish", grouping: Grouping { min_digits: 5, is_required: true } },
]

const wholes: List<Text> = [
  "0", "1", "45", "007", "1230", "67890", "123456", "98765432109876543210",
]

const fractions: List<Text> = ["", ".5", ".230", ".000", ".12345678900"]

type Pick = Size where it < pool.size
type Whole = Size where it < wholes.size
type Fraction = Size where it < fractions.size

// What an entry says, before it's written in any notation.
type Figure = number(Bool, Whole, Fraction) | empty

// An entry that doesn't belong in its batch.
type Stray = foreign(Pick, Figure) | junk

fn text_in(notation: Notation, value: Str) -> Text {
  rewrite([value], [plain], notation).texts()[0]
}

fn entry_in(notation: Notation, figure: Figure) -> Text {
  :number(is_negative, whole, fraction) = figure else return ""
  value = "{if is_negative { "-" } else { "" }}{wholes[whole]}{fractions[fraction]}"
  text = text_in(notation, value)
  expect model_value(text, notation) == value
  text
}

fn is_against(entry: Str, notation: Notation) -> Bool {
  entry != "" and model_value(entry, notation) is none
}

fn model_survivors(entries: [Str], candidates: [Notation]) -> List<Notation> {
  candidates.filter(candidate => entries.all(entry => not is_against(entry, candidate)))
}

fn outcome_of(entry: Str, survivors: [Notation], target: Notation) -> Outcome {
  if entry == "" { return :blank }
  values = survivors.map(survivor => model_value(entry, survivor) else panic("it survived"))
  if Set.of(values).size == 1 { return :converted(text_in(target, values[0])) }

  var readings = List<Reading>()
  for at, value in values {
    readings.push(Reading { notation: survivors[at].name, text: text_in(target, value) })
  }

  :ambiguous(readings)
}

// The clues leave just these survivors, and would leave more without any one of them.
fn expect_decisive(clues: [Clue], entries: [Str], candidates: [Notation], survivors: [Notation]) {
  texts = clues.map(clue => clue.text)
  expect model_survivors(texts, candidates) == survivors
  expect clues.map(clue => clue.index).is_sorted()
  for at, clue in clues {
    expect entries[clue.index] == clue.text
    expect clue.rules_out == candidates.filter(candidate => is_against(clue.text, candidate))
    expect model_survivors(texts[..at] + texts[at + 1..], candidates).size > survivors.size
  }
}

fn expect_explained(conflict: Conflict, entries: [Str], candidates: [Notation]) {
  var unreadable = List<Entry>(), outliers = List<Entry>()
  for index, text in entries {
    if model_survivors([text], candidates).is_empty() {
      unreadable.push(Entry { index, text })
    } else if is_against(text, conflict.closest) {
      outliers.push(Entry { index, text })
    }
  }

  expect conflict.unreadable == unreadable and conflict.outliers == outliers
  expect conflict.closest
    == candidates.sorted_by(candidate => entries.count(entry => is_against(entry, candidate)))[0]
  expect conflict.clashing.is_empty() == outliers.is_empty()
  if not outliers.is_empty() {
    expect conflict.clashing.size >= 2
    expect_decisive(conflict.clashing, entries, candidates, [])
  }
}

fn expect_as_modeled(entries: [Str], candidates: [Notation], target: Notation) {
  survivors = model_survivors(entries, candidates)
  report = rewrite(entries, candidates, target) catch :conflict(conflict) {
    expect survivors.is_empty()
    expect_explained(conflict, entries, candidates)
    return
  }

  expect report.survivors == survivors and not survivors.is_empty()
  expect report.outcomes == entries.map(entry => outcome_of(entry, survivors, target))
  expect_decisive(report.clues, entries, candidates, survivors)
}

test "a batch that's in one of the candidates" (
  figures: List<Figure>,
  source: Pick,
  others: List<Pick>,
  target: Pick,
) {
  entries = figures.map(figure => entry_in(pool[source], figure))
  expect_as_modeled(entries, (others + [source]).map(pick => pool[pick]), pool[target])
}

test "a batch of mixed notations and junk" (
  strays: List<Stray>,
  first: Pick,
  others: List<Pick>,
  target: Pick,
) {
  entries = strays.map(stray => if stray is :foreign(pick, figure) {
    entry_in(pool[pick], figure)
  } else {
    "N/A"
  })

  expect_as_modeled(entries, (others + [first]).map(pick => pool[pick]), pool[target])
}

const units: List<Text> = ["$", "US$", " % ", "kr.", "R", ".د.ب"]
const labels: List<Text> = ["-", " Q1 2024", "1.2.3", "n,a"]

type UnitPick = Size where it < units.size
type LabelPick = Size where it < labels.size
type Place = first | before_digits | after_digits | last
type Content = native(Figure) | stray(Stray) | label(LabelPick)
data Row { content: Content, unit: UnitPick?, place: Place, has_space: Bool }

// An entry, and what's left of it when it's cleaned by hand. `before` and `after` go around
// its digits if its unit is kept.
data Sample { entry: Text, cleaned: Text, unit: Text? = none, before: Text = "", after: Text = "" }

fn sample_of(row: Row, source: Notation, candidates: [Notation]) -> Sample {
  text: Text = match row.content {
    :native(figure) => entry_in(source, figure)
    :stray(:foreign(pick, figure)) => entry_in(pool[pick], figure)
    :stray(:junk) => "N/A"
    :label(pick) => labels[pick]
  }

  cleaned: Text = if row.content is :label(_) { "" } else { text }
  pick = row.unit else return Sample { entry: text, cleaned }
  if text == "" or model_survivors([cleaned], candidates).is_empty() {
    return Sample { entry: text, cleaned }
  }

  chars = text.char_list()
  at = match row.place {
    :first => 0
    :before_digits => cleaned.char_list().find_where(unicode.is_digit) else 0
    :after_digits =>
      cleaned.char_list().find_last_where(unicode.is_digit).map(last => last + 1) else chars.size
    :last => chars.size
  }

  gap = if row.has_space { "\u{a0}\u{200f}" } else { "" }
  entry =
    "{Text.from_chars(chars[..at])}{gap}{units[pick].trim()}{gap}{Text.from_chars(chars[at..])}"
  sample = Sample { entry, cleaned, unit: units[pick] }
  if cleaned == "" { return sample }

  (start, end) = digit_span(chars)
  between = if at <= start { chars[at..start] } else { chars[end..at] }
  space = if row.has_space or between.has(' ') { " " } else { "" }
  if at <= start {
    Sample { ..sample, before: "{units[pick].trim()}{space}" }
  } else {
    Sample { ..sample, after: "{space}{units[pick].trim()}" }
  }
}

fn digit_span(chars: [Char]) -> (Int, Int) {
  first = chars.find_where(unicode.is_digit) else panic("it's a number")
  last = chars.find_last_where(unicode.is_digit) else panic("it's a number")
  (first, last + 1)
}

fn kept_text(text: Str, sample: Sample) -> Text {
  chars = text.char_list()
  (start, end) = digit_span(chars)
  digits = Text.from_chars(chars[start..end])
  text.replace(digits, "{sample.before}{digits}{sample.after}")
}

fn kept_outcome(outcome: Outcome, sample: Sample) -> Outcome {
  match outcome {
    :converted(text) => :converted(kept_text(text, sample))
    :ambiguous(readings) => :ambiguous(readings.map(reading => Reading {
      ..reading,
      text: kept_text(reading.text, sample),
    }))
    :blank | :label(_) => outcome
  }
}

fn expect_as_if_cleaned(rows: [Row], source: Notation, candidates: [Notation], target: Notation) {
  samples = rows.map(row => sample_of(row, source, candidates))
  entries = samples.map(sample => sample.entry)
  cleaned = rewrite(
    samples.map(sample => sample.cleaned),
    candidates,
    target,
  ) catch :conflict(conflict) {
    expected = Conflict {
      unreadable: conflict.unreadable.map(entry => Entry { ..entry, text: entries[entry.index] }),
      clashing: conflict.clashing.map(clue => Clue { ..clue, text: entries[clue.index] }),
      closest: conflict.closest,
      outliers: conflict.outliers.map(entry => Entry { ..entry, text: entries[entry.index] }),
    }

    expect rewrite(entries, candidates, target, units, labels) fails :conflict(found)
      and found == expected
    return
  }

  report = rewrite(entries, candidates, target, units, labels)
  expect report == Report {
    outcomes: List.filled_by(rows.size, at => if rows[at].content is :label(pick) {
      Outcome.label(labels[pick])
    } else {
      cleaned.outcomes[at]
    }),
    survivors: cleaned.survivors,
    clues: cleaned.clues.map(clue => Clue { ..clue, text: entries[clue.index] }),
    units: samples.map(sample => sample.unit),
  }

  expect rewrite(entries, candidates, target, units, labels, keep_units: true) == Report {
    ..report,
    outcomes: List.filled_by(rows.size, at => kept_outcome(report.outcomes[at], samples[at])),
    shows_units: true,
  }

  // The clues settle the question by themselves, units and all.
  expect rewrite(report.clues.map(clue => clue.text), candidates, target, units, labels).survivors
    == report.survivors
}

test "a batch with units and labels comes out as if it had been cleaned by hand" (
  rows: List<Row>,
  source: Pick,
  others: List<Pick>,
  target: Pick,
) {
  candidates = (others + [source]).map(pick => pool[pick])
  expect_as_if_cleaned(rows, pool[source], candidates, pool[target])
  expect_as_if_cleaned(
    rows.filter(row => row.content is not :stray(_)),
    pool[source],
    candidates,
    pool[target],
  )
}
