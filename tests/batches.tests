// Compares the package with the model on generated batches.

import ../digit_detective { Clue, Conflict, Entry, Outcome, Reading, rewrite }
import ../notations {
  Grouping, Notation, Sign, arabic, english, french, german, indian, international, parentheses,
  plain,
}
import ./model { model_value }

const pool: List<Notation> = [
  english,
  german,
  indian,
  arabic,
  Notation { ..french, negatives: [Sign { after: " CR" }] },
  Notation { ..international, negatives: [parentheses] },
  Notation { ..german, name: "Spanish", grouping: Grouping { min_digits: 5, is_required: true } },
]

const wholes: List<Text> = [
  "0", "1", "45", "007", "1230", "67890", "123456", "98765432109876543210",
]

const fractions: List<Text> = ["", ".5", ".230", ".000", ".12345678900"]

type Pick = Size where it < pool.size
type Whole = Size where it < wholes.size
type Fraction = Size where it < fractions.size
type Cell = number(Bool, Whole, Fraction) | empty

// A cell that doesn't belong in its batch.
type Stray = foreign(Pick, Cell) | junk

fn text_in(notation: Notation, value: Str) -> Text {
  rewrite([value], [plain], notation).texts()[0]
}

fn cell_in(notation: Notation, cell: Cell) -> Text {
  :number(is_negative, whole, fraction) = cell else return ""
  value = "{if is_negative { "-" } else { "" }}{wholes[whole]}{fractions[fraction]}"
  text = text_in(notation, value)
  expect model_value(text, notation) == value
  text
}

fn is_against(entry: Str, notation: Notation) -> Bool {
  entry != "" and model_value(entry, notation) is none
}

fn survivors_of(entries: [Str], candidates: [Notation]) -> List<Notation> {
  candidates.filter(candidate => entries.all(entry => not is_against(entry, candidate)))
}

fn outcome_of(entry: Str, survivors: [Notation], target: Notation) -> Outcome {
  if entry == "" { return :blank }
  values = survivors.map(survivor => model_value(entry, survivor) else panic("it survived"))
  if Set.of(values).size == 1 { return :converted(text_in(target, values[0])) }

  var readings = List<Reading>()
  for at, value in values {
    readings.push(Reading { notation: survivors[at].name, text: text_in(target, value) })
  }

  :ambiguous(readings)
}

// The clues leave just these survivors, and would leave more without any one of them.
fn expect_decisive(clues: [Clue], entries: [Str], candidates: [Notation], survivors: [Notation]) {
  texts = clues.map(clue => clue.text)
  expect survivors_of(texts, candidates) == survivors
  expect clues.map(clue => clue.index).is_sorted()
  for at, clue in clues {
    expect entries[clue.index] == clue.text
    expect clue.rules_out == candidates.filter(candidate => is_against(clue.text, candidate))
    expect survivors_of(texts[..at] + texts[at + 1..], candidates).size > survivors.size
  }
}

fn expect_explained(conflict: Conflict, entries: [Str], candidates: [Notation]) {
  var unreadable = List<Entry>(), outliers = List<Entry>()
  for index, text in entries {
    if survivors_of([text], candidates).is_empty() {
      unreadable.push(Entry { index, text })
    } else if is_against(text, conflict.closest) {
      outliers.push(Entry { index, text })
    }
  }

  expect conflict.unreadable == unreadable and conflict.outliers == outliers
  expect conflict.closest
    == candidates.sorted_by(candidate => entries.count(entry => is_against(entry, candidate)))[0]
  expect conflict.clashing.is_empty() == outliers.is_empty()
  if not outliers.is_empty() {
    expect conflict.clashing.size >= 2
    expect_decisive(conflict.clashing, entries, candidates, [])
  }
}

fn expect_as_modeled(entries: [Str], candidates: [Notation], target: Notation) {
  survivors = survivors_of(entries, candidates)
  report = rewrite(entries, candidates, target) catch :conflict(conflict) {
    expect survivors.is_empty()
    expect_explained(conflict, entries, candidates)
    return
  }

  expect report.survivors == survivors and not survivors.is_empty()
  expect report.outcomes == entries.map(entry => outcome_of(entry, survivors, target))
  expect_decisive(report.clues, entries, candidates, survivors)
}

test "a batch that's in one of the candidates" (
  cells: List<Cell>,
  source: Pick,
  others: List<Pick>,
  target: Pick,
) {
  entries = cells.map(cell => cell_in(pool[source], cell))
  expect_as_modeled(entries, (others + [source]).map(pick => pool[pick]), pool[target])
}

test "a batch of mixed notations and junk" (
  strays: List<Stray>,
  first: Pick,
  others: List<Pick>,
  target: Pick,
) {
  entries = strays.map(stray => if stray is :foreign(pick, cell) {
    cell_in(pool[pick], cell)
  } else {
    "N/A"
  })

  expect_as_modeled(entries, (others + [first]).map(pick => pool[pick]), pool[target])
}
