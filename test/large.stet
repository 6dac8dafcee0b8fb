// Runs batches far larger than the tests' through the package. Work that grew faster than the
// input would never finish.

import digit_detective { rewrite }
import digit_detective/notations { common, english, german, plain }

const row_count = 1_000_000

data Wrong { what: Text }

fn main() {
  settle_by_the_last_row()
  name_one_stray_row()
  keep_three_million_digits()
  keep_labels_in_their_rows()
  write_units_back()
  refuse_entries_full_of_units()
}

fn settle_by_the_last_row() {
  var rows = List.filled_by(row_count, row => row.with_commas())
  rows.push("0.50")
  report = rewrite(rows, [english, german], plain)
  if report.clues.map(clue => clue.text) != ["0.50"] { fail Wrong { what: "the clues" } }
  if report.texts() != List.filled_by(row_count, row => "{row}") + ["0.50"] {
    fail Wrong { what: "the rows" }
  }
}

fn name_one_stray_row() {
  var rows = List.filled_by(row_count, row => "{row.with_commas()}.25")
  rows.push("1,5")
  _ = rewrite(rows, common, plain) catch :conflict(conflict) {
    if conflict.outliers.map(entry => entry.text) == ["1,5"] { return }
    fail Wrong { what: "the outliers" }
  }

  fail Wrong { what: "a conflict was missed" }
}

fn keep_three_million_digits() {
  zeros = "0".repeat(1_500_000)
  texts = rewrite(["1{".234".repeat(500_000)},{zeros}"], common, english).texts()
  if texts != ["1{",234".repeat(500_000)}.{zeros}"] { fail Wrong { what: "the long number" } }
}

fn keep_labels_in_their_rows() {
  report = rewrite(column_of("1.234,50 €"), common, plain, units: ["€"], labels: ["Betrag", "N/A"])
  if report.survivors != [german] { fail Wrong { what: "the survivors" } }
  if report.texts() != column_of("1234.50") { fail Wrong { what: "the labeled rows" } }
}

fn write_units_back() {
  report =
    rewrite(column_of("1.234,50 €"), common, english, ["€"], ["Betrag", "N/A"], keep_units: true)
  if report.texts() != column_of("1,234.50 €") { fail Wrong { what: "the rows with their units" } }

  digits = "50".repeat(1_500_000)
  texts =
    rewrite(["Rs(,{digits})"], [english, german], english, ["Rs", "Rs."], keep_units: true).texts()
  if texts != ["-Rs .{digits}"] { fail Wrong { what: "the long number with its unit" } }
}

fn column_of(number: Str) -> List<Text> {
  var rows: List<Text> = ["Betrag"]
  for row in 1..=row_count {
    rows.push(if row % 100 == 0 { "N/A" } else { number })
  }

  rows
}

// Reading the whole entry again for each of its units would take hours.
fn refuse_entries_full_of_units() {
  repeats = 100_000
  for piece in ["$", "1$", "$.", "$ ", "-$", "$\u{200e}"] {
    for edge in ["", " ", "x", "\u{200e}"] {
      margin = edge.repeat(repeats)
      entry = "{margin}{piece.repeat(repeats)}5{margin}"
      _ = rewrite([entry], common, plain, ["$", "-$", "$."], ["-"]) catch :conflict(_) { continue }
      fail Wrong { what: "an entry with many units was read" }
    }
  }
}
