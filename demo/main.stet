// Rewrites three imported columns in English notation. One is settled, one is in doubt, and one
// contradicts itself.

import digit_detective { Outcome, rewrite }
import digit_detective/notations { Notation, english, french, german }

fn main() {
  investigate(["1.234", "12,50", "", "(1.000.000)"])
  investigate(["1.234", "56"])
  investigate(["1.5", "2,5", "3,5", "N/A"])
}

fn investigate(column: [Str]) {
  Console.print("Column: {column.join(" | ")}")
  report = rewrite(column, [english, german, french], english) catch refusal {
    Console.print("  Refused: {refusal}")
    return
  }

  for index, outcome in report.outcomes {
    Console.print("  \"{column[index]}\" {describe(outcome)}")
  }

  for clue in report.clues {
    Console.print("  Clue: \"{clue.text}\" rules out {names(clue.rules_out)}")
  }

  Console.print("  Still possible: {names(report.survivors)}")
}

fn describe(outcome: Outcome) -> Text {
  match outcome {
    :converted(text) => "is {text}"
    :ambiguous(readings) => {
      choices = readings.map(reading => "{reading.text} ({reading.notation})")
      "could be {choices.join(" or ")}"
    }
    :blank => "is blank"
    :label(label) => "is the label {label}"
  }
}

fn names(list: [Notation]) -> Text { list.map(notation => notation.name).join(", ") }
