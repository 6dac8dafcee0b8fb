// Columns that have units and labels, as a caller sees them.

import ../digit_detective { Clue, Conflict, Entry, Reading, rewrite }
import ../notations { Notation, Sign, english, german, indian, plain, unsigned }

const both: List<Notation> = [english, german]

test "a number is converted without its unit, and is never scaled" {
  report = rewrite(["5", "$5", "$6", "US$7", "8.50%"], both, plain, units: ["$", "US$", "%"])
  expect report.outcomes
    == [:converted("5"), :converted("5"), :converted("6"), :converted("7"), :converted("8.50")]
  expect report.units == [none, "$", "$", "US$", "%"]
}

test "a unit's period is no evidence, and an ambiguous entry has its unit too" {
  report = rewrite(["1.234 kr.", "17 kr."], both, plain, units: ["kr."])
  expect report.survivors == both and report.clues.is_empty()
  expect report.units == ["kr.", "kr."]
  expect report.outcomes == [
    :ambiguous([
      Reading { notation: "English", text: "1.234" },
      Reading { notation: "German", text: "1234" },
    ]),
    :converted("17"),
  ]
}

test "Rs.500 is five hundred if that spelling is listed, and is never a half" {
  entries: List<Text> = ["Rs.500", "Rs 1,23,456.00"]
  report = rewrite(entries, [indian, german], plain, units: each(["Rs", "Rs."], ["Rs.", "Rs"]))
  expect report.outcomes == [:converted("500"), :converted("123456.00")]
  expect report.units == ["Rs.", "Rs"]

  expect rewrite(entries, [indian, german], plain, units: ["Rs"]) fails :conflict(Conflict {
    unreadable: [Entry { index: 0, text: "Rs.500" }],
    clashing: [],
    outliers: [],
    ..,
  })
}

test "a clue is the entry as it was passed in" {
  expect rewrite(["1.234 €", " (12,50 €) "], both, plain, units: ["€"]).clues
    == [Clue { index: 1, text: " (12,50 €) ", rules_out: [english] }]
}

test "a unit isn't taken out of a sign, even if another sign would be left" {
  ledger = Notation {
    ..english,
    positives: [unsigned, Sign { after: "D" }],
    negatives: [Sign { after: "DR" }],
  }

  report = rewrite(["5 DR", "R5 DR", "5 R"], [ledger], plain, units: ["R"])
  expect report.texts() == ["-5", "-5", "5"]
  expect report.units == [none, "R", "R"]
}
