// Answers that may surprise a user. README.md warns of each.

import ../digit_detective { Clue, Conflict, Entry, Reading, rewrite }
import ../notations { english, german }
import ./helpers { both }

test "a header that reads as a number settles its column, unless a blank takes its place" {
  entries: List<Text> = ["12.2024", "1.234", "5.678"]
  report = rewrite(entries, both, english)
  expect report.texts() == entries and report.survivors == [english]
  expect report.clues == [Clue { index: 0, text: "12.2024", rules_out: [german] }]
  expect rewrite(entries, both, english, labels: ["12.2024"]) fails :flawed_label(
    "12.2024",
    :is_number,
  )

  blanked = rewrite(["", "1.234", "5.678"], both, english)
  expect blanked.survivors == both
  expect blanked.outcomes is [:blank, :ambiguous(_), :ambiguous(_)]
}

test "a batch has one notation, even if it has several currencies" {
  report = rewrite(["1.234,50 €", "$1,234"], both, english, ["€", "$"], keep_units: true)
  expect report.texts() == ["1,234.50 €", "$1.234"] and report.survivors == [german]
}

test "a number with a unit and one without aren't mixed units" {
  report = rewrite(["5k", "500"], both, english, ["k"])
  expect report.texts() == ["5", "500"] and report.units == ["k", none]
}

test "a comparison that's kept as a unit goes inside the sign" {
  expect rewrite(["<-5", "<0,5"], both, english, ["<"], keep_units: true).texts() == ["-<5", "<0.5"]
}

test "a whole price's ending is read only as a unit, whose comma is no evidence" {
  entries: List<Text> = ["1.299,-", "12,50"]
  expect rewrite(entries, both, english) fails :conflict(Conflict {
    unreadable: [Entry { index: 0, .. }],
    ..,
  })

  expect rewrite(entries, both, english, [",-"], keep_units: true).texts() == ["1,299,-", "12.50"]
  expect rewrite(["1.299,-"], both, english, [",-"]).outcomes == [
    :ambiguous([
      Reading { notation: "English", text: "1.299" },
      Reading { notation: "German", text: "1,299" },
    ]),
  ]
}

test "a typeset minus is read, but an en dash, a full-width digit and an exponent aren't" {
  entries: List<Text> = ["\u{2013}5", "\u{ff15}", "1e3", "\u{2212}5"]
  expect rewrite(entries, both, english) fails :conflict(found)
    and found.unreadable.map(entry => entry.index) == [0, 1, 2]
    and found.clashing.is_empty()
}
