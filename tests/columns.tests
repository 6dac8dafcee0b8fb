// Columns that have units and labels, as a caller sees them.

import ../digit_detective { Clue, Conflict, Entry, Reading, rewrite }
import ../notations { Notation, Sign, arabic, english, german, indian, plain, swiss, unsigned }

const both: List<Notation> = [english, german]

test "a number is converted without its unit, and is never scaled" {
  report = rewrite(["5", "$5", "$6", "US$7", "8.50%"], both, plain, units: ["$", "US$", "%"])
  expect report.outcomes
    == [:converted("5"), :converted("5"), :converted("6"), :converted("7"), :converted("8.50")]
  expect report.units == [none, "$", "$", "US$", "%"]
}

test "a unit's period is no evidence, and an ambiguous entry has its unit too" {
  report = rewrite(["1.234 kr.", "17 kr."], both, plain, units: ["kr."])
  expect report.survivors == both and report.clues.is_empty()
  expect report.units == ["kr.", "kr."]
  expect report.outcomes == [
    :ambiguous([
      Reading { notation: "English", text: "1.234" },
      Reading { notation: "German", text: "1234" },
    ]),
    :converted("17"),
  ]
}

test "Rs.500 is five hundred if that spelling is listed, and is never a half" {
  entries: List<Text> = ["Rs.500", "Rs 1,23,456.00"]
  report = rewrite(entries, [indian, german], plain, units: each(["Rs", "Rs."], ["Rs.", "Rs"]))
  expect report.outcomes == [:converted("500"), :converted("123456.00")]
  expect report.units == ["Rs.", "Rs"]

  expect rewrite(entries, [indian, german], plain, units: ["Rs"]) fails :conflict(Conflict {
    unreadable: [Entry { index: 0, text: "Rs.500" }],
    clashing: [],
    outliers: [],
    ..,
  })
}

test "a clue is the entry as it was passed in" {
  expect rewrite(["1.234 €", " (12,50 €) "], both, plain, units: ["€"]).clues
    == [Clue { index: 1, text: " (12,50 €) ", rules_out: [english] }]
}

test "a unit isn't taken out of a sign, even if another sign would be left" {
  ledger = Notation {
    ..english,
    positives: [unsigned, Sign { after: "D" }],
    negatives: [Sign { after: "DR" }],
  }

  report = rewrite(["5 DR", "R5 DR", "5 R"], [ledger], plain, units: ["R"])
  expect report.texts() == ["-5", "-5", "5"]
  expect report.units == [none, "R", "R"]
}

test "an unusable unit is refused by name" {
  expect rewrite(["5"], both, plain, units: [" "]) fails :flawed_unit(" ", :blank)
  expect rewrite(["5"], both, plain, units: ["m2"]) fails :flawed_unit("m2", :holds_digit)
  expect rewrite(["5"], both, plain, units: [","]) fails :flawed_unit(",", :is_mark)
  expect rewrite(["5"], both, plain, units: [")"]) fails :flawed_unit(")", :is_sign)
  expect rewrite(["5"], both, plain, units: ["$", " + ", ""]) fails :flawed_unit(" + ", :is_sign)
  expect rewrite(["5"], both, plain, units: ["m²", ".-", "()", "'", "٥"]).texts() == ["5"]
}

test "a unit has to be usable in every candidate, and in the target" {
  ledger = Notation { ..english, negatives: [Sign { after: " CR" }] }
  (notation, unit) =
    each((arabic, "m٢"), (arabic, "٫"), (swiss, "’ "), (ledger, "CR"), (ledger, "C R"))
  (candidates, target) = each((both + [notation], plain), (both, notation))
  expect rewrite(["5"], candidates, target, units: [unit]) fails :flawed_unit(_, _)
}

fn message_for(units: [Str]) -> Text? {
  _ = rewrite(["5"], both, plain, units) catch refusal { return "{refusal}" }
  none
}

test "a refusal says what's wrong with a unit" {
  expect message_for(["\n"]) == `the unit "\u{a}" can't be used: it's blank`
  expect message_for(["m2"])
    == `the unit "m2" can't be used: it holds a digit of a candidate or the target`
  expect message_for([","])
    == `the unit "," can't be used: it's a decimal mark or a group mark of a candidate or the target`
  expect message_for([")"])
    == `the unit ")" can't be used: it's one side of a sign of a candidate or the target`
}
