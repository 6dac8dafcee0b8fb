// Columns that have units and labels, as a caller sees them.

import ../digit_detective {
  Ambiguity, Clue, Conflict, Entry, MixedUnits, Reading, UnitUse, rewrite,
}
import ../notations {
  Notation, Sign, arabic, english, french, german, indian, plain, swiss, unsigned,
}
import ./helpers { both }

test "a number is converted without its unit, and is never scaled" {
  report = rewrite(["5", "$5", "$6", "US$7", "8.50%"], both, plain, units: ["$", "US$", "%"])
  expect report.outcomes
    == [:converted("5"), :converted("5"), :converted("6"), :converted("7"), :converted("8.50")]
  expect report.units == [none, "$", "$", "US$", "%"]
}

test "a unit's period is no evidence, and an ambiguous entry has its unit too" {
  report = rewrite(["1.234 kr.", "17 kr."], both, plain, units: ["kr."])
  expect report.survivors == both and report.clues.is_empty()
  expect report.units == ["kr.", "kr."]
  expect report.outcomes == [
    :ambiguous([
      Reading { notation: "English", text: "1.234" },
      Reading { notation: "German", text: "1234" },
    ]),
    :converted("17"),
  ]
}

test "Rs.500 is five hundred if that spelling is listed, and is never a half" {
  entries: List<Text> = ["Rs.500", "Rs 1,23,456.00"]
  report = rewrite(entries, [indian, german], plain, units: each(["Rs", "Rs."], ["Rs.", "Rs"]))
  expect report.outcomes == [:converted("500"), :converted("123456.00")]
  expect report.units == ["Rs.", "Rs"]

  expect rewrite(entries, [indian, german], plain, units: ["Rs"]) fails :conflict(Conflict {
    unreadable: [Entry { index: 0, text: "Rs.500" }],
    clashing: [],
    outliers: [],
    ..,
  })
}

test "a clue is the entry as it was passed in" {
  expect rewrite(["1.234 €", " (12,50 €) "], both, plain, units: ["€"]).clues
    == [Clue { index: 1, text: " (12,50 €) ", rules_out: [english] }]
}

test "a unit isn't taken out of a sign, even if another sign would be left" {
  ledger = Notation {
    ..english,
    positives: [unsigned, Sign { after: "D" }],
    negatives: [Sign { after: "DR" }],
  }

  report = rewrite(["5 DR", "R5 DR", "5 R"], [ledger], plain, units: ["R"])
  expect report.texts() == ["-5", "-5", "5"]
  expect report.units == [none, "R", "R"]
}

test "an unusable unit is refused by name" {
  expect rewrite(["5"], both, plain, units: [" "]) fails :flawed_unit(" ", :blank)
  expect rewrite(["5"], both, plain, units: ["m2"]) fails :flawed_unit("m2", :holds_digit)
  expect rewrite(["5"], both, plain, units: [","]) fails :flawed_unit(",", :is_mark)
  expect rewrite(["5"], both, plain, units: [")"]) fails :flawed_unit(")", :is_sign)
  expect rewrite(["5"], both, plain, units: ["$", " + ", ""]) fails :flawed_unit(" + ", :is_sign)
  expect rewrite(["5"], both, plain, units: ["m²", ".-", "()", "'", "٥"]).texts() == ["5"]
}

test "a unit has to be usable in every candidate, and in the target" {
  ledger = Notation { ..english, negatives: [Sign { after: " CR" }] }
  (notation, unit) =
    each((arabic, "m٢"), (arabic, "٫"), (swiss, "’ "), (ledger, "CR"), (ledger, "C R"))
  (candidates, target) = each((both + [notation], plain), (both, notation))
  expect rewrite(["5"], candidates, target, units: [unit]) fails :flawed_unit(_, _)
}

fn message_for(units: [Str], labels: [Str] = []) -> Text? {
  _ = rewrite(["5"], both, plain, units, labels) catch refusal { return "{refusal}" }
  none
}

test "a refusal says what's wrong with a unit" {
  expect message_for(["\n"]) == `the unit "\u{a}" can't be used: it's blank`
  expect message_for(["m2"])
    == `the unit "m2" can't be used: it holds a digit of a candidate or the target`
  expect message_for([","])
    == `the unit "," can't be used: it's a decimal mark or a group mark of a candidate or the target`
  expect message_for([")"])
    == `the unit ")" can't be used: it's one side of a sign of a candidate or the target`
}

test "a spreadsheet's accounting column keeps its header and its dash" {
  report = rewrite(
    ["Amount", " $ 1,234.50 ", " $ -   ", " $ (12.00)", "-$.50", "", "7,000"],
    both,
    plain,
    units: ["$"],
    labels: ["Amount", "-"],
  )
  expect report.survivors == [english]
  expect report.texts() == ["Amount", "1234.50", "-", "-12.00", "-.50", "", "7000"]
  expect report.outcomes is [
    :label("Amount"),
    :converted(_),
    :label("-"),
    :converted(_),
    :converted(_),
    :blank,
    :converted(_),
  ]
  expect report.units == [none, "$", "$", "$", "$", none, none]
}

test "a label keeps its row, so a clue keeps its index" {
  report = rewrite(["1.234 €", "N/A", "(12,50 €)", "(3) €", "€-4"], both, english, ["€"], ["N/A"])
  expect report.texts() == ["1,234", "N/A", "-12.50", "-3", "-4"]
  expect report.clues == [Clue { index: 2, text: "(12,50 €)", rules_out: [english] }]
}

test "a conflict names entries as they were passed in, and never a label" {
  entries: List<Text> = ["N/A", "$1.50", "n/a", "$", "$5$", "1$2", "£5", "-$-5", "$5.-", "$2,50"]
  expected = Conflict {
    unreadable: [2, 3, 4, 5, 6, 7, 8].map(index => Entry { index, text: entries[index] }),
    clashing: [
      Clue { index: 1, text: "$1.50", rules_out: [german] },
      Clue { index: 9, text: "$2,50", rules_out: [english] },
    ],
    closest: english,
    outliers: [Entry { index: 9, text: "$2,50" }],
  }

  expect rewrite(entries, both, plain, ["$"], ["N/A"]) fails :conflict(found) and found == expected
}

test "a label matches apart from its padding, and it and its unit are reported as listed" {
  report = rewrite(
    ["\u{feff}N/A", "N/A\u{a0}kr.\r\n", "kr.-", "kr-"],
    both,
    plain,
    ["kr", " kr."],
    ["N/A ", "N/A", ".-", "-"],
  )
  expect report.outcomes == [:label("N/A "), :label("N/A "), :label("-"), :label("-")]
  expect report.units == [none, " kr.", " kr.", "kr"]
}

test "a label takes no sign, no second unit and no unit inside it" {
  entry = each("$N/A$", "$$N/A", "N/$A", "(N/A)", "-N/A", "N / A", "N/A N/A", "N/A 5")
  expect rewrite([entry], both, plain, ["$"], ["N/A"]) fails :conflict(Conflict {
    unreadable: [_],
    ..,
  })
}

test "an entry that is a label by itself has no unit" {
  report = rewrite(["Price $"], both, plain, ["$"], ["Price", "Price $"])
  expect report.outcomes == [:label("Price $")] and report.units == [none]
}

test "a number isn't skipped because a label and a unit spell it" {
  report = rewrite(["5 km", "5 k"], both, plain, ["m", "km"], ["5 k"])
  expect report.outcomes == [:converted("5"), :label("5 k")] and report.units == ["km", none]
}

test "a label that's blank or a number is refused by name" {
  expect rewrite(["5"], both, plain, labels: [""]) fails :flawed_label("", :blank)
  expect rewrite(["5"], both, plain, labels: ["-999"]) fails :flawed_label("-999", :is_number)
  expect rewrite(["5"], both, plain, ["$"], ["$0"]) fails :flawed_label("$0", :is_number)
  expect rewrite(["5"], both, plain, labels: ["Q1 2024", "$0"]).outcomes == [:converted("5")]

  expect message_for([], [" "]) == `the label " " can't be used: it's blank`
  expect message_for([], ["0"])
    == `the label "0" can't be used: a candidate or the target reads it as a number`
}

test "a label has to be usable in every candidate, and in the target" {
  (notation, label) = each((arabic, "٥"), (swiss, " (1'000 $)"))
  (candidates, target) = each((both + [notation], plain), (both, notation))
  expect rewrite(["5"], candidates, target, ["$"], [label]) fails :flawed_label(_, :is_number)
}

test "refusals come in order: candidates, notations, units, labels and then a conflict" {
  muddled = Notation { ..english, decimal_mark: ',' }
  expect rewrite(["x"], [], muddled, [""], [""]) fails :no_candidates
  expect rewrite(["x"], both, muddled, [""], [""]) fails :flawed_notation(_, _)
  expect rewrite(["x"], both, plain, ["$", ""], [""]) fails :flawed_unit("", _)
  expect rewrite(["x"], both, plain, ["$"], ["N/A", "0", ""]) fails :flawed_label("0", _)
}

test "numbers with different units aren't given as one batch of text" {
  report = rewrite(["5", "$5", "$6", "US$7", "8.50%"], both, plain, units: ["$", "US$", "%"])
  expect report.texts() fails MixedUnits {
    first: UnitUse { index: 1, unit: "$" },
    other: UnitUse { index: 3, unit: "US$" },
  }

  message = report.texts().join(" ") catch mixed { "{mixed}" }
  expect message == `the numbers have different units: "$" (index 1) and "US$" (index 3)`
}

test "labels, numbers without a unit and a unit that's listed twice don't mix units" {
  expect rewrite(["€ -", "5", "$6", "€ -", "7 $"], both, plain, ["$", "€", " $"], ["-"]).texts()
    == ["-", "5", "6", "-", "7"]
}

test "an ambiguous entry is reported ahead of mixed units, wherever it is" {
  expect rewrite(["$5", "€6", "1.234"], both, plain, ["$", "€"]).texts() fails Ambiguity {
    index: 2,
    ..,
  }
}

test "a usable label never comes back as a number, however it's padded" {
  pieces: List<Text> = ["", "1", ".", "-", " ", "$", "k"]
  label = each(pieces) + each(pieces) + each(pieces) + each(pieces)
  entries: List<Text> = [label, " {label}", "{label}\u{a0}", "\u{200e}{label.trim()}"]
  report = rewrite(
    entries,
    [english, french],
    plain,
    ["$", "k"],
    [label],
  ) catch :flawed_label(_, _) {
    return
  }

  expect report.outcomes.all(outcome => outcome == :label(label))
}
