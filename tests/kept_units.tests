// Numbers that are written with their units, as a caller sees them.

import ../digit_detective { Ambiguity, MixedUnits, Reading, Report, UnitUse, rewrite }
import ../notations {
  Notation, Sign, arabic, common, english, french, german, indian, minus, parentheses, swiss,
}
import ./helpers { both }

fn kept(
  entry: Str,
  units: [Str],
  target: Notation = english,
  candidates: [Notation] = both,
) -> Text {
  rewrite([entry], candidates, target, units, keep_units: true).texts()[0]
}

test "a price list keeps its units only if that's asked for" {
  entries: List<Text> = ["Betrag", "1.234,50 €", "", "7,00€", "12"]
  expect rewrite(entries, both, english, ["€"], ["Betrag"], keep_units: true).texts()
    == ["Betrag", "1,234.50 €", "", "7.00€", "12"]
  expect rewrite(entries, both, english, ["€"], ["Betrag"]).texts()
    == ["Betrag", "1,234.50", "", "7.00", "12"]
}

test "a unit is written inside the sign, and not beside a label" {
  entries: List<Text> = ["$1,234.50", "$-5", " $   (12.00)", "+$3", " $ - "]
  report = rewrite(entries, both, german, ["$"], ["-"], keep_units: true)
  expect report.texts() == ["$1.234,50", "-$5", "-$ 12,00", "$3", "-"]
  expect report.outcomes[4] == :label("-")
}

test "each reading of an ambiguous entry has the unit" {
  report = rewrite(["1.234 kr.", "17 kr."], both, english, ["kr."], keep_units: true)
  expect report.outcomes == [
    :ambiguous([
      Reading { notation: "English", text: "1.234 kr." },
      Reading { notation: "German", text: "1,234 kr." },
    ]),
    :converted("17 kr."),
  ]
  expect report.texts() fails Ambiguity { index: 0, .. }
}

test "spaces of any kind between a unit and the digits become one ordinary space" {
  gap = each(" ", "   ", "\t", "\u{a0}", "\u{2009}", "\u{202f}", "\u{3000}", "\u{200f} \u{200e}")
  expect kept(each("-${gap}5", "${gap}-5", "$-{gap}5", "$({gap}5)"), ["$"]) == "-$ 5"
  expect kept(each("-5{gap}€", "5{gap}-€", "(5){gap}€", "(5.{gap}€)"), ["€"]) == "-5 €"
  expect kept("${gap}.50", ["$"]) == "$ .50"
}

test "direction marks, and spaces anywhere else, leave no space" {
  expect kept(each("-$\u{200e}5", "$\u{61c}-\u{feff}5", " - $5 ", "$(5 )"), [" $\u{200f}"]) == "-$5"
  expect kept(each("( 5€ )", "5€ -", "- 5\u{200f}€ "), ["€"]) == "-5€"
  expect kept("€1 234,5", ["€"], candidates: [french]) == "€1,234.5"
  expect kept("1 234,5€", ["€"], candidates: [french]) == "1,234.5€"
}

test "a unit keeps its side whatever the digits and the signs are" {
  expect kept("١٢٫٥ .د.ب", [".د.ب"], candidates: common) == "12.5 .د.ب"
  expect kept("(12.5) sq ft", ["sq ft"], arabic) == "-١٢٫٥ sq ft"
  expect kept("kr.5-", ["kr."], Notation { ..english, negatives: [parentheses] }) == "(kr.5)"

  ledger = Notation { ..english, negatives: [Sign { after: " CR" }] }
  expect rewrite(["R5 CR", "5R CR", "5 CRR", "5 CR"], [ledger], ledger, ["R"], keep_units: true)
      .texts()
    == ["R5 CR", "5R CR", "5 R CR", "5 CR"]
}

test "a column of several units can be had as text if it shows them" {
  entries: List<Text> = ["$5.25", "6 €", "8.50%"]
  units: List<Text> = ["$", "€", "%"]
  expect rewrite(entries, both, german, units, keep_units: true).texts()
    == ["$5,25", "6 €", "8,50%"]
  expect rewrite(entries, both, german, units).texts() fails MixedUnits {
    first: UnitUse { index: 0, unit: "$" },
    other: UnitUse { index: 1, unit: "€" },
  }
}

test "a unit is written without its padding, and is still reported as listed" {
  entries: List<Text> = ["CHF\u{a0}-1'234.50", "(5) €", "5€-"]
  ledger = Notation { ..english, negatives: [parentheses] }
  report = rewrite(entries, [swiss], ledger, [" CHF ", "€"], keep_units: true)
  expect report.texts() == ["(CHF 1,234.50)", "(5 €)", "(5€)"]
  expect report.units == [" CHF ", "€", "€"]
}

test "each number keeps its own spelling of a unit" {
  entries: List<Text> = ["Rs.500", "Rs 1,23,456.00"]
  expect rewrite(entries, [indian, german], english, ["Rs", "Rs."], keep_units: true).texts()
    == ["Rs.500", "Rs 123,456.00"]
}

test "with no units listed, keeping them changes no answer" {
  entries: List<Text> = ["1.234", "", "(5)"]
  expect rewrite(entries, both, english, keep_units: true)
    == Report { ..rewrite(entries, both, english), shows_units: true }
}

test "half a rupee doesn't become fifty, or unreadable, when its unit meets the decimal mark" {
  units: List<Text> = each(["Rs"], ["Rs", "Rs."])
  expect kept(each("Rs-.50", "Rs(.50)", "Rs-,50"), units) == "-Rs .50"
  expect kept(each("Rs+.50", "Rs\u{200e}+.50", "Rs .50"), units) == "Rs .50"
  expect kept("Rs-.50", units, german) == "-Rs ,50"
  expect kept("Rs-0.50", units) == "-Rs0.50"
}

test "any other unit is parted from the decimal mark only if they'd spell a listed unit" {
  expect kept("S/,50", ["S/", "S/."]) == "S/ .50"
  expect kept("S/,50", ["S/", "S/."], german) == "S/,50"
  expect kept("$-,50", ["$"]) == "-$.50"
  expect kept("kr.-,50", ["kr", "kr."]) == "-kr..50"
}

test "each reading of an ambiguous entry is spaced as it needs" {
  dotted = Notation { ..german, name: "dotted", positives: [Sign { before: "+." }] }
  report = rewrite(["Rs+.50"], [english, dotted], english, ["Rs", "Rs."], keep_units: true)
  expect report.outcomes
    is [:ambiguous([Reading { text: "Rs .50", .. }, Reading { text: "Rs50", .. }])]
}

test "a unit is parted from the sign only if they'd be misread together" {
  expect kept("$-5", ["$", "-$", "/-"]) == "-$5"
  expect kept("Rs-.5", ["Rs", "-Rs"]) == "-Rs .5"

  bank = Notation { ..swiss, negatives: [Sign { after: "-" }] }
  expect kept("-5 Fr.", ["Fr.", "Fr.-"], bank) == "5 Fr. -"
  expect kept("-5 Fr.", ["Fr."], bank) == "5 Fr. -"
  expect kept("-5 Fr", ["Fr", "Fr-"], bank) == "5 Fr -"
  expect kept("-5 Fr", ["Fr"], bank) == "5 Fr-"

  credit = Notation { ..english, positives: [Sign { before: "C" }, Sign {}] }
  expect kept("$5", ["$", "C$"], credit) == "C $5"
  expect kept("Rs+.5", ["Rs", "CRs"], credit) == "C Rs .5"
}

test "a unit may join the sign to spell another that means the same" {
  expect kept("$-5", ["$"], Notation { ..english, negatives: [minus, Sign { before: "-$" }] })
    == "-$5"
}

test "a unit that would spell another sign is refused, in just a batch where it would" {
  ledger = Notation {
    ..english,
    positives: [Sign { after: "R" }],
    negatives: [Sign { after: "DR" }],
  }

  expect kept("5D", [" D"], ledger) fails :flawed_unit(" D", :is_misread)
  expect kept("1.234 D", ["D"], ledger) fails :flawed_unit("D", :is_misread)
  expect kept("D5", ["D"], ledger) == "D5R"
  expect kept("-5D", ["D"], ledger) == "5DDR"
  expect rewrite(["5D"], both, ledger, ["D"]).texts() == ["5R"]

  message = kept("5D", ["D"], ledger) catch refusal { "{refusal}" }
  expect message
    == `the unit "D" can't be used: a number that's written with it would be misread in the target`
}
