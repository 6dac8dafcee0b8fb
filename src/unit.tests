import ../notations { Grouping, Sign, common, english, german }
import ./term { terms_of }

// Returns the unit as it was listed, and the rest of the entry.
fn parts(entry: Str, units: [Str], candidates: [Notation] = common) -> (Text, Text)? {
  split = try split_unit(entry.char_list(), terms_of(units), candidates)
  (units[split.unit_at], Text.from_chars(split.rest))
}

test "a unit stands before or after the digits, and inside or outside the sign" {
  expect parts(each("$5", "5$"), ["$"]) == ("$", "5")
  expect parts(each("-$5", "$-5", "-5$"), ["$"]) == ("$", "-5")
  expect parts(each("$5-", "5$-", "5-$"), ["$"]) == ("$", "5-")
  expect parts(each("$(5)", "($5)", "(5$)", "(5)$"), ["$"]) == ("$", "(5)")
  expect parts(" ( 5 € ) ", ["€"]) == ("€", " ( 5  ) ")
}

test "two units, a unit among the numerals and a unit alone don't fit" {
  expect parts(each("$5$", "$$5", "$5€", "$-€5"), ["$", "€"]) is none
  expect parts(each("1$2", "1 $234", "1,$234", "1$.5", ".$5", "5$."), ["$"]) is none
  expect parts(each("$", " $ ", "-$", "($)"), ["$"]) is none
}

test "a unit matches exactly, apart from the padding around it" {
  expect parts("5kr", [" kr\u{200f}"]) == (" kr\u{200f}", "5")
  expect parts(each("5 Kr", "5 k r", "5 krs"), ["kr"]) is none
  expect parts("5sq ft", ["sq ft"]) == ("sq ft", "5")
  expect parts(each("5 sqft", "5 sq  ft"), ["sq ft"]) is none
}

test "the longest unit that fits is taken, and the first of those that are equally long" {
  expect parts("Rs.500", each(["Rs", "Rs."], ["Rs.", "Rs"])) == ("Rs.", "500")
  expect parts("S/.500", each(["S/  ", "S/."], ["S/.", "S/  "])) == ("S/.", "500")
  expect parts("(€5)", ["(€", "€"]) == ("€", "(5)")
  expect parts("$5", ["$ ", "$"]) == ("$ ", "5")
}

test "a unit's period doesn't become a decimal mark to make a number readable" {
  strict = Notation { ..english, grouping: Grouping { is_required: true } }
  expect parts("S/.5000", ["S/", "S/."], [strict]) == ("S/.", "5000")
}

test "a period in a unit isn't a mark" {
  expect parts(each("(5kr.)", "(kr.5)", "kr.(5)", "(5)kr."), ["kr."]) == ("kr.", "(5)")
  expect parts("-kr..5", ["kr."]) == ("kr.", "-.5")
  expect parts("5.د.ب-", [".د.ب"]) == (".د.ب", "5-")
}

test "a decimal mark may not directly follow a unit that ends in a letter" {
  unit = each("Rs", "руб", "円", "Kč", "Kc\u{30c}", "रु", "টা")
  expect parts(each("{unit}.500", "-{unit},500", "{unit}.५००", "5{unit}."), [unit]) is none
  expect parts("{unit} .50", [unit]) == (unit, " .50")
  expect parts("{unit}-.50", [unit]) == (unit, "-.50")
}

test "a decimal mark may follow any other unit" {
  unit = each("$", "US$", "₹", "$\u{fe0f}")
  expect parts("{unit}.50", [unit]) == (unit, ".50")
}

test "a unit is told from a sign that has the same letters, and may not split one" {
  ledger = Notation { ..english, negatives: [Sign { after: " CR" }, Sign { before: "less " }] }
  expect parts(each("R5CR", "5RCR", "5CRR"), ["R"], [ledger]) == ("R", "5CR")
  expect parts(each("5C$R", "le$ss5"), ["$"], [ledger]) is none
}

test "one candidate's sign doesn't let a unit stand where another forbids it" {
  dotted = Notation { ..german, negatives: [Sign { before: "." }] }
  expect parts("Rs.500", ["Rs"], [dotted]) == ("Rs", ".500")
  expect parts("Rs.500", ["Rs"], [dotted, english]) is none
}
