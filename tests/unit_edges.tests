// Dashes and direction marks at the edges of a unit, where they could change an amount.

import ../digit_detective { rewrite }
import ../notations { Notation, Sign, english, german, swiss, trailing_minus }
import ./helpers { both, dashes }

// Returns each entry's number in English, and its unit.
fn amounts(entries: [Str], candidates: [Notation], units: [Str]) -> List<(Text, Text?)> {
  report = rewrite(entries, candidates, english, units)
  List.filled_by(entries.size, index => {
    :converted(text) = report.outcomes[index] else panic("every entry is converted")
    (text, report.units[index])
  })
}

fn unreadable_at(entries: [Str], candidates: [Notation], units: [Str]) -> List<Size> {
  _ = rewrite(entries, candidates, english, units) catch :conflict(conflict) {
    return conflict.unreadable.map(entry => entry.index)
  }

  []
}

test "a unit that ends with a dash doesn't turn a debt into a credit" {
  entries: List<Text> = ["Fr.-1'234.50", "5 Fr.-", "Fr. 7.50"]
  expect amounts(entries, [swiss], each(["Fr.", "Fr.-"], ["Fr.-", "Fr."]))
    == [("-1,234.50", "Fr."), ("5", "Fr.-"), ("7.50", "Fr.")]
  expect unreadable_at(entries[..2], [swiss], ["Fr.-"]) == [0]
}

test "a unit that begins with a dash doesn't turn a debt into a credit" {
  expect amounts(["-$7.50", "$5", "500/-"], both, ["$", "-$", "/-"])
    == [("-7.50", "$"), ("5", "$"), ("500", "/-")]
}

test "a unit with any dash at either end fits only after the digits" {
  dash = each(dashes.char_list())
  unit = each("{dash}kr", "kr{dash}")
  listed: List<Text> = [each(unit, " {unit}\u{200e}")]
  expect unreadable_at(["{unit}5", "{unit} .5", "({unit}5)", "{unit}(5)"], both, listed)
    == [0, 1, 2, 3]
  expect rewrite(["5{unit}", "(5 {unit})", "(5){unit}"], both, english, listed).texts()
    == ["5", "-5", "-5"]
}

test "a dash inside a unit, or beside a label, is no minus" {
  expect amounts(["t-km 5"], both, ["t-km"]) == [("5", "t-km")]
  expect rewrite(["Fr.- N/A"], both, english, ["Fr.-"], ["N/A"]).units == ["Fr.-"]
}

test "a whole price isn't negative because its unit stands before the dash" {
  units: List<Text> = ["Fr.", "€"]
  expect unreadable_at(["12.50 Fr.", "5 Fr.-", "5.50 Fr.-", "5 Fr.\u{200e}-"], [swiss], units)
    == [1, 2, 3]
  expect amounts(["5 Fr. -", "5- Fr.", "5 €-", "Fr. -.50"], [swiss], units)
    == [("-5", "Fr."), ("-5", "Fr."), ("-5", "€"), ("-.50", "Fr.")]
  expect amounts(["-,50"], [german], units) == [("-.50", none)]
}

test "any dash makes a whole price, unless a space parts it from the unit's period" {
  dash = each(dashes.char_list())
  bank = Notation { ..each(english, german), negatives: [Sign { after: "{dash}" }] }
  marks = each("", "\u{61c}", "\u{feff}", "\u{200f}\u{200e}")
  expect unreadable_at(["5 kr.{marks}{dash}"], [bank], ["kr", "kr."]) == [0]
  expect amounts(["5 kr.{marks}\u{a0}{marks}{dash}"], [bank], ["kr", "kr."]) == [("-5", "kr.")]
}

test "a debt isn't written like a whole price" {
  bank = Notation { ..english, negatives: [trailing_minus] }
  expect rewrite(["-5 Fr.", "-5 €"], [swiss], bank, ["Fr.", "€"], keep_units: true).texts()
    == ["5 Fr. -", "5 €-"]
}

test "a unit doesn't match with an invisible mark inside it" {
  expect amounts(["5 €-", "5 €\u{200e}-"], both, each(["€", "€-"], ["€-", "€"]))
    == [("5", "€-"), ("-5", "€")]
}

const spellings: List<Text> = ["Rs", "Rs.", "S/", "S/.", "$"]

test "an invisible mark doesn't turn a unit's period into a decimal mark" {
  entries: List<Text> = ["Rs\u{200e}.500", "S/\u{feff}.500", "Rs\u{200f}\u{200e},50", "Rs 1.234"]
  expect unreadable_at(entries, both, spellings) == [0, 1, 2]
  expect unreadable_at(["$\u{61c}.50", "(Rs.\u{200e},50)"], both, spellings) == [0, 1]
}

test "a unit still fits if invisible marks aren't all that parts it from a decimal mark" {
  entries: List<Text> = ["Rs.\u{200e}500", "Rs\u{200e}500", "Rs\u{200e} .50", "Rs-.50", "$.50"]
  expect amounts(entries, both, spellings)
    == [("500", "Rs."), ("500", "Rs"), (".50", "Rs"), ("-.50", "Rs"), (".50", "$")]
  expect amounts(["Rs \u{200e}.50", "Rs\u{200e}-\u{200e}.50"], both, spellings)
    == [(".50", "Rs"), ("-.50", "Rs")]
}
