import ./digits { DigitSet, latin }
import ./grouping { Grouping }
import ./sign { Sign, parentheses, plus }

const point = Notation { name: "point", decimal_mark: '.', group_marks: [','] }
const spaced = Notation { name: "spaced", decimal_mark: ',', group_marks: [' ', '\u{a0}'] }

// Makes a Number from a text such as "-1234.50".
fn number_of(text: Str) -> Number {
  (whole, fraction) = text.cut('.')
  Number {
    is_negative: text.starts_with("-"),
    whole: latin.values_in(whole.char_list()),
    fraction: latin.values_in((fraction else "").char_list()),
  }
}

fn written(notation: Notation, number: Str) -> Text {
  Text.from_chars(write(notation, number_of(number)))
}

test "a number is written with the first of a notation's marks and signs" {
  expect written(point, "1234567.8901") == "1,234,567.8901"
  expect written(spaced, "-1234.5") == "-1 234,5"
  expect written(Notation { ..point, group_marks: [] }, "1234") == "1234"
  expect written(Notation { ..point, negatives: [parentheses] }, "-1234") == "(1,234)"
  expect written(Notation { ..point, negatives: [Sign { after: " CR" }] }, "-5") == "5 CR"
  expect written(Notation { ..point, positives: [plus] }, "5") == "+5"
}

test "a number is written in the notation's digits" {
  thai = DigitSet.from_text("๐๑๒๓๔๕๖๗๘๙") else panic("those are ten characters")
  expect written(Notation { ..point, digits: thai }, "1234.50") == "๑,๒๓๔.๕๐"
}

test "no zero is added or dropped" {
  number = each("1.500", "0.0", ".5", "007", "0123", "-0.00")
  expect written(point, number) == number
}

test "a short number may be left ungrouped" {
  from_five = Notation { ..point, grouping: Grouping { min_digits: 5 } }
  expect written(from_five, "1234") == "1234"
  expect written(from_five, "12345") == "12,345"
}
