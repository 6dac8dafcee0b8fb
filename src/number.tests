import ./digits { DigitSet, latin }
import ./grouping { Grouping }
import ./sign { Sign, parentheses, plus }

const point = Notation { name: "point", decimal_mark: '.', group_marks: [','] }
const spaced = Notation { name: "spaced", decimal_mark: ',', group_marks: [' ', '\u{a0}'] }

// Makes a Number from a text such as "-1234.50".
fn number_of(text: Str) -> Number {
  (whole, fraction) = text.cut('.')
  Number {
    is_negative: text.starts_with("-"),
    whole: latin.values_in(whole.char_list()),
    fraction: latin.values_in((fraction else "").char_list()),
  }
}

fn written(notation: Notation, number: Str) -> Text {
  Text.from_chars(write(notation, number_of(number)))
}

test "a number is written with the first of a notation's marks and signs" {
  expect written(point, "1234567.8901") == "1,234,567.8901"
  expect written(spaced, "-1234.5") == "-1 234,5"
  expect written(Notation { ..point, group_marks: [] }, "1234") == "1234"
  expect written(Notation { ..point, negatives: [parentheses] }, "-1234") == "(1,234)"
  expect written(Notation { ..point, negatives: [Sign { after: " CR" }] }, "-5") == "5 CR"
  expect written(Notation { ..point, positives: [plus] }, "5") == "+5"
}

test "a number is written in the notation's digits" {
  thai = DigitSet.from_text("๐๑๒๓๔๕๖๗๘๙") else panic("those are ten characters")
  expect written(Notation { ..point, digits: thai }, "1234.50") == "๑,๒๓๔.๕๐"
}

test "no zero is added or dropped" {
  number = each("1.500", "0.0", ".5", "007", "0123", "-0.00")
  expect written(point, number) == number
}

test "a short number may be left ungrouped" {
  from_five = Notation { ..point, grouping: Grouping { min_digits: 5 } }
  expect written(from_five, "1234") == "1234"
  expect written(from_five, "12345") == "12,345"
}

fn parsed(notation: Notation, text: Str) -> Number? { parse(notation, text.char_list()) }

test "one text is different numbers in different notations" {
  expect parsed(point, "1,230") == number_of("1230")
  expect parsed(spaced, "1,230") == number_of("1.230")
}

test "either side of the decimal mark may be empty" {
  expect parsed(point, ".50") == number_of(".50")
  expect parsed(point, each("-5.", "-5. ")) == number_of("-5")
}

test "every sign and group mark of a notation is read" {
  expect parsed(point, each("5", "+5", " 5\r\n", "\u{feff}5")) == number_of("5")
  expect parsed(point, each("-5", "−5", "5-", "(5)", "( 5 )", "\u{200e}-5")) == number_of("-5")
  expect parsed(spaced, " 1\u{a0}234 567 ") == number_of("1234567")
}

test "a sign that the notation lacks contradicts it" {
  expect parsed(point, each("--5", "-5-", "(5", "5)", "(-5)", "-(5)", "5+", "$5", "5%")) is none
  expect parsed(Notation { ..point, negatives: [parentheses] }, "-5") is none
  expect parsed(Notation { ..point, positives: [plus] }, "5") is none
}

test "a dash that stands for no cents isn't taken for a minus" {
  expect parsed(point, "5.-") is none and parsed(spaced, "5,-") is none
}

test "a misplaced mark contradicts a notation" {
  expect parsed(point, each("1,23", "1,2345", "1234,567", "1,234567", "12,34,567")) is none
  expect parsed(point, each(",123", "123,", "1,,234", "1,.5", "1.2.3", "0.123,456")) is none
}

test "what isn't a number contradicts a notation" {
  expect parsed(point, each("", " ", ".", "-", "-.", "()", "N/A", "1e3", "1-2", "1 234", "1٢3"))
    is none
}

test "a lone zero and one group is no way to write a whole number, but padding is" {
  expect parsed(point, "0,123") is none
  expect parsed(point, "001,234") == number_of("001234")
  expect parsed(point, "0,001,234") == number_of("0001234")
}

test "group marks may be left out unless they're required" {
  strict = Notation { ..point, grouping: Grouping { is_required: true } }
  expect parsed(point, "1234") == number_of("1234")
  expect parsed(strict, "1234") is none
  expect parsed(strict, each("123", "1,234", "0123")) is not none
}
