// Compares the package with the model on every short text, and on longer ones that are nearly
// right.

import ../digit_detective { rewrite }
import ../notations {
  Grouping, Notation, Sign, common, english, french, german, lakhs, myriads, parentheses, plain,
  thousands,
}
import ./helpers { dashes }
import ./model { model_value_and_unit, model_value }

// Every text that's made of at most this many of the pieces.
fn texts_from(pieces: [Str], max_pieces: Int) -> List<Text> {
  var texts: List<Text> = [""]
  for _ in 0..max_pieces {
    texts = texts.flat_map(text => pieces.map(piece => "{text}{piece}")) + [""]
  }

  texts
}

expect texts_from(["a", "bc"], 2).sorted() == ["", "a", "aa", "abc", "bc", "bca", "bcbc"]

// Every text of at most this many of the alphabet's characters, apart from the blank ones.
fn entries_from(alphabet: Str, max_size: Int) -> List<Text> {
  pieces = alphabet.char_list().map(char => "{char}")
  texts_from(pieces, max_size).filter(text => not text.is_blank())
}

fn expect_agreement(notation: Notation, alphabet: Str, max_size: Int) {
  for text in entries_from(alphabet, max_size) {
    expect (text, value_of(text, notation)) == (text, model_value(text, notation))
  }
}

fn value_of(entry: Str, notation: Notation) -> Text? {
  report = rewrite([entry], [notation], plain) catch :conflict(_) { return none }
  report.texts()[0]
}

test "every arrangement of signs and spaces" {
  expect_agreement(each(english, french), "1.,+-() ", 5)
}

fn value_and_unit(entry: Str, units: [Str], labels: [Str], notation: Notation) -> (Text, Text?)? {
  report = rewrite([entry], [notation], plain, units, labels) catch :conflict(_) { return none }
  (report.texts()[0], report.units[0])
}

test "every arrangement of units and labels among signs, marks and spaces" {
  units: List<Text> = ["$", "k", "k.", "k$", "-$", "k-"]
  labels: List<Text> = ["-", "1.1.1"]
  (notation, alphabet) = each((english, "1.- $k"), (english, "1()k."), (french, "1, $k"))
  for text in entries_from(alphabet, 6) {
    expect (text, value_and_unit(text, units, labels, notation))
      == (text, model_value_and_unit(text, units, labels, notation))
  }
}

// These units can join a mark or a sign to spell one another.
test "every short entry that's written with its unit reads back as the same number and unit" {
  units: List<Text> = each(["$", "k"], ["$", "k", "k.", "$,", "-$", "k)"])
  target = each(english, Notation { ..french, negatives: [parentheses] })
  for text in entries_from("1.+- $k", 5) {
    expected = value_and_unit(text, units, [], english) else continue
    written = rewrite([text], [english], target, units, keep_units: true).texts()[0]
    expect (text, model_value_and_unit(written, units, [], target)) == (text, expected)
  }
}

// The groups are small, so that a short text has several.
test "every arrangement of digits and marks" {
  grouping = each(
    Grouping {},
    Grouping { last_size: 2, other_size: 1, is_required: true },
    Grouping { last_size: 1, other_size: 2, min_digits: 3, is_required: true },
  )
  expect_agreement(Notation { ..english, grouping }, "07.,", 7)
}

// Fourteen characters hold three full groups of four.
test "every placing of marks among groups of the usual sizes" {
  expect_agreement(Notation { ..english, grouping: each(thousands, lakhs, myriads) }, "7,", 14)
}

test "every slip of one character in a long number, in each common notation" {
  notation = each(common)
  value = each("-100234567890123.4500", "1000000000987")
  chars = rewrite([value], [plain], notation).texts()[0].char_list()
  expect model_value(Text.from_chars(chars), notation) == value

  mark = notation.group_marks[notation.group_marks.size - 1]
  strays = [mark, notation.decimal_mark, notation.digits.chars[0], '-', '๑']
  for at in 0..=chars.size {
    (before, after) = (Text.from_chars(chars[..at]), chars[at..])
    for kept in [after, after[min(1, after.size)..]] {
      for added in strays.map(stray => "{stray}") + [""] {
        text = "{before}{added}{Text.from_chars(kept)}"
        expect (text, value_of(text, notation)) == (text, model_value(text, notation))
      }
    }
  }
}

// This doesn't use the model, which would share a rule that refuses too much.
test "leading zeros only rule out a notation if they make the entry a fraction such as 0,123" {
  notation = Notation { ..each(common), grouping: each(thousands, lakhs, myriads) }
  (zero, nine) = (notation.digits.chars[0], notation.digits.chars[9])
  rivals = [',', '.']
    .filter(mark => mark != notation.decimal_mark)
    .map(mark => Notation { ..notation, decimal_mark: mark, group_marks: [] })

  // Nines stand in for the zeros, since the package doesn't write a padded number in groups.
  for zeros in 1..=6 {
    for others in 0..=6 {
      for shape in ["N", "-N", "N.5", "-N.500"] {
        value = shape.replace("N", "9".repeat(zeros) + "7".repeat(others))
        text = rewrite([value], [plain], notation).texts()[0].replace("{nine}", "{zero}")
        is_fraction = rivals.any(
          rival => value_of(text, rival) is some(other) and other.trim_prefix("-").starts_with("0.")
        )
        expected = if is_fraction { none } else { value.replace("9", "0") }
        expect (text, value_of(text, notation)) == (text, expected)
      }
    }
  }
}

// Reads "5." inside the sign, in a notation whose only negative sign that is.
fn bare_five_in(sign: Sign, notation: Notation) -> Text? {
  entry = "{sign.before}{notation.digits.chars[5]}{notation.decimal_mark}{sign.after}"
  value_of(entry, Notation { ..notation, positives: [Sign {}], negatives: [sign] })
}

test "a bare decimal mark is read inside any sign that ends without a dash" (sign: Sign) {
  notation = Notation { ..english, positives: [Sign {}], negatives: [sign] }
  if notation.flaw() is not none or sign.after.chars.any(char => dashes.chars.has(char)) { return }
  expect bare_five_in(sign, notation) == "-5"
}

test "a bare decimal mark is read inside the signs that ledgers use" {
  sign =
    each(Sign { before: "(", after: ")" }, Sign { after: " CR" }, Sign { before: "-", after: " €" })
  expect bare_five_in(sign, each(common)) == "-5"
}

test "no dash that stands for no cents makes a price negative" {
  dash = each(dashes.char_list())
  sign = Sign { before: each("", "CHF "), after: each("{dash}", " {dash}", "{dash} €") }
  expect bare_five_in(sign, each(english, french)) is none
}

// Whether the text's only dash is seen straight after a period, somewhere past its digits.
fn looks_like_a_whole_price(text: Str, dash: Str) -> Bool {
  [before, _] = text.replace("\u{200e}", "").split_text(dash).list() else return false
  before.has('5') and before.ends_with(".")
}

test "no short text that looks like a whole price is read or written as a debt" {
  units: List<Text> = each(["k.", "$."], ["k", "$", "k.", "$.", ".k", "k.-"])
  (base, dash) = each((english, "-"), (french, "\u{2013}"))
  notation = Notation { ..base, negatives: [Sign { after: dash }, Sign { before: dash }] }
  for text in texts_from(["5", ".", dash, " ", "\u{200e}", "k", "$"], 5) {
    if not text.has('5') { continue }
    (value, _) = value_and_unit(text, units, [], notation) else continue
    if not value.starts_with("-") { continue }
    written = rewrite([text], [notation], notation, units, keep_units: true).texts()[0]
    expect [text, written].filter(debt => looks_like_a_whole_price(debt, dash)) == []
  }
}

test "direction marks never make a short text read as another amount than it looks" {
  units: List<Text> = each(["k", "$"], ["k", "k.", "$", "$.", "$,", ".k"])
  notation = each(english, german)
  for text in texts_from(["500", ".", ",", "-", "\u{200e}", "k", "$"], 5) {
    seen = text.replace("\u{200e}", "")
    if seen == text { continue }
    (value, _) = value_and_unit(text, units, [], notation) else continue
    expect (text, value_and_unit(seen, units, [], notation).map(found => found.0))
      == (text, some(value))
  }
}
