import ./src/number { Number, parse, write }

const sample = Number { is_negative: true, whole: [1, 2, 3, 4, 5, 6, 7], fraction: [8, 9, 0] }
const four_ones = Number { is_negative: false, whole: [1, 1, 1, 1], fraction: [] }

test "`common` lists the ten regional notations" {
  expect common.map(listed => listed.name) == [
    "English", "German", "French", "International", "Swiss", "Indian", "Devanagari", "Bengali",
    "Arabic", "Persian",
  ]
}

test "no ready-made notation has a flaw" {
  expect each(common).flaw() is none and plain.flaw() is none
}

test "each notation writes as its region does" {
  (target, text) = each(
    (english, "-1,234,567.890"),
    (german, "-1.234.567,890"),
    (french, "-1\u{202f}234\u{202f}567,890"),
    (international, "-1\u{202f}234\u{202f}567.890"),
    (swiss, "-1'234'567.890"),
    (indian, "-12,34,567.890"),
    (devanagari, "-१२,३४,५६७.८९०"),
    (bengali, "-১২,৩৪,৫৬৭.৮৯০"),
    (arabic, "-١٬٢٣٤٬٥٦٧٫٨٩٠"),
    (persian, "-۱٬۲۳۴٬۵۶۷٫۸۹۰"),
    (plain, "-1234567.890"),
    (Notation { ..english, grouping: myriads }, "-123,4567.890"),
  )
  expect Text.from_chars(write(target, sample)) == text
}

// These texts came from ICU 78, for the locale that's named beside each.
test "each notation reads what another formatter writes" {
  (source, text) = each(
    (english, "-1,234,567.890"),                  // en
    (english, "\u{200e}-1,234,567.890"),          // he
    (german, "-1.234.567,890"),                   // de
    (german, "\u{200e}-1.234.567,890"),           // ar-MA
    (french, "-1\u{202f}234\u{202f}567,890"),     // fr
    (french, "−1\u{a0}234\u{a0}567,890"),         // sv
    (swiss, "-1'234'567.890"),                    // de-CH
    (indian, "-12,34,567.890"),                   // en-IN
    (devanagari, "-१२,३४,५६७.८९०"),               // mr
    (bengali, "-১২,৩৪,৫৬৭.৮৯০"),                  // bn
    (arabic, "\u{61c}-١٬٢٣٤٬٥٦٧٫٨٩٠"),            // ar-EG
    (persian, "\u{200e}−۱٬۲۳۴٬۵۶۷٫۸۹۰"),          // fa
    (persian, "\u{200e}-\u{200e}۱٬۲۳۴٬۵۶۷٫۸۹۰"),  // ur-IN
  )
  expect parse(source, text.char_list()) == sample
}

test "every ready-made notation has just these signs" {
  ready_made = each(common + [plain])
  expect ready_made.positives.map(around_five) == ["5", "+5"]
  expect ready_made.negatives.map(around_five) == ["-5", "\u{2212}5", "(5)", "5-"]
}

fn around_five(given: Sign) -> Text { "{given.before}5{given.after}" }

test "the parts for making a notation are what their names say" {
  expect [unsigned, plus, minus, typeset_minus, trailing_minus, parentheses].map(around_five)
    == ["5", "+5", "-5", "\u{2212}5", "5-", "(5)"]
  expect Text.from_chars(latin_digits.chars) == "0123456789"

  nine_digits = Number { is_negative: false, whole: [1, 2, 3, 4, 5, 6, 7, 8, 9], fraction: [] }
  (pattern, text) =
    each((thousands, "123,456,789"), (lakhs, "12,34,56,789"), (myriads, "1,2345,6789"))
  expect Text.from_chars(write(Notation { ..english, grouping: pattern }, nine_digits)) == text
  expect pattern.min_digits == 0 and not pattern.is_required
}

test "every ready-made notation reads its signs" {
  source = each(common + [plain])
  (pattern, is_negative) =
    each(("N", false), ("+N", false), ("-N", true), ("−N", true), ("(N)", true), ("N-", true))
  text = pattern.replace("N", "{source.digits.chars[5]}")
  expect parse(source, text.char_list()) == Number { is_negative, whole: [5], fraction: [] }
}

test "each notation has just these group marks, and reads every one" {
  (source, marks) = each(
    (english, ","),
    (german, "."),
    (french, "\u{202f}\u{a0}\u{2009} "),
    (international, "\u{202f}\u{a0}\u{2009} "),
    (swiss, "'\u{2019}"),
    (indian, ","),
    (devanagari, ","),
    (bengali, ","),
    (arabic, "\u{66c}"),
    (persian, "\u{66c}"),
    (plain, ""),
  )
  expect source.group_marks == marks.char_list()

  one = source.digits.chars[1]
  for mark in marks.chars {
    expect parse(source, [one, mark, one, one, one]) == four_ones
  }
}

test "every regional notation groups four digits, but reads them without a mark too" {
  regional = each(common)
  one = regional.digits.chars[1]
  expect write(regional, four_ones) == [one, regional.group_marks[0], one, one, one]
  expect parse(regional, [one, one, one, one]) == four_ones
}
