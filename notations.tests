import ./src/number { Number, parse, write }

const sample = Number { is_negative: true, whole: [1, 2, 3, 4, 5, 6, 7], fraction: [8, 9, 0] }

test "no ready-made notation has a flaw" {
  expect each(common).flaw() is none and plain.flaw() is none
}

test "each notation writes as its region does" {
  (target, text) = each(
    (english, "-1,234,567.890"),
    (german, "-1.234.567,890"),
    (french, "-1\u{202f}234\u{202f}567,890"),
    (international, "-1\u{202f}234\u{202f}567.890"),
    (swiss, "-1'234'567.890"),
    (indian, "-12,34,567.890"),
    (devanagari, "-१२,३४,५६७.८९०"),
    (bengali, "-১২,৩৪,৫৬৭.৮৯০"),
    (arabic, "-١٬٢٣٤٬٥٦٧٫٨٩٠"),
    (persian, "-۱٬۲۳۴٬۵۶۷٫۸۹۰"),
    (plain, "-1234567.890"),
    (Notation { ..english, grouping: myriads }, "-123,4567.890"),
  )
  expect Text.from_chars(write(target, sample)) == text
}

// These texts came from ICU 78, for the locale that's named beside each.
test "each notation reads what another formatter writes" {
  (source, text) = each(
    (english, "-1,234,567.890"),                  // en
    (english, "\u{200e}-1,234,567.890"),          // he
    (german, "-1.234.567,890"),                   // de
    (german, "\u{200e}-1.234.567,890"),           // ar-MA
    (french, "-1\u{202f}234\u{202f}567,890"),     // fr
    (french, "−1\u{a0}234\u{a0}567,890"),         // sv
    (swiss, "-1'234'567.890"),                    // de-CH
    (indian, "-12,34,567.890"),                   // en-IN
    (devanagari, "-१२,३४,५६७.८९०"),               // mr
    (bengali, "-১২,৩৪,৫৬৭.৮৯০"),                  // bn
    (arabic, "\u{61c}-١٬٢٣٤٬٥٦٧٫٨٩٠"),            // ar-EG
    (persian, "\u{200e}−۱٬۲۳۴٬۵۶۷٫۸۹۰"),          // fa
    (persian, "\u{200e}-\u{200e}۱٬۲۳۴٬۵۶۷٫۸۹۰"),  // ur-IN
  )
  expect parse(source, text.char_list()) == sample
}
