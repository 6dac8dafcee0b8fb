// Ready-made notations, and the parts for making your own.
//
// Each one reads a plus, a leading or trailing minus, and accounting parentheses. To change what it
// reads or writes, copy it, as in
// `Notation { ..english, name: "ledger", negatives: [parentheses] }`.

pub module

import ./src/digits
import ./src/grouping
import ./src/notation
import ./src/sign

pub type Notation = notation.Notation
pub type Flaw = notation.Flaw
pub type DigitSet = digits.DigitSet
pub type Grouping = grouping.Grouping
pub type GroupSize = grouping.GroupSize
pub type Sign = sign.Sign

pub const unsigned: Sign = sign.unsigned              // 5
pub const plus: Sign = sign.plus                      // +5
pub const minus: Sign = sign.minus                    // -5
pub const typeset_minus: Sign = sign.typeset_minus    // −5, with U+2212
pub const trailing_minus: Sign = sign.trailing_minus  // 5-
pub const parentheses: Sign = sign.parentheses        // (5)

pub const thousands: Grouping = Grouping {}                             // 123,456,789
pub const lakhs: Grouping = Grouping { other_size: 2 }                  // 12,34,56,789
pub const myriads: Grouping = Grouping { last_size: 4, other_size: 4 }  // 1,2345,6789

pub const latin_digits: DigitSet = digits.latin
pub const arabic_digits: DigitSet = DigitSet.from_text("٠١٢٣٤٥٦٧٨٩") else panic("ten digits")
pub const persian_digits: DigitSet = DigitSet.from_text("۰۱۲۳۴۵۶۷۸۹") else panic("ten digits")
pub const devanagari_digits: DigitSet = DigitSet.from_text("०१२३४५६७८९") else panic("ten digits")
pub const bengali_digits: DigitSet = DigitSet.from_text("০১২৩৪৫৬৭৮৯") else panic("ten digits")

// A narrow no-break space, a no-break space, a thin space and an ordinary one.
const spaces: List<Char> = ['\u{202f}', '\u{a0}', '\u{2009}', ' ']

// 1,234,567.89
pub const english: Notation = Notation { name: "English", decimal_mark: '.', group_marks: [','] }

// 1.234.567,89
pub const german: Notation = Notation { name: "German", decimal_mark: ',', group_marks: ['.'] }

// 1 234 567,89
pub const french: Notation = Notation { name: "French", decimal_mark: ',', group_marks: spaces }

// 1 234 567.89
pub const international: Notation = Notation {
  name: "International",
  decimal_mark: '.',
  group_marks: spaces,
}

// 1'234'567.89
pub const swiss: Notation = Notation {
  name: "Swiss",
  decimal_mark: '.',
  group_marks: ['\'', '\u{2019}'],
}

// 12,34,567.89
pub const indian: Notation = Notation { ..english, name: "Indian", grouping: lakhs }

// १२,३४,५६७.८९
pub const devanagari: Notation = Notation {
  ..indian,
  name: "Devanagari",
  digits: devanagari_digits,
}

// ১২,৩৪,৫৬৭.৮৯
pub const bengali: Notation = Notation { ..indian, name: "Bengali", digits: bengali_digits }

// ١٬٢٣٤٬٥٦٧٫٨٩
pub const arabic: Notation = Notation {
  name: "Arabic",
  decimal_mark: '\u{66b}',
  group_marks: ['\u{66c}'],
  digits: arabic_digits,
}

// ۱٬۲۳۴٬۵۶۷٫۸۹
pub const persian: Notation = Notation { ..arabic, name: "Persian", digits: persian_digits }

// 1234567.89, which is a target for text that a program will read.
pub const plain: Notation = Notation { name: "Plain", decimal_mark: '.' }

// Candidates for a batch that could be from anywhere. English reads all that `plain` does.
pub const common: List<Notation> = [
  english,
  german,
  french,
  international,
  swiss,
  indian,
  devanagari,
  bengali,
  arabic,
  persian,
]
