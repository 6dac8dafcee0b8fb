import ./notations {
  DigitSet, Grouping, Sign, common, english, german, indian, minus, parentheses, plain,
}

fn survivor_names(entries: [Str], candidates: [Notation]) -> List<Text> {
  rewrite(entries, candidates, plain).survivors.map(survivor => survivor.name)
}

test "an entry's neighbors say whether it's about one or about a thousand" {
  expect rewrite(["1.234", "5.6"], common, english).texts() == ["1.234", "5.6"]
  expect rewrite(["1.234", "5,6"], common, english).texts() == ["1,234", "5.6"]
  expect rewrite(["1.234", "0.567"], common, german).texts() == ["1,234", "0,567"]
  expect rewrite(["1.234", "1.000.000"], common, indian).texts() == ["1,234", "10,00,000"]
}

test "the report has the entry that settled the question" {
  report = rewrite(["1.234", "12", "1.000,50"], [english, german], plain)
  expect report.survivors == [german]
  expect report.clues == [Clue { index: 2, text: "1.000,50", rules_out: [english] }]
}

test "without such a neighbor, only the entries in doubt are left unconverted" {
  report = rewrite(["12", "1.234", ""], [english, german], plain)
  expect report.outcomes is [:converted("12"), :ambiguous(_), :blank]
  expect report.texts() fails Ambiguity { index: 1, .. }

  message = report.texts().join(" ") catch ambiguity { "{ambiguity}" }
  expect message == "the entry at index 1 is 1.234 if it's English, or 1234 if it's German"
}

test "digit sets, grouping patterns and signs are all evidence" {
  expect survivor_names(["۱۲"], common) == ["Persian"]
  expect survivor_names(["1,23,456"], common) == ["Indian"]

  ledger = Notation { ..english, name: "ledger", negatives: [parentheses] }
  bank = Notation {
    ..german,
    name: "bank",
    negatives: [minus],
    grouping: Grouping { is_required: true },
  }

  expect survivor_names(["1.234", "(5)"], [ledger, bank]) == ["ledger"]
  expect survivor_names(["1.234", "-5"], [ledger, bank]) == ["bank"]
  expect survivor_names(["1.234", "5000"], [ledger, bank]) == ["ledger"]
}

test "a batch from any region is recognized among the common notations" {
  (entry, region) = each(
    ("(1,234,567.80)", "English"),
    ("(1.234.567,80)", "German"),
    ("(1\u{2009}234 567,80)", "French"),
    ("(1 234 567.80)", "International"),
    ("(1’234'567.80)", "Swiss"),
    ("(12,34,567.80)", "Indian"),
    ("(१२,३४,५६७.८०)", "Devanagari"),
    ("(১২,৩৪,৫৬৭.৮০)", "Bengali"),
    ("\u{200f}-١٬٢٣٤٬٥٦٧٫٨٠", "Arabic"),
    ("\u{200f}-۱٬۲۳۴٬۵۶۷٫۸۰", "Persian"),
  )
  expect survivor_names([entry], common) == [region]
  expect rewrite([entry], common, plain).texts() == ["-1234567.80"]
}

test "a number too long for any machine type keeps all of its digits" {
  report = rewrite(
    ["(9.999.999.999.999.999.999.999.999.999.999.999.999.999,100000000000000000000)"],
    common,
    plain,
  )
  expect report.texts() == ["-{"9".repeat(40)}.1{"0".repeat(20)}"]
}

test "a zero-padded column is read where its zeros can't be the start of a fraction" {
  expect rewrite(["0,123.50", "1,234.50"], common, plain).texts() == ["0123.50", "1234.50"]
  expect rewrite(["0.123,50", "1.234,50"], common, plain).texts() == ["0123.50", "1234.50"]
  expect rewrite(["0 123", "1 234"], common, plain).texts() == ["0123", "1234"]
  expect rewrite(["0'123", "1'234"], common, plain).texts() == ["0123", "1234"]
}

test "a ledger that leaves a bare decimal mark may have negative numbers too" {
  expect rewrite(["1,234.5", "5.", "(5.)"], common, plain).texts() == ["1234.5", "5", "-5"]
}

test "an empty or blank batch rules nothing out" {
  expect rewrite([], common, plain).survivors == common
  expect rewrite(["", " "], common, plain).survivors == common
  expect rewrite(["", " "], common, plain).texts() == ["", ""]
}

test "a batch that no notation fits is refused, and its conflicting entries are named" {
  expect rewrite(["1.5", "12", "1,5"], common, plain) fails :conflict(Conflict {
    clashing: [Clue { index: 0, .. }, Clue { index: 2, .. }],
    ..,
  })
}

test "unusable notations are refused, whatever the entries are" {
  muddled = Notation { ..english, name: "muddled", decimal_mark: ',' }
  expect rewrite([], [], plain) fails :no_candidates
  expect rewrite([], [english, muddled], plain) fails :flawed_notation("muddled", :same_marks)
  expect rewrite([], common, muddled) fails :flawed_notation("muddled", :same_marks)
}

fn refusal_of(entries: [Str], candidates: [Notation]) -> Text? {
  _ = rewrite(entries, candidates, plain) catch refusal { return "{refusal}" }
  none
}

test "a refusal says what's wrong" {
  expect refusal_of(["1", "x"], common) == `no candidate reads "x" (index 1)`
  expect refusal_of(["1"], []) == "there are no candidate notations"
  expect refusal_of(["1"], [Notation { ..english, decimal_mark: ',' }])
    == "the notation English can't be used: its decimal mark is also a group mark"
}

test "a refusal describes the very flaw that the notation has" {
  odd = Notation { ..english, name: "odd" }
  (flawed, description) = each(
    (
      Notation { ..odd, digits: DigitSet { chars: ['0'; 10] } },
      "two of its digits are the same character",
    ),
    (Notation { ..odd, group_marks: ['0'] }, "one of its marks is also a digit"),
    (Notation { ..odd, decimal_mark: ',' }, "its decimal mark is also a group mark"),
    (
      Notation { ..odd, decimal_mark: ' ' },
      "one of its digits, or its decimal mark, is a space or a direction mark",
    ),
    (Notation { ..odd, negatives: [] }, "it needs a positive sign and a negative one"),
    (
      Notation { ..odd, negatives: [Sign { after: " Cr." }] },
      "one of its signs holds a digit or the decimal mark",
    ),
    (Notation { ..odd, positives: [minus] }, "one of its signs is both positive and negative"),
  )
  expect refusal_of(["1"], [english, flawed]) == "the notation odd can't be used: {description}"
}
