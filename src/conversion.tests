import ../notations { english, french, german, indian, plain }

test "an entry is converted when the survivors agree on it" {
  expect convert("1,234.50", [english, indian], german) == :converted("1.234,50")
  expect convert("(1234)", [english, german], english) == :converted("-1,234")
}

test "one survivor that disagrees is enough to leave an entry unconverted" {
  expect convert("1,234", [german, french, english], plain) == :ambiguous([
    Reading { notation: "German", text: "1.234" },
    Reading { notation: "French", text: "1.234" },
    Reading { notation: "English", text: "1234" },
  ])
}

test "the survivors have to agree on the sign" {
  reversed = Notation { ..english, positives: english.negatives, negatives: english.positives }
  expect convert("(5)", [english, reversed], plain) is :ambiguous(_)
}

test "the survivors have to agree on the decimal zeros" {
  expect convert("00,000", [english, german], plain) is :ambiguous(_)
}

test "a blank entry contradicts nothing, and stays blank" {
  entry = each("", " \t", "\u{a0}\u{200e}")
  expect not contradicts(entry, french)
  expect convert(entry, [french], plain) == :blank
}
