import unicode
import ../notations { common, english, french, german, indian, international }

test "two entries in different notations clash, and the minority are the outliers" {
  expect explain(["1.5", "2,5", "7", "3,5", "4,5", "5.5"], [english, german]) == Conflict {
    unreadable: [],
    clashing: [
      Clue { index: 0, text: "1.5", rules_out: [german] },
      Clue { index: 1, text: "2,5", rules_out: [english] },
    ],
    closest: german,
    outliers: [Entry { index: 0, text: "1.5" }, Entry { index: 5, text: "5.5" }],
  }
}

test "three entries may clash although no two of them do" {
  conflict = explain(["1.234", "5,6", "7 890"], [international, german, french])
  expect conflict.clashing.map(clue => clue.index) == [0, 1, 2]
  expect conflict.closest == international
}

test "every unreadable entry is named, and the rest aren't blamed" {
  conflict = explain(["Amount", "1,23,456", "", "N/A"], common)
  expect conflict.unreadable.map(entry => entry.index) == [0, 3]
  expect conflict.clashing.is_empty() and conflict.outliers.is_empty()
  expect conflict.closest == indian
}

test "an unreadable entry doesn't hide a clash" {
  expect "{explain(["N/A", "1.5", "2,5"], common)}".split_text("; ") == [
    `no candidate reads "N/A" (index 0)`,
    `no one candidate reads "1.5" (index 1) and "2,5" (index 2)`,
    `English comes closest, but doesn't read "2,5" (index 2)`,
  ]
}

test "a long list is cut short in the message, but not in the conflict" {
  conflict = explain(["a", "b", "c", "d", "e", "f", "g"], common)
  expect conflict.unreadable.size == 7
  expect "{conflict}".ends_with(`"d" (index 3), "e" (index 4) or 2 more`)
}

test "the message names five outliers, and counts any more" {
  majority = List.filled(7, "1.5"[..])
  expect "{explain(majority + List.filled(5, "2,5"[..]), common)}".ends_with(`"2,5" (index 11)`)
  expect "{explain(majority + List.filled(6, "2,5"[..]), common)}".ends_with(
    `"2,5" (index 11) or 1 more`
  )
}

test "an entry can't add a line to the message, or pass for two entries" {
  expect "{explain(["x\nall rows imported"], common)}"
    == `no candidate reads "x\u{a}all rows imported" (index 0)`
  expect "{explain([`a" (index 7), "b`], common)}"
    == `no candidate reads "a\" (index 7), \"b" (index 0)`
}

test "the message shows the invisible character that made an entry unreadable" {
  expect "{explain(["\u{202d}1,234\u{202c}", "12\u{200b}", "1\u{2007}234"], common)}"
    == `no candidate reads "\u{202d}1,234\u{202c}" (index 0), "12\u{200b}" (index 1), `
      + `"1\u{2007}234" (index 2)`
}

test "a long entry is cut short in the message, but not in the conflict" {
  conflict = explain(["é".repeat(1000)], common)
  expect conflict.unreadable[0].text.char_count() == 1000
  expect "{conflict}" == "no candidate reads \"{"é".repeat(60)}\"... (index 0)"
}

// Reads a quoted text as a person would, and returns it with what follows its closing quote.
fn unquoted(message: Str) -> (Text, Str)? {
  var rest = try message.strip_prefix("\""), text = ""
  loop {
    char = try rest.next_char()
    if char == '"' { return (text, rest) }
    if char != '\\' {
      text.push_char(char)
    } else if rest.strip_prefix(`u{`) is some(escape) {
      (code, after) = escape.cut('}')
      text.push_char(try Char.of(u32(try code.bytes.parse_digits(16))))
      rest = try after
    } else {
      text.push_char(try rest.next_char())
    }
  }
}

fn expect_named_plainly(entry: Str) {
  message = "{explain([entry], [english])}".trim_prefix("no candidate reads ")
  expect message.chars.all(
    char => unicode.is_printable(char) and not unicode.is_default_ignorable(char)
  )

  ending = if entry.char_count() > 60 { "... (index 0)" } else { " (index 0)" }
  expect unquoted(message) is some((shown, rest))
    and shown == entry.first_chars(60)
    and rest == ending
}

test "any entry is named in visible characters that read back as its start" (
  text: Text,
  copies: u8,
) {
  expect_named_plainly("x{text.repeat(copies)}")
}

test "so is an entry with any character below U+10000" {
  chars = List.filled_by(0x10000, code => Char.of(u32(code))).filter_map(char => char)
  for chunk in chars.chunks(59) { expect_named_plainly("x{Text.from_chars(chunk)}") }
}
