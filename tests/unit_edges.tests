// Dashes and direction marks at the edges of a unit, where they could change an amount.

import ../digit_detective { rewrite }
import ../notations { Notation, english, german, swiss }

const both: List<Notation> = [english, german]

// Returns each entry's number in English, and its unit.
fn amounts(entries: [Str], candidates: [Notation], units: [Str]) -> List<(Text, Text?)> {
  report = rewrite(entries, candidates, english, units)
  List.filled_by(entries.size, index => {
    :converted(text) = report.outcomes[index] else panic("every entry is converted")
    (text, report.units[index])
  })
}

fn unreadable_at(entries: [Str], candidates: [Notation], units: [Str]) -> List<Size> {
  _ = rewrite(entries, candidates, english, units) catch :conflict(conflict) {
    return conflict.unreadable.map(entry => entry.index)
  }

  []
}

test "a unit that ends with a dash doesn't turn a debt into a credit" {
  entries: List<Text> = ["Fr.-1'234.50", "5 Fr.-", "Fr. 7.50"]
  expect amounts(entries, [swiss], each(["Fr.", "Fr.-"], ["Fr.-", "Fr."]))
    == [("-1,234.50", "Fr."), ("5", "Fr.-"), ("7.50", "Fr.")]
  expect unreadable_at(entries[..2], [swiss], ["Fr.-"]) == [0]
}

test "a unit that begins with a dash doesn't turn a debt into a credit" {
  expect amounts(["-$7.50", "$5", "500/-"], both, ["$", "-$", "/-"])
    == [("-7.50", "$"), ("5", "$"), ("500", "/-")]
}
