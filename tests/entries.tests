// Compares the package with the model on every short text.

import ../digit_detective { rewrite }
import ../notations { Grouping, Notation, english, french, plain }
import ./model { model_value }

fn expect_agreement(notation: Notation, alphabet: Str, max_size: Int) {
  var texts: List<Text> = [""]
  for _ in 0..max_size {
    texts = texts.flat_map(text => alphabet.char_list().map(char => "{text}{char}"))
    for text in texts {
      if text.is_blank() { continue }
      expect (text, value_of(text, notation)) == (text, model_value(text, notation))
    }
  }
}

fn value_of(entry: Str, notation: Notation) -> Text? {
  report = rewrite([entry], [notation], plain) catch :conflict(_) { return none }
  report.texts()[0]
}

test "every arrangement of signs and spaces" {
  expect_agreement(each(english, french), "1.,+-() ", 5)
}

// The groups are small, so that a short text has several.
test "every arrangement of digits and marks" {
  grouping = each(
    Grouping {},
    Grouping { last_size: 2, other_size: 1, is_required: true },
    Grouping { last_size: 1, other_size: 2, min_digits: 3, is_required: true },
  )
  expect_agreement(Notation { ..english, grouping }, "07.,", 7)
}
