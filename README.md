# Digit Separator Detective

A Stet package that rewrites numbers from one regional notation to another. It works out from a whole batch whether commas and periods mark groups or decimals.

An imported column says `1.234`, and only its neighbors show whether that's about one or about a thousand. You pass in the column and some candidate notations. Each candidate that an entry contradicts is ruled out, and an entry is converted only if all the survivors agree on it. Numbers stay as digits throughout, so they can be any length, nothing is rounded, and `1.50` keeps its zero.

## Using it
In your project, run `stet add DIR local/digit_detective`, where DIR is this folder.

```stet
import local/digit_detective { rewrite }
import local/digit_detective/notations { english, german }

fn main() {
  report = rewrite(["1.234", "12,50", "(7.000)"], candidates: [english, german], target: english)
  Console.print(report.texts().join(" | "))  // 1,234 | 12.50 | -7,000
  for clue in report.clues { Console.print("settled by {clue.text}") }  // settled by 12,50
}
```

`texts()` fails if any entry is still in doubt. To take the entries one at a time, match on `outcomes`, as [demo/main.stet](demo/main.stet) does. Build that with `stet build demo/main.stet -o tmp/demo`.

| In a `Report` | What it holds |
|-|-|
| `outcomes` | For each entry, `:converted(text)`, `:blank`, or `:ambiguous(readings)` with what each survivor would make of it |
| `survivors` | The candidates that no entry contradicts |
| `clues` | The entries that settled the question. Each has its `index` (from 0), its `text` and the candidates that it `rules_out` |

If no notation fits the whole batch, `rewrite` fails with `:conflict(conflict)`, which prints as, for example, `no candidate reads "N/A" (index 3)`.

| In a `Conflict` | What it holds |
|-|-|
| `unreadable` | Every entry that no candidate reads. Headers, currency symbols, percent signs and exponents aren't part of the ready-made notations |
| `clashing` | A few entries that each fit some candidate, but together fit none |
| `closest`, `outliers` | The candidate that the fewest entries contradict, and the readable entries that do |

It also fails with `:no_candidates`, or with `:flawed_notation(name, flaw)` if a notation is unusable, as when its decimal mark is also a group mark.

## Notations
| Name | Example | Name | Example |
|-|-|-|-|
| `english` | 1,234,567.89 | `indian` | 12,34,567.89 |
| `german` | 1.234.567,89 | `devanagari` | १२,३४,५६७.८९ |
| `french` | 1 234 567,89 | `bengali` | ১২,৩৪,৫৬৭.৮৯ |
| `international` | 1 234 567.89 | `arabic` | ١٬٢٣٤٬٥٦٧٫٨٩ |
| `swiss` | 1'234'567.89 | `persian` | ۱٬۲۳۴٬۵۶۷٫۸۹ |

`common` lists those ten, and `plain` (1234567.89) is a target for text that a program will read. They all read `+5`, `-5`, `−5`, `5-` and `(5)`, accept numbers without group marks, and ignore spaces and direction marks around the digits. The answer is only as good as the candidates, so include every notation that the batch could be in.

A notation is plain data, so you can change one or make your own. In a list of marks or signs, all are read and the first is written.

```stet
import local/digit_detective { rewrite }
import local/digit_detective/notations { DigitSet, Grouping, Notation, Sign, english, parentheses }

fn main() {
  ledger = Notation { ..english, name: "Ledger", negatives: [parentheses] }
  kanji = Notation {
    name: "Kanji",
    decimal_mark: '・',
    group_marks: ['、'],
    grouping: Grouping { last_size: 4, other_size: 4 },
    digits: DigitSet.from_text("〇一二三四五六七八九") else panic("those are ten characters"),
    negatives: [Sign { before: "△" }],
  }

  Console.print(rewrite(["△一、二三四五・六〇"], [kanji], ledger).texts()[0])  // (12,345.60)
}
```

A `Grouping` can also leave short numbers ungrouped (`min_digits`), or treat missing marks as a contradiction (`is_required`).

## What's proved
For every batch and every notation, including your own, in calls that return:
- Reading an entry keeps each of its digits, in order and on the same side of the decimal mark.
- A converted text, read in the target notation, has the same sign and digits that every surviving notation reads in the entry. That includes its leading and trailing zeros.
- The survivors are exactly the candidates that no entry contradicts. An entry that isn't blank is converted exactly when they agree on it.
- The clues are entries of the batch. They rule out every other candidate, and none of them can be spared.
- With usable notations, a batch is refused exactly when no candidate fits it. The conflict then names an entry that no candidate reads, or entries that together rule out every candidate.
- No index or sum goes out of range.

## What's only tested
- Which texts a notation accepts, where its group marks go, and which of its signs are negative. These are compared with a separate, plain reader on every short text from a small alphabet.
- The readings of an ambiguous entry, `closest` and `outliers`, the order of the clues, and that `unreadable` and `rules_out` leave nothing out. These are compared with a model on generated batches.
- What counts as a blank entry or a flawed notation, the wording of messages, and the ready-made notations. Most of those are checked against text that ICU wrote.
- Size and speed. A million rows, or a number with three million digits, take seconds.
