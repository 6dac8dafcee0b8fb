# Digit Separator Detective

This Stet package rewrites numbers from one regional notation to another. It works out from a whole batch whether commas and periods mark groups or decimals.

An imported column says `1.234`, and only its neighbors show whether that's about one or about a thousand. You pass in the column and some candidate notations. Each candidate that an entry contradicts is ruled out, and an entry is converted only if all the survivors agree on it. Numbers stay as digits throughout, so they can be any length, nothing is rounded, and `1.50` keeps its zero.

## Using it
In your project, run `stet add DIR local/digit_detective`, where DIR is this folder. On a new machine, that takes a minute or so. So does your first `stet prove` or `stet release`, which proves many of the package's claims again.

Then call `rewrite` with your entries, the candidate notations that they may be in, and the target notation that you want them in.

```stet
import local/digit_detective { rewrite }
import local/digit_detective/notations { english, german }

fn main() {
  report = rewrite(["1.234", "12,50", "(7.000)"], candidates: [english, german], target: english)
  Console.print(report.texts().join(" | "))  // 1,234 | 12.50 | -7,000
  for clue in report.clues { Console.print("settled by {clue.text}") }  // settled by 12,50
}
```

Here `12,50` can't be English, so the whole column is read as German.

`rewrite` returns a `Report`, whose `texts()` gives the rewritten column. That fails with an `Ambiguity` if any entry is still in doubt. It also fails if the numbers have different [units](#units-and-labels) that you didn't ask to keep. To take the entries one at a time, match on `outcomes`, as [demo/main.stet](demo/main.stet) does. Build that with `stet build demo/main.stet -o tmp/demo`.

| In a `Report` | What it holds |
|-|-|
| `outcomes` | For each entry, `:converted(text)`, `:blank`, `:label(label)`, or `:ambiguous(readings)` with what each survivor would make of it |
| `survivors` | The candidates that no entry contradicts |
| `clues` | The entries that settled the question. Each has its `index` (from 0), its `text` and the candidates that it `rules_out` |
| `units` | For each entry, its unit or `none` |
| `shows_units` | Whether you asked to [keep the units](#keeping-the-units) |

If no notation fits the whole batch, `rewrite` fails with `:conflict(conflict)`, which prints as, for example, `no candidate reads "N/A" (index 3)`.

| In a `Conflict` | What it holds |
|-|-|
| `unreadable` | Every entry that no candidate reads. A header, a currency symbol or a percent sign has to be listed as a label or a unit |
| `clashing` | A few entries that each fit some candidate, but together fit none |
| `closest`, `outliers` | The candidate that the fewest entries contradict, and the readable entries that do |

It also fails with `:no_candidates`, or with `:flawed_notation(name, flaw)` if a notation is unusable, as when its decimal mark is also a group mark. [Units and labels](#units-and-labels) can be unusable too.

Read the [limits](#limits) before you rely on an answer for messy data.

## Notations
| Name | Example | Name | Example |
|-|-|-|-|
| `english` | 1,234,567.89 | `indian` | 12,34,567.89 |
| `german` | 1.234.567,89 | `devanagari` | १२,३४,५६७.८९ |
| `french` | 1 234 567,89 | `bengali` | ১২,৩৪,৫৬৭.৮৯ |
| `international` | 1 234 567.89 | `arabic` | ١٬٢٣٤٬٥٦٧٫٨٩ |
| `swiss` | 1'234'567.89 | `persian` | ۱٬۲۳۴٬۵۶۷٫۸۹ |

`common` lists those ten, and `plain` (1234567.89) is a target for text that a program will read. They all read `+5`, `-5`, `−5`, `5-` and `(5)`, accept numbers without group marks, and ignore spaces and direction marks around the digits. Direction marks are the invisible characters that right-to-left text puts beside a sign, and a byte order mark counts as one.

The answer is only as good as the candidates, so include every notation that the batch could be in.

A notation is plain data, so you can change one or make your own. In a list of marks or signs, all are read and the first is written.

```stet
import local/digit_detective { rewrite }
import local/digit_detective/notations { DigitSet, Grouping, Notation, Sign, english, parentheses }

fn main() {
  ledger = Notation { ..english, name: "Ledger", negatives: [parentheses] }
  kanji = Notation {
    name: "Kanji",
    decimal_mark: '・',
    group_marks: ['、'],
    grouping: Grouping { last_size: 4, other_size: 4 },
    digits: DigitSet.from_text("〇一二三四五六七八九") else panic("those are ten characters"),
    negatives: [Sign { before: "△" }],
  }

  Console.print(rewrite(["△一、二三四五・六〇"], [kanji], ledger).texts()[0])  // (12,345.60)
}
```

A `Grouping` can also leave short numbers ungrouped (`min_digits`), or treat missing marks as a contradiction (`is_required`).

## Units and labels
A number may carry one unit, such as `$` or `%`, and an entry may be a label, such as a header or `N/A`, in place of a number. List the `units` and `labels` that you expect. Anything that isn't listed stops the batch with a conflict, even a lone `-`.

```stet
import local/digit_detective { rewrite }
import local/digit_detective/notations { english, german, plain }

fn main() {
  report = rewrite(
    ["Amount", "$ 1,234.50", "$ -", "$ (12.00)", "7,000"],
    candidates: [english, german],
    target: plain,
    units: ["$"],
    labels: ["Amount", "-"],
  )
  Console.print(report.texts().join(" | "))  // Amount | 1234.50 | - | -12.00 | 7000
  Console.print(report.units[1] else "no unit")  // $
}
```

A unit may stand before or after the digits, and inside or outside the sign, as in `-$5`, `$-5`, `(5 €)` and `(5) €`. If several units fit, the longest is taken. The number is never scaled, so `8.50%` gives `8.50`.

A label keeps its row, and `texts()` puts the label there. It never becomes zero. It may have one unit before or after it, so `$ -` is the label `-` with the unit `$`.

Units and labels match exactly, case included, apart from the spaces and direction marks around them, and they're reported as you listed them. Neither is ever evidence for a notation. Clues and conflicts give entries as you passed them in, with their original indexes.

If the numbers have two different units, `texts()` fails with `MixedUnits`, unless it has an `Ambiguity` to report. The fields `first` and `other` give the `index` and `unit` of the first number that has one, and of the first with another. Two spellings count as two units, so keep the units of such a column, or read it from `outcomes` and `units`.

`rewrite` fails with `:flawed_unit(unit, flaw)` for the first unit that's blank, or that holds a digit or is itself a mark or one side of a sign, in any candidate or the target. Otherwise it fails with `:flawed_label(label, flaw)` for the first label that's blank, or that one of those notations reads as a number, with or without a unit.

## Keeping the units
With `keep_units: true`, each converted text and each reading has its entry's unit. `texts()` then accepts different units, since the text shows them.

```stet
import local/digit_detective { rewrite }
import local/digit_detective/notations { english, german }

fn main() {
  report = rewrite(
    ["Preis", "1.234,50 €", "$-7,00", "12"],
    candidates: [english, german],
    target: english,
    units: ["€", "$"],
    labels: ["Preis"],
    keep_units: true,
  )
  Console.print(report.texts().join(" | "))  // Preis | 1,234.50 € | -$7.00 | 12
}
```

The unit stays on its side of the digits, and goes inside the target's sign. It's spelled as listed, without the spaces and direction marks around it. Any spaces between it and the digits become one ordinary space. A label is still given alone, so `$ -` gives `-`.

A unit is never left to change its number. Each text is read back in the target, with your units. If it would be unreadable, or be another number or have another unit, a space parts the unit from the decimal mark or the sign. So `Rs-.50` gives `-Rs .50`, since `-Rs.50` could be minus fifty. If no space helps, as when the unit `D` and a custom sign `R` spell the negative sign `DR`, `rewrite` fails with `:flawed_unit(unit, :is_misread)`.

## Limits
The examples here have English as their target.

### What settles a column
**`0,123` is always taken for a fraction.** So a column of whole numbers that are grouped and padded to four digits, such as `0,123` and `1,234`, is read as 0.123 and 1.234 if a candidate has a decimal comma, and is refused otherwise.

**One stray or cut-off entry can settle a column.** A bare mark is read as a decimal mark, so a single `5,` turns its neighbor `1,234` into 1.234, unless another entry contradicts that. If your data may be damaged, look at the `clues`.

**A header that reads as a number can't be a label, and can settle its column.** Under the month `12.2024`, the German `1.234` and `5.678` are taken for English, and come back unchanged. Pass a blank in the header's place.

**A batch has one notation, even if it has several currencies.** With their units kept, `1.234,50 €` and `$1,234` give `1,234.50 €` and `$1.234`, since the first shows that the batch is German.

### Units
**List every spelling of a unit,** such as both `Rs` and `Rs.`. A decimal mark may not directly follow a unit that ends in a letter, so with only `Rs` listed, `Rs.500` is unreadable. Other units have no such protection, since `$.50` has to be read. With `S/` listed and not `S/.`, the entry `S/.500` becomes `.500`.

**No unit fits if direction marks, and nothing else, stand between it and a decimal mark after it.** So `Rs\u{200e}.500`, which looks just like `Rs.500`, is unreadable, and so is `$\u{200e}.50`. `Rs .50` and `$.50` are read.

**The characters inside a unit have to match exactly,** including spaces and invisible ones. With `€` and `€-` listed, `5 €-` is five. But `5 €\u{200e}-`, which looks the same, is minus five with the unit `€`.

**A number with a unit and one without aren't mixed units.** With `k` listed and not kept, `texts()` gives `5` and `500` for `5k` and `500`. The report's `units` still tell them apart.

**Don't list a comparison such as `<` as a unit,** since a kept unit goes inside the sign. `<-5` would become `-<5`.

### Dashes and prices
**The ready-made notations read only `-` and `−` (U+2212) as a minus,** so `–5`, with an en dash, is unreadable. Nor do they read full-width digits, or exponents such as `1e3`.

**A whole price's `,-` is read only if it's listed as a unit.** Otherwise `1.299,-` is unreadable, as `5.-` is, since that dash stands for no cents and isn't a minus. Once it's listed, its comma is no evidence, and is never rewritten. So `1.299,-` alone is ambiguous between English and German, and beside `12,50`, with units kept, it gives `1,299,-`.

**A unit that begins or ends with a dash fits only after the digits,** since a dash before them may be a minus. With `Fr.` and `Fr.-` listed, `5 Fr.-` is five and `Fr.-5` is minus five. With only `Fr.-` listed, `Fr.-5` is unreadable. Any hyphen, dash or minus sign that counts in `5.-` counts here.

**After the digits, a unit that ends in a period doesn't fit if a dash follows it directly.** So with only `Fr.` listed, the whole price `5 Fr.-` is unreadable, as `5.-` is. Direction marks between them make no difference. A space does, so `5 Fr. -` is minus five.

**`Fr. -.50` and `-,50` are read as negative,** though a price list may mean fifty cents by them.

## What's proved
These hold for every batch, unit, label and notation, including your own. The claims are on `rewrite`, in [digit_detective.stet](digit_detective.stet), on `texts`, in [src/report.stet](src/report.stet), and on `cells_of`, in [src/cell.stet](src/cell.stet).

- **Every call ends, and none panics.** Running out of memory isn't covered. A program that says `must not panic` can call the package.
- **Units and labels are never evidence.** The rules below for survivors, numbers, clues and conflicts apply to the batch with its units removed and its labels blanked. Clues and conflicts still quote the entries as they were passed in.
- **A number's unit** is the longest listed one that fits beside it. Only the unit is taken out, and never a digit. It never begins or ends with a dash that stood before the digits. An entry that a candidate reads as it stands has no unit.
- **An entry comes back as a label** exactly when it's a listed label, alone or with one unit, and no candidate reads it as a number, with or without a unit. The label and the unit that are reported make up the whole entry.
- **The survivors** are exactly the candidates in which every entry is blank or a number. A number is a whole part and a fraction, with at least one digit, inside one of the notation's signs. Its whole part has all of the pattern's group marks, or none where they aren't required. `0,123` and `0.123` aren't grouped numbers, and `5.-` isn't a signed one.
- **The sign** is negative exactly when the entry has one of the notation's negative signs.
- **No number is changed.** A converted text, in the target notation, has the sign and the digits that the entry has in every surviving notation, on the same sides of the decimal mark. That includes leading and trailing zeros. It's written with the target's grouping, first sign and first group mark, except that a number that begins with a zero isn't grouped.
- **A kept unit** is the entry's own, written once, on its side of the digits and inside the sign. If the entry had spaces between its unit and its digits, one is written there. That no needless space is added is only tested. Every call checks that the text reads back as the same number, with no other unit.
- **Keeping the units** doesn't change a report's survivors, clues or units. Nor does it change a blank, a label or a number without a unit.
- **Nothing is guessed.** An entry that isn't blank or a label is converted exactly when the survivors agree on it. Otherwise it has each survivor's reading, in order and under that survivor's name, and they aren't all the same.
- **`texts()` fails** exactly when an entry is ambiguous, or two numbers have different units that aren't kept. It names the first ambiguous entry, or else the first two units that differ. When it succeeds, each row holds its own number or label, and a blank row is empty.
- **The clues** are entries of the batch, in its order. Their texts rule out every other candidate, none of them can be spared, and each lists exactly the candidates that it contradicts.
- **A batch is refused** exactly when one of these holds: there's no candidate; a notation, a unit or a label is unusable; no candidate fits; or a kept unit is misread with each spacing that's tried. The refusal gives the first reason that applies. It names an unusable notation, or the first unit or label that's at fault.
- **A conflict** names entries that together rule out every candidate. It lists every unreadable entry and every outlier, and no others. `closest` is the first of the candidates that the fewest entries contradict. `clashing` is filled exactly when the readable entries leave no candidate, and none of its entries can be spared.

The proofs stop at the definitions in src/definitions/, which are written apart from the reader and the writer. No proof says that people write that way, or that your batch is in one of your candidates.

| Definition | What it says |
|-|-|
| [alphabet.stet](src/definitions/alphabet.stet) | Which characters are spaces, direction marks, dashes and letters |
| [grammar.stet](src/definitions/grammar.stet) | Which texts are numbers, and which notations are usable |
| [value.stet](src/definitions/value.stet) | What a text means, and how a number is spelled |
| [cleaning.stet](src/definitions/cleaning.stet) | Where a unit fits, what a label matches, and which of them are usable |
| [outcome.stet](src/definitions/outcome.stet) | What an entry becomes once the survivors are known |
| [keeping.stet](src/definitions/keeping.stet) | How a number is spelled with its unit |

## What's only tested
- Tests check that those definitions are the intended ones. The package is compared with a separate, plain reader on every short text from a small alphabet, on every placing of group marks in up to 14 characters, on slips of one character in long numbers, and on generated batches. Those with units and labels are compared with the same batches cleaned by hand, and kept units with ones put back by hand. Every short text is also tried for a whole price that's read or written as negative, and for a direction mark that moves its decimal mark.
- The ready-made notations are only tested: their digits, marks, patterns and signs, and which are in `common`. Most are also checked against text that ICU wrote. `DigitSet.from_text`, which makes their digit sets, is only tested too.
- Tests check on all of Unicode which characters are ignored around the digits, and so which entries are blank, which of those characters are direction marks, and which count as the dash in `5.-`. The proofs only show that the code and the definitions have the same lists.
- Only tests check which characters count as a letter at the end of a unit, since the proofs share Unicode's tables with the code.
- Tests check that a kept unit gets an extra space only where it would otherwise be misread, and that ordinary units are never refused as misread. The proofs share the list of spacings to try with the code, so they'd miss a mistake in it.
- Tests check which label and unit are reported where an entry matches several, and that spaces around a usable label don't make it a number.
- Tests check which flaw is reported for an unusable notation, unit or label, and the wording of messages.
- A script checks that a program that imports the package can be released. [slow/importer.sh](slow/importer.sh) proves, releases and runs each example program above, starting with an empty cache. It also tries the first under `must not panic`, `must only panic explicitly`, `must terminate` and `claim never panics`.
- Size and speed are only tested. A million rows, with or without units, kept or not, or a number with three million digits, take seconds. Weighing 600 candidates together takes about as long as trying each by itself, and a batch with 200,000 labels about as long as its rows do ten labels at a time.
