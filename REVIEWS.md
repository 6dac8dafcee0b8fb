# Reviews

## 2027-01-08, of 3a70dd9
**No bug was found.**

### What was tried
All of it went through a separate program that imports the package.

- 100,000 batches built from known answers: the ten common notations, 63 units (among them `Rs.`, `S/.`, `/-` and `.د.ب`) in every place, each sign, labels, blanks and custom target signs, with units kept or not. The survivors, texts, readings and units all matched a model that was written for this review.
- For 20,000 such batches, switching `keep_units` changed no survivor, clue or unit, reversing the list of units changed nothing, and rewriting the output again left it as it was.
- About 80 calls by hand: units that overlap a sign, a mark, a label or each other, direction marks, dates, mixed digit sets, empty batches and the largest group sizes.
- Size. With units kept, a million rows took 3.6 s with 180 units listed, a million ambiguous rows 7.4 s, and a number with three million digits 0.8 s. Doubling an entry that's full of units or padding about doubled its time.
- The README's four examples prove and run in an importer, `stet prove deps` passes there, and the demo builds and runs.

### For the owner to decide
Each of these follows the rules as written, but gives an answer that could hurt a user, with no warning. The target is English, and the candidates are English and German unless others are named.

1. **A period after a unit that doesn't end in a letter.** With only `S/` listed, `S/.500` gives `.500`. It also rules out German, so its neighbor `S/1.234` gives `1.234`. README.md names this gap. It reaches symbols too: in Indian with `₹` listed, `₹.500` gives `.500`.
2. **A dash on a price that isn't a minus.** `5.-` is refused because it means five. But in Swiss with `Fr.` listed, `5 Fr.-` gives `-5`, and `Fr. -.50`, which on a price list is fifty centimes, gives `-.50`. So does the German `-,50`. README.md warns of none of these. Listing `Fr.-` mends only the first.
3. **One currency's notation settles another's.** With units kept, `1.234,50 €` and `$1,234` give `1,234.50 €` and `$1.234`. That's right if the batch has one notation, but a list of several currencies may have been put together from several sources. Without the option, `texts()` refuses it for its mixed units.
4. **A space or an invisible mark lifts the protection of `Rs.500`.** With `Rs` and `Rs.` both listed, `Rs .500` gives `.500`. So does `Rs\u{200e}.500`, which looks just like `Rs.500`. NOTES.md names this rule.
5. **A kept unit goes inside the sign even if it's a comparison.** With `<` listed, as for a column of measurements, `<-5` gives `-<5`.

The two gaps that the owner has already settled are as README.md says: `0,123` or a stray `5,` turns its neighbor `1,234` into `1.234`.

## 2027-01-08, a second review, of 4391abf
**No bug was found.**

### What was tried
This review looked where the first didn't: another formatter's text, custom candidates, conflicts, messages and long lists of labels. All of it went through separate programs that import the package.

- 4,025 columns written by ICU 72, for 805 locales, as numbers, percentages and three styles of money. With the common candidates, 3,832 gave the known answer, and gave it again after being written with their units in each of the 11 ready-made notations. The other 193 were refused as conflicts, in 17 languages with digits, marks or grouping that `common` lacks, such as Marathi's `१,२३४,५६७.५०` for money. No column, and no entry taken alone, gave a wrong number.
- 60,000 batches with one to six random custom candidates, and a custom target. They differed in digits, marks, group sizes, `min_digits`, `is_required` and signs, and 20,800 were conflicts. Every survivor, outcome, clue, field of a conflict and conflict's message matched a model that was written for this review.
- 60,000 entries whose units overlap a sign, a mark or each other. The order of two candidates changed no text, and no entry came back as a number once it was listed as a label. Just one, a contrived one, had other survivors when its candidates were tried singly, as the rule for equally long units allows: `1,234 C$-`, with the units `C$` and `$-` and a custom sign `C`.
- About 50 calls by hand: headers that look like numbers, ties among labels, repeated candidates, and long or invisible text in messages.
- Size. A million unreadable rows took 4.6 s, a million clashing rows 1.8 s, and a million rows of 1,000 different labels 5 s.
- An importer passes `stet release`, also with `must terminate`, `must only panic explicitly` or `claim never panics`. See 6 below for `must not panic`.

### For the owner to decide
None of these breaks a rule as written, but each could hurt a user. The target is English, and the candidates are English and German unless others are named.

1. **A unit that ends in a dash swallows a real minus.** In Swiss with `Fr.` listed, `Fr.-1'234.50` gives `-1,234.50`. List `Fr.-` too, as the first review suggests for `5 Fr.-`, and it gives `1,234.50`, with no warning. That's where ICU puts a Swiss minus, as in `CHF-5`.
2. **A header that looks like a number can't be a label, and can settle its column.** Under the month `12.2024`, the German `1.234` and `5.678` come back as `1.234` and `5.678`, a thousand times too small. Listing that header is refused. So is listing `2024`, which otherwise becomes `2,024`, or `$000` with the unit `$`, which becomes `000`.
3. **A number with a unit and one without aren't mixed units.** With `k` listed, `texts()` gives `5` and `500` for `5k` and `500`. With `%` listed, it gives `50` and `0.5` for `50%` and `0.5`. The earlier ticket asks for this, but the loss is like the one that `MixedUnits` prevents.
4. **Very many different labels take quadratic time.** A caller might carry on after a conflict by listing all of its `unreadable` entries as labels. With a heading such as `Invoice 000001` above each number, 50,000 headings then take 5 s, 100,000 take 21 s and 200,000 take 96 s, though finding that conflict took 0.2 s. It isn't counted as a bug only because labels were meant for a header and a few `N/A` cells.
5. **The `,-` of a whole price has to be listed as a unit, and then its comma isn't evidence.** `1.234,-` is then ambiguous, though it can only be 1234, and beside a stray `1.5` it gives `1.234`. Beside `12,50` with units kept, it gives `1,234,-`.
6. **A program that says `must not panic` can't be released if it calls `rewrite`.** `stet release` fails with "`rewrite` may panic", and names src/conflict.stet:163 and 16 other places. No panic was seen, and the same program is released with `claim never panics` on its `main` instead. README.md says that no call panics, and doesn't mention this.
