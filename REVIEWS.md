# Reviews

## 2027-01-08, of 3a70dd9
**No bug was found.**

### What was tried
All of it went through a separate program that imports the package.

- 100,000 batches built from known answers: the ten common notations, 63 units (among them `Rs.`, `S/.`, `/-` and `.د.ب`) in every place, each sign, labels, blanks and custom target signs, with units kept or not. The survivors, texts, readings and units all matched a model that was written for this review.
- For 20,000 such batches, switching `keep_units` changed no survivor, clue or unit, reversing the list of units changed nothing, and rewriting the output again left it as it was.
- About 80 calls by hand: units that overlap a sign, a mark, a label or each other, direction marks, dates, mixed digit sets, empty batches and the largest group sizes.
- Size. With units kept, a million rows took 3.6 s with 180 units listed, a million ambiguous rows 7.4 s, and a number with three million digits 0.8 s. Doubling an entry that's full of units or padding about doubled its time.
- The README's four examples prove and run in an importer, `stet prove deps` passes there, and the demo builds and runs.

### For the owner to decide
Each of these follows the rules as written, but gives an answer that could hurt a user, with no warning. The target is English, and the candidates are English and German unless others are named.

1. **A period after a unit that doesn't end in a letter.** With only `S/` listed, `S/.500` gives `.500`. It also rules out German, so its neighbor `S/1.234` gives `1.234`. README.md names this gap. It reaches symbols too: in Indian with `₹` listed, `₹.500` gives `.500`.
2. **A dash on a price that isn't a minus.** `5.-` is refused because it means five. But in Swiss with `Fr.` listed, `5 Fr.-` gives `-5`, and `Fr. -.50`, which on a price list is fifty centimes, gives `-.50`. So does the German `-,50`. README.md warns of none of these. Listing `Fr.-` mends only the first.
3. **One currency's notation settles another's.** With units kept, `1.234,50 €` and `$1,234` give `1,234.50 €` and `$1.234`. That's right if the batch has one notation, but a list of several currencies may have been put together from several sources. Without the option, `texts()` refuses it for its mixed units.
4. **A space or an invisible mark lifts the protection of `Rs.500`.** With `Rs` and `Rs.` both listed, `Rs .500` gives `.500`. So does `Rs\u{200e}.500`, which looks just like `Rs.500`. NOTES.md names this rule.
5. **A kept unit goes inside the sign even if it's a comparison.** With `<` listed, as for a column of measurements, `<-5` gives `-<5`.

The two gaps that the owner has already settled are as README.md says: `0,123` or a stray `5,` turns its neighbor `1,234` into `1.234`.
