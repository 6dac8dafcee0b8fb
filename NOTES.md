# Notes

## Open questions
None.

## Rules that must always hold
1. What I get back, read in the target notation, is the number that I put in, with its sign. If units are kept, it's read with the units that I listed. No digit is lost, added, changed or moved across the decimal mark, however long the number is. Leading and trailing zeros count.
2. My entry is read as negative exactly when it has one of the notation's negative signs. A dash before my digits is never taken as the first or last character of a number's unit.
3. A notation is ruled out if one of my entries contradicts it, and never otherwise.
4. Nothing is guessed: an entry is converted only if every surviving notation reads the same number in it.
5. The entries that are said to have settled the question would settle it by themselves, and each of them is needed.
6. If no notation fits my whole batch, nothing is converted, and the entries that are named really do conflict. Every unreadable entry is among them.
7. Units and labels are never evidence. The survivors and every number are just what I'd get by removing the units and blanking the labels myself. A report has the same survivors, clues and units whether or not I keep the units.
8. Each entry is reported with exactly the unit that it had. If units are kept, a number is written with that one unit, and a number that had none gains none.
9. No number is skipped as a label, and no label comes back as a number.
10. No entry, notation, unit or label can crash or hang my program.
11. My program can be proved and released with the package, on a machine that has never seen it, even if it says `must not panic`.

## Other rules
### Numbers
- Apart from "0,123" and "0.123", a padded number may be grouped, as in "0,123.50", "0 123" and "001,234".
- "5." is read as 5 and "(5.)" as -5, and they're written without the mark.
- An entry may mix a notation's group marks, but may not mix digit sets. Digits after the decimal mark are never grouped.
- French and International read four kinds of space between groups, and write a narrow no-break space.
- `min_digits` only affects what's written and what's required. A shorter number is still read if it's grouped.
- A plus sign belongs to the notation, so "+5" becomes "5" unless the target's first positive sign is a plus.
- Survivors agree on an entry only if they read the same zeros too, so "00,000" is ambiguous between English and German.

### Units and labels
- A unit fits if it's in one of its places, and leaves just one of a candidate's signs around the number. It can't part the digits from their decimal mark, or split one side of a sign, so ".$5", "5$." and "5 C$R" are unreadable.
- The longest unit that fits is taken even if the number is then unreadable. So where group marks are required, with "S/" and "S/." listed, "S/.5000" is unreadable and isn't 0.5.
- A unit's length is counted in characters, without the spaces and direction marks around it. Of equally long units, or of labels that differ only in those, the first listed is taken.
- A letter of any script counts at the end of a unit, with any accents or vowel signs on it, so with only "रु" listed, "रु.५००" is unreadable. A sign between the unit and the decimal mark lifts that rule, as a space does, so "Rs-.50" is read.
- An entry that is a label by itself has no unit, even if it's also another label with one.
- The space that keeps a kept unit from being misread is never added beside a digit.
- For a kept unit, a space counts anywhere between it and the digits, even in the sign, so "$- 5" becomes "-$ 5". A tab or a line break is a space, and a direction mark isn't.
- If one survivor's digit is part of another's sign, the first survivor says which side of the digits a unit is on.

### Clues and messages
- The clues needn't be the shortest list that would settle the question.
- A conflict's message names five unreadable entries and five outliers at most, and counts the rest.
- A message shows the first 60 characters of an entry, a unit or a label, with quotes and backslashes escaped, and invisible characters written like `\u{200b}`. A failure's fields have them whole, as they were given.
