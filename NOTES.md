# Notes

## Open questions
None.

## Rules that must always hold
1. No digit of mine is lost, added, changed or moved across the decimal mark, however long the number is. Trailing zeros count.
2. What I get back, read in the target notation, is the number that I put in, with its sign. If units are kept, it's read with the units that I listed.
3. A notation is ruled out if one of my entries contradicts it, and never otherwise.
4. Nothing is guessed: an entry is converted only if every surviving notation reads the same number in it.
5. The entries that are said to have settled the question would settle it by themselves, and each of them is needed.
6. If no notation fits my whole batch, nothing is converted, and the entries that are named really do conflict. Every unreadable entry is among them.
7. My entry is read as negative exactly when it has one of the notation's negative signs.
8. No entry, notation, unit or label can crash or hang my program.
9. Units and labels are never evidence. The survivors and every number are just what I'd get by removing the units and blanking the labels myself.
10. Each entry is reported with exactly the unit that it had.
11. No number is skipped as a label, and no label comes back as a number.
12. If units are kept, a number is written with the one unit that it had, and a number that had none gains none.
13. If a call that keeps units gives a report, its survivors, clues and units are the same as without keeping them.
14. A dash before my digits is never taken as the first or last character of a number's unit.
15. My program can be proved and released with the package, on a machine that has never seen it, even if it says `must not panic`.

## Other rules
- Apart from "0,123" and "0.123", a padded number may be grouped, as in "0,123.50", "0 123" and "001,234".
- "5." is read as 5 and "(5.)" as -5, and they're written without the mark. A dash after a bare mark is refused, since a price of "5.-" is five and not minus five.
- ".5" gains no leading zero, "007" loses none, and "-0.00" keeps its sign.
- A whole part that begins with a zero is written without group marks.
- An entry may mix a notation's group marks, such as a space and a no-break space.
- `min_digits` only affects what's written and what's required. A shorter number is still read if it's grouped.
- Survivors agree on an entry only if they read the same zeros too, so "00,000" is ambiguous between English and German.
- A plus sign belongs to the notation, so "+5" becomes "5" unless the target's first positive sign is a plus.
- French and International read four kinds of space between groups, and write a narrow no-break space.
- Digits after the decimal mark are never grouped, and an entry may not mix digit sets.
- No clue can be spared, but a shorter list of clues may exist.
- A conflict's message names five unreadable entries and five outliers at most, and counts the rest. It shows the first 60 characters of each, with quotes and backslashes escaped, and invisible characters written like `\u{200b}`. Its fields have them all, as they were given.
- Messages show units and labels as they do entries.
- A unit can't part the digits from their decimal mark, or split one side of a sign, so ".$5", "5$." and "5 C$R" are unreadable.
- A unit fits if it's in one of its places, and leaves just one of a candidate's signs around the number. The longest is taken even if the number is then unreadable. So where group marks are required, with "S/" and "S/." listed, "S/.5000" is unreadable and isn't 0.5.
- A unit's length is counted in characters, without the spaces and direction marks around it. Of equally long units, or of labels that differ only in those, the first listed is taken. Spaces inside a label have to match exactly.
- A letter of any script counts at the end of a unit, with any accents or vowel signs on it, so with only "रु" listed, "रु.५००" is unreadable. A space or a sign between the unit and the decimal mark lifts that rule, so "Rs .50" and "Rs-.50" are read.
- An entry that is a label by itself has no unit, even if it's also another label with one.
- An entry that a candidate reads as it stands has no unit. So the unit "R" never comes out of a custom sign "CR", and with a custom sign "-$", "-$5" has no unit.
- Where a label and a unit together spell a number, it's a number, as "5 km" is with the units "m" and "km" and the label "5 k".
- The space that keeps a kept unit from being misread is never added beside a digit.
- For a kept unit, a space counts anywhere between it and the digits, even in the sign, so "$- 5" becomes "-$ 5". A tab or a line break is a space, and a direction mark isn't.
- If one survivor's digit is part of another's sign, the first survivor says which side of the digits a unit is on.
