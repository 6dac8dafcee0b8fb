# Notes

## Open questions
- Is "0,123" evidence? We take it for a fraction, so it rules out the comma as a group mark, as "0.123" does the period. The cost is that an English column of whole numbers padded to four digits, such as "0,123" and "1,234", comes out a thousand times too small, with no failure. Python's `05,` format writes that. The alternative is never to be wrong, and leave every column like "0.567" and "1.234" ambiguous. All other padded numbers may be grouped, such as "0,123.50", "0 123" and "001,234".
- Should a header or "N/A" stop a batch? It contradicts every notation, so by the spec it does, and it's named. So does the lone "-" that accounting formats write for zero. A blank entry doesn't, since it says nothing. The alternative is to convert the rest, and mark those entries as unreadable.
- Is a bare mark, as in "5,", evidence? We read it as a decimal mark, so one stray comma turns its neighbor "1,234" into 1.234, unless another entry contradicts that. The alternative is to refuse such entries, including the "5." that some formats really write.

## Rules that must always hold
1. No digit of mine is lost, added, changed or moved across the decimal mark, however long the number is. Trailing zeros count.
2. What I get back, read in the target notation, is the number that I put in, with its sign.
3. A notation is ruled out if one of my entries contradicts it, and never otherwise.
4. Nothing is guessed: an entry is converted only if every surviving notation reads the same number in it.
5. The entries that are said to have settled the question would settle it by themselves, and each of them is needed.
6. If no notation fits my whole batch, nothing is converted, and the entries that are named really do conflict. Every unreadable entry is among them.
7. My entry is read as negative exactly when it has one of the notation's negative signs.
8. No entry or notation can crash or hang my program.

## Other rules
- "5." is read as 5 and "(5.)" as -5, and they're written without the mark. A dash after a bare mark is refused, since a price of "5.-" is five and not minus five.
- ".5" gains no leading zero, "007" loses none, and "-0.00" keeps its sign.
- A whole part that begins with a zero is written without group marks.
- An entry may mix a notation's group marks, such as a space and a no-break space.
- `min_digits` only affects what's written and what's required. A shorter number is still read if it's grouped.
- Survivors agree on an entry only if they read the same zeros too, so "00,000" is ambiguous between English and German.
- A plus sign belongs to the notation, so "+5" becomes "5" unless the target's first positive sign is a plus.
- French and International read four kinds of space between groups, and write a narrow no-break space.
- Digits after the decimal mark are never grouped, and an entry may not mix digit sets.
- No clue can be spared, but a shorter list of clues may exist.
- A conflict's message names five unreadable entries and five outliers at most, and counts the rest. It shows the first 60 characters of each, with quotes and backslashes escaped, and invisible characters written like `\u{200b}`. Its fields have them all, as they were given.
