# Notes

## Rules that must always hold
Converting includes titlecasing.
1. Folding text that is already folded, with the same language and ignored set, changes nothing.
2. A language's own rule beats the general one, and never touches text in another language.
3. Accent marks are skipped when deciding whether a letter ends a word.
4. Characters with no mapping pass through untouched, unless the call ignores them.
5. Every character that isn't ignored is converted once, in order, by a rule whose conditions hold in the text that was passed in. The exception is the second fold that rule 1 needs when a rule produces an ignored character.
6. No text makes a conversion crash or stall.
7. Outside the starts that it capitalizes, titlecasing gives just what lowercasing the whole text gives there, or the text untouched if the rest is kept.
8. Titlecase rules and pairs never change uppercasing, lowercasing, folding or comparing.
9. Putting ignored characters into a text, anywhere, never changes what it folds to or what it equals.
10. Two texts are equal just when they fold alike with the given set and language.
11. With no ignored set, or an empty one, folding and comparing go by the rules alone, and spend no time on ignoring.
12. A program that uses the package as README.md shows can be proved and released with no extra step, even if its table is a constant that holds all of Unicode.
13. A line with a malformed code, or with a surplus field that isn't blank, never becomes a rule.
14. Undamaged files give the same rules whether their lines end in LF, CR LF or CR.

## Other rules
These are the ones that neither SPEC.md nor README.md gives.

**Tables**
- A duplicate rule isn't reported.
- A character that a condition both wants and skips is skipped, such as the Greek iota subscript. At the edge of the text there's no neighbor, so only a negated condition holds there.
- Folding uses only fold rules, and doesn't fall back on lowercase ones. So, as in Unicode, a text doesn't always fold like its own lowercase: Lithuanian Ì doesn't, and nor does a Turkish I with a separate dot.
- Language tags ignore case, and an empty one is the general language. A tag covers only those that begin with its parts, so `de-CH` doesn't cover `de-Latn-CH`.
- A pair is compared with its two letters' lowercase forms joined together, as they'd be in the whole text. So one of those may be empty, and a pair that's named in capitals usually never matches.

**Unicode's files**
- They give full folding, and their Turkic folds apply to `tr` and `az`.
- Every simple and special titlecase mapping becomes a rule, with its language and context, even one that's the same as the uppercase mapping. An empty one leaves the uppercase mapping to apply in UnicodeData.txt, and deletes the character in SpecialCasing.txt. A damaged one is refused, and so is a line of UnicodeData.txt with no column for it.
- A file is refused as cut short if it stops, with no comment or line break, in a mapping or where conditions could follow. That includes the empty titlecase mapping that ends a line of UnicodeData.txt, unless the line has no uppercase mapping either. So the last line of an excerpt should end with a comment or a line break.
- A code is checked only where it's read. So a malformed one passes in a line that gives nothing, such as one for a property that isn't used.
- A line of SpecialCasing.txt is refused if it has an unknown context, two languages, or a context whose property no character has. So is one that stops before its uppercase mapping: an empty mapping needs its closing semicolon.
