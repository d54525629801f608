# Notes

## Open questions
- **Should UnicodeData.txt be allowed a blank sixteenth field?** It is, since only a surplus field with something in it is refused. But most capitals have an empty fifteenth field, so one stray semicolon there can still move a mapping along by a column. `0041;A;Lu;0;L;;;;;;N;;;;0061;` makes A titlecase to a, and not lowercase at all. Unicode's own lines have exactly fifteen fields, so the alternative is to refuse any more in that file.

## Rules that must always hold
Converting includes titlecasing.
1. Folding text that is already folded, with the same language and ignored set, changes nothing.
2. A language's own rule beats the general one, and never touches text in another language.
3. Accent marks are skipped when deciding whether a letter ends a word.
4. Characters with no mapping pass through untouched, unless the call ignores them.
5. Every character that isn't ignored is converted once, in order, by a rule whose conditions hold in the text that was passed in. The exception is the second fold that rule 1 needs when a rule produces an ignored character.
6. No text makes a conversion crash or stall.
7. Outside the starts that it capitalizes, titlecasing gives just what lowercasing the whole text gives there, or the text untouched if the rest is kept.
8. Titlecase rules and pairs never change uppercasing, lowercasing, folding or comparing.
9. Putting ignored characters into a text, anywhere, never changes what it folds to or what it equals.
10. Two texts are equal just when they fold alike with the given set and language.
11. With no ignored set, or an empty one, folding and comparing go by the rules alone, and the option doesn't slow them.
12. A program that uses the package as README.md shows can be proved and released with no extra step, even if its table is a constant that holds all of Unicode.
13. A line with a malformed code or a surplus field never becomes a rule.
14. Undamaged files give the same rules whether their lines end in LF, CR LF or CR.

## Other rules
- A table is a list of rules, written in code or read from the Unicode Character Database's files.
- A table that can't keep folding stable, as when A folds to B and B folds to C, is refused when it's built, and so is a fold rule with a condition. So, as in Unicode, a text doesn't always fold like its own lowercase: Lithuanian Ì doesn't, and nor does a Turkish I with a separate dot.
- If two rules tie, the later one wins, so that a user can add corrections to the end of a standard table. An accidental duplicate isn't reported.
- A correction without conditions doesn't beat an earlier rule that has them. If `Rule.upper('Σ', "Ϲ")` is added to Unicode's rules, ΣΟΦΟΣ becomes ϹΟΦΟΣ, because the line for a final sigma has an uppercase mapping too. The user has to filter that rule out.
- A sigma that stands alone isn't final, as in Unicode.
- A character that a condition both wants and skips is skipped, such as the Greek iota subscript.
- At the edge of the text there's no neighbor, so only a negated condition holds there.
- If a character folds to one that's ignored, the result is folded once more, as rule 1 needs. By Unicode's tables, that just leaves the ignored characters out of the result too. Ignoring accents, İ folds to i, and ignoring x, X folds to nothing.
- Folding uses only fold rules, and doesn't fall back on lowercase ones.
- Language tags ignore case, and treat `_` as `-`. An empty tag is the general language. Whatever follows a `.` or an `@` is dropped unread, so the list `en_US.UTF-8,tr_TR.UTF-8` is read as `en-US`.
- Aliases aren't resolved, so `tur` and `Turkish_Turkey.1254` silently get the general rules. `de-CH` doesn't cover `de-Latn-CH`.
- Unicode's files give full folding. Their Turkic folds apply to `tr` and `az`.
- A Unicode file that has lost whole lines is read as an excerpt, so a download that stopped at a line's end or in a comment silently loses rules.
- A code is checked only where it's read. So a malformed one passes in a line that gives nothing, such as one for a property that isn't used.
- A line of SpecialCasing.txt is refused if it has an unknown context, two languages, or a context whose property no character has. So is one that stops before its uppercase mapping: an empty mapping needs its closing semicolon.
- A file that stops in a mapping, or where conditions could follow, is refused as cut short. So the last line of an excerpt should end with a comment or a line break.
- Unicode's simple and special titlecase mappings are read, with their languages and contexts. A damaged one is refused, and so is a line of UnicodeData.txt with no column for it.
- Every titlecase mapping in the files becomes a rule, even one that's the same as the uppercase mapping. So a correction to an uppercase mapping changes titlecase only if its language is narrower, and a general one needs a `Rule.title` beside it.
- UnicodeData.txt is refused if it lacks its last line break, unless that line has neither a titlecase nor an uppercase mapping.
- An empty titlecase mapping in UnicodeData.txt leaves the uppercase one to apply. In SpecialCasing.txt it deletes the character.
- A pair is compared with its two letters' lowercase forms joined together, as they'd be in the whole text. So one of those may be empty, and a pair that's named in capitals usually never matches.
