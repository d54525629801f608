# Notes

## Open questions
- **What if the supplied tables can't keep folding stable,** as when A folds to B and B folds to C? They're refused when the table is built, and so is a fold rule with a condition. Following the chain instead would silently change what a rule says.
- **What form do the tables take?** The spec doesn't say. They're a list of rules, written in code or read from the Unicode Character Database's files.
- **What if two rules tie?** The later one wins, so that a user can add corrections to the end of a standard table. An accidental duplicate isn't reported.

## Rules that must always hold
1. Folding text that is already folded changes nothing.
2. A language's own rule beats the general one, and never touches text in another language.
3. Accent marks are skipped when deciding whether a letter ends a word.
4. Characters with no mapping pass through untouched.
5. Every character is converted once, in order, by a rule whose conditions hold in the text that was passed in.
6. No text makes a conversion crash or stall.

## Other rules
- A sigma that stands alone isn't final, as in Unicode.
- A character that a condition both wants and skips is skipped, such as the Greek iota subscript.
- At the edge of the text there's no neighbor, so only a negated condition holds there.
- Folding uses only fold rules, and doesn't fall back on lowercase ones.
- Language tags ignore case, treat `_` as `-`, and drop a POSIX suffix such as `.UTF-8`. An empty tag is the general language. Aliases aren't resolved, so `tur` isn't `tr`.
- Unicode's files give full folding. Their Turkic folds apply to `tr` and `az`, and their titlecase mappings are ignored.
- A line of SpecialCasing.txt is refused if it has an unknown context, two languages, or a context whose property no character has. So is one that stops before its uppercase mapping: an empty mapping needs its closing semicolon.
- A file that stops in a mapping, or where conditions could follow, is refused as cut short. So the last line of an excerpt should end with a comment or a line break.
