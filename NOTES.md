# Notes

## Open questions
- **What if the supplied tables can't keep folding stable,** as when A folds to B and B folds to C? They're refused when the table is built, and so is a fold rule with a condition. Following the chain instead would silently change what a rule says. So, as in Unicode, a text doesn't always fold like its own lowercase: Lithuanian Ì doesn't, and nor does a Turkish I with a separate dot.
- **What form do the tables take?** The spec doesn't say. They're a list of rules, written in code or read from the Unicode Character Database's files.
- **What if two rules tie?** The later one wins, so that a user can add corrections to the end of a standard table. An accidental duplicate isn't reported.
- **Should a correction at the end of a table beat an earlier rule that has conditions?** It doesn't. If `Rule.upper('Σ', "Ϲ")` is added to Unicode's rules, ΣΟΦΟΣ becomes ϹΟΦΟΣ, because the line for a final sigma has an uppercase mapping too. The user has to filter that rule out. The alternative is for order alone to decide within a language.
- **Should a Unicode file that has lost whole lines be refused?** It's read as an excerpt, so a download that stopped at a line's end or in a comment silently loses rules. A file whose lines end in a lone CR is read as one line. The alternative is a strict reader that asks for the closing `# EOF`, which UnicodeData.txt doesn't have.
- **Should a language tag be checked or matched more closely?** `tur` and `Turkish_Turkey.1254` silently get the general rules, and `de-CH` doesn't cover `de-Latn-CH`. Whatever follows a `.` or an `@` is dropped unread, so the list `en_US.UTF-8,tr_TR.UTF-8` is read as `en-US`. The alternative is to refuse such tags, or to hold a table of aliases.

## Rules that must always hold
1. Folding text that is already folded changes nothing.
2. A language's own rule beats the general one, and never touches text in another language.
3. Accent marks are skipped when deciding whether a letter ends a word.
4. Characters with no mapping pass through untouched.
5. Every character is converted once, in order, by a rule whose conditions hold in the text that was passed in.
6. No text makes a conversion crash or stall.

## Other rules
- A sigma that stands alone isn't final, as in Unicode.
- A character that a condition both wants and skips is skipped, such as the Greek iota subscript.
- At the edge of the text there's no neighbor, so only a negated condition holds there.
- Folding uses only fold rules, and doesn't fall back on lowercase ones.
- Language tags ignore case, treat `_` as `-`, and drop a POSIX suffix such as `.UTF-8`. An empty tag is the general language. Aliases aren't resolved, so `tur` isn't `tr`.
- Unicode's files give full folding. Their Turkic folds apply to `tr` and `az`, and their titlecase mappings are ignored.
- A line of SpecialCasing.txt is refused if it has an unknown context, two languages, or a context whose property no character has. So is one that stops before its uppercase mapping: an empty mapping needs its closing semicolon.
- A file that stops in a mapping, or where conditions could follow, is refused as cut short. So the last line of an excerpt should end with a comment or a line break.
