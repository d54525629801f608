// Reads the mappings in SpecialCasing.txt, with their languages and contexts.

import lettercase { CaseTable, Language }
import lettercase/ucd
import ./support/excerpt { cases, files, words }

// The excerpt's table, with these lines as the whole of SpecialCasing.txt.
fn with_special(lines: Str) -> CaseTable {
  CaseTable(ucd.rules(ucd.Files { ..files, special_casing: lines }))
}

expect cases.upper("ßiı") == "SSII"
expect cases.lower("Iİ") == "ii\u{307}"

test "a final sigma ignores accents and apostrophes" {
  expect cases.lower("ΣΑΣ Σ Α'Σ ΑΣ'Α") == "σας σ α'ς ασ'α"
  expect cases.lower("Α\u{301}Σ\u{301} ΑΣ\u{301}Α") == "α\u{301}ς\u{301} ασ\u{301}α"
}

test "an iota subscript is skipped, though it's cased too" {
  expect cases.lower("\u{345}Σ ΑΣ\u{345}") == "\u{345}σ ας\u{345}"
}

test "Turkish has a dotted and a dotless i" {
  turkish = Language("tr")
  expect cases.upper("iı", turkish) == "İI"
  expect cases.lower("İI", turkish) == "iı"
  expect cases.lower("I\u{307}", turkish) == "i"
  expect cases.lower("I\u{323}\u{307}", turkish) == "i\u{323}"
  expect cases.lower("I\u{301}\u{307}", turkish) == "ı\u{301}\u{307}"
}

test "Turkish drops a dot only after a capital I" {
  text = "{each("i", "ı", "i\u{323}", "z", "")}\u{307}"
  expect cases.lower(text, Language("tr")) == text
}

test "Lithuanian keeps an i's dot under an accent" {
  lithuanian = Language("lt")
  expect cases.lower("I\u{323}\u{301} I\u{323}", lithuanian) == "i\u{307}\u{323}\u{301} i\u{323}"
  expect cases.upper("i\u{323}\u{307}\u{301}", lithuanian) == "I\u{323}\u{301}"
  expect cases.upper("i\u{301}\u{307}", lithuanian) == "I\u{301}\u{307}"
}

test "a context can be negated, repeated and written in any case" {
  edited = with_special("03A3; 002A; ; ;{" not_FINAL_sigma".repeat(50)}\n")
  expect edited.lower("Σ ΑΣΑ ΑΣ") == "* α*α ασ"
}

test "a line for one language doesn't reach another" {
  other = Language(each("", "en", "trv", "ltg"))
  expect cases.lower("I I\u{307} I\u{301}", other) == "i i\u{307} i\u{301}"
  expect cases.upper("i i\u{307}", other) == "I I\u{307}"
}

test "the Turkish lines reach a locale, but not an alias or a list's second language" {
  expect cases.upper("izmir", Language("tr_TR.UTF-8")) == "İZMİR"

  other = Language(each("tur", "Turkish_Turkey.1254", "en_US.UTF-8,tr_TR.UTF-8"))
  expect cases.upper("izmir", other) == "IZMIR"
}

test "a line's language may be any tag, before or after its context" {
  tag = each("TR", "crh", "az_Latn", "az-Latn-AZ")
  conditions = each("{tag} After_I", "After_I {tag}")
  edited = with_special("0307; ; 0307; 0307; {conditions};")
  expect edited.lower("I\u{307} \u{307}", Language(tag)) == "i \u{307}"
  expect edited.lower("I\u{307}", Language("az")) == "i\u{307}"
}

test "a line's last semicolon is needed only after an empty mapping" {
  expect with_special("00DF; 00DF; 0053 0073; 0053 0053\n").upper("ß") == "SS"
  expect with_special("00DF; 00DF; 0053 0073; ;\n").upper("ß") == ""
}

test "titlecase mappings are read with their languages and contexts" {
  expect cases.title("ß iI", words) == "Ss Ii"
  expect cases.title("ß iI", words, Language("tr")) == "Ss İı"
  expect cases.title("i\u{307} I\u{307}", words, Language("lt")) == "I I\u{307}"

  edited = with_special("0069; 0069; 0054; 0055; az More_Above;\n")
  expect edited.title("i\u{301} i", words, Language("az")) == "T\u{301} I"
  expect edited.title("i\u{301} i", words) == "I\u{301} I"
}

test "a special titlecase mapping beats a simple one, even if it repeats its uppercase one" {
  edited = with_special("01C6; 01C6; 0055; 0055;\n")
  expect edited.title("ǆ", words) == "U"
}
