import lettercase { CaseTable, CharSet, Language, Rule, Words }
import lettercase/ucd

const unicode_data = """
  0049;LATIN CAPITAL LETTER I;Lu;0;L;;;;;N;;;;0069;
  0069;LATIN SMALL LETTER I;Ll;0;L;;;;;N;;;0049;;0049
  0130;LATIN CAPITAL LETTER I WITH DOT ABOVE;Lu;0;L;0049 0307;;;;N;;;;0069;
  0131;LATIN SMALL LETTER DOTLESS I;Ll;0;L;;;;;N;;;0049;;0049
  0301;COMBINING ACUTE ACCENT;Mn;230;NSM;;;;;N;;;;;
  0307;COMBINING DOT ABOVE;Mn;230;NSM;;;;;N;;;;;
  0323;COMBINING DOT BELOW;Mn;220;NSM;;;;;N;;;;;
  0391;GREEK CAPITAL LETTER ALPHA;Lu;0;L;;;;;N;;;;03B1;
  03A3;GREEK CAPITAL LETTER SIGMA;Lu;0;L;;;;;N;;;;03C3;
  D800;<Non Private Use High Surrogate, First>;Cs;0;L;;;;;N;;;;;
  """

const derived_core_properties = """
  0345          ; Cased
  0391..03A1    ; Cased
  03A3..03F5    ; Cased
  0027          ; Case_Ignorable # APOSTROPHE
  0300..036F    ; Case_Ignorable
  094D          ; InCB; Linker
  """

const standard_lines = """
  00DF; 00DF; 0053 0073; 0053 0053; # LATIN SMALL LETTER SHARP S
  0130; 0069 0307; 0130; 0130;
  03A3; 03C2; 03A3; 03A3; Final_Sigma;
  0307; 0307; ; ; lt After_Soft_Dotted;
  0049; 0069 0307; 0049; 0049; lt More_Above;
  0130; 0069; 0130; 0130; tr;
  0307; ; 0307; 0307; tr After_I;
  0049; 0131; 0049; 0049; tr Not_Before_Dot;
  0069; 0069; 0130; 0130; tr;
  """

fn files(special_casing: Str = standard_lines) -> ucd.Files {
  prop_list: Str = "0069..006A ; Soft_Dotted"
  ucd.Files { unicode_data, special_casing, case_folding: "", derived_core_properties, prop_list }
}

const standard = CaseTable(ucd.rules(files()))

expect standard.upper("ßiı") == "SSII"
expect standard.lower("Iİ") == "ii\u{307}"

test "an empty column of UnicodeData.txt leaves its character alone" {
  expect standard.upper("IΑΣ\u{301}") == "IΑΣ\u{301}"
  expect standard.lower("iı\u{301}") == "iı\u{301}"
}

test "a final sigma ignores accents and apostrophes" {
  expect standard.lower("ΣΑΣ Σ Α'Σ ΑΣ'Α") == "σας σ α'ς ασ'α"
  expect standard.lower("Α\u{301}Σ\u{301} ΑΣ\u{301}Α") == "α\u{301}ς\u{301} ασ\u{301}α"
}

test "an iota subscript is skipped, though it's cased too" {
  expect standard.lower("\u{345}Σ ΑΣ\u{345}") == "\u{345}σ ας\u{345}"
}

test "Turkish has a dotted and a dotless i" {
  turkish = Language("tr")
  expect standard.upper("iı", turkish) == "İI"
  expect standard.lower("İI", turkish) == "iı"
  expect standard.lower("I\u{307}", turkish) == "i"
  expect standard.lower("I\u{323}\u{307}", turkish) == "i\u{323}"
  expect standard.lower("I\u{301}\u{307}", turkish) == "ı\u{301}\u{307}"
}

test "Turkish drops a dot only after a capital I" {
  text = "{each("i", "ı", "i\u{323}", "z", "")}\u{307}"
  expect standard.lower(text, Language("tr")) == text
}

test "Lithuanian keeps an i's dot under an accent" {
  lithuanian = Language("lt")
  expect standard.lower("I\u{323}\u{301} I\u{323}", lithuanian) == "i\u{307}\u{323}\u{301} i\u{323}"
  expect standard.upper("i\u{323}\u{307}\u{301}", lithuanian) == "I\u{323}\u{301}"
  expect standard.upper("i\u{301}\u{307}", lithuanian) == "I\u{301}\u{307}"
}

test "a context can be negated, repeated and written in any case" {
  cases = CaseTable(ucd.rules(files("03A3; 002A; ; ;{" not_FINAL_sigma".repeat(50)}\n")))
  expect cases.lower("Σ ΑΣΑ ΑΣ") == "* α*α ασ"
}

test "a line for one language doesn't reach another" {
  other = Language(each("", "en", "trv", "ltg"))
  expect standard.lower("I I\u{307} I\u{301}", other) == "i i\u{307} i\u{301}"
  expect standard.upper("i i\u{307}", other) == "I I\u{307}"
}

test "a line's language may be any tag, before or after its context" {
  tag = each("TR", "crh", "az_Latn", "az-Latn-AZ")
  words = each("{tag} After_I", "After_I {tag}")
  cases = CaseTable(ucd.rules(files("0307; ; 0307; 0307; {words};")))
  expect cases.lower("I\u{307} \u{307}", Language(tag)) == "i \u{307}"
  expect cases.lower("I\u{307}", Language("az")) == "i\u{307}"
}

test "a line's last semicolon is needed only after an empty mapping" {
  expect CaseTable(ucd.rules(files("00DF; 00DF; 0053 0073; 0053 0053\n"))).upper("ß") == "SS"
  expect CaseTable(ucd.rules(files("00DF; 00DF; 0053 0073; ;\n"))).upper("ß") == ""
}

const latin = Words(CharSet.of("Iißǆ"), CharSet.range('\u{300}', '\u{36f}'))

fn with_lines(simple: Str, special: Str = standard_lines) -> List<Rule> {
  ucd.rules(ucd.Files { ..files(special), unicode_data: "{unicode_data}\n{simple}\n" })
}

test "titlecase mappings are read with their languages and contexts" {
  expect standard.title("ß iI", latin) == "Ss Ii"
  expect standard.title("ß iI", latin, Language("tr")) == "Ss İı"
  expect standard.title("i\u{307} I\u{307}", latin, Language("lt")) == "I I\u{307}"

  cases = CaseTable(ucd.rules(files("0069; 0069; 0054; 0055; az More_Above;\n")))
  expect cases.title("i\u{301} i", latin, Language("az")) == "T\u{301} I"
  expect cases.title("i\u{301} i", latin) == "I\u{301} I"
}

test "a simple titlecase mapping beats uppercase, and an empty one leaves it to apply" {
  (title, expected) = each(("01C5", "ǅ"), ("01C6", "ǆ"), ("", "Ǆ"))
  cases = CaseTable(with_lines("01C6;;Ll;0;L;;;;;N;;;01C4;;{title}"))
  expect cases.title("ǆ", latin) == expected
  expect cases.upper("ǆ") == "Ǆ"
}

test "a special titlecase mapping beats a simple one, even if it repeats its uppercase one" {
  cases = CaseTable(with_lines("01C6;;Ll;0;L;;;;;N;;;01C4;;01C5", "01C6; 01C6; 0055; 0055;\n"))
  expect cases.title("ǆ", latin) == "U"
}

test "a general correction to uppercase doesn't beat a titlecase mapping" {
  expect CaseTable(with_lines("") + [Rule.upper('i', "İ")]).title("i", latin) == "I"
}

test "a separate iota subscript stays in a start, whichever line maps it" {
  (simple, special) = each(
    ("0345;;Mn;240;NSM;;;;;N;;;0399;;0399", ""),
    ("0345;;Mn;240;NSM;;;;;N;;;0399;;", ""),
    ("", "0345; 0345; 0399; 0399;\n"),
    ("", "0345; 0345; 0399; 0399; el Not_More_Above;\n"),
  )
  cases = CaseTable(with_lines(simple, special))
  expect cases.title("i\u{345}", latin, Language("el")) == "I\u{345}"
  expect cases.upper("i\u{345}", Language("el")) == "I\u{399}"
}
