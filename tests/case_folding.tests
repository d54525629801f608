import lettercase { CaseTable, Language }
import lettercase/ucd
import ./support/failures { failure_of }

const case_folding = """
  # <code>; <status>; <mapping>; # <name>

  0049; C; 0069; # LATIN CAPITAL LETTER I
  0049; T; 0131; # LATIN CAPITAL LETTER I
  00DF; F; 0073 0073; # LATIN SMALL LETTER SHARP S
  0130; F; 0069 0307; # LATIN CAPITAL LETTER I WITH DOT ABOVE
  0130; T; 0069; # LATIN CAPITAL LETTER I WITH DOT ABOVE
  1E9E; F; 0073 0073; # LATIN CAPITAL LETTER SHARP S
  1E9E; S; 00DF; # LATIN CAPITAL LETTER SHARP S
  """

test "folding is full, and Turkic lines are just for Turkish and Azerbaijani" {
  cases = CaseTable(ucd.fold_rules(case_folding))
  expect cases.fold("ẞßIİ") == "ssssii\u{307}"
  expect cases.fold("ẞßIİ", Language(each("tr", "az"))) == "ssssıi"
  expect cases.fold("ẞßIİ", Language(each("lt", "en", "kk"))) == "ssssii\u{307}"
}

test "a byte order mark and Windows line endings make no difference" {
  expect ucd.fold_rules("\u{feff}{case_folding.replace("\n", "\r\n")}")
    == ucd.fold_rules(case_folding)
}

test "a damaged line of CaseFolding.txt is refused with its reason" {
  (line, reason) = each(
    ("0041; C", "the line has too few fields"),
    ("0041; C;", "the line has too few fields"),
    ("0041; C; 0061; 0062;", "the line has too many fields"),
    ("0041; X; 0061;", `can't read "X"`),
  )
  expect failure_of(() => ucd.fold_rules("# A comment\n{line}\n")) == "CaseFolding.txt:2: {reason}"
}

test "a code that isn't a character is refused" {
  code = each("D800", "110000", "100000041", "FFFFFFFFFFFFFFFFFF", "-41", "U+41")
  expect failure_of(() => ucd.fold_rules("# A comment\n0041; C; {code};\n"))
    == "CaseFolding.txt:2: can't read \"{code}\""
}
