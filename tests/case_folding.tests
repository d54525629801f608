import lettercase { CaseTable, Language }
import lettercase/ucd

const case_folding = """
  # <code>; <status>; <mapping>; # <name>

  0049; C; 0069; # LATIN CAPITAL LETTER I
  0049; T; 0131; # LATIN CAPITAL LETTER I
  00DF; F; 0073 0073; # LATIN SMALL LETTER SHARP S
  0130; F; 0069 0307; # LATIN CAPITAL LETTER I WITH DOT ABOVE
  0130; T; 0069; # LATIN CAPITAL LETTER I WITH DOT ABOVE
  1E9E; F; 0073 0073; # LATIN CAPITAL LETTER SHARP S
  1E9E; S; 00DF; # LATIN CAPITAL LETTER SHARP S
  """

test "folding is full, and Turkic lines are just for Turkish and Azerbaijani" {
  cases = CaseTable(ucd.fold_rules(case_folding))
  expect cases.fold("ẞßIİ") == "ssssii\u{307}"
  expect cases.fold("ẞßIİ", Language(each("tr", "az"))) == "ssssıi"
  expect cases.fold("ẞßIİ", Language(each("lt", "en", "kk"))) == "ssssii\u{307}"
}
