// Five small files that are laid out as Unicode's own, for tests that edit one of them. Some
// tests try every byte, code or pair of lines, so longer files belong in the excerpt.

import lettercase/ucd
import ./failures { failure_of }

pub table File            | file_name: Str {
  unicode_data            | "UnicodeData.txt"
  special_casing          | "SpecialCasing.txt"
  case_folding            | "CaseFolding.txt"
  derived_core_properties | "DerivedCoreProperties.txt"
  prop_list               | "PropList.txt"
}

// The dot above comes first, since the More_Above line below would get every cut before it refused.
// The last line has no uppercase or titlecase mapping, so it's whole without its line break.
const unicode_data = """
  0307;COMBINING DOT ABOVE;Mn;230;NSM;;;;;N;NON-SPACING DOT ABOVE;;;;
  0041;LATIN CAPITAL LETTER A;Lu;0;L;;;;;N;;;;0061;
  0042;LATIN CAPITAL LETTER B;Lu;0;L;;;;;N;;;;0062;
  0049;LATIN CAPITAL LETTER I;Lu;0;L;;;;;N;;;;0069;
  0061;LATIN SMALL LETTER A;Ll;0;L;;;;;N;;;0041;;0041
  0031;DIGIT ONE;Nd;0;EN;;1;1;1;N;;;;;
  0323;COMBINING DOT BELOW;Mn;220;NSM;;;;;N;NON-SPACING DOT BELOW;;;;
  03A3;GREEK CAPITAL LETTER SIGMA;Lu;0;L;;;;;N;;;;03C3;
  10428;DESERET SMALL LETTER LONG I;Ll;0;L;;;;;N;;;10400;;10400
  10400;DESERET CAPITAL LETTER LONG I;Lu;0;L;;;;;N;;;;10428;

  """

const special_casing = """
  00DF; 00DF; 0053 0073; 0053 0053; # LATIN SMALL LETTER SHARP S
  03A3; 03C2; 03A3; 03A3; Final_Sigma; # GREEK CAPITAL LETTER SIGMA
  0307; 0307; ; ; lt After_Soft_Dotted; # COMBINING DOT ABOVE
  0049; 0069 0307; 0049; 0049; lt More_Above; # LATIN CAPITAL LETTER I
  0049; 0131; 0049; 0049; tr Not_Before_Dot; # LATIN CAPITAL LETTER I

  """

const case_folding = """
  0041; C; 0061; # LATIN CAPITAL LETTER A
  0049; C; 0069; # LATIN CAPITAL LETTER I
  0049; T; 0131; # LATIN CAPITAL LETTER I
  00DF; F; 0073 0073; # LATIN SMALL LETTER SHARP S
  1E9E; S; 00DF; # LATIN CAPITAL LETTER SHARP S
  10400; C; 10428; # DESERET CAPITAL LETTER LONG I

  """

const derived_core_properties = """
  0041..005A    ; Cased # L&  [26] LATIN CAPITAL LETTER A..LATIN CAPITAL LETTER Z
  0061..007A    ; Cased # L&  [26] LATIN SMALL LETTER A..LATIN SMALL LETTER Z
  0027          ; Case_Ignorable # Po       APOSTROPHE
  0300..036F    ; Case_Ignorable # Mn [112] COMBINING GRAVE ACCENT..COMBINING LATIN SMALL LETTER X

  """

const prop_list = """
  0069..006A    ; Soft_Dotted # L&   [2] LATIN SMALL LETTER I..LATIN SMALL LETTER J
  012F          ; Soft_Dotted # L&       LATIN SMALL LETTER I WITH OGONEK

  """

pub const samples = ucd.Files {
  unicode_data,
  special_casing,
  case_folding,
  derived_core_properties,
  prop_list,
}

// Every line of a sample gives data, and ends in LF.
pub fn sample(file: File) -> Str {
  match file {
    :unicode_data => unicode_data
    :special_casing => special_casing
    :case_folding => case_folding
    :derived_core_properties => derived_core_properties
    :prop_list => prop_list
  }
}

// A sample's lines, without their comments.
pub fn bare_lines(file: File) -> List<Text> {
  sample(file).lines().map(line => "{line.cut('#').0}")
}

// The samples, with one of them replaced.
pub fn samples_with(file: File, contents: Str) -> ucd.Files {
  match file {
    :unicode_data => ucd.Files { ..samples, unicode_data: contents }
    :special_casing => ucd.Files { ..samples, special_casing: contents }
    :case_folding => ucd.Files { ..samples, case_folding: contents }
    :derived_core_properties => ucd.Files { ..samples, derived_core_properties: contents }
    :prop_list => ucd.Files { ..samples, prop_list: contents }
  }
}

// Says where reading the rules and then the words fails, as in `CaseFolding.txt:3`.
pub fn refused_at(files: ucd.Files) -> Text? {
  message = try failure_of(() => (ucd.rules(files), ucd.words(files)))
  message.cut_text(": ").0
}
