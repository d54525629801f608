// An excerpt of Unicode's files, for tests of what text converts to. Its mappings and properties
// are Unicode's own, so add any line that a test needs.

import lettercase { CaseTable }
import lettercase/ucd

// Gives a line to each of A to Z, from the codes of its capital and its small letter.
fn ascii_lines(line: fn(Str, Str) -> Text) -> Text {
  List.filled_by(26, at => line((0x41 + at).hex(4), (0x61 + at).hex(4))).join("")
}

const ascii_characters = ascii_lines((capital, small) => "{capital};;Lu;0;L;;;;;N;;;;{small};\n")
  + ascii_lines((capital, small) => "{small};;Ll;0;L;;;;;N;;;{capital};;{capital}\n")

const other_characters = """
  0031;DIGIT ONE;Nd;0;EN;;1;1;1;N;;;;;
  0032;DIGIT TWO;Nd;0;EN;;2;2;2;N;;;;;
  00B2;SUPERSCRIPT TWO;No;0;EN;<super> 0032;;2;2;N;;;;;
  00CC;LATIN CAPITAL LETTER I WITH GRAVE;Lu;0;L;0049 0300;;;;N;;;;00EC;
  0130;LATIN CAPITAL LETTER I WITH DOT ABOVE;Lu;0;L;0049 0307;;;;N;;;;0069;
  0131;LATIN SMALL LETTER DOTLESS I;Ll;0;L;;;;;N;;;0049;;0049
  01C0;LATIN LETTER DENTAL CLICK;Lo;0;L;;;;;N;;;;;
  01C4;LATIN CAPITAL LETTER DZ WITH CARON;Lu;0;L;<compat> 0044 017D;;;;N;;;;01C6;01C5
  01C6;LATIN SMALL LETTER DZ WITH CARON;Ll;0;L;<compat> 0064 017E;;;;N;;;01C4;;01C5
  0300;COMBINING GRAVE ACCENT;Mn;230;NSM;;;;;N;;;;;
  0301;COMBINING ACUTE ACCENT;Mn;230;NSM;;;;;N;;;;;
  0307;COMBINING DOT ABOVE;Mn;230;NSM;;;;;N;;;;;
  0323;COMBINING DOT BELOW;Mn;220;NSM;;;;;N;;;;;
  0345;COMBINING GREEK YPOGEGRAMMENI;Mn;240;NSM;;;;;N;;;0399;;0399
  0386;GREEK CAPITAL LETTER ALPHA WITH TONOS;Lu;0;L;0391 0301;;;;N;;;;03AC;
  0391;GREEK CAPITAL LETTER ALPHA;Lu;0;L;;;;;N;;;;03B1;
  0394;GREEK CAPITAL LETTER DELTA;Lu;0;L;;;;;N;;;;03B4;
  039F;GREEK CAPITAL LETTER OMICRON;Lu;0;L;;;;;N;;;;03BF;
  03A3;GREEK CAPITAL LETTER SIGMA;Lu;0;L;;;;;N;;;;03C3;
  03A9;GREEK CAPITAL LETTER OMEGA;Lu;0;L;;;;;N;;;;03C9;
  03B1;GREEK SMALL LETTER ALPHA;Ll;0;L;;;;;N;;;0391;;0391
  03BD;GREEK SMALL LETTER NU;Ll;0;L;;;;;N;;;039D;;039D
  0663;ARABIC-INDIC DIGIT THREE;Nd;0;AN;;3;3;3;N;;;;;
  10D7;GEORGIAN LETTER TAN;Ll;0;L;;;;;N;;;1C97;;10D7
  1FB3;GREEK SMALL LETTER ALPHA WITH YPOGEGRAMMENI;Ll;0;L;03B1 0345;;;;N;;;1FBC;;1FBC
  D800;<Non Private Use High Surrogate, First>;Cs;0;L;;;;;N;;;;;
  """

const unicode_data = "{ascii_characters}{other_characters}"

const special_casing = """
  00DF; 00DF; 0053 0073; 0053 0053; # LATIN SMALL LETTER SHARP S
  0130; 0069 0307; 0130; 0130; # LATIN CAPITAL LETTER I WITH DOT ABOVE
  FB01; FB01; 0046 0069; 0046 0049; # LATIN SMALL LIGATURE FI
  1FB3; 1FB3; 1FBC; 0391 0399; # GREEK SMALL LETTER ALPHA WITH YPOGEGRAMMENI
  03A3; 03C2; 03A3; 03A3; Final_Sigma; # GREEK CAPITAL LETTER SIGMA
  0307; 0307; ; ; lt After_Soft_Dotted; # COMBINING DOT ABOVE
  0049; 0069 0307; 0049; 0049; lt More_Above; # LATIN CAPITAL LETTER I
  00CC; 0069 0307 0300; 00CC; 00CC; lt; # LATIN CAPITAL LETTER I WITH GRAVE
  0130; 0069; 0130; 0130; tr; # LATIN CAPITAL LETTER I WITH DOT ABOVE
  0307; ; 0307; 0307; tr After_I; # COMBINING DOT ABOVE
  0049; 0131; 0049; 0049; tr Not_Before_Dot; # LATIN CAPITAL LETTER I
  0069; 0069; 0130; 0130; tr; # LATIN SMALL LETTER I
  """

const ascii_folds = ascii_lines((capital, small) => "{capital}; C; {small};\n")

const other_folds = """
  0049; T; 0131; # LATIN CAPITAL LETTER I
  00C9; C; 00E9; # LATIN CAPITAL LETTER E WITH ACUTE
  00CC; C; 00EC; # LATIN CAPITAL LETTER I WITH GRAVE
  00DF; F; 0073 0073; # LATIN SMALL LETTER SHARP S
  0130; F; 0069 0307; # LATIN CAPITAL LETTER I WITH DOT ABOVE
  0130; T; 0069; # LATIN CAPITAL LETTER I WITH DOT ABOVE
  0345; C; 03B9; # COMBINING GREEK YPOGEGRAMMENI
  0386; C; 03AC; # GREEK CAPITAL LETTER ALPHA WITH TONOS
  0390; F; 03B9 0308 0301; # GREEK SMALL LETTER IOTA WITH DIALYTIKA AND TONOS
  1E9E; F; 0073 0073; # LATIN CAPITAL LETTER SHARP S
  1E9E; S; 00DF; # LATIN CAPITAL LETTER SHARP S
  1FB3; F; 03B1 03B9; # GREEK SMALL LETTER ALPHA WITH YPOGEGRAMMENI
  """

const case_folding = "# <code>; <status>; <mapping>; # <name>\n\n{ascii_folds}{other_folds}"

const derived_core_properties = """
  0041..005A ; Cased
  0061..007A ; Cased
  00D8..00F6 ; Cased
  00F8..01BA ; Cased
  01C4..0293 ; Cased
  0345       ; Cased
  0386       ; Cased
  038E..03A1 ; Cased
  03A3..03F5 ; Cased
  10D0..10FA ; Cased
  1F80..1FB4 ; Cased
  FB00..FB06 ; Cased
  0027       ; Case_Ignorable # APOSTROPHE
  002E       ; Case_Ignorable
  0300..036F ; Case_Ignorable
  094D       ; InCB; Linker
  """

pub const files = ucd.Files {
  unicode_data,
  special_casing,
  case_folding,
  derived_core_properties,
  prop_list: "0069..006A ; Soft_Dotted",
}

pub const cases = CaseTable(ucd.rules(files))
pub const words = ucd.words(files)
