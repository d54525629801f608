// Titlecases names and headings by an excerpt of Unicode's files.

import lettercase { CaseTable, Language, Rule, TitleOptions }
import lettercase/ucd

const other_characters = """
  0031;DIGIT ONE;Nd;0;EN;;1;1;1;N;;;;;
  0032;DIGIT TWO;Nd;0;EN;;2;2;2;N;;;;;
  00B2;SUPERSCRIPT TWO;No;0;EN;<super> 0032;;2;2;N;;;;;
  0130;LATIN CAPITAL LETTER I WITH DOT ABOVE;Lu;0;L;0049 0307;;;;N;;;;0069;
  01C4;LATIN CAPITAL LETTER DZ WITH CARON;Lu;0;L;<compat> 0044 017D;;;;N;;;;01C6;01C5
  01C6;LATIN SMALL LETTER DZ WITH CARON;Ll;0;L;<compat> 0064 017E;;;;N;;;01C4;;01C5
  0300;COMBINING GRAVE ACCENT;Mn;230;NSM;;;;;N;;;;;
  0301;COMBINING ACUTE ACCENT;Mn;230;NSM;;;;;N;;;;;
  0307;COMBINING DOT ABOVE;Mn;230;NSM;;;;;N;;;;;
  0345;COMBINING GREEK YPOGEGRAMMENI;Mn;240;NSM;;;;;N;;;0399;;0399
  0394;GREEK CAPITAL LETTER DELTA;Lu;0;L;;;;;N;;;;03B4;
  039F;GREEK CAPITAL LETTER OMICRON;Lu;0;L;;;;;N;;;;03BF;
  03A3;GREEK CAPITAL LETTER SIGMA;Lu;0;L;;;;;N;;;;03C3;
  03A9;GREEK CAPITAL LETTER OMEGA;Lu;0;L;;;;;N;;;;03C9;
  03B1;GREEK SMALL LETTER ALPHA;Ll;0;L;;;;;N;;;0391;;0391
  0663;ARABIC-INDIC DIGIT THREE;Nd;0;AN;;3;3;3;N;;;;;
  10D7;GEORGIAN LETTER TAN;Ll;0;L;;;;;N;;;1C97;;10D7
  1FB3;GREEK SMALL LETTER ALPHA WITH YPOGEGRAMMENI;Ll;0;L;03B1 0345;;;;N;;;1FBC;;1FBC
  D800;<Non Private Use High Surrogate, First>;Cs;0;L;;;;;N;;;;;
  """

fn ascii_letters() -> Text {
  var lines = ""
  for code in 0x41..=0x5a {
    (capital, small) = (code.hex(4), (code + 0x20).hex(4))
    lines.add("{capital};;Lu;0;L;;;;;N;;;;{small};\n{small};;Ll;0;L;;;;;N;;;{capital};;{capital}\n")
  }

  lines
}

const unicode_data = "{ascii_letters()}{other_characters}\n"

const special_casing = """
  FB01; FB01; 0046 0069; 0046 0049; # LATIN SMALL LIGATURE FI
  1FB3; 1FB3; 1FBC; 0391 0399; # GREEK SMALL LETTER ALPHA WITH YPOGEGRAMMENI
  03A3; 03C2; 03A3; 03A3; Final_Sigma; # GREEK CAPITAL LETTER SIGMA
  0307; 0307; ; ; lt After_Soft_Dotted; # COMBINING DOT ABOVE
  0049; 0069 0307; 0049; 0049; lt More_Above; # LATIN CAPITAL LETTER I
  0130; 0069; 0130; 0130; tr; # LATIN CAPITAL LETTER I WITH DOT ABOVE
  0307; ; 0307; 0307; tr After_I; # COMBINING DOT ABOVE
  0049; 0131; 0049; 0049; tr Not_Before_Dot; # LATIN CAPITAL LETTER I
  0069; 0069; 0130; 0130; tr; # LATIN SMALL LETTER I
  """

const derived_core_properties = """
  0041..005A ; Cased
  0061..007A ; Cased
  00F8..01BA ; Cased
  01C4..0293 ; Cased
  0345       ; Cased
  038E..03A1 ; Cased
  03A3..03F5 ; Cased
  10D0..10FA ; Cased
  1F80..1FB4 ; Cased
  FB00..FB06 ; Cased
  0027       ; Case_Ignorable
  002E       ; Case_Ignorable
  0300..036F ; Case_Ignorable
  """

const files = ucd.Files {
  unicode_data,
  special_casing,
  case_folding: "",
  derived_core_properties,
  prop_list: "0069..006A ; Soft_Dotted",
}

const cases = CaseTable(ucd.rules(files))
const words = ucd.words(files)

fn title(text: Str, tag: Str = "") -> Text { cases.title(text, words, Language(tag)) }

test "titlecase isn't always uppercase" {
  expect title("\u{1c6}ungla \u{fb01}sh \u{1fb3}δω თბილისი")
    == "\u{1c5}ungla Fish \u{1fbc}δω თბილისი"
  expect title("\u{1c4}UNGLA") == "\u{1c5}ungla"
}

expect title("ΩΣ ΟΔΟΣ") == "Ως Οδος"
expect title("") == ""

test "words are made of cased characters and decimal digits, with ignorable ones skipped" {
  expect title("don't 'quote' JEAN-LUC 21ST e.g. 猫cat") == "Don't 'Quote' Jean-Luc 21st E.g. 猫Cat"
  expect title("\u{663}A ²a \u{345}a") == "\u{663}a ²A \u{345}A"
}

test "a digit is a letter only for titlecasing, and not for a final sigma" {
  expect title("1Σ ΩΣ1") == "1σ Ως1"
}

test "Turkish keeps its dots" {
  expect title("istanbul IRMAK DİYARBAKIR", "tr-TR") == "İstanbul Irmak Diyarbakır"
  expect title("istanbul", "en") == "Istanbul"
}

test "separate marks are capitalized with their letter" {
  expect title("e\u{301}COLE") == "E\u{301}cole"
  expect title("I\u{307}ZMİR", "tr") == "I\u{307}zmir"
  expect title("i\u{307}\u{300}R", "lt") == "I\u{300}r"
  expect title("α\u{345}δω") == "\u{391}\u{345}δω"
}

test "the Dutch pair has to be named" {
  with_ij = words.with_pair('i', 'j', Language("nl"))
  expect cases.title("ijssel IJMUIDEN bijna i'j", with_ij, Language("nl-BE"))
    == "IJssel IJmuiden Bijna I'j"
  expect cases.title("ijssel", with_ij, Language("de")) == "Ijssel"
  expect title("ijssel", "nl") == "Ijssel"
}

test "a heading can keep its capitals, or have just its first word capitalized" {
  (options, expected) = each(
    (TitleOptions {}, "«The Nasa Years»"),
    (TitleOptions { first_word_only: true }, "«The nasa years»"),
    (TitleOptions { keep_rest: true }, "«The NASA Years»"),
    (TitleOptions { first_word_only: true, keep_rest: true }, "«The NASA years»"),
  )
  expect cases.title("«the NASA years»", words, options: options) == expected
}

test "a number can be the first word" {
  options = TitleOptions { first_word_only: true }
  expect cases.title("21st place", words, options: options) == "21st place"
}

expect title("tale of McDonald") == "Tale Of Mcdonald"

test "a language's uppercase rule beats Unicode's general titlecase one" {
  extended = CaseTable(ucd.rules(files) + [Rule.upper('i', "İ").only_in(Language("crh"))])
  expect extended.title("iş", words, Language("crh")) == "İş"
  expect extended.title("iş", words, Language("en")) == "Iş"
}
