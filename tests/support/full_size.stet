// Generates five files with about as many lines and rules as Unicode's own. Their data is the
// `unicode` library's, which has no combining classes, special titlecases or languages.

import unicode
import lettercase/ucd

pub data FullSize {
  unicode_data: Text,
  special_casing: Text,
  case_folding: Text,
  derived_core_properties: Text,
  prop_list: Text,
}

const derived_properties: List<Text> = [
  "Math", "Alphabetic", "Lowercase", "Uppercase", "Cased", "Case_Ignorable",
  "Changes_When_Lowercased", "Changes_When_Uppercased", "Changes_When_Titlecased",
  "Changes_When_Casefolded", "Changes_When_Casemapped", "ID_Start", "ID_Continue", "XID_Start",
  "XID_Continue", "Grapheme_Extend", "Grapheme_Base",
]

const turkic_folds = "0049; T; 0131;\n0130; T; 0069;\n"

const conditional_lines = """
  03A3; 03C2; 03A3; 03A3; Final_Sigma;
  0130; 0069; 0130; 0130; tr;
  0307; ; 0307; 0307; tr After_I;
  0049; 0131; 0049; 0049; tr Not_Before_Dot;
  0069; 0069; 0130; 0130; tr;

  """

pub fn FullSize.new() -> FullSize {
  chars = listed_chars()
  FullSize {
    unicode_data: chars.map(character_line).join(""),
    special_casing: chars.filter_map(special_line).join("") + conditional_lines,
    case_folding: chars.filter_map(fold_line).join("") + turkic_folds,
    derived_core_properties: derived_properties.map(property_lines).join(""),
    prop_list: property_lines("Soft_Dotted"),
  }
}

pub fn FullSize.files(self) -> ucd.Files {
  ucd.Files {
    unicode_data: @unicode_data,
    special_casing: @special_casing,
    case_folding: @case_folding,
    derived_core_properties: @derived_core_properties,
    prop_list: @prop_list,
  }
}

// Unicode's file has only the two ends of each long run of ideographs or syllables.
fn listed_chars() -> List<Char> {
  var chars = List<Char>()
  for code in u32(0)..=0x10ffff {
    char = Char.of(code) else continue
    if unicode.category(char) is :unassigned | :private_use { continue }
    if unicode.script(char) is not :han | :hangul { chars.push(char) }
  }

  chars
}

// A mapping that changes nothing is left empty. Titlecase is the exception if there's an uppercase
// mapping, which would otherwise take its place.
fn character_line(char: Char) -> Text {
  code = hex("{char}")
  upper = hex("{unicode.upper_char(char)}")
  lower = hex("{unicode.lower_char(char)}")
  title = hex("{unicode.title_char(char)}")
  mappings = [
    if upper == code { "" } else { upper },
    if lower == code { "" } else { lower },
    if title == code and upper == code { "" } else { title },
  ]
  "{code};CHARACTER {code};{unicode.category(char).label};0;L;;;;;N;;;{mappings.join(";")}\n"
}

// The library has only simple titlecase mappings, so these lines repeat those.
fn special_line(char: Char) -> Text? {
  upper = unicode.upper("{char}")
  lower = unicode.lower("{char}")
  if upper == "{unicode.upper_char(char)}" and lower == "{unicode.lower_char(char)}" { return none }
  "{hex("{char}")}; {hex(lower)}; {hex("{unicode.title_char(char)}")}; {hex(upper)};\n"
}

fn fold_line(char: Char) -> Text? {
  folded = unicode.fold_full("{char}")
  if folded == "{char}" { none } else { "{hex("{char}")}; F; {hex(folded)};\n" }
}

fn property_lines(name: Str) -> Text {
  ends = unicode.property_ranges(name) else panic("{name} is a standard property")
  ends.chunks(2).map(range => "{range[0].hex(4)}..{range[1].hex(4)} ; {name}\n").join("")
}

fn hex(text: Str) -> Text { text.char_list().map(char => Int(char).hex(4)).join(" ") }
