// Reads Unicode's files when they've been cut short, as by a download that stopped.

import lettercase { Rule }
import lettercase/ucd
import ./support/failures { failure_of }

// These lines are laid out as in the real files.
const unicode_data = """
  0307;COMBINING DOT ABOVE;Mn;230;NSM;;;;;N;NON-SPACING DOT ABOVE;;;;
  0041;LATIN CAPITAL LETTER A;Lu;0;L;;;;;N;;;;0061;
  0061;LATIN SMALL LETTER A;Ll;0;L;;;;;N;;;0041;;0041
  10428;DESERET SMALL LETTER LONG I;Ll;0;L;;;;;N;;;10400;;10400
  10400;DESERET CAPITAL LETTER LONG I;Lu;0;L;;;;;N;;;;10428;
  """

const special_casing = """
  00DF; 00DF; 0053 0073; 0053 0053; # LATIN SMALL LETTER SHARP S
  03A3; 03C2; 03A3; 03A3; Final_Sigma; # GREEK CAPITAL LETTER SIGMA
  0307; 0307; ; ; lt After_Soft_Dotted; # COMBINING DOT ABOVE
  0049; 0131; 0049; 0049; tr Not_Before_Dot; # LATIN CAPITAL LETTER I
  """

const case_folding = """
  0049; C; 0069; # LATIN CAPITAL LETTER I
  0049; T; 0131; # LATIN CAPITAL LETTER I
  00DF; F; 0073 0073; # LATIN SMALL LETTER SHARP S
  10400; C; 10428; # DESERET CAPITAL LETTER LONG I
  """

const whole = ucd.Files {
  unicode_data,
  special_casing,
  case_folding,
  derived_core_properties: "0041..005A ; Cased\n0300..036F ; Case_Ignorable",
  prop_list: "0069..006A ; Soft_Dotted",
}

test "a Turkish line that's cut before its language doesn't become a general rule" {
  cut = ucd.Files { ..whole, special_casing: "0049; 0131; 0049; 0049;" }
  expect failure_of(() => ucd.rules(cut))
    == "SpecialCasing.txt:1: the file stops inside this line. If the line is whole, add a line break"
}

test "a mapping that's cut in two is refused" {
  cut = each("00DF; F; 0073", "0041; C; 006")
  expect ucd.fold_rules(cut) fails ucd.InvalidLine { line: 1, problem: :cut_short, .. }
}

test "a line that stops in its titlecase mapping is refused, so uppercase never takes its place" {
  line = "10D0;GEORGIAN LETTER AN;Ll;0;L;;;;;N;;;1C90;;{each("", " ", "10", "10D0")}"
  expect ucd.rules(ucd.Files { ..whole, unicode_data: line }) fails ucd.InvalidLine {
    line: 1,
    problem: :cut_short,
    ..,
  }
}

test "a titlecase mapping that's cut in two is refused, even with no uppercase one" {
  line = "01C4;LATIN CAPITAL LETTER DZ WITH CARON;Lu;0;L;;;;;N;;;;01C6;01C"
  expect ucd.rules(ucd.Files { ..whole, unicode_data: line }) fails ucd.InvalidLine {
    line: 1,
    problem: :cut_short,
    ..,
  }
}

fn cuts(contents: Str) -> List<Text> {
  ["\n", "\r\n", "\r"].flat_map(ending => {
    file = "{contents}\n".replace("\n", ending)
    List.filled_by(file.size + 1, size => "{file[..size]}")
  })
}

// The sets in a rule's conditions are left out, since they shrink with the lines that are missing.
fn outline(rule: Rule) -> Text {
  "{rule.operation} {rule.from} to {rule.to} in {rule.language} if {rule.conditions.size}"
}

fn refuses_or_invents_nothing(cut: ucd.Files) -> Bool {
  rules = ucd.rules(cut) catch _ { return true }
  Set.of(ucd.rules(whole).map(outline)).has_all(Set.of(rules.map(outline)))
}

test "wherever a file is cut, it gives no rule that the whole file doesn't" {
  for cut in cuts(unicode_data) {
    expect refuses_or_invents_nothing(ucd.Files { ..whole, unicode_data: cut })
  }

  for cut in cuts(special_casing) {
    expect refuses_or_invents_nothing(ucd.Files { ..whole, special_casing: cut })
  }

  for cut in cuts(case_folding) {
    expect refuses_or_invents_nothing(ucd.Files { ..whole, case_folding: cut })
  }
}

test "a file of whole lines is read the same with or without its last line break" {
  ending = each("\n", "\r\n", "\r")
  ended = ucd.Files {
    unicode_data: "{whole.unicode_data}{ending}",
    special_casing: "{whole.special_casing}{ending}",
    case_folding: "{whole.case_folding}{ending}",
    derived_core_properties: "{whole.derived_core_properties}{ending}",
    prop_list: "{whole.prop_list}{ending}",
  }

  expect ucd.rules(ended) == ucd.rules(whole)
}
