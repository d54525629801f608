// Reads rules from the files of the Unicode Character Database (UCD).

pub module

must not panic

import ./formats/case_folding as case_folding_file
import ./formats/properties { DerivedProperties }
import ./formats/records
import ./formats/special_casing { ContextSets }
import ./formats/unicode_data { UnicodeData }
import ./lettercase { Rule, Words }

pub type InvalidLine = records.InvalidLine
pub type Problem = records.Problem

// DerivedCoreProperties.txt gives the property in its `name` to no character.
pub type MissingProperty = properties.MissingProperty

// The contents of five files from one version of the database. Excerpts will do.
pub data Files {
  unicode_data: Str,             // UnicodeData.txt
  special_casing: Str,           // SpecialCasing.txt
  case_folding: Str,             // CaseFolding.txt
  derived_core_properties: Str,  // DerivedCoreProperties.txt
  prop_list: Str,                // PropList.txt
}

// Reads the rules for uppercase, lowercase, titlecase and folding.
pub fn rules(files: Files) -> List<Rule> fails InvalidLine {
  claim terminates

  (characters, derived) = parse_characters(files)
  sets = ContextSets {
    cased: derived.cased(),
    case_ignorable: derived.case_ignorable(),
    soft_dotted: properties.soft_dotted(files.prop_list),
    marks_above: characters.marks_above(),
    other_marks: characters.other_marks(),
  }

  // A special mapping overrides a simple one by coming later.
  simple = characters.rules()
  special = special_casing.rules(files.special_casing, sets)
  keep_iota_subscript(simple + special) + fold_rules(files.case_folding)
}

// Reads what titlecasing takes for a word. The letters are the cased characters and the decimal
// digits, and the marks are the case-ignorable characters. There are no pairs.
pub fn words(files: Files) -> Words fails InvalidLine | MissingProperty {
  claim terminates

  (characters, derived) = parse_characters(files)
  digits = characters.only_digits()
  letters = derived.cased().needed().union(digits.chars())
  Words(letters, derived.case_ignorable().needed())
}

// Reads the contents of CaseFolding.txt as full folding, in which ß becomes ss.
pub fn fold_rules(case_folding: Str) -> List<Rule> fails InvalidLine {
  claim terminates

  case_folding_file.rules(case_folding)
}

// These two files say what kind each character is, which both rules and words depend on.
fn parse_characters(files: Files) -> (UnicodeData, DerivedProperties) {
  (UnicodeData(files.unicode_data), DerivedProperties(files.derived_core_properties))
}

const iota_subscript = '\u{345}'

// The files capitalize a separate iota subscript as a full iota, which would put a second capital
// in a word's start. So each of its uppercase rules is overridden by a titlecase rule that keeps
// it.
fn keep_iota_subscript(take mappings: List<Rule>) -> List<Rule> {
  mappings.retain(rule => not (rule.from == iota_subscript and rule.operation == :title))
  uppers = mappings.filter(rule => rule.from == iota_subscript and rule.operation == :upper)
  mappings + uppers.map(rule => Rule { ..rule, operation: :title, to: "{iota_subscript}" })
}
