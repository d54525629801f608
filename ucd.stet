// Reads rules from the files of the Unicode Character Database (UCD).

pub module

must not panic

import ./formats/records { Record }
import ./formats/special_casing { Properties }
import ./lettercase { CharSet, Language, Rule, Words }

pub type InvalidLine = records.InvalidLine
pub type Problem = records.Problem

// DerivedCoreProperties.txt gives this property to no character.
pub data MissingProperty { name: Text }

MissingProperty is Shown {
  fn text(self) -> Text {
    "titlecasing needs {@name}, which the files give to no character"
  }
}

// The contents of five files from one version of the database. Excerpts will do.
pub data Files {
  unicode_data: Str,             // UnicodeData.txt
  special_casing: Str,           // SpecialCasing.txt
  case_folding: Str,             // CaseFolding.txt
  derived_core_properties: Str,  // DerivedCoreProperties.txt
  prop_list: Str,                // PropList.txt
}

// Columns of UnicodeData.txt.
const category_column = 2
const combining_class_column = 3
const upper_column = 12
const lower_column = 13
const title_column = 14

// The mapping's column in CaseFolding.txt.
const fold_column = 2

// Canonical combining classes.
const base_class: u8 = 0
const above_class: u8 = 230

const iota_subscript = '\u{345}'

const turkic_languages: List<Language> = [Language("tr"), Language("az")]

// Reads the rules for uppercase, lowercase, titlecase and folding.
pub fn rules(files: Files) -> List<Rule> fails InvalidLine {
  claim terminates

  characters = records.parse("UnicodeData.txt", files.unicode_data, last_column: title_column)
  derived = records.parse("DerivedCoreProperties.txt", files.derived_core_properties)
  properties = Properties {
    cased: with_property(derived, "Cased"),
    case_ignorable: with_property(derived, "Case_Ignorable"),
    soft_dotted: with_property(records.parse("PropList.txt", files.prop_list), "Soft_Dotted"),
    marks_above: with_class(characters, class => class == above_class),
    other_marks: with_class(characters, class => class != base_class and class != above_class),
  }

  // A special mapping overrides a simple one by coming later.
  simple = simple_rules(characters)
  special = special_casing.rules(files.special_casing, properties)
  keep_iota_subscript(simple + special) + fold_rules(files.case_folding)
}

// Reads what titlecasing takes for a word. The letters are the cased characters and the decimal
// digits, and the marks are the case-ignorable characters. There are no pairs.
pub fn words(files: Files) -> Words fails InvalidLine | MissingProperty {
  claim terminates

  characters = records.parse("UnicodeData.txt", files.unicode_data, last_column: title_column)
  derived = records.parse("DerivedCoreProperties.txt", files.derived_core_properties)
  digits = characters.filter(record => record.field(category_column) == "Nd")
  letters = with_needed_property(derived, "Cased").union(characters_of(digits))
  Words(letters, with_needed_property(derived, "Case_Ignorable"))
}

// Reads the contents of CaseFolding.txt as full folding, in which ß becomes ss.
pub fn fold_rules(case_folding: Str) -> List<Rule> fails InvalidLine {
  claim terminates

  var found = List<Rule>()
  for record in records.parse("CaseFolding.txt", case_folding, last_column: fold_column) {
    rule = Rule.fold(record.char(0), record.sequence(fold_column))

    // A line with no mapping would otherwise delete its character.
    if rule.to.is_empty() { fail record.error(:too_few_fields) }
    match record.field(1) {
      "C" | "F" => found.push(rule)
      "T" => found.append(turkic_languages.map(language => rule.only_in(language)))
      "S" => {}  // This is the one-character alternative to an F line.
      status => fail record.error(:invalid_field(status))
    }
  }

  found
}

// In UnicodeData.txt, an empty mapping means that the character has none.
fn simple_rules(characters: [Record]) -> List<Rule> {
  var found = List<Rule>()
  for record in characters {
    upper = record.sequence(upper_column)
    lower = record.sequence(lower_column)

    // If a titlecase mapping were lost, an uppercase one would take its place.
    title =
      record.sequence(title_column, if_cut: if upper.is_empty() { :accept_empty } else { :refuse })
    if not upper.is_empty() { found.push(Rule.upper(record.char(0), upper)) }
    if not lower.is_empty() { found.push(Rule.lower(record.char(0), lower)) }
    if not title.is_empty() { found.push(Rule.title(record.char(0), title)) }
  }

  found
}

// The files capitalize a separate iota subscript as a full iota, which would put a second capital
// in a word's start. So each of its uppercase rules is overridden by a titlecase rule that keeps
// it.
fn keep_iota_subscript(take mappings: List<Rule>) -> List<Rule> {
  mappings.retain(rule => not (rule.from == iota_subscript and rule.operation == :title))
  uppers = mappings.filter(rule => rule.from == iota_subscript and rule.operation == :upper)
  mappings + uppers.map(rule => Rule { ..rule, operation: :title, to: "{iota_subscript}" })
}

fn with_property(lines: [Record], name: Str) -> CharSet {
  characters_of(lines.filter(record => record.field(1, if_cut: :accept) == name))
}

// An empty property usually means that the wrong file was passed, and would give wrong answers.
fn with_needed_property(lines: [Record], name: Str) -> CharSet {
  found = with_property(lines, name)
  if found.is_empty() { fail MissingProperty { name } }
  found
}

fn with_class(characters: [Record], is_wanted: fn(u8) -> Bool) -> CharSet {
  characters_of(characters.filter(record => is_wanted(combining_class(record))))
}

fn characters_of(lines: [Record]) -> CharSet {
  CharSet.of_ranges(lines.map(record => record.range(0)))
}

fn combining_class(record: Record) -> u8 {
  field = record.field(combining_class_column)
  if field.parse_digits(10) is some(number) and u8.of(number) is some(class) { return class }
  fail record.error(:invalid_field(field))
}
