// Compares SpecialCasing.txt's contexts with a model of table 3-17 in the Unicode Standard, on
// every short text of characters that the contexts could confuse.

import lettercase { CaseTable }
import lettercase/ucd

table Sample     | char: Char | class: Int | is_cased: Bool | is_ignorable: Bool {
  capital_i      | 'I'        | 0          | true           | false
  small_i        | 'i'        | 0          | true           | false
  dotted_i       | 'İ'        | 0          | true           | false
  dotless_i      | 'ı'        | 0          | true           | false
  small_j        | 'j'        | 0          | true           | false
  space          | ' '        | 0          | false          | false
  apostrophe     | '\''       | 0          | false          | true
  overlay        | '\u{334}'  | 1          | false          | true
  dot_below      | '\u{323}'  | 220        | false          | true
  dot_above      | '\u{307}'  | 230        | false          | true
  diaeresis      | '\u{308}'  | 230        | false          | true
  iota_subscript | '\u{345}'  | 240        | true           | true
}

type Context = final_sigma | after_soft_dotted | more_above | before_dot | after_i

fn Sample.is_soft_dotted(self) -> Bool { self is :small_i | :small_j }

// Every sample lowercases to L and uppercases to U, where the listed conditions hold.
fn marking_table(condition_list: Str) -> CaseTable {
  var unicode_data = "", special_casing = "", derived_core_properties = "", prop_list = ""
  for sample in Sample.all {
    code = Int(sample.char).hex(4)
    unicode_data.add("{code};;;{sample.class};;;;;;;;;;;\n")
    special_casing.add("{code}; 004C; 0054; 0055; {condition_list};\n")
    if sample.is_cased { derived_core_properties.add("{code}; Cased\n") }
    if sample.is_ignorable { derived_core_properties.add("{code}; Case_Ignorable\n") }
    if sample.is_soft_dotted() { prop_list.add("{code}; Soft_Dotted\n") }
  }

  CaseTable(ucd.rules(ucd.Files {
    unicode_data,
    special_casing,
    case_folding: "",
    derived_core_properties,
    prop_list,
  }))
}

// An iota subscript is both cased and ignorable, and NOTES.md says that it's skipped.
fn reaches_letter(neighbors: [Sample]) -> Bool {
  neighbors.first_where(sample => not sample.is_ignorable) is some(nearest) and nearest.is_cased
}

// Looks for a character "with no intervening character of combining class 0 or 230".
fn reaches(neighbors: [Sample], is_wanted: fn(Sample) -> Bool) -> Bool {
  for sample in neighbors {
    if is_wanted(sample) { return true }
    if sample.class is 0 | 230 { return false }
  }

  false
}

fn Context.holds(self, text: [Sample], at: Int) -> Bool {
  earlier = text[..at].reversed()
  later = text[at + 1..]
  match self {
    :final_sigma => reaches_letter(earlier) and not reaches_letter(later)
    :after_soft_dotted => reaches(earlier, sample => sample.is_soft_dotted())
    :more_above => reaches(later, sample => sample.class == 230)
    :before_dot => reaches(later, sample => sample == :dot_above)
    :after_i => reaches(earlier, sample => sample == :capital_i)
  }
}

fn all_texts(size: Size) -> List<List<Sample>> {
  var texts: List<List<Sample>> = [[]]
  for _ in 0..size {
    texts = texts.flat_map(text => Sample.all.map(sample => text + [sample]))
  }

  texts
}

fn spell(text: [Sample]) -> Text { Text.from_chars(text.map(sample => sample.char)) }

fn marked(text: [Sample], mark: Char, is_marked: fn(Int) -> Bool) -> Text {
  Text.from_chars(List.filled_by(text.size, at => if is_marked(at) { mark } else { text[at].char }))
}

test "a context holds just where the standard says, and its negation everywhere else" {
  context = each(Context.all)
  plain = marking_table(context.name)
  negated = marking_table("Not_{context.name}")
  for text in all_texts(4) {
    expect plain.lower(spell(text)) == marked(text, 'L', at => context.holds(text, at))
    expect negated.upper(spell(text)) == marked(text, 'U', at => not context.holds(text, at))
  }
}

test "a line with two contexts needs both" {
  (first, second) = (each(Context.all), each(Context.all))
  (prefix, is_wanted) = each(("", true), ("Not_", false))
  cases = marking_table("{first.name} {prefix}{second.name}")
  for text in all_texts(3) {
    expect cases.lower(spell(text))
      == marked(text, 'L', at => first.holds(text, at) and second.holds(text, at) == is_wanted)
  }
}
