// Writes full-sized Unicode files from the `unicode` library, reads them back, and compares the
// resulting table with that library's own conversions.

import lettercase { CaseTable, Words }
import unicode
import lettercase/ucd

fn chars_with(property: Str) -> List<Char> {
  ends = unicode.property_ranges(property) else panic("the property is a standard one")
  var chars = List<Char>()
  for range in ends.chunks(2) {
    for code in range[0]..=range[1] {
      chars.push(Char.of(u32(code)) else panic("surrogates don't have this property"))
    }
  }

  chars
}

fn hex(text: Str) -> Text { text.char_list().map(char => Int(char).hex(4)).join(" ") }

// The library has only simple titlecase mappings, so the special lines repeat those.
fn full_table() -> (CaseTable, Words) {
  var unicode_data = "", case_folding = "", derived_core_properties = ""
  var special_casing = "03A3; 03C2; 03A3; 03A3; Final_Sigma;\n"
  for char in chars_with("Cased") {
    text = "{char}"
    code = hex(text)
    simple_upper = hex("{unicode.upper_char(char)}")
    simple_lower = hex("{unicode.lower_char(char)}")
    title = hex("{unicode.title_char(char)}")
    unicode_data.add("{code};;;0;;;;;;;;;{simple_upper};{simple_lower};{title}\n")
    case_folding.add("{code}; F; {hex(unicode.fold_full(text))};\n")

    upper = hex(unicode.upper(text))
    lower = hex(unicode.lower(text))
    if upper != simple_upper or lower != simple_lower {
      special_casing.add("{code}; {lower}; {title}; {upper};\n")
    }
  }

  for char in chars_with("Nd") { unicode_data.add("{hex("{char}")};;Nd;0;;;;;;;;;;;\n") }

  for property in ["Cased", "Case_Ignorable"] {
    for char in chars_with(property) {
      derived_core_properties.add("{hex("{char}")}; {property}\n")
    }
  }

  files = ucd.Files {
    unicode_data,
    special_casing,
    case_folding,
    derived_core_properties,
    prop_list: "",
  }

  (CaseTable(ucd.rules(files)), ucd.words(files))
}

test "every letter and mark converts as the library says, on each side of a sigma" {
  (cases, _) = full_table()
  for char in chars_with("Cased") + chars_with("Case_Ignorable") + chars_with("P") {
    text = "{char}Σ Α{char}Σ ΑΣ{char} ΑΣ{char}Α"
    expect cases.upper(text) == unicode.upper(text)
    expect cases.lower(text) == unicode.lower(text)
    expect cases.fold(text) == unicode.fold_full(text)
  }
}

test "every letter, digit, mark and punctuation mark has its place in a titlecased word" {
  (cases, words) = full_table()
  marks = Set.of(chars_with("Case_Ignorable"))
  for letter in (chars_with("Cased") + chars_with("Nd")).filter(char => not marks.has(char)) {
    rest = unicode.lower("A{letter}A")
    expect cases.title("{letter}A{letter}A", words) == "{unicode.title_char(letter)}{rest}"
  }

  for mark in marks {
    expect cases.title("{mark}a{mark}B", words) == "{mark}A{mark}b"
  }

  for other in chars_with("P").filter(char => not marks.has(char)) {
    expect cases.title("a{other}b", words) == "A{other}B"
  }
}
