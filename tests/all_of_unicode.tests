// Reads files of full size that were generated from the `unicode` library, and compares the
// resulting table with that library's own conversions.

import lettercase { CaseTable, Words }
import unicode
import lettercase/ucd
import ./support/full_size { FullSize }

fn chars_with(property: Str) -> List<Char> {
  ends = unicode.property_ranges(property) else panic("the property is a standard one")
  var chars = List<Char>()
  for range in ends.chunks(2) {
    for code in range[0]..=range[1] {
      chars.push(Char.of(u32(code)) else panic("surrogates don't have this property"))
    }
  }

  chars
}

fn full_table() -> (CaseTable, Words) {
  generated = FullSize()
  (CaseTable(ucd.rules(generated.files())), ucd.words(generated.files()))
}

test "every letter and mark converts as the library says, on each side of a sigma" {
  (cases, _) = full_table()
  for char in chars_with("Cased") + chars_with("Case_Ignorable") + chars_with("P") {
    text = "{char}Σ Α{char}Σ ΑΣ{char} ΑΣ{char}Α"
    expect cases.upper(text) == unicode.upper(text)
    expect cases.lower(text) == unicode.lower(text)
    expect cases.fold(text) == unicode.fold_full(text)
  }
}

test "every letter, digit, mark and punctuation mark has its place in a titlecased word" {
  (cases, words) = full_table()
  marks = Set.of(chars_with("Case_Ignorable"))
  for letter in (chars_with("Cased") + chars_with("Nd")).filter(char => not marks.has(char)) {
    rest = unicode.lower("A{letter}A")
    expect cases.title("{letter}A{letter}A", words) == "{unicode.title_char(letter)}{rest}"
  }

  for mark in marks {
    expect cases.title("{mark}a{mark}B", words) == "{mark}A{mark}b"
  }

  for other in chars_with("P").filter(char => not marks.has(char)) {
    expect cases.title("a{other}b", words) == "A{other}B"
  }
}
