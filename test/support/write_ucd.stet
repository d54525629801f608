// Writes five files into a folder, with about as many rules as Unicode's own give. Their data is
// the `unicode` library's, which has no combining classes, special titlecases or languages.

import io
import unicode

const derived_properties: List<Text> = [
  "Math", "Alphabetic", "Lowercase", "Uppercase", "Cased", "Case_Ignorable",
  "Changes_When_Lowercased", "Changes_When_Uppercased", "Changes_When_Titlecased",
  "Changes_When_Casefolded", "Changes_When_Casemapped", "ID_Start", "ID_Continue", "XID_Start",
  "XID_Continue", "Grapheme_Extend", "Grapheme_Base",
]

const conditional_lines = """
  03A3; 03C2; 03A3; 03A3; Final_Sigma;
  0130; 0069; 0130; 0130; tr;
  0307; ; 0307; 0307; tr After_I;
  0049; 0131; 0049; 0049; tr Not_Before_Dot;
  0069; 0069; 0130; 0130; tr;
  """

fn hex(text: Str) -> Text { text.char_list().map(char => Int(char).hex(4)).join(" ") }

fn simple_mapping(from: Char, to: Char) -> Text {
  if from == to { "" } else { hex("{to}") }
}

fn property_lines(name: Str) -> Text {
  ends = unicode.property_ranges(name) else panic("{name} is a standard property")
  ends.chunks(2).map(range => "{range[0].hex(4)}..{range[1].hex(4)} ; {name}\n").join("")
}

// Unicode's file has only the two ends of each long run of ideographs or syllables.
fn has_own_line(char: Char) -> Bool {
  unicode.category(char) is not :unassigned | :private_use
    and unicode.script(char) is not :han | :hangul
}

fn main() {
  [folder] = Env.args() else panic("usage: write_ucd FOLDER")
  var unicode_data = "", special_casing = "", case_folding = "0049; T; 0131;\n0130; T; 0069;\n"
  for number in u32(0)..=0x10ffff {
    char = Char.of(number) else continue
    if not has_own_line(char) { continue }
    text = "{char}"
    code = hex(text)
    upper = simple_mapping(char, unicode.upper_char(char))
    lower = simple_mapping(char, unicode.lower_char(char))
    title = simple_mapping(char, unicode.title_char(char))
    category = unicode.category(char).label
    unicode_data.add("{code};CHARACTER {code};{category};0;L;;;;;N;;;{upper};{lower};{title}\n")

    folded = unicode.fold_full(text)
    if folded != text { case_folding.add("{code}; F; {hex(folded)};\n") }

    full_upper = unicode.upper(text)
    if full_upper.char_count() > 1 {
      special_casing.add("{code}; {hex(unicode.lower(text))}; {code}; {hex(full_upper)};\n")
    }
  }

  io.save("{folder}/UnicodeData.txt", unicode_data)
  io.save("{folder}/SpecialCasing.txt", "{special_casing}{conditional_lines}\n")
  io.save("{folder}/CaseFolding.txt", case_folding)
  io.save("{folder}/DerivedCoreProperties.txt", derived_properties.map(property_lines).join(""))
  io.save("{folder}/PropList.txt", property_lines("Soft_Dotted"))
}
