// Builds a small table by hand, and converts German, Turkish and Greek with it.

import lettercase { CaseTable, CharSet, Condition, Language, Rule }

// Pairs each capital with the small letter in the same position.
fn alphabet(capitals: Str, small_letters: Str) -> List<Rule> {
  smalls = small_letters.char_list()
  var rules = List<Rule>()
  for at, capital in capitals.char_list() {
    small = smalls[at]
    rules.push(Rule.upper(small, "{capital}"))
    rules.push(Rule.lower(capital, "{small}"))
    rules.push(Rule.fold(capital, "{small}"))
  }

  rules
}

fn main() {
  turkish = Language("tr")
  letters = CharSet.of("Ά").union(CharSet.range('Έ', 'ώ'))
  ends_word = Condition.ends_word(letters, CharSet.range('\u{300}', '\u{36f}'))
  latin = alphabet("ABCDEFGHIJKLMNOPQRSTUVWXYZ", "abcdefghijklmnopqrstuvwxyz")
  greek = alphabet("ΑΒΓΔΕΖΗΘΙΚΛΜΝΞΟΠΡΣΤΥΦΧΨΩΆΈΉΊΌΎΏΪΫ", "αβγδεζηθικλμνξοπρστυφχψωάέήίόύώϊϋ")
  special: List<Rule> = [
    Rule.upper('ß', "SS"),
    Rule.fold('ß', "ss"),
    Rule.lower('Σ', "ς").when(ends_word),
    Rule.upper('ς', "Σ"),
    Rule.fold('ς', "σ"),
  ]
  dotted_and_dotless = alphabet("İI", "iı").map(rule => rule.only_in(turkish))
  cases = CaseTable(latin + greek + special + dotted_and_dotless)

  Console.print(cases.upper("Straße"))                                // STRASSE
  Console.print(cases.upper("izmir"))                                 // IZMIR
  Console.print(cases.upper("izmir", turkish))                        // İZMİR
  Console.print(cases.lower("ISPARTA", Language("tr-TR")))            // ısparta
  Console.print(cases.lower("ΣΟΦΟ\u{301}Σ"))                          // σοφός
  Console.print(cases.lower("ΠΡΟΣΌΝ"))                                // προσόν
  Console.print("{cases.equals_ignoring_case("Straße", "STRASSE")}")  // true
}
