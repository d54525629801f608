expect Language("") == Language.general()
expect "{Language("az_Latn_AZ")}" == "az-latn-az"

test "a language is the same however it's spelled" {
  expect Language(each("TR-tr", "tr_TR", "tr_TR.UTF-8", "tr_TR@euro")) == Language("tr-TR")
}

test "a malformed tag is refused" {
  tag = each(" tr", "tr-", "-", "tr--TR", "tr,en;q=0.8", "türkçe", ".UTF-8")
  expect Language(tag) fails InvalidLanguage { .. }
}

test "a language is covered by itself and by wider ones" {
  expect Language(each("", "de", "de-CH", "de-CH-1996")).covers(Language("de-CH-1996"))
}

test "a language isn't covered by a narrower or a different one" {
  expect not Language(each("de-CH-1996", "de-AT", "fr", "fr-CH")).covers(Language("de-CH"))
  expect not Language("de").covers(Language.general())
}

test "Turkish doesn't cover Taroko, whose tag only starts the same" {
  expect not Language("tr").covers(Language("trv"))
}
