expect Language("") == Language.general()
expect "{Language("az_Latn_AZ")}" == "az-latn-az"

test "a language is the same however it's spelled" {
  expect Language(each("TR-tr", "tr_TR", "tr_TR.UTF-8", "tr_TR@euro")) == Language("tr-TR")
}

test "a malformed tag is refused" {
  tag = each(" tr", "tr-", "-", "tr--TR", "tr,en;q=0.8", "türkçe", ".UTF-8")
  expect Language(tag) fails InvalidLanguage { .. }
}

test "a language is covered by itself and by wider ones" {
  expect Language(each("", "de", "de-CH", "de-CH-1996")).covers(Language("de-CH-1996"))
}

test "a language isn't covered by a narrower or a different one" {
  expect not Language(each("de-CH-1996", "de-AT", "fr", "fr-CH")).covers(Language("de-CH"))
  expect not Language("de").covers(Language.general())
}

test "Turkish doesn't cover Taroko, whose tag only starts the same" {
  expect not Language("tr").covers(Language("trv"))
}

test "a refusal names the tag" {
  message = "{Language("tr,en")}" catch error { "{error}" }
  expect message == `"tr,en" isn't a language tag such as tr or de-CH`
}

// Reads a tag one character at a time, and returns its standard spelling if it's well formed.
fn model_spelling(tag: Str) -> Text? {
  var spelling = "", needs_subtag = not tag.is_empty()
  for char in tag.chars {
    match char {
      '.' | '@' => break
      '-' | '_' if not needs_subtag => spelling.push('-')
      'a'..='z' | 'A'..='Z' | '0'..='9' => spelling.push_char(char.lower_ascii())
      else => return none
    }

    needs_subtag = spelling.ends_with("-")
  }

  if needs_subtag { none } else { spelling }
}

fn spelling_of(tag: Str) -> Text? {
  language = Language(tag) catch _ { return none }
  "{language}"
}

test "every tag of up to five pieces is read as the model reads it" {
  pieces = ["", "t", "R", "9", "-", "_", ".", "@", ",", "İ"]
  var tags: List<Text> = [""]
  for _ in 0..5 {
    tags = tags.flat_map(tag => pieces.map(piece => "{tag}{piece}"))
  }

  for tag in tags { expect spelling_of(tag) == model_spelling(tag) }
}

test "each Latin-1 character in a tag is read as the model reads it" {
  for code in 0..=255 {
    tag = "az-Latn-AZ-x{Char(u8(code))}y"
    expect spelling_of(tag) == model_spelling(tag)
  }
}
