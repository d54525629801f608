// Language tags, and which language's rules reach which text.

// The subtags are in lowercase, so that `tr-TR` and `TR_tr` are the same language.
pub type Language { subtags: List<Text> }

Language is Equal

pub data InvalidLanguage { tag: Text }

InvalidLanguage is Shown {
  fn text(self) -> Text { "\"{@tag}\" isn't a language tag such as tr or de-CH" }
}

Language is Shown {
  fn text(self) -> Text { @subtags.join("-") }
}

// No language in particular. Its rules are the general ones, which cover every language.
pub fn Language.general() -> Language {
  claim result.is_general()

  Language { subtags: [] }
}

// Reads a tag such as `tr` or `az-Latn-AZ`, or a POSIX locale such as `tr_TR.UTF-8`. An empty tag
// is the general language. A malformed one, such as `tr,en`, is refused, since it would otherwise
// match no rules and silently get the general ones.
pub fn Language.new(tag: Str) -> Language fails InvalidLanguage {
  claim terminates

  // No tag silently turns into the general language, or into a wider one than it names.
  claim if succeeds { result.specificity() == subtag_count(tag) }

  // A plain code, such as `TR`, is always accepted.
  claim if not tag.is_empty() and tag.bytes.all(byte => byte.is_letter()) {
    succeeds and result.subtags == [tag.lower_ascii()]
  }

  if tag.is_empty() { return Language.general() }

  (name, _) = tag.cut_in(locale_suffix_starts)
  subtags = name.split_in(subtag_separators)
  if not subtags.all(is_subtag) { fail InvalidLanguage { tag } }
  Language { subtags: subtags.map(subtag => subtag.lower_ascii()) }
}

spec fn subtag_count(tag: [u8]) -> Int {
  if tag.is_empty() { return 0 }
  end = tag.find_where(byte => byte is '.' | '@') else tag.size
  1 + tag[..end].count(byte => byte is '-' | '_')
}

pub const subtag_separators = ascii_set("-_")
const locale_suffix_starts = ascii_set(".@")

fn is_subtag(text: Str) -> Bool {
  not text.is_empty() and text.bytes.all(byte => byte.is_letter() or byte.is_digit())
}

pub fn Language.is_general(self) -> Bool {
  claim result == every other: Language { @covers(other) }

  @subtags.is_empty()
}

// Counts the subtags, so `de-CH` is more specific than `de`, and the general language is least.
pub fn Language.specificity(self) -> Size { @subtags.size }

// Says whether this language's rules reach text in the other. Those of `de` reach `de-CH`, but
// those of `de-CH` don't reach `de`.
pub fn Language.covers(self, other: Language) -> Bool {
  claim result == @subtags.is_prefix_of(other.subtags)

  @subtags == other.subtags.first_items(@subtags.size)
}

pub proof fn wider_language_is_less_specific(wider: Language, narrower: Language) {
  require wider.covers(narrower), wider != narrower
  claim wider.specificity() < narrower.specificity()
}

pub proof fn general_covers_every_language(language: Language) {
  claim Language.general().covers(language)
}
