// Reads SpecialCasing.txt, whose lines are `code; lower; title; upper; conditions;`.

import ../core/char_set { CharSet }
import ../core/condition { Condition }
import ../core/language { Language, subtag_separators }
import ../core/rule { Rule }
import ./properties { MissingProperty, Property }
import ./records { Record }

// The sets that the file's contexts are defined by.
pub data ContextSets {
  cased: Property,
  case_ignorable: Property,
  soft_dotted: Property,
  marks_above: Property,
  other_marks: CharSet,
}

// The contexts that section 3.13 of the Unicode Standard defines.
type NamedContext = final_sigma | after_soft_dotted | more_above | before_dot | after_i

type ContextTest { context: NamedContext, is_negated: Bool }

const lower_column = 1
const title_column = 2
const upper_column = 3
const conditions_column = 4

pub fn rules(contents: Str, sets: ContextSets) -> List<Rule> {
  lines = records.parse("SpecialCasing.txt", contents, last_column: conditions_column)
  lines.flat_map(record => line_rules(record, sets))
}

fn line_rules(record: Record, sets: ContextSets) -> List<Rule> {
  from = record.char()
  lower = record.sequence(lower_column)
  upper = record.sequence(upper_column)

  // An empty mapping deletes its character, so it needs a semicolon to show that it wasn't cut off.
  if upper.is_empty() and not record.has_field(conditions_column) {
    fail record.error(:too_few_fields)
  }

  title = record.sequence(title_column)
  (language, tests) = parse_conditions(record)
  var found: List<Rule> = [
    Rule.lower(from, lower).only_in(language),
    Rule.upper(from, upper).only_in(language),
    Rule.title(from, title).only_in(language),
  ]
  for ContextTest { context, is_negated } in tests {
    conditions = sets.conditions(context) catch MissingProperty { name } {
      fail record.error(:missing_property(name))
    }

    found = if is_negated {
      // A context is absent if any one of its conditions fails, so each gets a rule of its own.
      found.flat_map(rule => conditions.map(condition => rule.when([condition.negated()])))
    } else {
      found.map(rule => rule.when(conditions))
    }
  }

  found
}

fn parse_conditions(record: Record) -> (Language, List<ContextTest>) {
  var language = Language.general(), tests = List<ContextTest>()
  if not record.has_field(conditions_column) { return (language, tests) }

  for word in record.field(conditions_column).words() {
    if parse_context(word) is some(context_test) {
      // Each repeat of Not_Final_Sigma would double the line's rules.
      tests.push_unique(context_test)
      continue
    }

    named = parse_language(word) else fail record.error(:unknown_condition(word))
    if not language.is_general() { fail record.error(:second_language(word)) }
    language = named
  }

  (language, tests)
}

fn parse_context(word: Str) -> ContextTest? {
  name = word.lower_ascii()
  context = try NamedContext.from_name(name.trim_prefix("not_"))
  ContextTest { context, is_negated: name.starts_with("not_") }
}

// A language's code has two or three letters. Without that test, a misspelled context would be
// taken for a language, and its rule would silently never apply.
fn parse_language(word: Str) -> Language? {
  (code, _) = word.cut_in(subtag_separators)
  if code.size is not 2..=3 or code.equals_no_case_ascii("not") { return none }
  Language(word) catch _ { return none }
}

fn ContextSets.conditions(self, context: NamedContext) -> List<Condition> {
  match context {
    :final_sigma => Condition.ends_word(@cased.needed(), @case_ignorable.needed())
    :after_soft_dotted => [Condition.preceded_by(@soft_dotted.needed(), skipping: @other_marks)]
    :more_above => [Condition.followed_by(@marks_above.needed(), skipping: @other_marks)]
    :before_dot => [Condition.followed_by(CharSet.of("\u{307}"), skipping: @other_marks)]
    :after_i => [Condition.preceded_by(CharSet.of("I"), skipping: @other_marks)]
  }
}
