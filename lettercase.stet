// Uppercases, lowercases, titlecases and folds text by the tables that its user supplies.

pub module

must not panic

import ./core/case_table
import ./core/char_set
import ./core/condition
import ./core/language
import ./core/rule
import ./core/stability
import ./core/titlecase
import ./core/words

// A table, and the rules that it's built from.
pub type CaseTable = case_table.CaseTable
pub type Rule = rule.Rule
pub type RuleKind = rule.RuleKind
pub type Operation = rule.Operation
pub type Language = language.Language

// Conditions on a character's neighbors.
pub type Condition = condition.Condition
pub type Side = condition.Side
pub type CharSet = char_set.CharSet
pub type CharRange = char_set.CharRange

// What titlecasing takes for a word, and how much of a text it changes.
pub type Words = words.Words
pub type Pair = words.Pair
pub type TitleOptions = titlecase.TitleOptions

// Failures.
pub type InvalidLanguage = language.InvalidLanguage
pub type UnstableFold = stability.UnstableFold
pub type FoldChain = stability.FoldChain
