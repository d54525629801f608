// Uppercases, lowercases and folds text by the tables that its user supplies.

pub module

must not panic

import ./core/case_table
import ./core/char_set
import ./core/condition
import ./core/folding
import ./core/language
import ./core/rule

pub type FoldChain = folding.FoldChain

pub type CaseTable = case_table.CaseTable
pub type Rule = rule.Rule
pub type Operation = rule.Operation
pub type UnstableFold = folding.UnstableFold
pub type CharRange = char_set.CharRange
pub type CharSet = char_set.CharSet
pub type Condition = condition.Condition
pub type Side = condition.Side
pub type Language = language.Language
pub type InvalidLanguage = language.InvalidLanguage
