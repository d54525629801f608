// Uppercases, lowercases and folds text by the tables that its user supplies.

pub module

import ./core/char_set
import ./core/condition
import ./core/language

pub type CharRange = char_set.CharRange
pub type CharSet = char_set.CharSet
pub type Condition = condition.Condition
pub type Side = condition.Side
pub type Language = language.Language
pub type InvalidLanguage = language.InvalidLanguage
