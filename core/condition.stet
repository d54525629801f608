// Conditions on a character's neighbors, and what they mean.

import ./char_set { CharSet }

pub type Side = before | after

// Looks to one side of a character, passes over everything in `skipping`, and asks whether the
// neighbor that it reaches is in `wanted`. A character that's in both sets is skipped. At the edge
// of the text there's no neighbor, so only a negated condition holds there.
pub data Condition { side: Side, wanted: CharSet, skipping: CharSet, is_negated: Bool = false }

pub fn Condition.preceded_by(
  take wanted: CharSet,
  take skipping: CharSet = CharSet.of(""),
) -> Condition {
  claim result.side == :before, not result.is_negated
  claim result.wanted == old wanted, result.skipping == old skipping

  Condition { side: :before, wanted, skipping }
}

pub fn Condition.followed_by(
  take wanted: CharSet,
  take skipping: CharSet = CharSet.of(""),
) -> Condition {
  claim result.side == :after, not result.is_negated
  claim result.wanted == old wanted, result.skipping == old skipping

  Condition { side: :after, wanted, skipping }
}

pub fn Condition.negated(take self) -> Condition {
  Condition { ..self, is_negated: not @is_negated }
}

// Returns the conditions for ending a word: a letter comes before and none comes after, ignoring
// any marks between. A letter that stands alone doesn't count, as in Unicode's Final_Sigma.
pub fn Condition.ends_word(letters: CharSet, marks: CharSet) -> List<Condition> {
  [Condition.preceded_by(letters, marks), Condition.followed_by(letters, marks).negated()]
}

pub spec fn Condition.holds(self, chars: [Char], at: Int) -> Bool {
  if not (0 <= at < chars.size) { return false }

  neighbor = match @side {
    :before => without(chars[..at], @skipping).last()
    :after => without(chars[at + 1..], @skipping).first()
  }

  (neighbor is some(char) and @wanted.includes(char)) != @is_negated
}

pub spec fn without(chars: [Char], skipped: CharSet) -> [Char] {
  chars.filter(char => not skipped.includes(char))
}

pub proof fn negated_condition_is_opposite(condition: Condition, chars: [Char], at: Int) {
  require 0 <= at < chars.size
  claim condition.negated().holds(chars, at) != condition.holds(chars, at)
}

pub proof fn nothing_is_skipped_by_default(wanted: CharSet, char: Char) {
  claim not Condition.preceded_by(wanted).skipping.includes(char)
  claim not Condition.followed_by(wanted).skipping.includes(char)
}

// Whether a character ends a word depends only on what's left when the marks are taken out.
pub proof fn marks_are_skipped_at_word_end(
  letters: CharSet,
  marks: CharSet,
  chars: [Char],
  at: Int,
) {
  require 0 <= at < chars.size

  spec follows_letter = without(chars[..at], marks).last() is some(char) and letters.includes(char)
  spec precedes_letter =
    without(chars[at + 1..], marks).first() is some(char) and letters.includes(char)

  claim Condition.ends_word(letters, marks).all(condition => condition.holds(chars, at))
    == (follows_letter and not precedes_letter)
}
