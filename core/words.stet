// What titlecasing needs to be told about words.

import ./char_set { CharSet }
import ./language { Language }

pub type Words {
  pub readonly letters: CharSet,
  pub readonly marks: CharSet,
  pub readonly pairs: List<Pair> = [],
}

pub data Pair { lowercase: Text, language: Language }

// A letter begins a word unless another letter comes before it, skipping marks. A character that's
// in both sets is a mark.
pub fn Words.new(take letters: CharSet, take marks: CharSet) -> Words {
  claim result.letters == old letters, result.marks == old marks, result.pairs.is_empty()

  Words { letters, marks }
}

// Names two letters that a language and its narrower tags capitalize together, such as Dutch ij.
// Give them in lowercase, since that's the form of a word that they're compared with.
pub fn Words.with_pair(take self, first: Char, second: Char, take language: Language) -> Words {
  claim result.letters == old @letters, result.marks == old @marks
  claim result.pairs.size == (old @pairs).size + 1, (old @pairs).is_prefix_of(result.pairs)
  claim result.pairs.last() is some(pair)
    and pair.language == old language
    and pair.lowercase.bytes == utf8_of(Int(first)) + utf8_of(Int(second))

  @pairs.push(Pair { lowercase: "{first}{second}", language })
  self
}

pub fn Words.is_letter(self, char: Char) -> Bool { @letters.has(char) and not @marks.has(char) }
