// What titlecasing needs to be told about words.

import ./char_set { CharSet }

pub type Words { pub readonly letters: CharSet, pub readonly marks: CharSet }

// A letter begins a word unless another letter comes before it, skipping marks. A character that's
// in both sets is a mark.
pub fn Words.new(take letters: CharSet, take marks: CharSet) -> Words { Words { letters, marks } }
