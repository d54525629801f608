// Why it's enough for one pass over the text to remember where the latest start ends.

part of titlecase

// Of the starts to be capitalized that begin before `at`, the latest ends at `end`.
spec fn is_latest_end(request: TitleRequest, at: Int, end: Int) -> Bool {
  has_word = any first in 0..at { request.begins_word(first) }
  (end > 0) == has_word and every later in at..request.chars.size {
    (later < end) == any first in 0..at {
      request.begins_capitalized_word(first) and request.is_in_start(first, later)
    }
  }
}

spec fn is_end_of_start(request: TitleRequest, first: Int, end: Int) -> Bool {
  first < end
    and every at in first..request.chars.size { (at < end) == request.is_in_start(first, at) }
}

proof fn marks_keep_word_open(request: TitleRequest, at: Int) {
  require 0 <= at < request.chars.size
  claim request.follows_letter(at + 1)
    == if request.is_mark(at) { request.follows_letter(at) } else { request.is_letter(at) }
}

proof fn latest_end_advances(request: TitleRequest, at: Int, old_end: Int, end: Int) {
  require 0 <= at < request.chars.size, is_latest_end(request, at, old_end)
  require if request.begins_capitalized_word(at) {
    is_end_of_start(request, at, end)
  } else {
    end == old_end
  }

  claim is_latest_end(request, at + 1, end), request.is_capitalized(at) == (at < end)
}
