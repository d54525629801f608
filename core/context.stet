// Tests conditions against the text that's being converted.

import ./char_set { CharSet }
import ./condition { Condition, Side, without }

// The latest run of each skipped set is remembered. Otherwise a rule for an accent that skips other
// accents would cross a long run once for each accent in it, and take quadratic time.
pub type Context { pub readonly chars: List<Char>, runs: List<Run> = [] }
  claim every run in @runs { is_whole_run(@chars, run.skipped, run.span) }

type Run { skipped: CharSet, span: Span }

// The positions from `start` up to but not including `end`.
type Span { start: Size, end: Size }

// Every character in the span is skipped, and those on either side of it aren't.
spec fn is_whole_run(chars: [Char], skipped: CharSet, span: Span) -> Bool {
  span.start < span.end <= chars.size
    and (every at in span.start..span.end { skipped.includes(chars[at]) })
    and (span.start == 0 or not skipped.includes(chars[span.start - 1]))
    and (span.end == chars.size or not skipped.includes(chars[span.end]))
}

pub fn Context.new(text: Str) -> Context { Context { chars: text.char_list() } }

// Says whether the character at this position meets every one of the conditions.
pub fn Context.meets_all(edit self, conditions: [Condition], at: Size) -> Bool {
  require at < @chars.size
  claim @chars == old @chars
  claim result == conditions.all(condition => condition.holds(@chars, at))

  for condition in conditions {
    if not @meets(condition, at) { return false }
  }

  true
}

fn Context.meets(edit self, condition: Condition, at: Size) -> Bool {
  require at < @chars.size
  claim @chars == old @chars
  claim result == condition.holds(@chars, at)

  neighbor = @neighbor(at, condition.side, condition.skipping)
  (neighbor is some(char) and condition.wanted.has(char)) != condition.is_negated
}

// Returns the nearest character on one side that isn't skipped.
fn Context.neighbor(edit self, at: Size, side: Side, skipped: CharSet) -> Char? {
  require at < @chars.size
  claim @chars == old @chars
  claim if side == :before { result == without(@chars[..at], skipped).last() }
  claim if side == :after { result == without(@chars[at + 1..], skipped).first() }

  next = if side == :before { at - 1 } else { at + 1 }
  adjacent = try @chars.get(next)
  if not skipped.has(adjacent) { return adjacent }

  span = @run_around(next, skipped)
  @chars.get(if side == :before { span.start - 1 } else { span.end })
}

fn Context.run_around(edit self, at: Size, skipped: CharSet) -> Span {
  proved require at < @chars.size, skipped.includes(@chars[at])
  claim @chars == old @chars
  claim result.start <= at < result.end, is_whole_run(@chars, skipped, result)

  // This run is remembered, and no other set's run is forgotten.
  claim any run in @runs { run.skipped == skipped and run.span == result }
  claim every run in old @runs { run.skipped == skipped or @runs.has(run) }

  if edit @runs.first_where(run => run.skipped == skipped) is some(latest) {
    if not (latest.span.start <= at < latest.span.end) {
      latest.span = find_run(@chars, at, skipped)
    }

    return latest.span
  }

  span = find_run(@chars, at, skipped)
  @runs.push(Run { skipped, span })
  span
}

fn find_run(chars: [Char], at: Size, skipped: CharSet) -> Span {
  proved require at < chars.size, skipped.includes(chars[at])
  claim result.start <= at < result.end, is_whole_run(chars, skipped, result)

  var start = at, end = at + 1
  while start > 0 and skipped.has(chars[start - 1]) { start -= 1 }
  while end < chars.size and skipped.has(chars[end]) { end += 1 }
  Span { start, end }
}
