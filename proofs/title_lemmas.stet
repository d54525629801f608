part of proved

proof fn unmapped_prefix_is_unchanged(request: TitleRequest, count: Int) {
  require 0 <= count <= request.chars.size
  require every rule in request.rules {
    if rule.operation != :fold and rule.language.covers(request.language) {
      not request.chars.has(rule.from)
    }
  }

  claim request.titled(count) == encoded(request.chars[..count])

  if count > 0 { unmapped_prefix_is_unchanged(request, count - 1) }
}

proof fn prefix_ignores_titles(
  before: [Rule],
  titles: [Rule],
  after: [Rule],
  request: Request,
  count: Int,
) {
  require request.kind != :title, every rule in titles { rule.operation == :title }
  claim converted(before + titles + after, request, count)
    == converted(before + after, request, count)

  if count > 0 {
    prefix_ignores_titles(before, titles, after, request, count - 1)
    replacement_ignores_titles(before, titles, after, request, count - 1)
  }
}

// The same rule wins in both lists, though its position may have moved.
proof fn replacement_ignores_titles(
  before: [Rule],
  titles: [Rule],
  after: [Rule],
  request: Request,
  at: Int,
) {
  require request.kind != :title, every rule in titles { rule.operation == :title }

  spec rules = before + after
  spec extended = before + titles + after
  claim replacement(extended, request, at) == replacement(rules, request, at)

  if rules.find_where(rule => applies(rule, request, at)) is some(start) {
    spec id = best_rule(rules, start, request, at, rules.size)
    spec moved = if id < before.size { id } else { id + titles.size }

    winner_is_used(rules, id, request, at)
    winner_is_used(extended, moved, request, at)
  }
}
