// Lemmas about what a search passes over, and about the text as it sees it.
part of search

proof fn skip_misses_none(
  view: View,
  part: [u8],
  text: [u8],
  base: Int,
  pattern: [u8],
  from: Int,
  at: Int,
  next: Int,
) {
  require view.is_part(part, view.of(text), base), 0 <= at <= next <= part.size
  require view.has_passed(text, pattern, from, base + at, 0)
  require every place in at..next { is_ruled_out(view.of(part), place, pattern) }
  claim view.has_passed(text, pattern, from, base + next, 0)
}

proof fn hit_is_match(view: View, text: [u8], pattern: [u8], at: Int) {
  spec place = view.placed(at, pattern.size)

  require view.size == text.size, pattern.size > 0

  claim view.is_hit(text, at, view.of(pattern)) == is_match(text, place, pattern, view.options)
}

// A search of the view from `from` to `end` has stopped at `at`, just after a hit or at the end.
proof fn hit_is_next_match(
  view: View,
  query: Query,
  from: Int,
  end: Int,
  at: Int,
  matched: Int,
  found: Int?,
) {
  spec pattern = view.of(query.pattern)
  spec size = query.pattern.size

  require view.size == query.text.size, view.options == query.options, size > 0
  require query.start == view.placed(from, end - from), query.end - query.start == end - from
  require at <= end, view.has_passed(query.text, pattern, from, at, matched)
  require match found {
    some(place) => matched == size
      and view.is_hit(query.text, at - size, pattern)
      and place == view.placed(at - size, size)
    none => at == end and (matched < size or not view.is_hit(query.text, at - size, pattern))
  }

  claim if view.direction is :forward { query.is_first(found) } else { query.is_last(found) }

  prove every place in query.start..query.end {
    if found is none or view.placed(place, size) < at - size { not query.has_match_at(place) }
  } by {
    hit_is_match(view, query.text, query.pattern, view.placed(place, size))
  }
}
