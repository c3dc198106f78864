// Lemmas about what a search passes over, and about the text as it sees it.
part of search

proof fn skip_misses_none(
  view: View,
  part: [u8],
  seen: [u8],
  base: Int,
  pattern: [u8],
  from: Int,
  at: Int,
  next: Int,
) {
  require view.is_part(part, seen, base), 0 <= at <= next <= part.size
  require view.has_passed(seen, pattern, from, base + at, 0)
  require every place in at..next { is_ruled_out(view.of(part), place, pattern) }
  claim view.has_passed(seen, pattern, from, base + next, 0)

  prove every start in base + at..base + next {
    not has_prefix(seen, start, pattern, pattern.size)
  } by {
    prove is_ruled_out(view.of(part), start - base, pattern)
    prove is_ruled_out(seen, start, pattern)
  }
}

proof fn advance_misses_none(
  view: View,
  seen: [u8],
  pattern: [u8],
  from: Int,
  at: Int,
  was: Int,
  now: Int,
) {
  require view.has_passed(seen, pattern, from, at, was), is_advance(now, was, seen, at, pattern)
  require was < pattern.size or not view.is_hit(seen, at - was, pattern)
  claim view.has_passed(seen, pattern, from, at + 1, now)

  prove every start in at - was..at + 1 - now { not view.is_hit(seen, start, pattern) } by {
    if at + 1 - start <= pattern.size {
      prefix_shrinks(seen, start, pattern, pattern.size, at + 1 - start)
    }
  }
}

proof fn hit_is_match(view: View, text: [u8], pattern: [u8], at: Int) {
  spec seen = view.of(text)
  spec place = view.placed(at, pattern.size)

  require view.size == text.size, pattern.size > 0

  claim view.is_hit(seen, at, view.of(pattern)) == is_match(text, place, pattern, view.options)

  if 0 <= at <= text.size - pattern.size {
    within = View { ..view, size: pattern.size }
    prove every k in 0..pattern.size {
      j = within.placed(k, 1)
      (seen[at + k] == view.of(pattern)[k]) == are_alike(text[place + j], pattern[j], view.options)
    }

    prove every j in 0..pattern.size {
      k = within.placed(j, 1)
      (seen[at + k] == view.of(pattern)[k]) == are_alike(text[place + j], pattern[j], view.options)
    }

    prove has_prefix(seen, at, view.of(pattern), pattern.size)
      == every j in 0..pattern.size { are_alike(text[place + j], pattern[j], view.options) }
    prove has_word_byte(seen, at - 1) == has_word_byte(text, view.placed(at - 1, 1))
    prove has_word_byte(seen, at + pattern.size)
      == has_word_byte(text, view.placed(at + pattern.size, 1))
  }
}

// A search of the view from `from` to `end` has stopped at `at`, just after a hit or at the end.
proof fn hit_is_next_match(
  view: View,
  query: Query,
  from: Int,
  end: Int,
  at: Int,
  matched: Int,
  found: Int?,
) {
  spec seen = view.of(query.text)
  spec pattern = view.of(query.pattern)
  spec size = query.pattern.size

  require view.size == query.text.size, view.options == query.options, size > 0
  require query.start == view.placed(from, end - from), query.end - query.start == end - from
  require at <= end, view.has_passed(seen, pattern, from, at, matched)
  require match found {
    some(place) => matched == size
      and view.is_hit(seen, at - size, pattern)
      and place == view.placed(at - size, size)
    none => at == end and (matched < size or not view.is_hit(seen, at - size, pattern))
  }

  claim if view.direction is :forward { query.is_first(found) } else { query.is_last(found) }

  hit_is_match(view, query.text, query.pattern, at - size)
  prove every place in query.start..query.end {
    if found is none or view.placed(place, size) < at - size { not query.has_match_at(place) }
  } by {
    hit_is_match(view, query.text, query.pattern, view.placed(place, size))
  }
}
