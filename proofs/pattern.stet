// Lemmas about the starts of a pattern that a text has.
part of pattern

// The text that has just matched is the pattern's own start, so the two end with the same matches.
proof fn prefix_shifts(text: [u8], start: Int, pattern: [u8], size: Int, shift: Int) {
  require has_prefix(text, start, pattern, size), 0 <= shift <= size
  claim has_prefix(text, start + shift, pattern, size - shift)
    == has_prefix(pattern, shift, pattern, size - shift)
}

// Falling back passes over no start that could go on past `at`.
proof fn fallback_misses_none(text: [u8], at: Int, pattern: [u8], matched: Int, kept: Int) {
  require has_prefix(text, at - matched, pattern, matched), is_fallback(kept, matched, pattern)
  claim has_prefix(text, at - kept, pattern, kept)
  claim every start in at - matched + 1..at - kept {
    not has_prefix(text, start, pattern, at + 1 - start)
  } by {
    prefix_shifts(text, at - matched, pattern, matched, start - (at - matched))
  }
}

proof fn fallback_is_next(pattern: [u8], at: Int, was: Int, now: Int) {
  require is_fallback(was, at, pattern), is_advance(now, was, pattern, at, pattern)
  claim is_fallback(now, at + 1, pattern)
}
