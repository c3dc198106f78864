// Lemmas about the starts of a pattern that a text has.
part of pattern

pub proof fn prefix_grows(text: [u8], start: Int, pattern: [u8], size: Int) {
  require size >= 0
  claim has_prefix(text, start, pattern, size + 1)
    == (has_prefix(text, start, pattern, size)
      and size < pattern.size
      and text.get(start + size) == pattern[size])
}

pub proof fn prefix_shrinks(text: [u8], start: Int, pattern: [u8], size: Int, less: Int) {
  require 0 <= less <= size
  claim if has_prefix(text, start, pattern, size) { has_prefix(text, start, pattern, less) }
}

// The text that has just matched is the pattern's own start, so the two end with the same matches.
proof fn prefix_shifts(text: [u8], start: Int, pattern: [u8], size: Int, shift: Int) {
  require has_prefix(text, start, pattern, size), 0 <= shift <= size
  claim has_prefix(text, start + shift, pattern, size - shift)
    == has_prefix(pattern, shift, pattern, size - shift)

  prove every k in 0..size - shift { text[start + shift + k] == pattern[shift + k] }
}

// Falling back passes over no start that could go on past `at`.
proof fn fallback_misses_none(text: [u8], at: Int, pattern: [u8], matched: Int, kept: Int) {
  require has_prefix(text, at - matched, pattern, matched), is_fallback(kept, matched, pattern)
  claim has_prefix(text, at - kept, pattern, kept)
  claim every start in at - matched + 1..at - kept {
    not has_prefix(text, start, pattern, at + 1 - start)
  } by {
    prefix_shifts(text, at - matched, pattern, matched, start - (at - matched))
    prefix_grows(text, start, pattern, at - start)
  }

  prefix_shifts(text, at - matched, pattern, matched, matched - kept)
}

proof fn fallback_is_next(pattern: [u8], at: Int, was: Int, now: Int) {
  require is_fallback(was, at, pattern), is_advance(now, was, pattern, at, pattern)
  claim is_fallback(now, at + 1, pattern)

  prove every start in 1..at - was { not has_prefix(pattern, start, pattern, at + 1 - start) } by {
    prefix_grows(pattern, start, pattern, at - start)
  }
}
