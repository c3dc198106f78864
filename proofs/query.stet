// Lemmas about searches of a plain string.
part of query

pub proof fn walk_starts_at_first(query: Query, found: Int?) {
  require query.is_first(found)
  decreases max(0, query.end - query.start)
  claim query.walk() == match found {
    some(at) => [at] + query.from(at + query.pattern.size).walk()
    none => []
  }

  if query.start < query.end and found != query.start {
    walk_starts_at_first(query.from(query.start + 1), found)
  }
}

// A match differs from the pattern only in ASCII letters, so it's whole characters too.
pub proof fn match_is_whole_chars(text: [u8], at: Int, pattern: [u8], options: Options) {
  require is_utf8(text), is_utf8(pattern), is_match(text, at, pattern, options)
  claim text.is_boundary(at) and text.is_boundary(at + pattern.size)

  // Without their case, the two are still text, and one has the other's very bytes.
  lower_is_utf8(text)
  lower_is_utf8(pattern)
  utf8_match(text.lower_ascii(), pattern.lower_ascii(), at)
}

proof fn lower_is_utf8(text: [u8]) {
  require is_utf8(text)
  claim is_utf8(text.lower_ascii())
}

// A piece's first character is one of the text's, and goes on until the next one starts.
pub proof fn char_is_in_text(text: [u8], start: Int, piece: [u8], at: Int) {
  require is_utf8(piece), 0 <= start <= at < start + piece.size <= text.size
  require text[start..start + piece.size] == piece
  require every inside in 1..=at - start { not piece.is_boundary(inside) }
  claim is_char_around(text, start, at) and utf8_point(text, start) == utf8_point(piece, 0)
}

// Each match changes the size by the same amount.
pub proof fn replaced_has_size(query: Query, from: Int, replacement: [u8]) {
  spec size = query.pattern.size

  require 0 <= from <= query.start, from <= query.text.size
  decreases max(0, query.end - query.start)

  claim replaced_from(query.text, from, query.walk(), size, replacement).size
    == query.text.size - from + query.walk().size * (replacement.size - size)

  if query.start >= query.end { return }
  if query.has_match_at(query.start) {
    rest = query.from(query.start + size)
    replaced_has_size(rest, query.start + size, replacement)
  } else {
    replaced_has_size(query.from(query.start + 1), from, replacement)
  }
}
