// Lemmas that the laws in proved.stet rest on.
part of proved

proof fn same_bytes_are_put_back(query: Query, from: Int) {
  require 0 <= from <= query.start, from <= query.text.size, not query.options.ignore_case
  decreases max(0, query.end - query.start)
  claim replaced_from(query.text, from, query.walk(), query.pattern.size, query.pattern)
    == query.text[from..]

  if query.start >= query.end { return }
  if query.has_match_at(query.start) {
    rest = query.from(query.start + query.pattern.size)
    same_bytes_are_put_back(rest, rest.start)
  } else {
    same_bytes_are_put_back(query.from(query.start + 1), from)
  }
}

proof fn sides_are_kept(query: Query, from: Int, replacement: [u8]) {
  spec text = query.text
  spec edited = replaced_from(text, from, query.walk(), query.pattern.size, replacement)
  spec after = edited.size - (text.size - query.end)

  require 0 <= from <= query.start <= query.end <= text.size
  decreases query.end - query.start

  claim query.start - from <= after
    and edited[..query.start - from] == text[from..query.start]
    and edited[after..] == text[query.end..]

  if query.start == query.end { return }
  if query.has_match_at(query.start) {
    rest = query.from(query.start + query.pattern.size)
    sides_are_kept(rest, rest.start, replacement)
  } else {
    sides_are_kept(query.from(query.start + 1), from, replacement)
  }
}

proof fn last_char_is_short(rope: Rope) {
  spec size = rope.bytes().size

  require size > 0

  claim any at in size - 4..size { rope.bytes().is_boundary(at) }

  (start, chunk) = rope.chunk_around(size - 1)
  last = chunk.first_bytes(chunk.size - 1).size
  prove chunk.size - 4 <= last and rope.bytes().is_boundary(start + last)
}
