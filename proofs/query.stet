// Lemmas about searches of a plain string.
part of query

pub proof fn walk_starts_at_first(query: Query, found: Int?) {
  require query.is_first(found)
  decreases max(0, query.end - query.start)
  claim query.walk() == match found {
    some(at) => [at] + query.from(at + query.pattern.size).walk()
    none => []
  }

  if query.start < query.end and found != query.start {
    walk_starts_at_first(query.from(query.start + 1), found)
  }
}
