// Lemmas about how a draft's text is made of its tree's text, what was typed, and the last keys.
part of draft

proof fn draft_is_sound(draft: Draft) {
  require draft.is_sound()
  claim draft.keeps_rules() and draft.typed.end.bytes + draft.keys.size <= draft.counts.bytes
}

proof fn text_has_pieces(draft: Draft) {
  spec site = draft.typed.site.value
  spec was = site.tree.text()

  require draft.is_sound()

  claim site.is_sound()
    and draft.text() == was[..site.start.bytes] + draft.added() + was[site.end.bytes..]
}

proof fn key_is_position(draft: Draft, count: Int) {
  require draft.is_sound(), draft.has_keys(count)
  decreases count
  claim is_position(draft.after_keys(count), draft.text())

  if count > 0 {
    text_has_pieces(draft)
    key_is_position(draft, count - 1)
  }
}

proof fn typed_text_is_part(draft: Draft) {
  spec typed = draft.typed.value

  require draft.is_sound()

  claim has_part(draft.text(), typed.site.start, typed.text.bytes)
  claim ends_at(draft.text(), typed.end, typed.text.bytes)
  claim typed.site.start.until(typed.end).measure(typed.text.bytes)

  (start, was) = (typed.site.start, typed.site.tree.text())
  draft_is_sound(draft)
  text_has_pieces(draft)
  prove draft.text()[..start.bytes] == was[..start.bytes]
  prove draft.text()[start.bytes..typed.end.bytes] == typed.text.bytes
  prove is_position(start, draft.text())
  span_is_part(draft.text(), start, typed.end)
}

// The draft agrees with its tree before the site, and after the cursor.
proof fn draft_has_parts(draft: Draft) {
  spec site = draft.typed.site.value
  spec was = site.tree.text()
  spec cursor = draft.at_cursor()

  require draft.is_sound()

  claim draft.keeps_rules() and draft.typed.end.bytes + draft.keys.size <= draft.counts.bytes
  claim site.start.until(cursor).measure(draft.added())
  claim cursor.until(draft.counts) == site.end.until(site.tree.counts)
  claim site.start.precedes(site.end) and site.end.precedes(site.tree.counts)
  claim share_head(was, draft.text(), site.start)
    and agree_up_to(was, draft.text(), site.start.bytes)
  claim share_tail(was, site.end, draft.text(), cursor)
    and share_tail(draft.text(), cursor, was, site.end)

  draft_is_sound(draft)
  typed_text_is_part(draft)
  prove chars_in(draft.keys.bytes()) == draft.keys.size and breaks_in(draft.keys.bytes()) == 0
  others_are_ordered(was, site.end)
  edit_keeps_sides(was, site.start, site.end, draft.added(), cursor)
}

// An edit around the cursor can be made in the tree instead, along with what's kept of the draft's.
proof fn site_is_edited(draft: Draft, start: Int, end: Int, more: [u8]) {
  spec site = draft.typed.site.value
  spec cursor = draft.at_cursor().bytes
  spec kept = max(0, start - site.start.bytes)

  require draft.is_sound(),
    draft.text().is_boundary(start),
    start <= cursor <= end <= draft.text().size

  claim draft.added().is_boundary(kept)
    and spliced(draft.text(), start, end, more) == spliced(
      site.tree.text(),
      min(start, site.start.bytes),
      end - cursor + site.end.bytes,
      draft.added()[..kept] + more,
    )
}
