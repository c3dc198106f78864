import ./helpers { Style, sample }

// This gives the round trips a rope with a node, and one with a draft.
test "positions come back from a round trip" {
  text = sample(each(Style.all), 2500)
  joined = Rope(text).concat(Rope(text))
  rope = if each(true, false) {
    joined.insert(text.size, "é\n").insert(text.size + 3, "x")
  } else {
    joined
  }

  for char in 0..=rope.char_count() by 7 {
    expect char_round_trip(rope, char) == char
    expect byte_round_trip(rope, rope.char_to_byte(char)) == rope.char_to_byte(char)
  }
}

test "no text is lost by undoing an edit or by saving" {
  text = sample(each(Style.all), 2500)
  rope = Rope(text).concat(Rope(text)).insert(text.size, "é\n")
  expect insert_is_undone(rope, each(0, text.size + 2), each("x", text))
  expect cut_is_undone(rope, text.size + 2, rope.byte_count())
  expect saved(rope) == "{text}é\n{text}".bytes and counts_chars_as_a_string(rope)
}

test "a match can be selected, and replacing loses no other text" {
  rope = Rope("é a é a é").insert(3, "a ")
  expect match_is_selected(rope, each("é", "a é", "?"), 2, rope.byte_count(), Options {})
  expect same_text_is_put_back(rope, each("é", "a é", "?"), 2, rope.byte_count())
  expect only_the_range_is_changed(rope, "é", "", 2, 11, Options {}).text() == "é a a  a é"
}

test "a trim leaves the end of a log, with each line that fits" {
  log = Rope("one\ntwo\n").insert(8, "🦀🦀")
  expect only_the_end_is_left(log, 13).text() == "two\n🦀🦀"
  expect line_that_fits_is_kept(log, each(0..=17), each(0..=2))
  expect viewer_is_not_blank(log, each(4..=17))
}
