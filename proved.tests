import ./helpers { Style, sample }

// Generated ropes are tiny, so this gives the round trips one with a node, and one with a draft.
test "positions come back from a round trip" {
  text = sample(each(Style.all), 2500)
  joined = Rope(text).concat(Rope(text))
  rope = if each(true, false) {
    joined.insert(text.size, "é\n").insert(text.size + 3, "x")
  } else {
    joined
  }

  for char in 0..=rope.char_count() by 7 {
    expect char_round_trip(rope, char) == char
    expect byte_round_trip(rope, rope.char_to_byte(char)) == rope.char_to_byte(char)
  }
}
