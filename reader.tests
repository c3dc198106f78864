import ./helpers { Build, Style, built, sample }

test "a reader gives each byte, in either direction" (style: Style, build: Build, seed: u64) {
  text = sample(style, 2500, seed)
  rope = built(text, build, seed)
  var reader = Reader(rope)
  for at in reverse 0..text.size { expect reader.byte(at) == text[at] }
  for at in 0..text.size { expect reader.byte(at) == text[at] }
}

test "the tests' ropes have many chunks, or all the parts of a draft" {
  text = sample(:one_line, 2500)
  expect built(text, :pieces).chunks().count() >= 2500 / 43
  expect [1, 2, 3].any(seed => built(text, :typed, u64(seed)).chunks().count() >= 4)
}
