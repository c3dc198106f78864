import ./helpers { Style, expect_sound, sample, sizes }

fn expect_holds(rope: Rope, text: Str) {
  expect rope.text() == text
  expect rope.byte_count() == text.size and rope.is_empty() == text.is_empty()
  expect rope.char_count() == text.char_count()
  expect rope.line_count() == text.count("\n") + 1
  expect rope.chunks().list().join("") == text
  expect rope.chunks().all(chunk => not chunk.is_empty())
  expect_sound(rope.root)
}

test "a rope counts bytes, characters and lines" {
  rope = Rope("né\r\n🦀\r€\n")
  expect (rope.byte_count(), rope.char_count(), rope.line_count()) == (14, 8, 3)
  expect "<{rope}>" == "<né\r\n🦀\r€\n>"
}

test "an empty rope has one line" { expect Rope().is_empty() and Rope().line_count() == 1 }

test "a new rope holds any string" (text: Text) { expect_holds(Rope(text), text) }

test "a new rope of any size is balanced" {
  text = sample(each(Style.all), each(sizes))
  expect_holds(Rope(text), text)
}

test "a walk that has ended stays ended" {
  rope = Rope(sample(:mixed, each(0, 1, 40_000)))
  var chunks = rope.chunks()
  while chunks.next() is not none {}
  expect chunks.next() is none
}
