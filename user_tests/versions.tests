// What a user can do with a version, and with what was taken from it.
import textrope { Options, Rope }

fn counts_of(rope: Rope) -> (Int, Int, Int) {
  (rope.byte_count(), rope.char_count(), rope.line_count())
}

test "a text can be edited between a CR and its LF" {
  rope = Rope("a\r\nb")
  (inserted, deleted) = (rope.insert(2, "x"), rope.delete(2, 3))
  expect inserted.text() == "a\rx\nb" and inserted.line_count() == 2
  expect deleted.text() == "a\rb" and deleted.line_count() == 1

  (head, tail) = (rope.slice(0, 2), rope.slice(2, 4))
  expect head.text() == "a\r" and head.line_count() == 1
  expect tail.text() == "\nb" and tail.line_count() == 2
  expect head.concat(tail) == rope
}

fn refusal_of<E: Shown>(call: fn() -> Rope fails E) -> Text? {
  _ = call() catch e { return "{e}" }
  none
}

test "a byte order mark is a character like any other" {
  rope = Rope("\u{feff}a\r\n")
  expect counts_of(rope) == (6, 4, 2)
  expect rope.line(0) == rope and rope.char_to_byte(1) == 3
  expect refusal_of(() => rope.insert(1, "x")) == "byte 1 is inside a character"
  expect rope.keep_newest(6) == rope and rope.keep_newest(5).text() == "a\r\n"
}

fn whole_cats(rope: Rope) -> List<Int> {
  rope.matches("cat", 0, rope.byte_count(), Options { whole_words: true }).list()
}

test "a whole word is judged in the version that's searched, and not in the one that it came from" {
  rope = Rope("concat cat")
  expect whole_cats(rope) == [7]
  expect whole_cats(rope.keep_newest(7)) == [0, 4] and whole_cats(rope.slice(3, 10)) == [0, 4]
  expect whole_cats(rope.concat(Rope("s"))).is_empty()
  expect whole_cats(rope.insert(3, "—")) == [6, 10]
}

test "a walk and its copy go on in the version that they began in" {
  rope = Rope("a a a a")
  var walk = rope.matches("a", 0, 7)
  expect walk.next() == 0
  copied = copy walk
  expect rope.delete(0, 4).text() == "a a"
  expect (take walk).list() == [2, 4, 6] and (take copied).list() == [2, 4, 6]
}

test "a rope can be given its own text" {
  rope = Rope("abé\n")
  [chunk] = rope.chunks().list() else panic("a short text has one chunk")
  edited = rope.insert(2, chunk)
  expect edited.text() == "ababé\né\n" and counts_of(edited) == (10, 8, 3)
  expect edited.matches(chunk, 0, 10).list() == [2]
  expect edited.replace_all(chunk, "", 0, 10) == (rope, 1)
}

test "a refusal leaves a version usable" {
  version = Rope("ab").insert(1, "é")
  expect refusal_of(() => version.delete(1, 2)) == "byte 2 is inside a character"
  expect version.insert(3, "x").text() == "aéxb"
  expect version.text() == "aéb"
}

test "ropes in lists and pairs are compared by their texts" {
  whole = Rope("x".repeat(5000))
  joined = Rope("x".repeat(300)).concat(Rope("x".repeat(4700)))
  wholes: List<Rope> = [whole]
  expect wholes == [joined] and (whole, 1) == (joined, 1)
  expect wholes != [joined.replace(4999, 5000, "y")]
}
