# textrope
An immutable rope for large UTF-8 texts, as a Stet package. An edit returns a new version and leaves the old one as it was, so undo is a list of ropes. Edits, slices and conversions between byte, character and line positions take logarithmic time, plus the length of any new text.

Add it to a project with `stet add PATH/TO/THIS/FOLDER local/textrope`, and then:

```stet
import local/textrope { Rope }

fn main() {
  first = Rope("héllo\nworld")
  second = first.insert(first.line_to_byte(1), "wide ")
  Console.print("{second.line(1)}")  // wide world
  Console.print("{first.line(1)}")  // world
  Console.print("{second.char_to_byte(2)}")  // 3, since é takes two bytes

  for chunk in second.slice(0, 6).chunks() { Console.print(chunk) }  // héllo

  _ = second.delete(0, 2) catch e { Console.print("{e}") }  // byte 2 is inside a character
}
```

demo/main.stet has an editor's buffer with undo, and a jump into a long log. Build it with `stet build demo/main.stet -o tmp/demo`.

## Calls
| Call | What it returns |
|-|-|
| `Rope(text)`, `Rope()` | A rope with a copy of the string, or an empty one |
| `insert(at, text)`, `delete(start, end)`, `replace(start, end, text)` | The edited version |
| `slice(start, end)` | That part, as a rope |
| `line(n)` | A line with its break, as a rope |
| `concat(other)` | This text followed by the other |
| `byte_count()`, `char_count()`, `line_count()`, `is_empty()` | Its size, in constant time |
| `byte_to_char`, `byte_to_line`, `char_to_byte`, `char_to_line`, `line_to_byte`, `line_to_char` | A position in another unit. A line's position is its start |
| `chunks()` | An iterator of the text's pieces, which aren't copied and are never empty |
| `text()`, `"{rope}"` | The whole text as one string, in linear time |
| `a == b` | Whether the texts are the same, in linear time |

- **Positions** count from 0, and a range leaves out its end. Edits and slices take bytes, so to edit at a character, write `rope.insert(rope.char_to_byte(n), "x")`. The end of the text is a position too.
- **A character** is a Unicode scalar value, so an accent that's written separately counts as one.
- **A line break** is an LF, and belongs to the line that it ends. So CR LF is one break, and a lone CR is none. There's always one more line than there are breaks, and the last may be empty.
- **A refused call** fails with an `Error`: `:out_of_range`, `:inside_char` for a byte position inside a character, `:backwards` for a range that ends before it starts, or `:too_large` for a result of more than `max_bytes`, which is 2^63 - 2.

## Speed
The text is kept in chunks of up to 1 KB, under a B-tree whose nodes are shared between versions. Copying a rope takes constant time, and keeping the version before a small edit to 32 MB costs about 4 KB. With `rope = rope.insert(…)` on a local variable, nodes that no other version has are changed in place.

bench/main.stet measured these on one machine:

| | 1 MB | 32 MB | 1 GB |
|-|-:|-:|-:|
| Make a rope | 0.8 ms | 20 ms | 390 ms |
| Convert a random position | 0.15 µs | 0.6 µs | 1.1 µs |
| Slice a random range | 1.8 µs | 3.7 µs | 6.1 µs |
| Type in one place | 0.13 µs | 0.17 µs | 0.2 µs |
| Insert anywhere, and keep the old version | 0.6 µs | 1.3 µs | 2.2 µs |
| Insert in the middle of a plain string | 16 µs | 830 µs | 48,000 µs |

## What's proved
These hold for every rope, however it was made, and for every call that doesn't panic.
- Inserting, deleting, replacing, slicing, concatenating and taking a line give the same text as on a plain string, and `text()` returns that text.
- The three counts and the six conversions give the plain string's answers, wherever chunks end.
- A call is refused exactly when a position is out of range or inside a character, a range is backwards, or the result would be too large.
- Converting a character position to bytes and back returns the same position, and so does converting a byte position to characters and back (proved.stet).
- The tree stays balanced. No chunk has more than 1,024 bytes, no node has more than 16 children, and the height is logarithmic in the size (tree_lemmas.stet).

The language keeps two more rules. A chunk is a `Text`, so it can't hold part of a character, which is checked at run time wherever one is cut. And a shared node can't be changed, so earlier versions stay as they were. Tests check both too.

## What's only tested
- That `chunks()` yields the whole text in order, and that `==` compares texts.
- Which `Error` a refused call fails with, and its message.
- That calls don't panic. Some indexes and sums are checked at run time.
- That calls take logarithmic time. Tests edit, slice and convert in a rope of `max_bytes`, where a linear call would never finish, and test/large.stet keeps 20,000 versions of 256 MB.

The tests also run generated series of edits on ropes and on plain strings, and compare every version.
