# textrope
An immutable rope for large UTF-8 texts, as a Stet package. An edit returns a new version and leaves the old one as it was, so undo is a list of ropes. Edits, slices and conversions between byte, character and line positions take logarithmic time, plus the length of any new text. A rope that's kept alone holds at most about ten times its text, plus 256 KB, however it was made.

Add it to a project with `stet add PATH/TO/THIS/FOLDER local/textrope`, and then:

```stet
import local/textrope { Rope }

fn main() {
  first = Rope("héllo\nworld")
  second = first.insert(first.line_to_byte(1), "wide ")
  Console.print("{second.line(1)}")  // wide world
  Console.print("{first.line(1)}")  // world
  Console.print("{second.char_to_byte(2)}")  // 3, since é takes two bytes

  for chunk in second.slice(0, 6).chunks() { Console.print(chunk) }  // héllo

  _ = second.delete(0, 2) catch e { Console.print("{e}") }  // byte 2 is inside a character
}
```

An editor's Find Next and Replace All look like this:

```stet
import local/textrope { Options, Rope }

// Searches from the cursor to the end, and then wraps around.
fn find_next(text: Rope, pattern: Str, cursor: Int) -> Int? {
  text.find(pattern, cursor, text.byte_count()) else text.find(pattern, 0, text.byte_count())
}

fn main() {
  text = Rope("cat, Cat and cats")
  if find_next(text, "cat", 3) is some(at) { Console.print("{at}") }  // 13

  options = Options { ignore_case: true, whole_words: true }
  (edited, count) = text.replace_all("cat", "dog", 0, text.byte_count(), options)
  Console.print("{count}: {edited}")  // 2: dog, dog and cats
  Console.print("{text}")  // cat, Cat and cats
}
```

A viewer that follows a live log trims it after each append:

```stet
import local/textrope { Rope }

type Viewer { log: Rope = Rope(), limit: Int }

fn Viewer.append(edit self, text: Str) {
  @log = @log.insert(@log.byte_count(), text).keep_newest(@limit)
}

fn main() {
  var viewer = Viewer { limit: 12 }
  for line in ["one\n", "two\n", "three\n"] { viewer.append(line) }
  Console.print(viewer.log.text().trim_end())  // two, and then three

  viewer.append("a line that's too long\n")
  Console.print(viewer.log.text().trim_end())  // 's too long
}
```

demo/main.stet has an editor's buffer with undo, and a jump into a long log. Build it with `stet build demo/main.stet -o tmp/demo`.

## Calls
| Call | What it returns |
|-|-|
| `Rope(text)`, `Rope()` | A rope with a copy of the string, or an empty one |
| `insert(at, text)`, `delete(start, end)`, `replace(start, end, text)` | The edited version |
| `slice(start, end)` | That part, as a rope |
| `line(n)` | A line with its break, as a rope |
| `concat(other)` | This text followed by the other |
| `keep_newest(limit)` | The end of the text, in at most that many bytes, with as few whole lines dropped as will make it fit |
| `byte_count()`, `char_count()`, `line_count()`, `is_empty()` | Its size, in constant time |
| `byte_to_char`, `byte_to_line`, `char_to_byte`, `char_to_line`, `line_to_byte`, `line_to_char` | A position in another unit. A line's position is its start |
| `chunks()` | An iterator of the text's pieces, which aren't copied and are never empty |
| `find(pattern, start, end)` | The position of the match that starts earliest, or none |
| `find_last(pattern, start, end)` | That of the one that starts latest, even if it overlaps an earlier one, or none |
| `matches(pattern, start, end)` | An iterator of the matches' positions, each found when it's asked for. Each is the first that starts at or after the end of the one before |
| `count_matches(pattern, start, end)` | How many that walk gives |
| `replace_all(pattern, replacement, start, end)` | A version with each of the walk's matches replaced, and how many those were. New text is never searched |
| `text()`, `"{rope}"` | The whole text as one string, in linear time |
| `a == b` | Whether the texts are the same, in linear time |

- **Positions** count from 0, and a range leaves out its end. Edits and slices take bytes, so to edit at a character, write `rope.insert(rope.char_to_byte(n), "x")`. The end of the text is a position too.
- **A character** is a Unicode scalar value, so an accent that's written separately counts as one.
- **A line break** is an LF, and belongs to the line that it ends. So CR LF is one break, and a lone CR is none. There's always one more line than there are breaks, and the last may be empty.
- **The newest line** is the last that has any bytes. If it's over `keep_newest`'s limit by itself, counting its break, then as many of its last characters are left as will fit. A character is never split, so that may be up to 3 bytes under the limit, and a limit under 4 may leave nothing.
- **A match** is an occurrence of the pattern that lies wholly inside the range of bytes. Its position is its first byte, counted from the start of the rope. A pattern has no special characters, and may hold line breaks.
- **`Options`** are a last argument that all five searches may be given.
  - With `ignore_case`, A to Z and a to z match each other. Every other character matches only itself, so é doesn't match É.
  - With `whole_words`, a match has no word character just before it or just after it, even outside the range. In ASCII, those are the letters, the digits and the underscore. Outside ASCII, every character is one, except the byte order mark (U+FEFF) and those whose general category in Unicode 17.0 is punctuation, symbol or separator (P, S or Z). So a curly quote, a dash, an emoji or a no-break space ends a word, and a soft hyphen or an accent that's written separately doesn't.
  - `whole_words` doesn't find the words of a language that's written without spaces, such as Chinese, Japanese or Thai.
- **A refused call** fails with an `Error`: `:out_of_range`, `:inside_char` for a byte position inside a character, `:backwards` for a range that ends before it starts, `:empty_pattern` for a search of a good range for "", `:negative_limit` for a limit below 0, which it gives, or `:too_large` for a result of more than `max_bytes`, which is 2^63 - 2.

## Speed
- The text is copied once, into blocks of up to 64 KB that list their line breaks (chunk.stet). A chunk is a part of a block, so a slice copies none of it, and a line is found without reading any.
- An edit or a join may copy what's left of a block on each side of where it cuts or joins, if that's under a ninth of the block's memory (see Memory). For lines of 80 bytes that's under 8 KB, and it's never 12 KB. So cutting 2 to 8 KB out of a large text and joining it on takes about 1 µs, where a longer part takes half that.
- The chunks are under a B-tree whose nodes are shared between versions (tree.stet, node.stet and starts.stet). Copying a rope takes constant time.
- The latest small edit is kept beside the tree (draft.stet). So typing, backspacing and appending seldom change the tree, even if the rope is in a field or its old versions are kept. Once a run of added text nears 64 KB, the next edit there copies it into one block, and so does each of many branches from that version.
- `keep_newest` takes logarithmic time, however much it drops and however long the lines are, and constant time if the text fits. It leaves the latest edit beside the tree unless it cuts into it, so a log that's trimmed after each append is still gathered into blocks.
- A search reads the chunks where they are, from the range's start, or from its end for the last match (search.stet and reader.stet). It never goes back over the text (pattern.stet), so it takes logarithmic time, plus the pattern's length, plus the text that it passes over. Its memory is 9 bytes for each of the pattern's.
- `replace_all` shares the long stretches between matches with the old version, and copies the rest into large blocks (rewrite.stet). It copies those under 2 KB, any part that's under a ninth of its block, and some longer ones, where sharing them would keep more old text alive than the result has. So a few matches add little memory. With one every few KB most of the text is copied, and with one on every line, the result takes at most about twice as much as a new rope of its text.

bench/load.stet times an editor and a log viewer. These are the best of five runs on one noisy machine, and the memory is the peak, with the caller's own copy of the file:

| Editor: 1.8 s, 236 MB | ms | Log viewer: 1.2 s, 424 MB | ms |
|-|-:|-|-:|
| Open 50 MB | 18 | Load 250 MB in pieces | 85 |
| 2,000,000 keystrokes, and 100,000 versions | 105 | Append 2,000,000 lines, or 160 MB | 292 |
| 50,000 screens of 60 lines | 270 | Jump to 2,000,000 random lines | 727 |
| Cut and paste 100,000 blocks | 1,121 | | |
| Save | 46 | | |

bench/main.stet times single calls, and bench/unusual.stet times tiny texts and those with very long or very short lines.

| | 1 MB | 32 MB | 1 GB |
|-|-:|-:|-:|
| Convert a random line to bytes | 0.01 µs | 0.03 µs | 0.1 µs |
| Convert a random character to bytes | 0.11 µs | 0.31 µs | 0.75 µs |
| Slice a random range | 0.15 µs | 0.6 µs | 1.6 µs |
| Concatenate two large ropes | 0.6 µs | 0.7 µs | 1.3 µs |
| Type in one place | 0.01 µs | 0.01 µs | 0.01 µs |
| Insert a line somewhere new each time | 1 µs | 1.9 µs | 3.3 µs |
| Append a line, and trim to the old size | 0.4 µs | 0.6 µs | 0.8 µs |
| Find a nearby match, in either direction | 0.11 µs | 0.3 µs | 0.8 µs |
| Search all of it, and find nothing | 60 µs | 4,300 µs | 130,000 µs |
| Replace a match on every line | 610 µs | 21,000 µs | 710,000 µs |
| Insert in the middle of a plain string | 17 µs | 1,300 µs | 45,000 µs |

## Memory
A rope that's kept alone holds at most about ten times as many bytes as its text has, plus 256 KB, however it was made. There's nothing to call or to copy for that. A new rope of ordinary text holds about 5% more than its text.

A chunk keeps all of its block alive. So every chunk but a rope's first and last has at least a ninth of the memory that it costs, and at least 36 bytes. Where an edit or a join would leave less, that chunk is copied into a block of its own, or joined to a neighbor.

The first and last chunks are the reason for the 256 KB. A line or a short slice isn't copied, so a line of 80 bytes can hold its block of 64 KB. The bound is for each rope, so to keep many lines of a text that you're dropping, join them into one rope, or copy each, as in `Rope(line.text())`.

## What's proved
These hold for every rope, of any size and however it was made. The claims are on the public calls in textrope.stet, those about several calls are in proved.stet, and proofs/ has the lemmas.
- **Text.** A new rope has the string that it was given. Inserting, deleting, replacing, slicing, concatenating and taking a line give the same text as on a plain string, and `text()` returns that text.
- **Positions.** The three counts, `is_empty()` and the six conversions give the plain string's answers, so none of them depends on where chunks end.
- **Round trips.** Converting a character position to bytes and back returns the same position, and so does converting a byte position that's between characters.
- **Searches.** The first match, the last match, the walk and the count are the same as in the plain string, with any options. query.stet defines them, and whole words by the character on either side. A character's category comes from Stet's Unicode tables, which the claims take as right. Each match starts and ends between characters, so it can be sliced or edited.
- **Replace all.** Its result is the old text with the replacement in place of each of the walk's matches, and its count is the walk's. So the text outside the range is kept, and with both options off, replacing a string with itself changes nothing.
- **Trimming.** What `keep_newest` leaves is the end of the old text, unchanged, and never has more bytes than the limit. No line is lost that would have fitted along with all that follows it. The result starts with a complete line, unless the newest line is over the limit by itself. Then it has as many of that line's last characters as fit. So a limit of 4 or more never makes a text empty.
- **Refusals.** A call is refused exactly when a position is out of range or inside a character, a range is backwards, a pattern is empty, a limit is negative, or the result would be too large. Its `Error` says which, and has the right numbers.
- **Walks.** `chunks()` yields the whole text in order, and then ends. Each chunk is one or more whole characters.
- **Equality.** `a == b` is true exactly when the texts are the same.
- **Balance.** All chunks are at the same depth, and each has 1 to 65,536 bytes. A node has at most 16 children, and at least 4 unless it's on the tree's left or right edge. A root has at least two, and if those are just two nodes, they wouldn't fit in one (`Tree.is_sound`).
- **Height.** It follows that a tree of height h has at least 4^(h - 2) bytes, and so no tree is higher than 33 (`height_is_logarithmic` in proofs/tree.stet). A rope's tree may still have up to 2,048 bytes that were just deleted, but no more, so the height is logarithmic in the rope's own size too (`rope_is_low`).
- **Memory.** A rope's blocks, nodes and latest edit come to at most ten times its text, plus 256 KB (`rope_holds_little` in proved.stet). That counts all of a block for each chunk of it. The size of each block and node is an estimate, and that those are right is only tested.
- **No panics, and no hangs.** Every call in the table of calls ends, whatever its arguments are. None of them overflows a number, narrows a count that doesn't fit, indexes out of range or reaches a `panic`.

The language keeps one more rule. A shared block or node can't be changed, so earlier versions stay as they were. Tests check that too.

### Where the proofs stop
- **Memory.** Running out of it ends the program. A rope that shares its parts can be far larger than memory, and `text()` then runs out, so save a rope with `chunks()`. The estimates are for 64-bit native builds, and leave out the 400 bytes of wider counts in a node that has had 2 GB under it.
- **Time.** That a call ends doesn't say how soon. `==` reads all of two equal texts, even where they share their parts, so on ropes far larger than memory it may take years. So may a search that has to pass over such a rope.
- **The stack.** Making, editing, slicing and joining ropes and taking a line recurse a few calls deep for each of the tree's levels. That those fit on the stack is only tested, on a tree of 31 levels. `replace_all` and `keep_newest` slice and join, so they recurse as those do.
- **Stet itself.** The proofs assume the claims of its standard library, which are proved separately.

## What's only tested
- That calls take logarithmic time. The height is proved, but not how much work a call does. user_tests/work.tests limits each call's steps and allocation, in ropes of up to about 2^59 bytes. Other tests edit, slice and convert in a rope of `max_bytes`, where a linear call would never finish, and test/large_edits.stet keeps 20,000 versions of 256 MB.
- That a search's work is the pattern's length plus the text's and never their product, that it copies no text, and that a nearby match is quick in a rope of any size (user_tests/work.tests). test/large_searches.stet also times repetitive searches of 10 MB.
- How much memory `replace_all` shares and takes (user_tests/work.tests and test/large_searches.stet), and that it refuses a result that's too large before building any of it.
- That the memory which is really allocated is within the bound. test/bound.stet measures it for drawn ways of leaving parts of a text, and for the parts that waste the most. test/memory.stet measures viewers, editors and `replace_all` on texts of up to 160 MB, and test/log_viewer.stet a viewer that appends 1,000,000 lines.
- That an edit or a join copies only a few KB (user_tests/work.tests), and that undo is cheap: 10,000 versions of 80 MB add about 40 MB, and test/memory.stet allows 100.
- That a block's lines are short enough for finding a position to read about 2 KB at most, that appended text is gathered into large blocks, and that a key at the cursor needn't allocate. The other shortcuts under Speed are proved to give the right answers, but only the benchmarks show that they're taken.
- That text which is deleted a little at a time is freed. It's proved to leave the tree, apart from 2,048 bytes.
- An `Error`'s message.

The tests also run generated series of edits, of work at a cursor and of cutting and pasting, on ropes and on plain strings, and compare the versions. They compare generated searches, replacements and trims with a plain string's too.
