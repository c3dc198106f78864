# textrope
This Stet package holds a large UTF-8 text, for a program such as an editor or a log viewer. The text is a `Rope`, which you can edit, slice, search and read by line without copying it. An edit returns a new version and leaves the old one as it was, so undo is just a list of versions.

## Open, edit, undo and save
Start a project, and add this package to it:

```sh
stet new notepad tool empty
cd notepad
stet add PATH/TO/THIS/FOLDER local/textrope
```

Put this in src/main.stet. It writes a small file first, so that it has one to open.

```stet
import io
import local/textrope { Rope }

type Document { text: Rope, earlier: List<Rope> = [] }

// A line includes its break, so "" removes the line.
fn Document.replace_line(edit self, line: Int, replacement: Str) {
  start = @text.line_to_byte(line)
  end = start + @text.line(line).byte_count()
  edited = @text.replace(start, end, replacement)
  @earlier.push(@text)
  @text = edited
}

fn Document.undo(edit self) {
  if @earlier.pop() is some(version) { @text = version }
}

// Writing a chunk at a time never makes a copy of the whole text.
fn Document.save(self, path: Path) {
  io.save_with(path, write => {
    for chunk in @text.chunks() { write(chunk) }
  })
}

fn main() {
  io.save("menu.txt", "tea\ncoffee\ncake\n")
  var document = Document { text: Rope(io.read_text("menu.txt")) }

  document.replace_line(1, "café\n")
  document.replace_line(2, "")
  Console.print("Edited: {document.text.text().lines()}")

  document.undo()
  document.save("menu.txt")
  Console.print("Saved: {io.read_text("menu.txt").lines()}")

  document.replace_line(9, "pie\n") catch e { Console.print("Refused: {e}") }
}
```

Run `stet needs --fix` to let the program edit menu.txt. Then `stet run` prints this:

```text
Edited: ["tea", "café"]
Saved: ["tea", "café", "cake"]
Refused: position 9 isn't between 0 and 3
```

## Calls
| Call | What it returns |
|-|-|
| `Rope(text)`, `Rope()` | A rope with a copy of the string, or an empty one |
| `insert(at, text)`, `delete(start, end)`, `replace(start, end, text)` | The edited version |
| `slice(start, end)`, `line(n)` | That part, or that line with its break, as a rope |
| `concat(other)` | This text followed by the other |
| `keep_newest(limit)` | The end of the text, in at most that many bytes |
| `byte_count()`, `char_count()`, `line_count()`, `is_empty()` | Its size |
| `byte_to_char`, `byte_to_line`, `char_to_byte`, `char_to_line`, `line_to_byte`, `line_to_char` | A position in another unit |
| `chunks()` | An iterator of the text's pieces, which aren't copied and are never empty |
| `text()`, `"{rope}"` | The whole text as one string |
| `a == b` | Whether the texts are the same |
| `find(pattern, start, end)` | The position of the match that starts earliest, or none |
| `find_last(pattern, start, end)` | The position of the match that starts latest, even if it overlaps an earlier one, or none |
| `matches(pattern, start, end)` | An iterator of the matches' positions, from left to right |
| `count_matches(pattern, start, end)` | How many positions `matches` gives |
| `replace_all(pattern, replacement, start, end)` | A version with each of those matches replaced, and how many they were |

### Positions and lines
Positions count from 0, a range leaves out its end, and the end of the text is a position too. Edits, slices and searches take positions in bytes, so convert a line or a character first. A line's position is its start. A character is a Unicode scalar value, so an accent that's written separately counts as one.

A line break is an LF, and belongs to the line that it ends. So CR LF is one break, and a lone CR is none. There's always one more line than there are breaks, and the last line may be empty.

### Searching
A match is an occurrence of the pattern that lies wholly inside the range. Its position is its first byte, counted from the start of the rope. A pattern has no special characters, and may hold line breaks. `matches` finds each match when it's asked for, starting from the end of the one before. `replace_all` never searches the text that it puts in.

All five searches take `Options` as an optional last argument, as in `Options { whole_words: true }`.
- With `ignore_case`, A to Z and a to z match each other. Every other character matches only itself, so é doesn't match É.
- With `whole_words`, a match has no word character just before it or just after it, even outside the range. In ASCII, the word characters are the letters, the digits and the underscore. Every other character is one too, except the byte order mark and the punctuation, symbols and separators of Unicode 17.0 (categories P, S and Z). So this doesn't find the words of a language that's written without spaces, such as Chinese.

### Trimming a log
A viewer that follows a log can write `log = log.insert(log.byte_count(), added).keep_newest(limit)`. That drops as few whole lines from the start as will make the rest fit. The newest line is the last that has any bytes. If it's over the limit by itself, counting its break, you get as many of its last characters as fit. So a limit under 4 may leave nothing.

### Refusals
A call that's refused fails with one of these cases of `Error`.

| Case | When |
|-|-|
| `:out_of_range` | A position is outside the text |
| `:inside_char` | A byte position is inside a character |
| `:backwards` | A range ends before it starts |
| `:empty_pattern` | A search has a good range, but its pattern is "" |
| `:negative_limit` | A trim's limit is below 0 |
| `:too_large` | The result would have more than `max_bytes`, which is 2^63 - 2 |

### Time
Copying a rope or asking for its size takes constant time. Edits, slices, joins, trims and conversions take logarithmic time, plus the length of any new text. A search takes logarithmic time, plus the length of the pattern and of the text that it passes over. `text()` and `==` take linear time, even where two ropes share their parts. bench/README.md has some timings.

### Memory
A new rope of ordinary text takes about 5% more memory than its text. However it was made, a rope that's kept alone holds at most about ten times its text, plus 256 KB. Versions share most of what they hold, so 10,000 versions of an 80 MB text add about 40 MB.

That bound is for each rope, and a single line can keep 64 KB of its source alive. So to keep many lines of a text that you're dropping, join them into one rope, or copy each with `Rope(line.text())`. A rope that shares its parts can also be far larger than the machine's memory, and calling `text()` on it then ends the program.

## What's proved
These hold for every rope, of any size and however it was made. The claims are on the calls in textrope.stet, and those about several calls are in proved.stet.
- **Text.** Making, editing, slicing and joining ropes and taking a line give the same text as on a plain string. `text()` returns that text, `chunks()` yields it in order in whole characters, and `==` compares it.
- **Positions.** The sizes and the conversions give the plain string's answers, wherever chunks end. Converting a position from characters to bytes and back, or the other way, returns the same position.
- **Searches.** With any options, the matches are those of the plain string, and each starts and ends between characters. `replace_all` changes those matches and nothing else, and counts them rightly.
- **Trims.** `keep_newest` leaves the end of the old text, unchanged and within the limit, and cuts just where "Trimming a log" says.
- **Refusals.** A call is refused exactly when the table above says, and its `Error` has the right case and numbers.
- **Size.** The tree that holds the text stays balanced, so its height is logarithmic. It keeps at most 2 KB of deleted text in its chunks, and the estimated sizes of a rope's parts add up to no more than the bound above.
- **No panics and no hangs.** Whatever its arguments are, every call ends, and none overflows a number, indexes out of range or panics, unless it runs out of memory or stack.

The proofs take Stet's standard library and its Unicode tables as right. Earlier versions stay as they were because the language doesn't let shared data change, and tests check that too.

## What's only tested
- **Time.** The proofs don't say how soon a call ends. Tests limit the work in edits, trims, conversions and nearby searches, in ropes of up to about 2^59 bytes, and in repetitive searches. Only the benchmarks show that some of the shortcuts are taken.
- **Real allocation.** The estimated sizes are for 64-bit native builds, and leave out 400 bytes in each node that has had 2 GB under it. The scripts in test/ measure the bound, the cost of undo and what `replace_all` shares. Tests also check that deleted text is freed, and that `replace_all` refuses a result that's too large before building it.
- **The stack.** Edits, slices and joins recurse for each level of the tree. They're tested on a tree of 31 levels, and no tree has more than 33.
- **Messages.** The wording of each `Error` is tested.

The tests also compare ropes with plain strings over generated edits, searches and trims, and test/readme.sh runs the example above. To work on the package itself, start with AGENTS.md.
