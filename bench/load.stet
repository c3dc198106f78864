// Times an editor's and a log viewer's work, written as an ordinary caller would write it.
//
// Run it with `editor` or `viewer`. Each phase prints a checksum of what it read, so two builds can
// be compared, and logs its time.
import random
import textrope { Rope }

const wide_chars: List<Text> = ["é", "ß", "€", "語", "🦀"]

// Returns a character that's ASCII 49 times in 50.
fn any_char(edit rng: random.Rng) -> Str {
  from constants

  n = rng.below(250)
  if n < 5 { wide_chars[n] } else { "etaoin shrdlu cmfwyp vbgk"[n % 25..n % 25 + 1] }
}

// Returns lines of about 20 to 140 bytes, which the texts are then drawn from.
fn sample_lines(edit rng: random.Rng) -> List<Text> {
  List.filled_by(4096, _ => {
    size = rng.between(19, 136)
    var line = ""
    while line.size < size { line.add(any_char(edit rng)) }
    line + "\n"
  })
}

fn text_of_size(size: Int, lines: [Text], edit rng: random.Rng) -> Text {
  var text = ""
  text.reserve(size + 140)
  while text.size < size { text.add(lines[rng.below(lines.size)]) }
  text
}

fn report(phase: Str, start: MonotonicTime, checksum: Int) {
  Log.line("{phase} took {(Clock.monotonic() - start).ms()} ms")
  Console.print("{phase.pad_end(16)}{checksum}")
}

fn checksum_of(text: Str) -> Int { text.size + Int(text.get(text.size / 2) else 0) }

type Editor { text: Rope, cursor: Int = 0, undo: List<Rope> = [] }

fn Editor.type_char(edit self, typed: Str) {
  @text = @text.insert(@text.char_to_byte(@cursor), typed)
  @cursor += 1
}

fn Editor.backspace(edit self) {
  if @cursor == 0 { return }
  @text = @text.delete(@text.char_to_byte(@cursor - 1), @text.char_to_byte(@cursor))
  @cursor -= 1
}

fn Editor.line_and_column(self) -> (Int, Int) {
  line = @text.char_to_line(@cursor)
  (line, @cursor - @text.line_to_char(line))
}

fn Editor.take_keystrokes(edit self, edit rng: random.Rng) -> Int {
  var sum = 0
  for n in 0..2_000_000 {
    if n % 200 == 0 { @cursor = @text.line_to_char(rng.below(@text.line_count())) }
    if n % 20 == 0 { @undo.push(@text) }
    match rng.below(80) {
      0..=7 => @backspace()
      8 => @type_char("\n")
      else => @type_char(any_char(edit rng))
    }

    (line, column) = @line_and_column()
    sum += line + column
  }

  sum
}

fn Editor.draw_screens(self, edit rng: random.Rng) -> Int {
  var sum = 0
  for _ in 0..50_000 {
    top = rng.below(@text.line_count() - 60)
    for line in top..top + 60 { sum += checksum_of(@text.line(line).text()) }
  }

  sum
}

fn Editor.move_blocks(edit self, edit rng: random.Rng) -> Int {
  var sum = 0
  for _ in 0..100_000 {
    count = 1 + rng.below(2000)
    first = rng.below(@text.line_count() - count)
    start = @text.line_to_byte(first)
    end = @text.line_to_byte(first + count)
    block = @text.slice(start, end)
    @text = @text.delete(start, end)

    at = @text.line_to_byte(rng.below(@text.line_count()))
    @text = @text.slice(0, at).concat(block).concat(@text.slice(at, @text.byte_count()))
    sum += at + block.char_count()
  }

  sum
}

// The checksum doesn't depend on where chunks end.
fn Editor.save(self) -> Int {
  var sum = 0
  for chunk in @text.chunks() { sum += chunk.size + chunk.bytes.count(byte => byte == 'e') }
  sum
}

fn run_editor(lines: [Text], edit rng: random.Rng) {
  file = text_of_size(50_000_000, lines, edit rng)
  var start = Clock.monotonic(), editor = Editor { text: Rope(file) }
  report("open", start, editor.text.char_count())
  _ = take file

  start = Clock.monotonic()
  report("keystrokes", start, editor.take_keystrokes(edit rng))
  start = Clock.monotonic()
  report("screens", start, editor.draw_screens(edit rng))
  start = Clock.monotonic()
  report("cut and paste", start, editor.move_blocks(edit rng))
  start = Clock.monotonic()
  report("save", start, editor.save())
  start = Clock.monotonic()
  report("undo history", start, editor.undo.sum(version => version.char_count()))
}

type Viewer { log: Rope = Rope() }

fn Viewer.append(edit self, text: Str) { @log = @log.insert(@log.byte_count(), text) }

// Each piece stands for a read from a file, and may end in the middle of a line.
fn Viewer.load(edit self, source: Str, edit rng: random.Rng) -> Int {
  while @log.byte_count() < 250_000_000 {
    skipped = source.first_bytes(rng.below(source.size - 65_536))
    @append(source[skipped.size..].first_bytes(65_536))
  }

  @log.char_count()
}

fn Viewer.follow(edit self, lines: [Text], edit rng: random.Rng) -> Int {
  for _ in 0..2_000_000 { @append(lines[rng.below(lines.size)]) }
  @log.char_count()
}

fn Viewer.jump_around(self, edit rng: random.Rng) -> Int {
  var sum = 0
  for _ in 0..2_000_000 {
    line = rng.below(@log.line_count())
    sum += checksum_of(@log.line(line).text()) + @log.line_to_byte(line) + @log.line_to_char(line)
  }

  sum
}

fn run_viewer(lines: [Text], edit rng: random.Rng) {
  source = text_of_size(1_000_000, lines, edit rng)
  var start = Clock.monotonic(), viewer = Viewer {}
  report("load", start, viewer.load(source, edit rng))
  start = Clock.monotonic()
  report("append", start, viewer.follow(lines, edit rng))
  start = Clock.monotonic()
  report("jumps", start, viewer.jump_around(edit rng))
}

fn main() -> u8 {
  var rng = random.new(1)
  lines = sample_lines(edit rng)
  match Env.args() {
    ["editor"] => run_editor(lines, edit rng)
    ["viewer"] => run_viewer(lines, edit rng)
    else => {
      Log.line("usage: load editor|viewer")
      return 2
    }
  }

  0
}
