// A program that uses the package: an editor's buffer with undo, and a jump into a long log.
import textrope { Rope }

type Buffer { text: Rope, earlier: List<Rope> = [] }

// Inserts text at the start of a line. A version costs little to keep, so each one is kept whole.
fn Buffer.insert_at_line(edit self, line: Int, typed: Str) {
  edited = @text.insert(@text.line_to_byte(line), typed)
  @earlier.push(replace(edit @text, edited))
}

fn Buffer.undo(edit self) {
  if @earlier.pop() is some(version) { @text = version }
}

fn edit_and_undo() {
  var buffer = Buffer { text: Rope("thé\ncafé") }
  buffer.insert_at_line(1, "crêpes\n")
  buffer.insert_at_line(2, "🥐 et ")
  Console.print("Edited: {buffer.text.text().lines()}")
  buffer.undo()
  Console.print("Undone: {buffer.text.text().lines()}")

  _ = buffer.text.delete(0, 3) catch e { Console.print("Refused: {e}") }
}

fn jump_in_log() {
  var log = Rope()
  for n in 0..100_000 {
    log = log.insert(log.byte_count(), "request {n} took {n % 97} µs\n")
  }

  line = 76_543
  Console.print(
    "Line {line} is at byte {log.line_to_byte(line)}, character {log.line_to_char(line)}:"
  )
  Console.print(log.line(line).text().trim_end())
}

fn main() {
  edit_and_undo()
  jump_in_log()
}
