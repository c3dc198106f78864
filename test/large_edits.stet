// Edits a rope of 256 MB, keeps every version, and checks them against what a plain string gives.
// If an edit copied the text, the versions would need terabytes.
import random
import textrope { Rope }
import ./checks { verify }

const line_count = 8_000_000
const edit_count = 20_000

// Every line has 32 bytes and 26 characters, so its position is easy to work out.
fn log_line(n: Int) -> Text { "{n.zero_pad(8)} é € 🦀 request ok\n" }

fn main() {
  var text = ""
  for n in 0..line_count { text.add(log_line(n)) }
  original = Rope(text)

  var rng = random.new(1)
  for _ in 0..edit_count {
    n = rng.below(line_count)
    verify(original.line(n).text() == log_line(n), "line {n}")
    verify(original.line_to_byte(n) == 32 * n and original.line_to_char(n) == 26 * n, "start {n}")
    verify(original.char_to_byte(26 * n + 14) == 32 * n + 20, "a character in line {n}")
    verify(original.byte_to_line(32 * n + 31) == n, "the break of line {n}")
  }

  // Each edit replaces a line with two, further on than the last edit.
  stride = line_count / edit_count
  var versions: List<Rope> = [original], edited = ""
  for n in 0..edit_count {
    start = versions[n].line_to_byte(n * stride + n)
    versions.push(versions[n].replace(start, start + 32, "édit\n{n}\n"))
    edited.add("édit\n{n}\n")
    edited.add(text[(n * stride + 1) * 32..(n + 1) * stride * 32])
  }

  for n, version in versions[..edit_count] {
    verify(version.line_count() == line_count + 1 + n, "the lines of version {n}")
    verify(version.line(n * stride + n).text() == log_line(n * stride), "version {n}")
  }

  verify(versions[edit_count].text() == edited, "the last version")
  verify(original.text() == text, "the first version")
}
