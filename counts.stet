// Measures text in the rope's three units.
//
// Each unit is a number of bytes of some kind, and no byte's kind depends on its neighbors. So the
// counts of a text are the sums of its pieces' counts, wherever it's cut.

// The size of some text. A position is described by the Counts of the text before it.
pub data Counts { bytes: Int = 0, chars: Int = 0, breaks: Int = 0 }

// In UTF-8, all but the first byte of a character look like 10xxxxxx.
pub fn starts_char(byte: u8) -> Bool { byte & 0xc0 != 0x80 }

pub fn is_break(byte: u8) -> Bool { byte == '\n' }

pub simd fn Counts.of(text: [u8]) -> Counts {
  Counts { bytes: text.size, chars: text.count(starts_char), breaks: text.count(is_break) }
}

pub fn Counts.plus(self, other: Counts) -> Counts {
  Counts {
    bytes: @bytes + other.bytes,
    chars: @chars + other.chars,
    breaks: @breaks + other.breaks,
  }
}
