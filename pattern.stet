// A string to search for, prepared so that a search never goes back over the text.
//
// This is the method of Knuth, Morris and Pratt. A search keeps how many of the pattern's bytes it
// has just matched. When the next byte doesn't fit, it falls back to a shorter match that those
// same bytes end with. It can't fall back further than it has advanced, so its time is linear.

// After `n + 1` bytes have matched, `fallbacks[n]` is the next longest match that they end with.
pub type Pattern { pub readonly bytes: List<u8>, fallbacks: List<Int> }

pub fn Pattern.new(take bytes: List<u8>) -> Pattern {
  var fallbacks = List.filled(bytes.size, 0)
  for at in 1..bytes.size {
    fallbacks[at] = advance(bytes, fallbacks, fallbacks[at - 1], bytes[at])
  }

  Pattern { bytes, fallbacks }
}

// Returns how many bytes are matched once one more has been read.
pub inline fn Pattern.advance(self, matched: Int, byte: u8) -> Int {
  advance(@bytes, @fallbacks, matched, byte)
}

inline fn advance(pattern: [u8], fallbacks: [Int], matched: Int, byte: u8) -> Int {
  var kept = matched
  while kept == pattern.size or pattern[kept] != byte {
    if kept == 0 { return 0 }
    kept = fallbacks[kept - 1]
  }

  kept + 1
}
