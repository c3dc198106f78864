// A string to search for, prepared so that a search never goes back over the text.
//
// This is the method of Knuth, Morris and Pratt. A search keeps how many of the pattern's bytes it
// has just matched. When the next byte doesn't fit, it falls back to a shorter match that those
// same bytes end with. It can't fall back further than it has advanced, so its time is linear.

part proofs/pattern

// After `n + 1` bytes have matched, `fallbacks[n]` is the next longest match that they end with.
pub type Pattern { pub readonly bytes: List<u8>, fallbacks: List<Int> }
  claim 0 < @bytes.size == @fallbacks.size and are_fallbacks(@fallbacks, @bytes.size, @bytes)

pub fn Pattern.new(take bytes: List<u8>) -> Pattern {
  proved require bytes.size > 0
  claim result.bytes == old bytes
  claim never panics
  claim terminates

  var fallbacks = List.filled(bytes.size, 0)
  for at in 1..bytes.size {
    invariant fallbacks.size == bytes.size and are_fallbacks(fallbacks, at, bytes)

    // The pattern is searched for in itself.
    matched = fallbacks[at - 1]
    next = advance(bytes, fallbacks, matched, bytes[at], proof_only(bytes), proof_only(at))
    proof fallback_is_next(bytes, at, matched, next)
    fallbacks[at] = next
  }

  Pattern { bytes, fallbacks }
}

// Returns how many bytes are matched once one more has been read, which is the text's byte at `at`.
pub inline fn Pattern.advance(
  self,
  matched: Int,
  byte: u8,
  text: ProofOnly<List<u8>>,
  at: ProofOnly<Int>,
) -> Int {
  proved require has_prefix(text, at - matched, @bytes, matched) and text.get(at) == byte
  claim is_advance(result, matched, text, at, @bytes)
  claim never panics
  claim terminates

  advance(@bytes, @fallbacks, matched, byte, text, at)
}

inline fn advance(
  pattern: [u8],
  fallbacks: [Int],
  matched: Int,
  byte: u8,
  text: ProofOnly<List<u8>>,
  at: ProofOnly<Int>,
) -> Int {
  proved require has_prefix(text, at - matched, pattern, matched) and text.get(at) == byte
  proved require pattern.size > 0 and are_fallbacks(fallbacks, matched, pattern)
  claim is_advance(result, matched, text, at, pattern)
  claim never panics
  claim terminates

  var kept = matched
  while kept == pattern.size or pattern[kept] != byte {
    invariant 0 <= kept <= matched and has_prefix(text, at - kept, pattern, kept)

    // None of the longer matches goes on with this byte.
    invariant every start in at - matched..at - kept {
      not has_prefix(text, start, pattern, at + 1 - start)
    }

    decreases kept

    if kept == 0 { return 0 }
    proof fallback_misses_none(text, at, pattern, kept, fallbacks[kept - 1])
    kept = fallbacks[kept - 1]
  }

  kept + 1
}

// The claims are written in terms of these definitions, which are never compiled.

// Whether the text has the pattern's first `size` bytes at `start`.
pub spec fn has_prefix(text: [u8], start: Int, pattern: [u8], size: Int) -> Bool {
  opaque

  claim if result { 0 <= size <= pattern.size and 0 <= start <= text.size - size }
  claim if size == 0 { result == (0 <= start <= text.size) }

  0 <= size <= pattern.size
    and 0 <= start <= text.size - size
    and every k in 0..size { text[start + k] == pattern[k] }
}

// Whether `now` is the longest match that ends with the byte at `at`, if `was` ended before it.
pub spec fn is_advance(now: Int, was: Int, text: [u8], at: Int, pattern: [u8]) -> Bool {
  now <= was + 1
    and has_prefix(text, at + 1 - now, pattern, now)
    and every start in at - was..at + 1 - now {
      not has_prefix(text, start, pattern, at + 1 - start)
    }
}

// Whether `kept` is the longest match, other than itself, that one of `matched` bytes ends with.
spec fn is_fallback(kept: Int, matched: Int, pattern: [u8]) -> Bool {
  opaque

  claim if result {
    0 <= kept < matched and has_prefix(pattern, matched - kept, pattern, kept)
  }

  kept < matched
    and has_prefix(pattern, matched - kept, pattern, kept)
    and every start in 1..matched - kept {
      not has_prefix(pattern, start, pattern, matched - start)
    }
}

spec fn are_fallbacks(fallbacks: [Int], count: Int, pattern: [u8]) -> Bool {
  count <= fallbacks.size and every n in 0..count { is_fallback(fallbacks[n], n + 1, pattern) }
}
