// Lemmas about masks.
part of counts

// A mask with a bit for each byte that matches has as many ones as there are such bytes.
pub proof fn mask_counts(mask: u64, text: [u8], matches: fn(u8) -> Bool) {
  require text.size <= 64
  require every k in 0..64 { has_bit(mask, k) == (k < text.size and matches(text[k])) }
  decreases text.size
  claim mask.count_ones() == text.count(matches)

  if text.size == 0 {
    prove mask == 0 by bits
  } else {
    bits_are_dropped(mask, 1)
    mask_counts(mask >> 1, text[1..], matches)
    lowest_bit_counts(mask)
  }
}

proof fn lowest_bit_counts(mask: u64) {
  claim mask.count_ones() == (mask >> 1).count_ones() + Int(has_bit(mask, 0)) by bits
}

proof fn bits_are_dropped(mask: u64, shift: Int) {
  require 0 <= shift < 64
  claim every k in 0..64 { has_bit(mask >> shift, k) == has_bit(mask, k + shift) } by bits
}

proof fn bits_are_added(mask: u64, more: u16, shift: Int) {
  require 0 <= shift <= 48
  claim u64(more) << shift <= u64.max_value()
  claim every k in 0..64 {
    has_bit(mask | (u64(more) << shift), k) == (has_bit(mask, k) or has_bit(more, k - shift))
  } by bits
}
