// Lemmas about masks.
part of counts

// A mask with a bit for each byte that matches has as many ones as there are such bytes.
pub proof fn mask_counts(mask: u64, text: [u8], matches: fn(u8) -> Bool) {
  require text.size <= 64
  require every k in 0..64 { has_bit(mask, k) == (k < text.size and matches(text[k])) }
  decreases text.size
  claim mask.count_ones() == text.count(matches)

  if text.size > 0 {
    mask_counts(mask >> 1, text[1..], matches)
    lowest_bit_counts(mask)
  }
}

proof fn lowest_bit_counts(mask: u64) {
  claim mask.count_ones() == (mask >> 1).count_ones() + Int(has_bit(mask, 0)) by bits
}
