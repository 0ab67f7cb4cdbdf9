// Pictures as the claims see them. None of this is compiled.

// Whether a word has ink at this pixel, counting from its left.
pub spec fn has_pixel(word: u64, x: Int) -> Bool { has_bit(word, 63 - x) }

pub proof fn either_pixel(a: u64, b: u64, x: Int) {
  claim has_pixel(a | b, x) == (has_pixel(a, x) or has_pixel(b, x))
}
