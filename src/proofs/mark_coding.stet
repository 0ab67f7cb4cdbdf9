// The decisions that marks are coded as. Each level's function gives those from some point to the
// end of that level, so a loop that writes or reads them can say what it has left.
part of mark_coding

spec fn is_tile_marked(marks: [u64], top: Int) -> Bool {
  any k in 0..tile_rows { row(marks, top + k) != 0 }
}

spec fn tile_decision(band: Band, top: Int) -> Decision {
  context =
    mark_contexts.tile_context(band.marks_left, top, is_tile_marked(band.marks, top - tile_rows))
  decision_of(context, is_tile_marked(band.marks, top))
}

spec fn tile_words(band: Band, top: Int) -> List<Decision> {
  if is_tile_marked(band.marks, top) {
    words_from(band, top, min(top + tile_rows, band.marks.size))
  } else {
    []
  }
}

spec fn tiles_from(band: Band, top: Int) -> List<Decision> {
  opaque

  decreases max(band.marks.size - top, 0)

  if top >= band.marks.size { return [] }
  [tile_decision(band, top)] + tile_words(band, top) + tiles_from(band, top + tile_rows)
}

spec fn word_decision(band: Band, y: Int) -> Decision {
  decision_of(band.word_context(y), row(band.marks, y) != 0)
}

spec fn word_bytes(band: Band, y: Int) -> List<Decision> {
  if row(band.marks, y) != 0 { bytes_from(band.surroundings(y), 0) } else { [] }
}

spec fn words_from(band: Band, y: Int, end: Int) -> List<Decision> {
  opaque

  decreases end - y

  if y >= end { return [] }
  [word_decision(band, y)] + word_bytes(band, y) + words_from(band, y + 1, end)
}

// The decisions for a word's own bytes, with the first one lowest.
spec fn byte_decisions(near: Surroundings) -> u64 {
  opaque

  near.byte_decisions().swap_bytes()
}

spec fn patch_of(near: Surroundings, byte: Int) -> u64 {
  opaque

  if 0 <= byte < 8 { near.patch(byte) } else { 0 }
}

spec fn bytes_from(near: Surroundings, byte: Int) -> List<Decision> {
  opaque

  decreases 8 - byte

  if not (0 <= byte < 8) { return [] }
  bytes = byte_decisions(near)
  pixels = if has_bit(bytes, 8 * byte) { pixels_from(patch_of(near, byte), 0) } else { [] }
  [byte_decision(bytes, byte)] + pixels + bytes_from(near, byte + 1)
}

spec fn pixels_from(patch: u64, pixel: Int) -> List<Decision> {
  opaque

  decreases 8 - pixel
  claim if 0 <= pixel <= 8 {
    result.size == 8 - pixel
      and every i in 0..8 - pixel { result[i] == mark_contexts.pixel_decision(patch, pixel + i) }
  }

  if not (0 <= pixel < 8) { return [] }
  [mark_contexts.pixel_decision(patch, pixel)] + pixels_from(patch, pixel + 1)
}

// The decisions for some of the bytes themselves, without their pixels.
spec fn listed_bytes(bytes: u64, first: Int, end: Int) -> List<Decision> {
  opaque

  decreases end - first
  claim if 0 <= first <= end <= 8 {
    result.size == end - first
      and every i in 0..end - first { result[i] == byte_decision(bytes >> (8 * first), i) }
  }

  if not (0 <= first < end <= 8) { return [] }
  prove every i in 0..end - first - 1 {
    byte_decision(bytes >> (8 * (first + 1)), i) == byte_decision(bytes >> (8 * first), i + 1)
  } by {
    cases first, i
  }

  [byte_decision(bytes >> (8 * first), 0)] + listed_bytes(bytes, first + 1, end)
}

// Bytes with no marks take one decision each.
proof fn skip_bytes(near: Surroundings, first: Int, next: Int) {
  spec bytes = byte_decisions(near)

  require 0 <= first <= next <= 8, every byte in first..next { not has_bit(bytes, 8 * byte) }
  require next == 8 or has_bit(bytes, 8 * next)
  decreases next - first

  claim bytes_from(near, first)
    == if next == 8 {
      listed_bytes(bytes, first, 8)
    } else {
      listed_bytes(bytes, first, next + 1)
        + pixels_from(patch_of(near, next), 0)
        + bytes_from(near, next + 1)
    }

  if first < next { skip_bytes(near, first + 1, next) }
}

// The low bit of each marked byte from this one on.
spec fn marked_from(bytes: u64, first: Int) -> u64 {
  if 0 <= first < 8 { bytes & (mark_contexts.low_bits <<% (8 * first)) } else { 0 }
}

proof fn next_marked(bytes: u64, first: Int) {
  spec marked = marked_from(bytes, first)
  spec next = marked.trailing_zeros() >> 3

  require 0 <= first <= 8

  claim first <= next <= 8 and (next == 8) == (marked == 0)
  claim every byte in 0..8 {
    if first <= byte < next { not has_bit(bytes, 8 * byte) }
  }

  claim next == 8 or has_bit(bytes, 8 * next)
  claim marked & (marked -% 1) == marked_from(bytes, next + 1)
}
