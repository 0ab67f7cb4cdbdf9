// Why the decoder, which only has the marks so far, asks for the contexts that the encoder used.
part of mark_coding

proof fn gives_three(
  input: [u8],
  taken: [Decision],
  head: Decision,
  body: [Decision],
  rest: [Decision],
) {
  claim if range_coder.gives(input, taken, [head] + body + rest) {
    range_coder.gives(input, taken, [head])
      and range_coder.gives(input, taken + [head], body)
      and range_coder.gives(input, taken + [head] + body, rest)
  }

  range_coder.gives_both(input, taken, [head] + body, rest)
}

// ## A page

proof fn gives_first_columns(input: [u8], marks: Grid, print: Grid, count: Int, columns: Int) {
  require 0 <= count <= columns, range_coder.gives(input, [], decisions_for(marks, print, columns))
  decreases columns
  claim range_coder.gives(input, [], decisions_for(marks, print, count))

  if count < columns {
    range_coder.gives_both(
      input,
      [],
      decisions_for(marks, print, columns - 1),
      tiles_from(band_at(marks, print, columns - 1), 0),
    )
    gives_first_columns(input, marks, print, count, columns - 1)
  }
}

proof fn first_columns_fit(marks: Grid, print: Grid, count: Int, columns: Int) {
  require 0 <= count <= columns
  decreases columns
  claim range_coder.coded(decisions_for(marks, print, count)).size
    <= range_coder.coded(decisions_for(marks, print, columns)).size

  if count < columns {
    range_coder.coding_grows(
      decisions_for(marks, print, columns - 1),
      tiles_from(band_at(marks, print, columns - 1), 0),
    )
    first_columns_fit(marks, print, count, columns - 1)
  }
}

proof fn column_is_next(input: [u8], marks: Grid, print: Grid, width: Side, column: Int) {
  spec before = decisions_for(marks, print, column)
  spec next = tiles_from(band_at(marks, print, column), 0)

  require is_coding(input, marks, print, width), 0 <= column < bitmap.columns_for(width)

  claim range_coder.gives(input, before, next)
    and decisions_for(marks, print, column + 1) == before + next
  claim marks.height == print.height

  range_coder.reads_back(decisions_for(marks, print, bitmap.columns_for(width)))
  gives_first_columns(input, marks, print, column + 1, bitmap.columns_for(width))
  range_coder.gives_both(input, [], before, next)
}

// Whether the draft has the picture's first few columns, and is white after those.
spec fn is_drafted(page: pbm.Draft, picture: Grid, columns: Int) -> Bool {
  every column in 0..bitmap.columns_for(page.width) {
    every y in 0..page.height {
      page.has(column, y, if column < columns { picture.word(column, y) } else { 0 })
    }
  }
}

// ## A column

spec fn lies_on(band: Band, marks_left: Column, print_left: Column, print: Column) -> Bool {
  band.marks_left == marks_left.words()
    and band.print_left == print_left.words()
    and band.print == print.words()
    and band.marks.size == print.height
}

// Whether the column has the band's marks above this row, and is white from there down.
spec fn is_read_to(marks: Column, band: Band, end: Int) -> Bool {
  every y in 0..marks.height {
    marks.word(y) == if y < end { row(band.marks, y) } else { 0 }
  }
}

// ## A word

spec fn with_marks(near: Surroundings, word: u64) -> Surroundings {
  opaque

  Surroundings { ..near, marks: mark_contexts.Row { left: near.marks.left, word } }
}

spec fn byte_of_marks(word: u64, byte: Int) -> u64 {
  opaque

  claim result < 256

  if 0 <= byte < 8 { (word >> (56 - 8 * byte)) & 0xff } else { 0 }
}

// The marks that are left of a byte, starting with the last two of the word before.
spec fn marks_before(near: Surroundings, word: u64, byte: Int) -> u64 {
  opaque

  claim if byte == 0 { result == near.marks.left & 3 }
  claim if byte == 8 { result == word }

  if byte <= 0 { return near.marks.left & 3 }
  if byte >= 8 { return word }
  (near.marks.left & 3) <<% (8 * byte) | word >> (64 - 8 * byte)
}

spec fn is_any_before(word: u64, byte: Int) -> Bool {
  opaque

  claim if byte == 0 { not result }

  byte > 0 and word >> (64 - 8 * min(byte, 8)) != 0
}

spec fn contexts_from(near: Surroundings, byte: Int) -> u64 {
  if 0 <= byte < 8 { near.fixed_byte_contexts().swap_bytes() >> (8 * byte) } else { 0 }
}

proof fn next_contexts(near: Surroundings, byte: Int) {
  require 0 <= byte < 8
  claim contexts_from(near, byte + 1) == contexts_from(near, byte) >> 8
}

proof fn one_more_byte(near: Surroundings, word: u64, byte: Int) {
  require 0 <= byte < 8
  claim marks_before(near, word, byte + 1)
    == marks_before(near, word, byte) <<% 8 | byte_of_marks(word, byte)

  claim is_any_before(word, byte + 1)
    == (is_any_before(word, byte) or byte_of_marks(word, byte) != 0)
}

spec fn byte_context(near: Surroundings, word: u64, byte: Int) -> range_coder.Context {
  opaque

  byte_contexts
    | u32(contexts_from(near, byte) & 0x7f)
    | u32(marks_before(near, word, byte) & 1)
    | u32(is_any_before(word, byte)) << 1
}

// A byte's patch, with the marks that are left of the byte.
spec fn known_patch(near: Surroundings, word: u64, byte: Int) -> u64 {
  opaque

  patch_of(near, byte) ^ (if byte == 0 { u64(0) } else { marks_before(near, word, byte) & 3 }) << 8
}

proof fn same_byte_decision(near: Surroundings, word: u64, byte: Int) {
  spec bytes = byte_decisions(with_marks(near, word))

  require 0 <= byte < 8

  claim byte_decision(bytes, byte)
      == decision_of(byte_context(near, word, byte), byte_of_marks(word, byte) != 0) by {
    cases byte
  }

  claim has_bit(bytes, 8 * byte) == (byte_of_marks(word, byte) != 0)

  unfold with_marks(near, word)
  unfold byte_context(near, word, byte)
  unfold byte_decisions(with_marks(near, word))
  unfold byte_of_marks(word, byte)
}

proof fn same_patch(near: Surroundings, word: u64, byte: Int) {
  require 0 <= byte < 8, near.marks.word == 0
  claim patch_of(with_marks(near, word), byte)
    == known_patch(near, word, byte) ^ byte_of_marks(word, byte)

  unfold with_marks(near, word)
}

spec fn byte_pixels(known: u64, marks: u64) -> List<Decision> {
  opaque

  claim if marks == 0 { result == [] }

  if marks != 0 { pixels_from(known ^ marks, 0) } else { [] }
}

proof fn byte_is_next(input: [u8], taken: [Decision], near: Surroundings, word: u64, byte: Int) {
  spec found = byte_of_marks(word, byte)
  spec head = decision_of(byte_context(near, word, byte), found != 0)
  spec pixels = byte_pixels(known_patch(near, word, byte), found)
  spec rest = bytes_from(with_marks(near, word), byte + 1)

  require 0 <= byte < 8, near.marks.word == 0
  require range_coder.gives(input, taken, bytes_from(with_marks(near, word), byte))

  claim bytes_from(with_marks(near, word), byte) == [head] + pixels + rest
  claim range_coder.gives(input, taken, [head])
    and range_coder.gives(input, taken + [head], pixels)
    and range_coder.gives(input, taken + [head] + pixels, rest)

  same_byte_decision(near, word, byte)
  same_patch(near, word, byte)
  gives_three(input, taken, head, pixels, rest)
}

// ## A byte

spec fn fixed_context(patch: u64, pixel: Int) -> u32 {
  opaque

  claim result < 1 << 15

  if 0 <= pixel < 8 { (mark_contexts.pixel_decision(patch, pixel) >> 1) & 0x7ffc } else { 0 }
}

// The page's pixels in a patch that come before one of its byte's.
spec fn page_before(patch: u64, pixel: Int) -> u32 {
  opaque

  if 0 <= pixel <= 8 { u32(patch & 0x3ff) >> (8 - pixel) } else { 0 }
}

proof fn same_pixel_decision(known: u64, marks: u64, pixel: Int) {
  spec page = page_before(known ^ marks, pixel)
  spec is_ink = has_bit(known ^ marks, 7 - pixel)

  require 0 <= pixel < 8, marks < 256

  claim mark_contexts.pixel_decision(known ^ marks, pixel)
    == decision_of(fixed_context(known, pixel) | (page & 3), is_ink)

  claim page_before(known ^ marks, pixel + 1)
    == if is_ink { page +% page +% 1 } else { page +% page }
}

proof fn pixel_is_next(input: [u8], taken: [Decision], known: u64, marks: u64, pixel: Int) {
  spec page = page_before(known ^ marks, pixel)
  spec is_ink = has_bit(known ^ marks, 7 - pixel)
  spec head = decision_of(fixed_context(known, pixel) | (page & 3), is_ink)
  spec rest = pixels_from(known ^ marks, pixel + 1)

  require 0 <= pixel < 8,
    marks < 256,
    range_coder.gives(input, taken, pixels_from(known ^ marks, pixel))

  claim pixels_from(known ^ marks, pixel) == [head] + rest
  claim range_coder.gives(input, taken, [head]) and range_coder.gives(input, taken + [head], rest)
  claim page_before(known ^ marks, pixel + 1)
    == if is_ink { page +% page +% 1 } else { page +% page }

  same_pixel_decision(known, marks, pixel)
}
