// The contexts that marks are coded in. Those of a tile's words, a word's bytes or a byte's pixels
// are worked out together.
//
// Stored pages depend on which pixels each context looks at, but not on the order of its bits. The
// low bits are those that depend on what was coded just before, which the decoder adds as it goes.
import ./grid { row }
import ./range_coder { Context, Decision }
import ./tiles { Column, Tile, tile_rows }

must not panic

// Where each level's contexts start. Those of pixels come first.
pub const byte_contexts: u32 = 1 << 15
pub const word_contexts: u32 = byte_contexts + 128
const tile_contexts: u32 = word_contexts + 16

// A column of marks and of print, and the columns to their left.
pub data Layers {
  marks_left: read Column,
  marks: read Column,
  print_left: read Column,
  print: read Column,
}
  where marks_left.height == marks.height
    and print_left.height == marks.height
    and print.height == marks.height

// The same four columns, as the claims see them.
pub spec data Band {
  marks_left: List<u64>,
  marks: List<u64>,
  print_left: List<u64>,
  print: List<u64>,
}

pub spec fn Layers.band(self) -> Band {
  Band {
    marks_left: @marks_left.words(),
    marks: @marks.words(),
    print_left: @print_left.words(),
    print: @print.words(),
  }
}

pub spec fn tile_context(marks_left: [u64], top: Int, is_above_marked: Bool) -> Context {
  is_left_clean = every k in 0..tile_rows { row(marks_left, top + k) & 0xf == 0 }
  tile_contexts + u32(is_above_marked) + 2 * u32(not is_left_clean)
}

pub inline fn Layers.tile_context(self, top: Int, is_above_marked: Bool) -> Context {
  require 0 <= top < @marks.height
  claim result == tile_context(@marks_left.words(), top, is_above_marked)

  tile_contexts + u32(is_above_marked) + 2 * u32(tiles.union(@marks_left.tile(top)) & 0xf != 0)
}

inline fn edges(above: u64, print: u64, below: u64) -> u64 { (print ^ above) | (print ^ below) }

pub spec fn Band.fixed_word_context(self, y: Int) -> u32 {
  4 * u32(row(@marks_left, y) & 1)
    + 8 * u32(edges(row(@print, y - 1), row(@print, y), row(@print, y + 1)) != 0)
}

pub spec fn Band.word_context(self, y: Int) -> Context {
  word_contexts
    + @fixed_word_context(y)
    + 2 * u32(row(@marks, y - 2) != 0)
    + u32(row(@marks, y - 1) != 0)
}

// For each word, 4 if the pixel before it is marked, and 8 if the print has a level edge there. The
// rest of its context is 1 if the word above is marked, and 2 if the one above that is.
pub inline fn Layers.fixed_word_contexts(self, top: Int) -> Tile {
  require 0 <= top < @marks.height
  claim every k in 0..tile_rows { result[k] == @band().fixed_word_context(top + k) }

  left = @marks_left.tile(top)
  (above, print, below) = (@print.tile(top - 1), @print.tile(top), @print.tile(top + 1))
  var contexts = tiles.white
  for k in 0..tile_rows {
    contexts[k] = (left[k] & 1) << 2 | if edges(above[k], print[k], below[k]) != 0 { 8 } else { 0 }
  }

  contexts
}

// Each word's decision, counted from the first that's for a word.
pub inline fn Layers.word_decisions(self, top: Int) -> Tile {
  require 0 <= top < @marks.height
  claim every k in 0..tile_rows {
    result[k]
      == 2 * (@band().word_context(top + k) - word_contexts) + u32(@marks.word(top + k) != 0)
  }

  (two_above, above, marks) = (@marks.tile(top - 2), @marks.tile(top - 1), @marks.tile(top))
  var decisions = @fixed_word_contexts(top)
  for k in 0..tile_rows {
    decisions[k] =
      decisions[k] <<% 1 | if_any(two_above[k], 4) | if_any(above[k], 2) | if_any(marks[k], 1)
  }

  decisions
}

inline fn if_any(word: u64, value: u64) -> u64 {
  if word != 0 { value } else { 0 }
}

// A word, and the word to its left.
pub data Row { left: u64, word: u64 }

inline fn Row.flipped_by(self, marks: Row) -> Row {
  Row { left: @left ^ marks.left, word: @word ^ marks.word }
}

// Each byte of the result is the byte before that one.
inline fn Row.bytes_before(self) -> u64 { @left <<% 56 | @word >> 8 }

// Returns the pixels of one byte, with 2 more on each side. Those right of the word count as white.
inline fn Row.around(self, byte: Int) -> u64 {
  require 0 <= byte < 8

  (((@left <<% 62 | @word >> 2) <<% (8 * byte)) >> 52) | ((@word <<% (8 * byte)) >> 54)
}

// The marks and the print around one word.
pub data Surroundings {
  marks_two_above: Row,
  marks_above: Row,
  marks: Row,
  print_two_above: Row,
  print_above: Row,
  print: Row,
  print_below: u64,
}

pub spec fn Band.surroundings(self, y: Int) -> Surroundings {
  opaque

  Surroundings {
    marks_two_above: Row { left: row(@marks_left, y - 2), word: row(@marks, y - 2) },
    marks_above: Row { left: row(@marks_left, y - 1), word: row(@marks, y - 1) },
    marks: Row { left: row(@marks_left, y), word: row(@marks, y) },
    print_two_above: Row { left: row(@print_left, y - 2), word: row(@print, y - 2) },
    print_above: Row { left: row(@print_left, y - 1), word: row(@print, y - 1) },
    print: Row { left: row(@print_left, y), word: row(@print, y) },
    print_below: row(@print, y + 1),
  }
}

pub inline fn Layers.surroundings(self, y: Int) -> Surroundings {
  require 0 <= y < @marks.height + tile_rows
  claim result == @band().surroundings(y)

  Surroundings {
    marks_two_above: Row { left: @marks_left.at(y - 2), word: @marks.at(y - 2) },
    marks_above: Row { left: @marks_left.at(y - 1), word: @marks.at(y - 1) },
    marks: Row { left: @marks_left.at(y), word: @marks.at(y) },
    print_two_above: Row { left: @print_left.at(y - 2), word: @print.at(y - 2) },
    print_above: Row { left: @print_left.at(y - 1), word: @print.at(y - 1) },
    print: Row { left: @print_left.at(y), word: @print.at(y) },
    print_below: @print.at(y + 1),
  }
}

pub const low_bits: u64 = 0x0101_0101_0101_0101
const high_bits: u64 = low_bits << 7

// Sets the high bit of each byte that has any ink, and clears all the other bits.
inline fn inked_bytes(word: u64) -> u64 { (((word & ~high_bits) +% ~high_bits) | word) & high_bits }

// Each byte of the result has the bits of that byte's context that come from the rows above and
// from the print. The rest is 1 if the pixel before it is marked, and 2 if any earlier byte is.
pub inline fn Surroundings.fixed_byte_contexts(self) -> u64 {
  beside_above = (@marks_above.bytes_before() <<% 7 | @marks_above.word <<% 8) & high_bits
  beside_print =
    (@print.bytes_before() & (3 * low_bits)) | ((@print.word <<% 8) & (0xc0 * low_bits))
  inked_bytes(@marks_above.word) >> 5 | beside_above >> 4 | inked_bytes(@marks_two_above.word) >> 3
    | inked_bytes(edges(@print_above.word, @print.word, @print_below)) >> 2
    | inked_bytes(@print.word | beside_print) >> 1
}

// Each byte of the result is that byte's decision, counted from the first that's for a byte.
pub inline fn Surroundings.byte_decisions(self) -> u64 {
  marked = inked_bytes(@marks.word)
  var earlier = marked >> 8
  earlier |= earlier >> 8
  earlier |= earlier >> 16
  earlier |= earlier >> 32
  (@fixed_byte_contexts() | earlier >> 6 | (@marks.bytes_before() & low_bits)) <<% 1 | marked >> 7
}

// A patch has all the pixels that a byte's decisions look at. From its low end, that's 10 of the
// page that end with the byte, 12 of the row above, 10 of the row above that, 10 of the print, and
// 8 each of the print above and below.
pub inline fn Surroundings.patch(self, byte: Int) -> u64 {
  require 0 <= byte < 8

  @print.flipped_by(@marks).around(byte) >> 2
    | @print_above.flipped_by(@marks_above).around(byte) <<% 10
    | (@print_two_above.flipped_by(@marks_two_above).around(byte) & 0x7fe) <<% 21
    | (@print.around(byte) & 0x7fe) <<% 31 | ((@print_above.word <<% (8 * byte)) >> 56) <<% 42
    | ((@print_below <<% (8 * byte)) >> 56) <<% 50
}

pub inline fn Surroundings.patches(self) -> [u64; 8] {
  claim every byte in 0..8 { result[byte] == @patch(byte) }

  var patches = [u64(0); 8]
  for byte in 0..8 { patches[byte] = @patch(byte) }
  patches
}

// A pixel is counted from the left of its byte. Its context is the 2 pixels of the page before it,
// the 5 above and the 3 above those, and the 5 of the print that make a cross around it.
pub inline fn pixel_decision(patch: u64, pixel: Int) -> Decision {
  require 0 <= pixel < 8

  page = u32.wrap(patch) >> (7 - pixel)
  print = u32(patch >> 32) >> (7 - pixel)
  (page & 7)
    | ((page >> 7) & 0xf8)
    | ((page >> 14) & 0x700)
    | ((print <<% 11) & 0x3800)
    | ((print <<% 4) & 0x4000)
    | ((print >> 3) & 0x8000)
}
