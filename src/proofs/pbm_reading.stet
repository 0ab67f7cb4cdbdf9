// Why the reader finds the size and the pixels that the writer wrote.
part of pbm

// ## The header

spec fn is_spaced_number(text: [u8]) -> Bool {
  text.size >= 2 and (text[0] == ' ' or text[0] == '\n') and '0' <= text[1] <= '9'
}

// Whether the text starts with this number, with a space on each side of it.
spec fn has_side(text: [u8], side: Side) -> Bool {
  opaque

  claim if result { text.size > decimal(side).size + 1 }

  end = 1 + decimal(side).size
  text.size > end
    and text[1..end] == decimal(side)
    and (text[0] == ' ' or text[0] == '\n')
    and (text[end] == ' ' or text[end] == '\n')
}

spec fn after_side(text: [u8], side: Side) -> [u8] {
  text[min(1 + decimal(side).size, text.size)..]
}

// ## The pixels

spec fn is_raster_of(raster: [u8], width: Side, height: Side, picture: Grid) -> Bool {
  opaque

  claim if result { raster.size == row_size(width) * height }

  step = row_size(width)
  raster.size == step * height
    and every i in 0..raster.size { raster[i] == byte_at(picture, i % step, i / step) }
}

// A few bytes as one number, with zeros for those past the end.
spec fn bytes_at(bytes: [u8], at: Int, count: Int) -> u64 {
  if count <= 0 {
    0
  } else {
    (bytes_at(bytes, at, count - 1) <<% 8) | u64(bytes.get(at + count - 1) else 0)
  }
}

spec fn word_at(bytes: [u8], at: Int) -> u64 {
  if 0 <= at <= bytes.size - 8 { bytes.load_be64(at) } else { bytes_at(bytes, at, 8) }
}

proof fn word_has_bytes(bytes: [u8], at: Int, i: Int) {
  require 0 <= i < 8
  claim byte_in(word_at(bytes, at), i) == (bytes.get(at + i) else 0)
}

spec fn raster_word(raster: [u8], width: Side, column: Int, y: Int) -> u64 {
  opaque

  word_at(raster, y * row_size(width) + column * 8)
}

spec fn word_in(words: [u64], height: Int, column: Int, y: Int) -> u64 {
  grid.row(words, column * height + y)
}

proof fn same_byte_same_pixel(a: u64, b: u64, i: Int) {
  require 0 <= i < 64, byte_in(a, i / 8) == byte_in(b, i / 8)
  claim has_pixel(a, i) == has_pixel(b, i)
}

proof fn raster_is_read(found: Bitmap, words: [u64], raster: [u8], picture: Grid) {
  spec (width, height) = (found.width, found.height)

  require words.size == found.words.size, is_raster_of(raster, width, height, picture)
  require every column in 0..found.columns() {
    every y in 0..height {
      word_in(words, height, column, y) == raster_word(raster, width, column, y)
    }
  }

  require every column in 0..found.columns() {
    every y in 0..height {
      found.word(column, y) == word_in(words, height, column, y) & bitmap.column_mask(width, column)
    }
  }

  claim shows(found, width, height, picture)

  step = row_size(width)
  unfold is_raster_of(raster, width, height, picture)
  prove every x in 0..width {
    every y in 0..height { found.is_ink(x, y) == picture.is_ink(x, y) }
  } by {
    (column, i, at) = (x / 64, x % 64, y * step + x / 8)
    word = raster_word(raster, width, column, y)
    word_has_bytes(raster, y * step + column * 8, i / 8)
    same_byte_same_pixel(word, picture.word(column, y), i)
    bitmap.mask_has_pixels(width, column, i)
    bitmap.word_has_pixels(found, column, y, i)
    prove found.word(column, y) == word & bitmap.column_mask(width, column)
  }
}
