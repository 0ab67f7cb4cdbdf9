// Black-and-white pictures, packed 64 pixels to a word.
//
// A word holds part of one row, with its leftmost pixel in the highest bit, and 1 for ink. The
// words are stored a column at a time. So the rows above and below a word are its neighbors in
// memory, and a loop that shifts, compares or thickens rows runs over plain slices, which
// vectorizes.

pub const max_side = 65_535

pub type Side = Int where 1 <= it <= max_side

pub type Bitmap {
  pub readonly width: Side,
  pub readonly height: Side,
  pub readonly words: List<u64>,
} where words.size == columns_for(width) * height
  // The bits past the right edge are 0, so they never count as ink or as a difference.
  claim every i in @words.size - @height..@words.size { @words[i] & ~last_word_mask(@width) == 0 }

fn last_word_mask(width: Side) -> u64 { u64.max_value() <<% (63 - (width - 1) % 64) }

pub fn columns_for(width: Side) -> Int { (width + 63) / 64 }

pub fn Bitmap.white(width: Side, height: Side) -> Bitmap {
  Bitmap { width, height, words: List.filled(columns_for(width) * height, u64(0)) }
}

// Calls fill with each column of words, from left to right. The column starts out white.
pub inline fn Bitmap.by_columns(width: Side, height: Side, fill: fn(Int, edit [u64])) -> Bitmap {
  claim result.width == width and result.height == height

  columns = columns_for(width)
  var words = List.filled(columns * height, u64(0))
  for column in 0..columns {
    fill(column, edit words[column * height..(column + 1) * height])
  }

  inside = last_word_mask(width)
  for i in words.size - height..words.size { words[i] &= inside }
  Bitmap { width, height, words }
}

pub fn Bitmap.by_pixels(width: Side, height: Side, is_ink: fn(Int, Int) -> Bool) -> Bitmap {
  Bitmap.by_columns(width, height, (column, edit words) => {
    for y, edit word in words {
      for bit in 0..min(64, width - column * 64) {
        word |= u64(is_ink(column * 64 + bit, y)) << (63 - bit)
      }
    }
  })
}

pub fn Bitmap.columns(self) -> Int { columns_for(@width) }

pub fn Bitmap.column(self, column: Int) -> [u64] {
  require 0 <= column < @columns()
  claim result.size == @height

  @words[column * @height..(column + 1) * @height]
}

// Everything outside the picture is white.
pub fn Bitmap.is_ink(self, x: Int, y: Int) -> Bool {
  0 <= x < @width and 0 <= y < @height and (@words[x / 64 * @height + y] >> (63 - x % 64)) & 1 == 1
}
