// Black-and-white pictures, packed 64 pixels to a word.
//
// A word holds part of one row, with its leftmost pixel in the highest bit, and 1 for ink. The
// words are stored a column at a time. So the rows above and below a word are its neighbors in
// memory, and a loop that shifts, compares or thickens rows runs over plain slices, which
// vectorizes.

import ./grid { Grid, has_pixel }

pub const max_side = 65_535

pub type Side = Int where 1 <= it <= max_side

pub type Bitmap {
  pub readonly width: Side,
  pub readonly height: Side,
  pub readonly words: List<u64>,
} where words.size == columns_for(width) * height
  // The bits past the right edge are 0, so they never count as ink or as a difference.
  claim every i in @words.size - @height..@words.size { @words[i] & ~last_word_mask(@width) == 0 }

fn last_word_mask(width: Side) -> u64 { u64.max_value() <<% (63 - (width - 1) % 64) }

pub fn columns_for(width: Side) -> Int { (width + 63) / 64 }

// The pixels of a column's words that are left of the right edge.
pub fn column_mask(width: Side, column: Int) -> u64 {
  if column == columns_for(width) - 1 { last_word_mask(width) } else { u64.max_value() }
}

pub fn Bitmap.white(width: Side, height: Side) -> Bitmap {
  Bitmap { width, height, words: List.filled(columns_for(width) * height, u64(0)) }
}

pub fn white_words(width: Side, height: Side) -> List<u64> {
  claim result.size == columns_for(width) * height
  claim every word in result { word == 0 }

  List.filled(columns_for(width) * height, u64(0))
}

// Drops any ink that's past the right edge.
pub inline fn Bitmap.of_words(width: Side, height: Side, take words: List<u64>) -> Bitmap {
  require words.size == columns_for(width) * height
  claim result.width == width and result.height == height
  claim every i in 0..words.size {
    result.words[i]
      == if i < words.size - height { words[i] } else { words[i] & last_word_mask(width) }
  }

  inside = last_word_mask(width)
  for i in words.size - height..words.size { words[i] &= inside }
  Bitmap { width, height, words }
}

// Calls fill with each column of words, from left to right. The column starts out white.
pub inline fn Bitmap.by_columns(width: Side, height: Side, fill: fn(Int, edit [u64])) -> Bitmap {
  claim result.width == width and result.height == height

  var words = white_words(width, height)
  for column in 0..columns_for(width) {
    fill(column, edit words[column * height..(column + 1) * height])
  }

  Bitmap.of_words(width, height, words)
}

pub fn Bitmap.by_pixels(width: Side, height: Side, is_ink: fn(Int, Int) -> Bool) -> Bitmap {
  Bitmap.by_columns(width, height, (column, edit words) => {
    for y, edit word in words {
      for bit in 0..min(64, width - column * 64) {
        word |= u64(is_ink(column * 64 + bit, y)) << (63 - bit)
      }
    }
  })
}

pub fn Bitmap.columns(self) -> Int { columns_for(@width) }

pub fn Bitmap.column(self, column: Int) -> [u64] {
  require 0 <= column < @columns()
  claim result.size == @height
  claim every y in 0..@height { result[y] == @word(column, y) }

  @words[column * @height..(column + 1) * @height]
}

// Everything outside the picture is white.
pub fn Bitmap.is_ink(self, x: Int, y: Int) -> Bool {
  0 <= x < @width and 0 <= y < @height and (@words[x / 64 * @height + y] >> (63 - x % 64)) & 1 == 1
}

pub spec fn Bitmap.word(self, column: Int, y: Int) -> u64 {
  if 0 <= column < @columns() and 0 <= y < @height { @words[column * @height + y] } else { 0 }
}

pub spec fn Bitmap.grid(self) -> Grid {
  opaque

  claim result.height == @height and result.columns.size == @columns()
  claim every column in 0..@columns() {
    every y in 0..@height { result.word(column, y) == @word(column, y) }
  }

  Grid {
    height: @height,
    columns: range_list(0, @columns())
      .map(column => range_list(0, @height).map(y => @word(column, y))),
  }
}

// The 64 pixels that start at (x, y).
pub spec fn Bitmap.window(self, x: Int, y: Int) -> u64 {
  joined(@word(x >> 6, y), @word((x >> 6) + 1, y), x & 63)
}

pub spec fn joined(left: u64, right: u64, shift: Int) -> u64 {
  if 0 < shift < 64 { left <<% shift | right >> (64 - shift) } else { left }
}

pub proof fn word_has_pixels(picture: Bitmap, column: Int, y: Int, i: Int) {
  require 0 <= i < 64, -(1 << 50) <= column <= 1 << 50
  claim has_pixel(picture.word(column, y), i) == picture.is_ink(64 * column + i, y)

  if column == picture.columns() - 1 and 0 <= y < picture.height {
    prove picture.word(column, y) & ~last_word_mask(picture.width) == 0
  }
}

pub proof fn words_have_pixels(width: Side, height: Side, words: List<u64>, x: Int, y: Int) {
  require words.size == columns_for(width) * height, 0 <= x < width, 0 <= y < height
  claim Bitmap.of_words(width, height, words).is_ink(x, y)
    == has_pixel(words[x / 64 * height + y], x % 64)
}

pub proof fn grid_has_pixels(picture: Bitmap, x: Coordinate, y: Coordinate) {
  claim picture.grid().is_ink(x, y) == picture.is_ink(x, y)

  if x >= 0 { word_has_pixels(picture, x / 64, y, x % 64) }
}

pub proof fn same_pixels(a: Bitmap, b: Bitmap) {
  require a.width == b.width, a.height == b.height
  require every x in 0..a.width {
    every y in 0..a.height { a.is_ink(x, y) == b.is_ink(x, y) }
  }

  claim a == b

  prove every at in 0..a.words.size { a.words[at] == b.words[at] } by {
    (column, y) = (at / a.height, at % a.height)
    prove every i in 0..64 {
      has_pixel(a.word(column, y), i) == has_pixel(b.word(column, y), i)
    } by {
      word_has_pixels(a, column, y, i)
    }

    grid.same_word(a.word(column, y), b.word(column, y))
  }
}

pub proof fn word_is_inside(picture: Bitmap, column: Int, y: Int) {
  require 0 <= column < picture.columns()
  claim picture.word(column, y) & ~column_mask(picture.width, column) == 0
}

pub proof fn mask_has_pixels(width: Side, column: Int, i: Int) {
  require 0 <= i < 64, 0 <= column < columns_for(width)
  claim has_pixel(column_mask(width, column), i) == (64 * column + i < width)
}

proof fn joined_has_pixels(left: u64, right: u64, shift: Shift, i: Int) {
  require 0 <= i < 64
  claim has_pixel(joined(left, right, shift), i)
    == if shift + i < 64 { has_pixel(left, shift + i) } else { has_pixel(right, shift + i - 64) }
}

pub proof fn window_has_pixels(picture: Bitmap, x: Coordinate, y: Int, i: Int) {
  require 0 <= i < 64
  claim has_pixel(picture.window(x, y), i) == picture.is_ink(x + i, y)

  (column, shift) = (x >> 6, x & 63)
  joined_has_pixels(picture.word(column, y), picture.word(column + 1, y), shift, i)
  if shift + i < 64 { word_has_pixels(picture, column, y, shift + i) }
}

pub simd fn Bitmap.ink(self) -> Int {
  var count = u64(0)
  for word in @words { count +%= u64(word.count_ones()) }
  Int(count)
}

// Returns the pixels where two pictures differ. An ordinary page doesn't need this or the next
// three, since it's worked on a tile at a time.
pub simd fn Bitmap.xor(self, other: Bitmap) -> Bitmap {
  require other.width == @width, other.height == @height
  claim result.width == @width and result.height == @height
  claim every i in 0..@words.size { result.words[i] == @words[i] ^ other.words[i] }

  Bitmap {
    width: @width,
    height: @height,
    words: List.filled_by(@words.size, i => @words[i] ^ other.words[i]),
  }
}

// Keeps only the ink that's under the mask, which is asked for by a word's index.
pub inline fn Bitmap.masked(self, mask: fn(Int) -> u64) -> Bitmap {
  Bitmap {
    width: @width,
    height: @height,
    words: List.filled_by(@words.size, i => @words[i] & mask(i)),
  }
}

pub spec fn Bitmap.is_part_of(self, whole: Bitmap) -> Bool {
  every x in 0..@width {
    every y in 0..@height { not @is_ink(x, y) or whole.is_ink(x, y) }
  }
}

pub simd fn Bitmap.without(self, other: Bitmap) -> Bitmap {
  require other.width == @width, other.height == @height
  claim result.is_part_of(self)

  @masked(i => ~other.words[i])
}

pub simd fn Bitmap.both(self, other: Bitmap) -> Bitmap {
  require other.width == @width, other.height == @height
  claim result.is_part_of(self) and result.is_part_of(other)

  @masked(i => other.words[i])
}

// How many bits a word is shifted by.
pub type Shift = Int where 0 <= it < 64

// A position that may be far off the picture.
pub type Coordinate = Int where -(1 << 48) <= it <= 1 << 48

// Fills each word of `rows` with 64 pixels, starting at (x, y) and going down. Those outside the
// picture are white.
pub inline fn Bitmap.read(self, x: Coordinate, y: Coordinate, edit rows: [u64]) {
  claim every i in 0..rows.size { rows[i] == @window(x, y + i) }

  column = x >> 6
  shift = x & 63
  if 0 <= column < @columns() - 1 and 0 <= y <= @height - rows.size {
    first = column * @height + y
    left = @words[first..first + rows.size]
    right = @words[first + @height..first + @height + rows.size]
    for i in 0..rows.size {
      rows[i] = (left[i] <<% shift) | ((right[i] >> 1) >> (63 - shift))
    }
  } else {
    @read_at_edge(column, shift, y, edit rows)
  }
}

simd fn Bitmap.read_at_edge(
  self,
  column: Coordinate,
  shift: Shift,
  y: Coordinate,
  edit rows: [u64],
) {
  claim every i in 0..rows.size {
    rows[i] == joined(@word(column, y + i), @word(column + 1, y + i), shift)
  }

  rows.fill(0)
  top = max(y, 0)
  bottom = min(y + rows.size, @height)
  if top >= bottom { return }

  edit inside = rows[top - y..bottom - y]
  if 0 <= column < @columns() {
    left = @column(column)[top..bottom]
    for i in 0..inside.size { inside[i] = left[i] <<% shift }
  }

  if 0 <= column + 1 < @columns() {
    right = @column(column + 1)[top..bottom]
    for i in 0..inside.size { inside[i] |= (right[i] >> 1) >> (63 - shift) }
  }
}

// Counts the pixels that are ink in both.
pub inline fn shared_ink(a: [u64], b: [u64]) -> Int {
  require a.size == b.size

  var count = u64(0)
  for i in 0..a.size { count +%= u64((a[i] & b[i]).count_ones()) }
  Int(count)
}
