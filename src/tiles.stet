// Lets a page be worked on a tile or a column of words at a time, so that the work stays in the
// cache, and white tiles can be skipped.
import ./bitmap { Bitmap, Coordinate, Shift, Side }

import ./grid

// A tile is one word wide and this many rows high.
pub const tile_rows = 32

pub type Tile = [u64; tile_rows]

pub const white: Tile = [0; tile_rows]

// How far above or below a column a tile may start.
pub const margin = 40

// A column of words, with white rows above and below it, so that no loop needs a case for the
// edges.
pub type Column { pub readonly height: Side, padded: List<u64> }
  where padded.size == margin + height + margin + tile_rows
  claim every i in 0..@padded.size { margin <= i < margin + @height or @padded[i] == 0 }

pub spec fn Column.words(self) -> List<u64> { @padded[margin..margin + @height] }

// Everything above and below a column is white.
pub spec fn Column.word(self, y: Int) -> u64 { grid.row(@words(), y) }

pub fn Column.white(height: Side) -> Column {
  claim result.height == height
  claim every y in 0..height { result.word(y) == 0 }

  Column { height, padded: List.filled(margin + height + margin + tile_rows, u64(0)) }
}

pub inline fn Column.rows(self) -> edit [u64] { @padded[margin..margin + @height] }

pub inline fn Column.at(self, y: Int) -> u64 {
  require -margin <= y < @height + margin + tile_rows
  claim result == @word(y)

  @padded[margin + y]
}

pub inline fn Column.set(edit self, y: Int, word: u64) {
  require 0 <= y < @height
  claim @height == old @height and @words() == (old self).words().with_item_at(y, word)

  @padded[margin + y] = word
}

pub inline fn Column.tile(self, top: Int) -> [u64] {
  require -margin <= top <= @height + margin
  claim every k in 0..tile_rows { result[k] == @word(top + k) }

  @padded[margin + top..margin + top + tile_rows]
}

// Rows that are below the column have to be white.
pub inline fn Column.set_tile(edit self, top: Int, tile: Tile) {
  require 0 <= top < @height
  proved require every k in 0..tile_rows { top + k < @height or tile[k] == 0 }
  claim @height == old @height
  claim every y in 0..@height {
    @word(y) == if top <= y < top + tile_rows { tile[y - top] } else { (old self).word(y) }
  }

  edit rows = @padded[margin + top..margin + top + tile_rows]
  for k in 0..tile_rows { rows[k] = tile[k] }
}

// The last few columns of a picture, as it's worked on from left to right. They start out white,
// which stands for what's left of the picture.
pub type Ring { pub readonly height: Side, columns: List<Column> }
  where columns.size > 0 and columns.all(column => column.height == height)
  claim @columns.size <= 4

pub spec fn Ring.size(self) -> Int { @columns.size }

pub spec fn Ring.words(self, column: Int) -> List<u64> { @at(column).words() }

// Whether the ring is the one from before, but for one column.
pub spec fn Ring.follows(self, before: Ring, column: Int) -> Bool {
  @height == before.height
    and @size() == before.size()
    and every other in column - @size() + 1..column { @words(other) == before.words(other) }
}

pub fn Ring.new(height: Side, count: Int) -> Ring {
  require 1 <= count <= 4
  claim result.height == height and result.size() == count
  claim every column in -4..0 { result.words(column) == grid.white(height).column(column) }

  Ring { height, columns: List.filled_by(count, _ => Column.white(height)) }
}

pub inline fn Ring.at(self, column: Int) -> read Column {
  @columns[column.floor_mod(@columns.size)]
}

// Fills a column in place of the oldest one.
pub inline fn Ring.put(edit self, column: Int, fill: fn(edit Column)) {
  fill(edit @columns[column.floor_mod(@columns.size)])
}

// The rows of a column, to be filled in place of the oldest one.
pub inline fn Ring.rows(self, column: Int) -> edit [u64] {
  @columns[column.floor_mod(@columns.size)].rows()
}

// Puts one of a picture's columns, or a white one if it has no more.
pub fn Ring.load(edit self, picture: Bitmap, column: Int) {
  require picture.height == @height, column >= 0
  claim @follows(old self, column) and @words(column) == picture.grid().column(column)

  edit rows = @rows(column)
  if column < picture.columns() { rows.copy_from(picture.column(column)) } else { rows.fill(0) }
}

inline fn combine(a: [u64], b: [u64], f: fn(u64, u64) -> u64) -> Tile {
  require a.size == tile_rows, b.size == tile_rows

  var tile = white
  for k in 0..tile_rows { tile[k] = f(a[k], b[k]) }
  tile
}

pub inline fn xor(a: [u64], b: [u64]) -> Tile {
  require a.size == tile_rows, b.size == tile_rows
  claim every k in 0..tile_rows { result[k] == a[k] ^ b[k] }

  combine(a, b, (x, y) => x ^ y)
}

pub inline fn both(a: [u64], b: [u64]) -> Tile {
  require a.size == tile_rows, b.size == tile_rows
  claim every k in 0..tile_rows { result[k] == a[k] & b[k] }

  combine(a, b, (x, y) => x & y)
}

pub inline fn without(a: [u64], b: [u64]) -> Tile {
  require a.size == tile_rows, b.size == tile_rows
  claim every k in 0..tile_rows { result[k] == a[k] & ~b[k] }

  combine(a, b, (x, y) => x & ~y)
}

pub inline fn union(tile: [u64]) -> u64 {
  require tile.size == tile_rows
  claim (result == 0) == every k in 0..tile_rows { tile[k] == 0 }
  claim (result & 0xf == 0) == every k in 0..tile_rows { tile[k] & 0xf == 0 }

  var all = u64(0)
  for k in 0..tile_rows { all |= tile[k] }
  all
}

// Returns the tile whose first pixel is at (x, y). What's outside the picture is white.
pub inline fn at(picture: Bitmap, x: Coordinate, y: Coordinate) -> Tile {
  claim every k in 0..tile_rows { result[k] == picture.window(x, y + k) }

  if not (0 <= y <= picture.height - tile_rows) { return at_edge(picture, x, y) }

  shift = x & 63
  left = rows_of(picture, x >> 6, y)
  right = rows_of(picture, if shift == 0 { -1 } else { (x >> 6) + 1 }, y)
  var tile = white
  for k in 0..tile_rows { tile[k] = left[k] <<% shift | right[k] >> (-shift & 63) }
  tile
}

inline fn rows_of(picture: Bitmap, column: Int, top: Int) -> [u64] {
  require 0 <= top <= picture.height - tile_rows
  claim result.size == tile_rows
  claim every k in 0..tile_rows { result[k] == picture.word(column, top + k) }

  if 0 <= column < picture.columns() {
    picture.column(column)[top..top + tile_rows]
  } else {
    white[..]
  }
}

simd fn at_edge(picture: Bitmap, x: Coordinate, y: Coordinate) -> Tile {
  var tile = white
  picture.read(x, y, edit tile)
  tile
}

// Returns a tile that has these pixels in the rows from `top` up to `bottom`.
pub inline fn rectangle(pixels: u64, top: Int, bottom: Int) -> Tile {
  claim every k in 0..tile_rows {
    result[k] == if top <= k < bottom { pixels } else { 0 }
  }

  var tile = white
  for k in 0..tile_rows {
    tile[k] = if (top <= k) & (k < bottom) { pixels } else { 0 }
  }

  tile
}

// Counts ink in several lanes, which are only added up at the end. A page has under 2^32 pixels, so
// no count of them wraps.
pub type Tally { lanes: [u64; 8] }

pub inline fn Tally.new() -> Tally { Tally { lanes: [0; 8] } }

// Adds the pixels that are ink in both tiles.
pub inline fn Tally.add_shared(edit self, a: [u64], b: [u64]) {
  require a.size == tile_rows, b.size == tile_rows

  for part in 0..tile_rows / 8 {
    for k in 0..8 {
      @lanes[k] +%= u64((a[8 * part + k] & b[8 * part + k]).count_ones())
    }
  }
}

pub inline fn Tally.add(edit self, tile: [u64]) {
  require tile.size == tile_rows

  @add_shared(tile, tile)
}

// Moves the count so far up, so that another can be kept below it.
pub inline fn Tally.shift(edit self, bits: Shift) {
  for k in 0..8 { @lanes[k] = @lanes[k] <<% bits }
}

pub inline fn Tally.sum(self) -> u64 {
  var sum = u64(0)
  for k in 0..8 { sum +%= @lanes[k] }
  sum
}

pub inline fn Tally.total(self) -> Int { Int(u32.wrap(@sum())) }
