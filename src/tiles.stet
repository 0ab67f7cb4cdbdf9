// Lets a page be worked on a column of words at a time, so that the work stays in the cache.
import ./bitmap { Side }

must not panic

// A tile is one word wide and this many rows high.
pub const tile_rows = 32

pub type Tile = [u64; tile_rows]

pub const white: Tile = [0; tile_rows]

// How far above or below a column a tile may start.
pub const margin = 40

// A column of words, with white rows above and below it, so that no loop needs a case for the
// edges.
pub type Column { pub readonly height: Side, padded: List<u64> }
  where padded.size == margin + height + margin + tile_rows

pub fn Column.white(height: Side) -> Column {
  claim result.height == height

  Column { height, padded: List.filled(margin + height + margin + tile_rows, u64(0)) }
}

pub inline fn Column.rows(self) -> [u64] { @padded[margin..margin + @height] }

pub inline fn Column.edit_rows(edit self, change: fn(edit [u64])) {
  change(edit @padded[margin..margin + @height])
}

pub inline fn Column.at(self, y: Int) -> u64 {
  require -margin <= y < @height + margin + tile_rows

  @padded[margin + y]
}

pub inline fn Column.set(edit self, y: Int, word: u64) {
  require 0 <= y < @height

  @padded[margin + y] = word
}

pub inline fn Column.tile(self, top: Int) -> [u64] {
  require -margin <= top <= @height + margin

  @padded[margin + top..margin + top + tile_rows]
}

pub inline fn union(tile: [u64]) -> u64 {
  require tile.size == tile_rows

  var all = u64(0)
  for k in 0..tile_rows { all |= tile[k] }
  all
}
