// Finds the pixels of a tile that are near ink.
part proofs/nearness

import ./bitmap { Bitmap }
import ./grid { Grid, has_pixel }
import ./tiles { Column, Ring, Tile, tile_rows }

must not panic

// A distance is counted in steps up, down, left or right. It's never less than the straight line.
pub type Distance = Int where 0 <= it <= tiles.margin

// A column, and the columns on each side of it.
pub data Beside { left: read Column, here: read Column, right: read Column }
  where left.height == here.height and right.height == here.height

pub inline fn beside(ring: read Ring, column: Int) -> Beside {
  Beside { left: ring.at(column - 1), here: ring.at(column), right: ring.at(column + 1) }
}

// `x` is counted from the left of the middle column.
pub spec fn Beside.is_ink(self, x: Int, y: Int) -> Bool {
  has_pixel(@left.word(y), x + 64)
    or has_pixel(@here.word(y), x)
    or has_pixel(@right.word(y), x - 64)
}

pub spec fn Beside.has_ink_near(self, x: Int, y: Int, distance: Int) -> Bool {
  any ink_x in x - distance..=x + distance {
    any ink_y in y - distance..=y + distance {
      @is_ink(ink_x, ink_y) and (ink_x - x).abs() + (ink_y - y).abs() <= distance
    }
  }
}

// Whether these are one of a picture's columns and its neighbors.
pub spec fn Beside.shows(self, picture: Grid, column: Int) -> Bool {
  @left.words() == picture.column(column - 1)
    and @here.words() == picture.column(column)
    and @right.words() == picture.column(column + 1)
}

// Three columns are enough to tell what's near the middle one.
pub proof fn near_on_page(
  view: Beside,
  picture: Grid,
  column: Int,
  x: Int,
  y: Int,
  distance: Distance,
) {
  require view.shows(picture, column), 0 <= x < 64
  claim if view.has_ink_near(x, y, distance) { picture.has_ink_near(64 * column + x, y, distance) }
}

// Returns the pixels of a tile that are within the distance of ink. Each step takes in one more row
// above and below, and spreads all the rows so far sideways by the distance that's left.
pub inline fn Beside.near(self, top: Int, distance: Distance) -> Tile {
  require 0 <= top < @here.height
  claim every k in 0..tile_rows {
    every x in 0..64 {
      has_pixel(result[k], x) == @has_ink_near(x, top + k, distance)
    }
  }

  var near = tiles.white, left = tiles.white, here = tiles.white, right = tiles.white
  for rows in 0..distance {
    invariant every k in 0..tile_rows { left[k] == smear(@left, top + k, rows) }
    invariant every k in 0..tile_rows { here[k] == smear(@here, top + k, rows) }
    invariant every k in 0..tile_rows { right[k] == smear(@right, top + k, rows) }
    invariant every k in 0..tile_rows { near[k] == @spread(top + k, distance, rows) }

    take_in(edit left, @left, top, rows)
    take_in(edit here, @here, top, rows)
    take_in(edit right, @right, top, rows)
    rest = distance - rows
    for k in 0..tile_rows {
      near[k] |= here[k] >> rest
        | left[k] <<% (64 - rest)
        | here[k] <<% rest
        | right[k] >> (64 - rest)
    }
  }

  take_in(edit here, @here, top, distance)
  for k in 0..tile_rows { near[k] |= here[k] }
  prove every k in 0..tile_rows { near[k] == @near_word(top + k, distance) }
  prove every k in 0..tile_rows {
    every x in 0..64 { has_pixel(near[k], x) == @has_ink_near(x, top + k, distance) }
  } by {
    near_word_is_near(self, top + k, distance, x)
  }

  near
}

inline fn take_in(edit ink: Tile, column: Column, top: Int, rows: Distance) {
  require 0 <= top < column.height
  claim every k in 0..tile_rows {
    ink[k] == (old ink)[k] | (column.word(top + k - rows) | column.word(top + k + rows))
  }

  (above, below) = (column.tile(top - rows), column.tile(top + rows))
  for k in 0..tile_rows { ink[k] |= above[k] | below[k] }
}

// A quick look. If it's false, no pixel of the tile is within the distance of ink.
pub inline fn Beside.may_be_near(self, top: Int, distance: Distance) -> Bool {
  require 0 <= top < @here.height

  (last_pixels, first_pixels) = (~(u64.max_value() <<% distance), ~(u64.max_value() >> distance))
  var ink = tiles.white
  for y in top - distance..top + distance + tile_rows by tile_rows {
    at = min(y, top + distance)
    (left, here, right) = (@left.tile(at), @here.tile(at), @right.tile(at))
    for k in 0..tile_rows {
      ink[k] |= (left[k] & last_pixels) | here[k] | (right[k] & first_pixels)
    }
  }

  tiles.union(ink) != 0
}

// Returns the pixels of a whole picture that are within the distance of its ink.
pub simd fn near_ink(picture: Bitmap, distance: Distance) -> Bitmap {
  claim result.width == picture.width and result.height == picture.height

  var ring = Ring(picture.height, 3)
  ring.load(picture, 0)
  Bitmap.by_columns(picture.width, picture.height, (column, edit words) => {
    ring.load(picture, column + 1)
    for top in 0..words.size by tile_rows {
      tile = beside(ring, column).near(top, distance)
      for k in 0..min(tile_rows, words.size - top) { words[top + k] = tile[k] }
    }
  })
}
