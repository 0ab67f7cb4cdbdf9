// Decides which differences between a scan and the print under it are marks, and which are noise.
import ./nearness { Beside }
import ./tiles { Column, Tile, tile_rows }

must not panic

// How far a difference may be from ink and still be discarded, in pixels.
pub type Tolerance = Int where 0 <= it <= 32

// Where a stroke runs into print, it's followed this much further than the tolerance. Without that,
// a signature would have a gap on both sides of each line that it crosses.
const reach = 8

// Finds a column's clear differences, which are those that don't hug both pictures' ink.
pub simd fn find_clear(scan: Beside, print: Beside, tolerance: Tolerance, edit clear: Column) {
  require print.here.height == scan.here.height, clear.height == scan.here.height

  for top in 0..clear.height by tile_rows {
    clear.set_tile(top, clear_in(scan, print, top, tolerance))
  }
}

inline fn clear_in(scan: Beside, print: Beside, top: Int, tolerance: Tolerance) -> Tile {
  require print.here.height == scan.here.height, 0 <= top < scan.here.height

  // Each difference is clear unless it's near the print, and near ink on the scan.
  claim every k in 0..tile_rows {
    (scan.here.at(top + k) ^ print.here.at(top + k) ^ result[k])
        & ~(print.near(top, tolerance)[k] & scan.near(top, tolerance)[k])
      == 0
  }

  differences = tiles.xor(scan.here.tile(top), print.here.tile(top))
  if tiles.union(differences) == 0 { return differences }
  near_print = tiles.both(differences, print.near(top, tolerance))
  if tiles.union(near_print) == 0 { return differences }
  tiles.xor(differences, tiles.both(near_print, scan.near(top, tolerance)))
}

// Finds the pixels of a column's print that have to be flipped to rebuild the page. `discardable`
// gives the pixels of the tile at some row where noise may be discarded.
pub simd fn find(
  scan: Column,
  print: Column,
  clear: Beside,
  tolerance: Tolerance,
  discardable: fn(Int) -> Tile,
  edit marks: Column,
) {
  require print.height == scan.height, clear.here.height == scan.height, marks.height == scan.height

  for top in 0..scan.height by tile_rows {
    differences = tiles.xor(scan.tile(top), print.tile(top))
    is_all_clear = tiles.union(tiles.xor(differences, clear.here.tile(top))) == 0
    marks.set_tile(
      top,
      if is_all_clear {
        differences
      } else {
        marks_in(differences, clear, top, tolerance, discardable(top))
      },
    )
  }
}

inline fn marks_in(
  differences: Tile,
  clear: Beside,
  top: Int,
  tolerance: Tolerance,
  discardable: Tile,
) -> Tile {
  require 0 <= top < clear.here.height

  // A difference is only lost if it may be discarded, and isn't clear.
  claim every k in 0..tile_rows { (differences[k] ^ result[k]) & ~discardable[k] == 0 }
  claim every k in 0..tile_rows { (differences[k] ^ result[k]) & clear.here.at(top + k) == 0 }

  // Nothing is made up: each mark is a difference.
  claim every k in 0..tile_rows { result[k] & ~differences[k] == 0 }

  var noise = tiles.without(tiles.both(differences, discardable), clear.here.tile(top))
  if tiles.union(noise) != 0 and clear.may_be_near(top, tolerance + reach) {
    noise = tiles.without(noise, clear.near(top, tolerance + reach))
  }

  tiles.xor(differences, noise)
}
