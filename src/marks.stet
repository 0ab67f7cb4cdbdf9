// Decides which differences between a scan and the print under it are marks, and which are noise.
import ./grid { has_pixel }
import ./nearness { Beside }
import ./tiles { Column, Tile, tile_rows }

must not panic

// How far a difference may be from ink and still be discarded, in pixels.
pub type Tolerance = Int where 0 <= it <= 32

// Where a stroke runs into print, it's followed this much further than the tolerance. Without that,
// a signature would have a gap on both sides of each line that it crosses.
const reach = 8

// Print that's further than this from the scan's ink is missing, whatever the tolerance. It was
// erased, or its strip is out of place, and then the boxes around it are too.
const max_gap = 2

// Whether a difference at this pixel of a column could be noise.
pub spec fn hugs_ink(scan: Beside, print: Beside, x: Int, y: Int, tolerance: Int) -> Bool {
  print.has_ink_near(x, y, tolerance) and scan.has_ink_near(x, y, min(tolerance, 2))
}

// Whether the word has just the differences in this row that can't be noise.
pub spec fn is_clear_word(scan: Beside, print: Beside, y: Int, tolerance: Int, word: u64) -> Bool {
  every x in 0..64 {
    has_pixel(word, x)
      == (has_pixel(scan.here.word(y) ^ print.here.word(y), x)
        and not hugs_ink(scan, print, x, y, tolerance))
  }
}

// Finds a column's clear differences, which are those that don't hug both pictures' ink.
pub simd fn find_clear(scan: Beside, print: Beside, tolerance: Tolerance, edit clear: Column) {
  require print.here.height == scan.here.height, clear.height == scan.here.height
  claim clear.height == scan.here.height
  claim every y in 0..clear.height { is_clear_word(scan, print, y, tolerance, clear.word(y)) }

  for top in 0..clear.height by tile_rows {
    clear.set_tile(top, clear_in(scan, print, top, tolerance))
  }
}

inline fn clear_in(scan: Beside, print: Beside, top: Int, tolerance: Tolerance) -> Tile {
  require print.here.height == scan.here.height, 0 <= top < scan.here.height
  claim every k in 0..tile_rows { is_clear_word(scan, print, top + k, tolerance, result[k]) }
  claim every k in 0..tile_rows { top + k < scan.here.height or result[k] == 0 }

  differences = tiles.xor(scan.here.tile(top), print.here.tile(top))
  if tiles.union(differences) == 0 { return differences }
  near_print = tiles.both(differences, print.near(top, tolerance))
  if tiles.union(near_print) == 0 { return differences }
  tiles.xor(differences, tiles.both(near_print, scan.near(top, min(tolerance, max_gap))))
}

// Nothing is made up, since each mark is a difference. And a difference is only lost if it may be
// discarded, and isn't clear.
pub spec fn are_marks(marks: u64, differences: u64, clear: u64, discardable: u64) -> Bool {
  marks & ~differences == 0 and (differences ^ marks) & (clear | ~discardable) == 0
}

// Finds the pixels of a column's print that have to be flipped to rebuild the page. `discardable`
// gives the pixels of the tile at some row where noise may be discarded.
pub simd fn find(
  scan: Column,
  print: Column,
  clear: Beside,
  tolerance: Tolerance,
  discardable: fn(Int) -> Tile,
  edit marks: Column,
) {
  require print.height == scan.height, clear.here.height == scan.height, marks.height == scan.height
  claim marks.height == scan.height
  claim every y in 0..scan.height {
    are_marks(
      marks.word(y),
      scan.word(y) ^ print.word(y),
      clear.here.word(y),
      discardable(y - y % tile_rows)[y % tile_rows],
    )
  }

  for top in 0..scan.height by tile_rows {
    invariant marks.height == scan.height

    differences = tiles.xor(scan.tile(top), print.tile(top))
    is_all_clear = tiles.union(tiles.xor(differences, clear.here.tile(top))) == 0
    tile = if is_all_clear {
      differences
    } else {
      marks_in(differences, clear, top, tolerance, discardable(top))
    }

    prove every k in 0..tile_rows {
      are_marks(
        tile[k],
        scan.word(top + k) ^ print.word(top + k),
        clear.here.word(top + k),
        discardable(top)[k],
      )
    }

    prove every y in top..top + tile_rows { y - y % tile_rows == top and y % tile_rows == y - top }
    marks.set_tile(top, tile)
  }
}

inline fn marks_in(
  differences: Tile,
  clear: Beside,
  top: Int,
  tolerance: Tolerance,
  discardable: Tile,
) -> Tile {
  require 0 <= top < clear.here.height
  claim every k in 0..tile_rows {
    are_marks(result[k], differences[k], clear.here.word(top + k), discardable[k])
  }

  var noise = tiles.without(tiles.both(differences, discardable), clear.here.tile(top))
  if tiles.union(noise) != 0 and clear.may_be_near(top, tolerance + reach) {
    noise = tiles.without(noise, clear.near(top, tolerance + reach))
  }

  tiles.xor(differences, noise)
}
