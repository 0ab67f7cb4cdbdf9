// Lays a blank onto a scan, strip by strip.
//
// It's always the blank that moves. The scan is never resampled, which is why its pixels can come
// back exactly. Stored pages depend on the arithmetic here. The sums that only encoding needs are
// in sums.stet.
import ./bitmap { Bitmap, Coordinate, Side }
import ./grid { Grid }
import ./tiles

must not panic

pub const strip_rows = tiles.tile_rows

pub type Pixels = Int where -(1 << 30) <= it <= 1 << 30

// What to add to a position on the scan to get the position on the blank.
pub data Offset { x: Pixels, y: Pixels }

pub const still = Offset { x: 0, y: 0 }

// The offsets of a strip's first and last columns of words. The columns between get offsets
// between, so a strip can be shifted, tilted and stretched.
pub data Strip { left: Offset, right: Offset }

pub fn shift_by(x: Pixels, y: Pixels) -> Strip {
  Strip { left: Offset { x, y }, right: Offset { x, y } }
}

pub fn strips_for(height: Side) -> Int { height.ceil_div(strip_rows) }

// Returns the position on the blank of the word whose first pixel is at (column * 64, y).
pub inline fn Strip.source(self, column: Int, y: Int, columns: Int) -> (Coordinate, Coordinate) {
  require 0 <= column < columns <= 1024, 0 <= y <= bitmap.max_side

  // This is how far along the strip the column is, out of 65,536.
  along = column * (65_536 / max(columns - 1, 1))
  (
    column * 64 + @left.x + (((@right.x - @left.x) * along + 32_768) >> 16),
    y + @left.y + (((@right.y - @left.y) * along + 32_768) >> 16),
  )
}

// Returns the pixel of the blank that lies under a pixel of a scan that's this wide.
pub spec fn under(strips: [Strip], width: Side, x: Int, y: Int) -> (Int, Int) {
  (left, top) = corner(strips, width, x / 64, y / strip_rows)
  (left + x % 64, top + y % strip_rows)
}

// Returns where a tile's first pixel is on the blank. It means nothing for a tile that's off the
// scan.
pub spec fn corner(
  strips: [Strip],
  width: Side,
  column: Int,
  strip: Int,
) -> (Coordinate, Coordinate) {
  opaque

  columns = bitmap.columns_for(width)
  if not (0 <= column < columns and 0 <= strip < min(strips.size, 2048)) { return (0, 0) }
  strips[strip].source(column, strip * strip_rows, columns)
}

// The picture as it lies on a scan of this size.
pub spec fn laid(picture: Bitmap, strips: [Strip], width: Side, height: Side) -> Grid {
  opaque

  claim result.height == height and result.columns.size == bitmap.columns_for(width)
  claim every column in 0..bitmap.columns_for(width) {
    every y in 0..height {
      result.word(column, y) == laid_word(picture, strips, width, column, y)
    }
  }

  Grid {
    height,
    columns: range_list(0, bitmap.columns_for(width))
      .map(column => range_list(0, height).map(y => laid_word(picture, strips, width, column, y))),
  }
}

pub spec fn laid_word(picture: Bitmap, strips: [Strip], width: Side, column: Int, y: Int) -> u64 {
  if not (0 <= column < bitmap.columns_for(width)) { return 0 }
  (left, top) = corner(strips, width, column, y / strip_rows)
  picture.window(left, top + y % strip_rows) & bitmap.column_mask(width, column)
}

// Each pixel of the scan has the blank's pixel that's under it, and there's no print off the scan.
pub proof fn print_is_under(
  picture: Bitmap,
  strips: [Strip],
  width: Side,
  height: Side,
  x: Int,
  y: Int,
) {
  spec at = under(strips, width, x, y)
  claim laid(picture, strips, width, height).is_ink(x, y)
    == (0 <= x < width and 0 <= y < height and picture.is_ink(at.0, at.1))

  if 0 <= x < 64 * bitmap.columns_for(width) and 0 <= y < height {
    (left, top) = corner(strips, width, x / 64, y / strip_rows)
    bitmap.window_has_pixels(picture, left, top + y % strip_rows, x % 64)
    bitmap.mask_has_pixels(width, x / 64, x % 64)
  }
}

// Fills `words` with one column of the picture as it lies on a scan that's this wide.
pub simd fn place_column(
  picture: Bitmap,
  strips: [Strip],
  width: Side,
  column: Int,
  edit words: [u64],
) {
  require 1 <= words.size <= bitmap.max_side, strips.size == strips_for(words.size)
  require 0 <= column < bitmap.columns_for(width)
  claim every y in 0..words.size { words[y] == laid_word(picture, strips, width, column, y) }

  columns = bitmap.columns_for(width)
  inside = bitmap.column_mask(width, column)
  for i, strip in strips {
    top = i * strip_rows
    (x, y) = strip.source(column, top, columns)
    tile = tiles.at(picture, x, y)
    prove (x, y) == corner(strips, width, column, i)

    if top + strip_rows <= words.size {
      edit rows = words[top..top + strip_rows]
      for k in 0..strip_rows { rows[k] = tile[k] & inside }
    } else {
      for k in 0..words.size - top { words[top + k] = tile[k] & inside }
    }
  }
}

// Returns the picture as it lies on a scan of this size. That takes a whole page of memory, so the
// work that every page needs uses `place_column` instead.
pub fn place(picture: Bitmap, strips: [Strip], width: Side, height: Side) -> Bitmap {
  require strips.size == strips_for(height)
  claim result.width == width and result.height == height

  Bitmap.by_columns(
    width,
    height,
    (column, edit words) => place_column(picture, strips, width, column, edit words),
  )
}
