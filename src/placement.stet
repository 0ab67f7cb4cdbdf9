// Lays a blank onto a scan, strip by strip.
//
// It's always the blank that moves. The scan is never resampled, which is why its pixels can come
// back exactly. Stored pages depend on the arithmetic here.
import ./bitmap { Bitmap, Coordinate, Side }

must not panic

pub const strip_rows = 32

pub type Pixels = Int where -(1 << 30) <= it <= 1 << 30

// What to add to a position on the scan to get the position on the blank.
pub data Offset { x: Pixels, y: Pixels }

// The offsets of a strip's first and last columns of words. The columns between get offsets
// between, so a strip can be shifted, tilted and stretched.
pub data Strip { left: Offset, right: Offset }

pub fn shift_by(x: Pixels, y: Pixels) -> Strip {
  Strip { left: Offset { x, y }, right: Offset { x, y } }
}

pub fn strips_for(height: Side) -> Int { height.ceil_div(strip_rows) }

// Returns the position on the blank of the word whose first pixel is at (column * 64, y).
pub inline fn Strip.source(self, column: Int, y: Int, columns: Int) -> (Coordinate, Coordinate) {
  require 0 <= column < columns <= 1024, 0 <= y <= bitmap.max_side

  // This is how far along the strip the column is, out of 65,536.
  along = column * (65_536 / max(columns - 1, 1))
  (
    column * 64 + @left.x + (((@right.x - @left.x) * along + 32_768) >> 16),
    y + @left.y + (((@right.y - @left.y) * along + 32_768) >> 16),
  )
}

// Returns the picture as it lies on a scan of this size.
pub simd fn place(picture: Bitmap, strips: [Strip], width: Side, height: Side) -> Bitmap {
  require strips.size == strips_for(height)
  claim result.width == width and result.height == height

  columns = bitmap.columns_for(width)
  Bitmap.by_columns(width, height, (column, edit words) => {
    for i, strip in strips {
      top = i * strip_rows
      (x, y) = strip.source(column, top, columns)
      picture.read(x, y, edit words[top..min(top + strip_rows, height)])
    }
  })
}
