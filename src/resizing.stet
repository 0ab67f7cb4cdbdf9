// Resizes a blank about the middle of its sheet, as a printer does. The sheet stays the same size,
// so print can run off it. Stored pages depend on the arithmetic here.
import ./answer_boxes { AnswerBox, Position, is_boxed }
import ./bitmap { Bitmap, Coordinate, Side }

must not panic

// Sizes are in hundredths of a percent.
pub const one_percent = 100
pub const true_size = 100 * one_percent
pub const smallest = 90 * one_percent
pub const largest = 105 * one_percent

pub type PrintSize = Int where smallest <= it <= largest

// A print size, or what undoes one.
pub type Scale = Int where smallest <= it <= true_size * true_size / smallest

pub fn percent(size: PrintSize) -> Int { (size + one_percent / 2) / one_percent }

pub fn inverse(size: PrintSize) -> Scale { true_size * true_size / size }

// Returns the pixel of the original that lies under the middle of a resized one.
pub fn source(at: Int, side: Side, scale: Scale) -> Coordinate {
  require 0 <= at <= bitmap.max_side

  (side * scale + (2 * at + 1 - side) * true_size).floor_div(2 * scale)
}

pub fn resized(take picture: Bitmap, size: PrintSize) -> Bitmap {
  if size == true_size { picture } else { stretched(picture, size, size) }
}

pub simd fn stretched(picture: Bitmap, across: Scale, down: Scale) -> Bitmap {
  claim result.width == picture.width and result.height == picture.height

  (width, height) = (picture.width, picture.height)
  source_rows = List.filled_by(height, y => source(y, height, down))
  var rows = List.filled(height, u64(0)), spare = List.filled(height, u64(0))
  var words = bitmap.white_words(width, height)
  for column in 0..picture.columns() {
    stretch_across(picture, across, column, edit rows, edit spare)

    // What's off the sheet is white.
    edit placed = words[column * height..(column + 1) * height]
    for y, from in source_rows { placed[y] = rows.get(from) else 0 }
  }

  Bitmap.of_words(width, height, words)
}

// Fills `rows` with one column of the picture, stretched across. Neighboring pixels mostly move by
// the same distance, so each run of them is copied at once.
inline fn stretch_across(
  picture: Bitmap,
  scale: Scale,
  column: Int,
  edit rows: [u64],
  edit spare: [u64],
) {
  require 0 <= column < picture.columns(), rows.size == spare.size

  rows.fill(0)
  var run = u64(0)
  for bit in 0..64 {
    from = source(64 * column + bit, picture.width, scale)
    run |= u64(1) << (63 - bit)
    if bit < 63 and source(64 * column + bit + 1, picture.width, scale) == from + 1 { continue }

    picture.read(from - bit, 0, edit spare)
    for y in 0..rows.size { rows[y] |= spare[y] & run }
    run = 0
  }
}

// Returns where the boxes of a blank of this width and height are once it's resized.
pub fn boxes(original: [AnswerBox], width: Side, height: Side, size: PrintSize) -> List<AnswerBox> {
  // Whatever was in a box still is.
  claim every x in 0..width {
    every y in 0..height {
      if is_boxed(original, 0, source(x, width, size), source(y, height, size)) {
        is_boxed(result, 0, x, y)
      }
    }
  }

  if size == true_size { return original }
  original.map(box => {
    across = extent(box.left, box.width, width, size)
    down = extent(box.top, box.height, height, size)
    AnswerBox { left: across.0, top: down.0, width: across.1, height: down.1 }
  })
}

// Returns a box's start and length along one side, rounded outward. A box that's pushed off the
// sheet stays at its edge, since its margin may still be on it.
fn extent(start: Position, length: Side, side: Side, size: PrintSize) -> (Position, Side) {
  // It has each pixel of the sheet that comes from the box.
  claim every at in 0..side {
    if start <= source(at, side, size) < start + length { result.0 <= at < result.0 + result.1 }
  }

  middle = side * (true_size - size)
  first = (middle + 2 * start * size).floor_div(2 * true_size).clamp(0, side - 1)
  end = (middle + 2 * (start + length) * size).ceil_div(2 * true_size).clamp(first + 1, side)
  (first, end - first)
}
