// Small pictures for tests.
import random
import ./answer_boxes { AnswerBox }
import ./bitmap { Bitmap }
import ./tiles { Column }

// Draws rows such as "#..#", where # is ink.
pub fn drawn(rows: [Str]) -> Bitmap {
  Bitmap.by_pixels(rows[0].size, rows.size, (x, y) => rows[y][x] == '#')
}

pub fn is_in(x: Int, y: Int, left: Int, top: Int, width: Int, height: Int) -> Bool {
  0 <= x - left < width and 0 <= y - top < height
}

pub fn is_in_any(x: Int, y: Int, boxes: [AnswerBox]) -> Bool {
  boxes.any(box => is_in(x, y, box.left, box.top, box.width, box.height))
}

// Returns a picture the size of a sheet, that has just these boxes inked in.
pub fn boxes_on(sheet: Bitmap, boxes: [AnswerBox]) -> Bitmap {
  Bitmap.by_pixels(sheet.width, sheet.height, (x, y) => is_in_any(x, y, boxes))
}

// Whether a pixel is on a line 2 pixels thick around a box.
pub fn is_around(x: Int, y: Int, left: Int, top: Int, width: Int, height: Int) -> Bool {
  is_in(x, y, left - 2, top - 2, width + 4, height + 4)
    and not is_in(x, y, left, top, width, height)
}

// Returns a picture that's been moved right and down on its sheet.
pub fn moved(picture: Bitmap, right: Int, down: Int) -> Bitmap {
  Bitmap.by_columns(picture.width, picture.height, (column, edit words) => {
    picture.read(64 * column - right, -down, edit words)
  })
}

// Returns a picture with a rectangle inked in.
pub fn inked(picture: Bitmap, left: Int, top: Int, width: Int, height: Int) -> Bitmap {
  Bitmap.by_pixels(picture.width, picture.height, (x, y) => {
    picture.is_ink(x, y) or is_in(x, y, left, top, width, height)
  })
}

// Two frames and a rule, which look the same both ways up on a sheet of 96 by 128.
pub fn is_sheet(x: Int, y: Int) -> Bool {
  is_in(x, y, 10, 63, 76, 2) or [16, 86].any(top => is_around(x, y, 12, top, 72, 26))
}

// These fall on both sides of a byte's edge and a word's.
pub table Width | pixels: Int {
  one           | 1
  nine          | 9
  under_a_word  | 63
  a_word        | 64
  over_a_word   | 65
  three_words   | 150
}

pub table Density | chance: F64 {
  white           | 0.0
  specks          | 0.01
  light           | 0.1
  half            | 0.5
  dark            | 0.95
  black           | 1.0
}

pub type Height = Int where 1 <= it <= 70

pub data Speckle { density: Density, seed: u16 }

pub fn Speckle.picture(self, width: Width, height: bitmap.Side) -> Bitmap {
  var rng = random.new(@seed)
  Bitmap.by_pixels(width.pixels, height, (_, _) => rng.chance(@density.chance))
}

pub type Pitch = Int where 1 <= it <= 8

// A regular pattern of dots or lines, as a dither or a printer's shading has. Each row of dots is
// `stagger` pixels along from the one above.
pub data Screen { across: Pitch, down: Pitch, dot_width: Pitch, dot_height: Pitch, stagger: Pitch }

pub fn Screen.is_ink(self, x: Int, y: Int) -> Bool {
  (x + y / @down * @stagger) % @across < @dot_width and y % @down < @dot_height
}

// The slow and obvious way to ask whether there's ink within a distance of a pixel.
pub fn has_ink_near(picture: Bitmap, x: Int, y: Int, distance: Int) -> Bool {
  for dy in -distance..=distance {
    rest = distance - dy.abs()
    for dx in -rest..=rest {
      if picture.is_ink(x + dx, y + dy) { return true }
    }
  }

  false
}

// Returns one of a picture's columns, or a white one if it's off the picture.
pub fn column_of(picture: Bitmap, index: Int) -> Column {
  var column = Column.white(picture.height)
  picture.read(64 * index, 0, edit column.rows())
  column
}
