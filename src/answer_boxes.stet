// The list of a blank's answer boxes. Each line has a box's left, top, width and height in pixels.
// A # starts a comment. A line ends with LF, CR LF or CR.
import ./bitmap { Coordinate, Side }
import ./grid { has_pixel }
import ./tiles { Tile, tile_rows }

pub type Position = Int where 0 <= it < bitmap.max_side

pub data AnswerBox { left: Position, top: Position, width: Side, height: Side }

pub type BadLine { line_number: Int }

BadLine is Shown {
  fn text(self) -> Text {
    "line {@line_number} isn't the left, top, width and height of a box that's inside the blank"
  }
}

pub fn parse(text: Str, width: Side, height: Side) -> List<AnswerBox> {
  var boxes = List<AnswerBox>()
  for index, line in text.replace("\r\n", "\n").replace("\r", "\n").lines() {
    fields = line.cut('#').0
    if fields.is_blank() { continue }
    if parse_box(fields) is some(box)
        and box.left + box.width <= width
        and box.top + box.height <= height {
      boxes.push(box)
    } else {
      fail BadLine { line_number: index + 1 }
    }
  }

  boxes
}

fn parse_box(fields: Str) -> AnswerBox? {
  [left, top, width, height] = fields.words().list() else return none
  AnswerBox {
    left: try Position.of(try left.to_int()),
    top: try Position.of(try top.to_int()),
    width: try Side.of(try width.to_int()),
    height: try Side.of(try height.to_int()),
  }
}

pub fn format(boxes: [AnswerBox]) -> Text {
  var text = "# left top width height\n"
  for box in boxes { text.add("{box.left} {box.top} {box.width} {box.height}\n") }
  text
}

// How many more pixels on each side of a box are treated as part of it.
pub type Margin = Int where 0 <= it <= 64

// Whether a pixel of the blank is in a box or its margin.
pub spec fn is_boxed(boxes: [AnswerBox], margin: Int, x: Int, y: Int) -> Bool {
  any box in boxes {
    -margin <= x - box.left < box.width + margin and -margin <= y - box.top < box.height + margin
  }
}

// Whether a pixel is on a blank of this size, and clear of its boxes.
pub spec fn is_outside(
  boxes: [AnswerBox],
  margin: Int,
  width: Int,
  height: Int,
  x: Int,
  y: Int,
) -> Bool {
  0 <= x < width and 0 <= y < height and not is_boxed(boxes, margin, x, y)
}

// Returns the boxes that a tile could meet, if its left edge is anywhere from `least` to `most`.
pub fn within_reach(
  boxes: [AnswerBox],
  margin: Margin,
  least: Coordinate,
  most: Coordinate,
) -> List<AnswerBox> {
  claim every x in least..most + 64 {
    every y: Int {
      is_boxed(result, margin, x, y) == is_boxed(boxes, margin, x, y)
    }
  }

  boxes.filter(box => box.left - margin < most + 64 and box.left + box.width + margin > least)
}

// Returns the pixels of the tile at (x, y) that are on the blank, and outside the boxes and their
// margins. So whatever is off the blank's edge gets the same care as a box, which may end there.
pub inline fn outside(
  boxes: [AnswerBox],
  margin: Margin,
  width: Side,
  height: Side,
  x: Coordinate,
  y: Coordinate,
) -> Tile {
  claim every k in 0..tile_rows {
    every i in 0..64 {
      has_pixel(result[k], i) == is_outside(boxes, margin, width, height, x + i, y + k)
    }
  }

  var tile = tiles.rectangle(span(-x, width - x), -y, height - y)
  for done, box in boxes {
    invariant every k in 0..tile_rows {
      every i in 0..64 {
        has_pixel(tile[k], i) == is_outside(boxes[..done], margin, width, height, x + i, y + k)
      }
    }

    (top, bottom) = (box.top - margin - y, box.top + box.height + margin - y)
    if (top < tile_rows) & (bottom > 0) {
      pixels = span(box.left - margin - x, box.left + box.width + margin - x)
      tile = tiles.without(tile, tiles.rectangle(pixels, top, bottom))
    }
  }

  tile
}

// Returns those of the pixels from `first` up to `end` that are in a word.
inline fn span(first: Int, end: Int) -> u64 {
  claim every i in 0..64 { has_pixel(result, i) == (first <= i < end) }

  if first >= 64 or end <= 0 { return 0 }
  (u64.max_value() >> max(first, 0)) & (u64.max_value() <<% (64 - min(end, 64)))
}
