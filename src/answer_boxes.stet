// The list of a blank's answer boxes. Each line has a box's left, top, width and height in pixels.
// A # starts a comment.
import ./bitmap { Bitmap, Side }

pub type Position = Int where 0 <= it < bitmap.max_side

pub data AnswerBox { left: Position, top: Position, width: Side, height: Side }

pub type BadLine { line_number: Int }

BadLine is Shown {
  fn text(self) -> Text {
    "line {@line_number} isn't the left, top, width and height of a box that's inside the blank"
  }
}

pub fn parse(text: Str, width: Side, height: Side) -> List<AnswerBox> {
  var boxes = List<AnswerBox>()
  for index, line in text.lines() {
    fields = line.cut('#').0
    if fields.is_blank() { continue }
    if parse_box(fields) is some(box)
        and box.left + box.width <= width
        and box.top + box.height <= height {
      boxes.push(box)
    } else {
      fail BadLine { line_number: index + 1 }
    }
  }

  boxes
}

fn parse_box(fields: Str) -> AnswerBox? {
  [left, top, width, height] = fields.words().list() else return none
  AnswerBox {
    left: try Position.of(try left.to_int()),
    top: try Position.of(try top.to_int()),
    width: try Side.of(try width.to_int()),
    height: try Side.of(try height.to_int()),
  }
}

pub fn format(boxes: [AnswerBox]) -> Text {
  var text = "# left top width height\n"
  for box in boxes { text.add("{box.left} {box.top} {box.width} {box.height}\n") }
  text
}

// Strips move by whole pixels, so a placed box can be a little off the one on the paper. This many
// more pixels on each side are treated as part of it.
const margin = 3

// Returns a picture that's all ink, but for the boxes and their margins. It's this way round so
// that whatever is off the blank's edge gets the same care as a box, which may end at that edge.
pub simd fn outside(boxes: [AnswerBox], width: Side, height: Side) -> Bitmap {
  Bitmap.by_columns(width, height, (column, edit words) => {
    words.fill(u64.max_value())
    for box in boxes {
      first = max(box.left - margin - column * 64, 0)
      end = min(box.left + box.width + margin - column * 64, 64)
      if first >= end { continue }
      pixels = (u64.max_value() >> first) & (u64.max_value() <<% (64 - end))
      for y in max(box.top - margin, 0)..min(box.top + box.height + margin, height) {
        words[y] &= ~pixels
      }
    }
  })
}
