// Works out which areas of a blank are kept exactly: its answer boxes, and the places where its
// print can't show that something would be lost.
import ./answer_boxes { AnswerBox }
import ./bitmap { Bitmap }
import ./marks { Tolerance }
import ./shading

pub fn find(print: Bitmap, boxes: [AnswerBox], tolerance: Tolerance) -> List<AnswerBox> {
  // No part of an answer box is left out.
  claim every i in 0..boxes.size { i < result.size and covers(result[i], boxes[i]) }

  List.filled_by(boxes.size, i => widened(print, boxes[i])) + shading.areas(print, tolerance)
}

spec fn covers(area: AnswerBox, box: AnswerBox) -> Bool {
  area.left <= box.left
    and area.top <= box.top
    and area.left + area.width >= box.left + box.width
    and area.top + area.height >= box.top + box.height
}

// A strip that's out of place shows as marks along a box's frame, and those keep what's around
// them. But upright lines look the same after a slip down, and level ones after a slip sideways. So
// each side of a box moves out to the nearest line that runs along it.
fn widened(print: Bitmap, box: AnswerBox) -> AnswerBox {
  claim covers(result, box)

  (right, bottom) = (box.left + box.width, box.top + box.height)
  above =
    room(box.top, box.width, (out, along) => print.is_ink(box.left + along, box.top - 1 - out))
  below = room(
    print.height - bottom,
    box.width,
    (out, along) => print.is_ink(box.left + along, bottom + out),
  )
  before =
    room(box.left, box.height, (out, along) => print.is_ink(box.left - 1 - out, box.top + along))
  after = room(
    print.width - right,
    box.height,
    (out, along) => print.is_ink(right + out, box.top + along),
  )
  AnswerBox {
    left: box.left - before,
    top: box.top - above,
    width: before + box.width + after,
    height: above + box.height + below,
  }
}

// The longest slip that's allowed for, in pixels.
const longest_slip = 64

// A box may be listed with its frame, so a line this far inside it counts too.
const frame_width = 4

// Returns how far one side of a box can move out before it meets a line or the blank's edge.
// `is_ink` takes a distance out from the side, and one along it.
fn room(to_edge: Int, length: bitmap.Side, is_ink: fn(Int, Int) -> Bool) -> Size {
  require to_edge >= 0
  claim result <= to_edge

  most = min(to_edge, longest_slip)
  for out in -frame_width..most {
    var inked = 0
    for along in 0..length { inked += Int(is_ink(out, along)) }
    if 4 * inked >= 3 * length { return max(out, 0) }
  }

  most
}
