import ../answer_boxes { AnswerBox }
import ../bitmap { Bitmap }

// A size is in hundredths of a percent. Positions here are in half pixels from the sheet's middle.
pub fn resized(picture: Bitmap, size: Int) -> Bitmap {
  if size == 10_000 { return picture }
  (width, height) = (picture.width, picture.height)
  Bitmap.by_pixels(width, height, (x, y) => {
    across = ((2 * x + 1 - width) * 10_000).floor_div(size)
    down = ((2 * y + 1 - height) * 10_000).floor_div(size)
    picture.is_ink((width + across).floor_div(2), (height + down).floor_div(2))
  })
}

pub fn resized_box(box: AnswerBox, sheet: Bitmap, size: Int) -> AnswerBox {
  (width, height) = (sheet.width, sheet.height)
  left = moved(box.left, width, size).floor().to_int_clamped(0, width - 1)
  top = moved(box.top, height, size).floor().to_int_clamped(0, height - 1)
  right = moved(box.left + box.width, width, size).ceil().to_int_clamped(left + 1, width)
  bottom = moved(box.top + box.height, height, size).ceil().to_int_clamped(top + 1, height)
  AnswerBox { left, top, width: right - left, height: bottom - top }
}

fn moved(edge: Int, side: Int, size: Int) -> F64 {
  (F64(side) + F64((2 * edge - side) * size) / 10_000.0) / 2.0
}
