import ../answer_boxes

const paper = Paper { width: 330, height: 420, scale: 1 }

test "answer boxes are on the sheet, and have no print in them" {
  form = draw(paper, each(1..=5), 2026)
  boxes = form.boxes()
  expect boxes.size > 0
  expect answer_boxes.parse(answer_boxes.format(boxes), 330, 420) == boxes
  for box in boxes {
    for y in box.top..box.top + box.height {
      for x in box.left..box.left + box.width { expect not form.sheet.is_ink(x, y) }
    }
  }
}

test "editions differ in a few pixels, and forms in many" {
  first = draw(paper, 1, 2026).sheet.picture()
  expect 0 < first.xor(draw(paper, 1, 2028).sheet.picture()).ink() < 35
  expect first.xor(draw(paper, 2, 2026).sheet.picture()).ink() > 5000
}
