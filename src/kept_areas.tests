test "each side of a box moves out to the nearest line along it, or by 64 pixels, or to the edge" {
  // There's a line 5 pixels above the box, and one on its own left edge.
  print = Bitmap.by_pixels(200, 100, (x, y) => y == 24 or x == 40)
  expect find(print, [AnswerBox { left: 40, top: 30, width: 50, height: 20 }], 2)
    == [AnswerBox { left: 40, top: 25, width: 50 + 64, height: 75 }]
}

test "a framed box stays as it is" {
  print = Bitmap.by_pixels(200, 100, (x, y) => y is 29 | 50 or x is 39 | 90)
  boxes = [AnswerBox { left: 40, top: 30, width: 50, height: 20 }]
  expect find(print, boxes, 2) == boxes
}
