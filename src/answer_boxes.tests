test "comments and empty lines are skipped" {
  expect parse("# name\n\n1 2 3 4  # surname\r\n0\t0 10 10", 10, 10) == [
    AnswerBox { left: 1, top: 2, width: 3, height: 4 },
    AnswerBox { left: 0, top: 0, width: 10, height: 10 },
  ]
}

test "a bad line is refused by its number" {
  line = each("1 2 3", "1 2 3 4 5", "1 2 3 x", "-1 2 3 4", "1 2 0 4", "8 0 3 1", "0 8 1 3")
  expect parse("0 0 1 1\n{line}", 10, 10) fails BadLine { line_number: 2 }
}

type Place = Int where 0 <= it < 140
type Extent = Int where 1 <= it <= 140

test "the mask leaves out the boxes and their margins" (
  corners: List<(Place, Place, Extent, Extent)>,
) {
  boxes = corners.first_items(3)
    .map(((left, top, width, height)) => AnswerBox { left, top, width, height })
  expect parse(format(boxes), 280, 280) == boxes
  expect outside(boxes, 150, 150) == Bitmap.by_pixels(150, 150, (x, y) => {
    not boxes.any(box => -3 <= x - box.left < box.width + 3 and -3 <= y - box.top < box.height + 3)
  })
}
