import ./bitmap { Bitmap }
import ./pictures { is_in }

test "comments and empty lines are skipped" {
  expect parse("# name\n\n1 2 3 4  # surname\r\n0\t0 10 10", 10, 10) == [
    AnswerBox { left: 1, top: 2, width: 3, height: 4 },
    AnswerBox { left: 0, top: 0, width: 10, height: 10 },
  ]
}

test "a comment ends at a carriage return, and doesn't hide the boxes after it" {
  expect parse("# left top width height\r1 2 3 4\r", 10, 10)
    == [AnswerBox { left: 1, top: 2, width: 3, height: 4 }]
}

test "a bad line is refused by its number" {
  line = each("1 2 3", "1 2 3 4 5", "1 2 3 x", "-1 2 3 4", "1 2 0 4", "8 0 3 1", "0 8 1 3")
  expect parse("0 0 1 1\n{line}", 10, 10) fails BadLine { line_number: 2 }
}

type Place = Int where 0 <= it < 140
type Corner = Int where -70 <= it <= 160
type Extent = Int where 1 <= it <= 140

test "the mask leaves out the boxes and their margins" (
  corners: List<(Place, Place, Extent, Extent)>,
  x: Corner,
  y: Corner,
  margin: Margin,
) {
  boxes = corners.first_items(3)
    .map(((left, top, width, height)) => AnswerBox { left, top, width, height })
  expect parse(format(boxes), 280, 280) == boxes
  for (left, top) in [(x, y), (0, 0), (64, 32), (128, 128)] {
    wanted = Bitmap.by_pixels(64, 32, (dx, dy) => {
      (at_x, at_y) = (left + dx, top + dy)
      is_in(at_x, at_y, 0, 0, 150, 150) and not boxes.any(box => {
        (width, height) = (box.width + 2 * margin, box.height + 2 * margin)
        is_in(at_x, at_y, box.left - margin, box.top - margin, width, height)
      })
    })

    expect outside(within_reach(boxes, margin, left, left), margin, 150, 150, left, top)[..]
      == wanted.words
  }
}

table LineEnd | text: Str {
  lf          | "\n"
  cr_lf       | "\r\n"
  cr          | "\r"
}

data Line { box: (Place, Place, Extent, Extent)?, has_comment: Bool, end: LineEnd }

test "every listed box is read, whatever the comments and line ends" (lines: List<Line>) {
  var text = "", boxes = List<AnswerBox>()
  for line in lines {
    if line.box is some((left, top, width, height)) {
      text.add("{left} {top} {width} {height}")
      boxes.push(AnswerBox { left, top, width, height })
    }

    // An empty line has a space, so that two line ends can't join into one.
    text.add(if line.has_comment { "# 1 2 3 4" } else { " " })
    text.add(line.end.text)
  }

  expect parse(text, 280, 280) == boxes
  expect parse("{text}x", 280, 280) fails BadLine { line_number: lines.size + 1 }
}
