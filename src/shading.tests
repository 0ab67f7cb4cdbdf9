import ./pictures { Screen, boxes_on, has_ink_near, is_in }
import ./post { editions, paper }

test "a panel is one rectangle, and reaches at most two cells further" {
  print = Bitmap.by_pixels(200, 200, (x, y) => is_in(x, y, 40, 80, 120, 40) and x % 3 == 0)
  expect areas(print, 2) == [AnswerBox { left: 32, top: 72, width: 136, height: 56 }]
}

test "ordinary text and lines aren't shading" {
  expect areas(editions[each(0..3)].draw(paper).sheet.picture(), 2).is_empty()
}

type Place = Int where 0 <= it < 100
type Small = Int where 0 <= it <= 4

test "shading that's wide enough is all covered, wherever it lies on the blank" (
  screen: Screen,
  left: Place,
  top: Place,
  tolerance: Small,
) {
  side = if tolerance <= 2 { 31 } else { 63 }
  (width, height) = (max(left + side, 131), max(top + side, 133))
  panel = Bitmap.by_pixels(width, height, (x, y) => is_in(x, y, left, top, side, side))
  print = Bitmap.by_pixels(width, height, (x, y) => panel.is_ink(x, y) and screen.is_ink(x, y))
  open = Bitmap.by_pixels(width, height, (x, y) => not has_ink_near(print, x, y, tolerance))
  if panel.without(open) != panel { return }

  expect panel.without(boxes_on(print, areas(print, tolerance))).ink() == 0
}
