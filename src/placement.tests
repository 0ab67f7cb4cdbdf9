import ./pictures { Height, Speckle, Width }

type Near = Int where -80 <= it <= 80

test "a shift moves every pixel alike, onto a scan of any size" (
  ink: Speckle,
  from: Width,
  to: Width,
  height: Height,
  dx: Near,
  dy: Near,
) {
  picture = ink.picture(from, 50)
  strips = List.filled(strips_for(height), shift_by(dx, dy))
  expect place(picture, strips, to.pixels, height)
    == Bitmap.by_pixels(to.pixels, height, (x, y) => picture.is_ink(x + dx, y + dy))
}

test "a tilted strip turns a line into steps, and the next strip is left alone" {
  lines = Bitmap.by_pixels(192, 64, (_, y) => y == 10 or y == 40)
  tilted = Strip { left: Offset { x: 0, y: 2 }, right: Offset { x: 0, y: -2 } }
  expect place(lines, [tilted, shift_by(0, 0)], 192, 64)
    == Bitmap.by_pixels(192, 64, (x, y) => y == 8 + x / 64 * 2 or y == 40)
}

test "no offsets can crash it" (first: Strip, second: Strip, width: Width) {
  black = Bitmap.by_pixels(70, 40, (_, _) => true)
  expect place(black, [first, second], width.pixels, 40).width == width.pixels
}
