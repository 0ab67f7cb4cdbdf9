import ./pictures { Speckle, Width, drawn }

test "turns are clockwise" {
  picture = drawn(["##.", "..."])
  expect turned(picture, :upright) == picture
  expect turned(picture, :quarter) == drawn([".#", ".#", ".."])
  expect turned(picture, :half) == drawn(["...", ".##"])
  expect turned(picture, :three_quarters) == drawn(["..", "#.", "#."])
}

test "a turn moves each pixel, and can be undone" (
  ink: Speckle,
  width: Width,
  height: Width,
  turn: Turn,
) {
  picture = ink.picture(width, height.pixels)
  expect turned(picture, :quarter) == Bitmap.by_pixels(
    height.pixels,
    width.pixels,
    (x, y) => picture.is_ink(y, height.pixels - 1 - x),
  )
  expect turned(turned(picture, turn), turn.back()) == picture
}
