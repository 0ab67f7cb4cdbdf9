import ./pictures { Height, Speckle, Width, drawn, has_ink_near }
import ./plain/growing { grown }

test "the leftmost pixel is the highest bit, and columns come one after another" {
  picture = Bitmap.by_pixels(65, 2, (x, y) => (x, y) == (0, 0) or (x, y) == (64, 1))
  expect picture.words == [u64(1) << 63, 0, 0, u64(1) << 63]
}

test "everything outside a picture is white" {
  picture = drawn(["##", "##"])
  expect picture.is_ink(1, 1)
  for (x, y) in [(-1, 0), (0, -1), (2, 0), (0, 2)] { expect not picture.is_ink(x, y) }
}

test "ink past the right edge is dropped" {
  picture = Bitmap.by_columns(3, 1, (_, edit words) => words.fill(u64.max_value()))
  expect picture == drawn(["###"])
}

type Near = Int where 0 <= it <= 4

test "growing agrees with a search around each pixel" (
  ink: Speckle,
  width: Width,
  height: Height,
  distance: Near,
) {
  picture = ink.picture(width, height)
  expect grown(picture, distance)
    == Bitmap.by_pixels(width.pixels, height, (x, y) => has_ink_near(picture, x, y, distance))
}

test "a dot grows into a diamond, at every distance" {
  dot = Bitmap.by_pixels(200, 70, (x, y) => (x, y) == (100, 3))
  for distance in 0..64 {
    expect grown(dot, distance)
      == Bitmap.by_pixels(200, 70, (x, y) => (x - 100).abs() + (y - 3).abs() <= distance)
  }
}

type Place = Int where -140 <= it <= 160

test "reading rows agrees with reading pixels, on and off the picture" (
  ink: Speckle,
  width: Width,
  height: Height,
  x: Place,
  y: Place,
) {
  picture = ink.picture(width, height)
  var rows = [u64.max_value(); 8]
  picture.read(x, y / 2, edit rows)
  expect rows[..] == Bitmap.by_pixels(64, 8, (dx, dy) => picture.is_ink(x + dx, y / 2 + dy)).words
}
