import ./pictures { drawn }

test "the leftmost pixel is the highest bit, and columns come one after another" {
  picture = Bitmap.by_pixels(65, 2, (x, y) => (x, y) == (0, 0) or (x, y) == (64, 1))
  expect picture.words == [u64(1) << 63, 0, 0, u64(1) << 63]
}

test "everything outside a picture is white" {
  picture = drawn(["##", "##"])
  expect picture.is_ink(1, 1)
  for (x, y) in [(-1, 0), (0, -1), (2, 0), (0, 2)] { expect not picture.is_ink(x, y) }
}

test "ink past the right edge is dropped" {
  picture = Bitmap.by_columns(3, 1, (_, edit words) => words.fill(u64.max_value()))
  expect picture == drawn(["###"])
}
