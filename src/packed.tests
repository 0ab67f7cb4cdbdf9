import ./pictures { Height, Speckle, Width }

test "a picture unpacks as it was" (ink: Speckle, width: Width, height: Height) {
  picture = ink.picture(width, height)
  expect Packed(picture).unpack() == picture
}

type Length = Int where 1 <= it <= 600

test "runs of any length unpack as they were" (runs: List<(Length, Bool)>, last: Length) {
  rows = (runs.first_items(20) + [(last, true)]).flat_map(
    ((length, is_ink)) => List.filled(length, is_ink)
  )
  picture = Bitmap.by_pixels(70, rows.size, (x, y) => rows[y] == (x % 67 == 0))
  expect Packed(picture).unpack() == picture
  lines = Bitmap.by_pixels(70, rows.size, (x, y) => rows[y] and x % 67 == 0)
  expect Packed(lines).unpack() == lines
}

test "paper and upright lines take a run for each 255 rows" {
  expect Packed(Bitmap.by_pixels(128, 510, (x, _) => x == 3)).words.size == 4
}
