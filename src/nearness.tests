import ./bitmap { Bitmap }
import ./pictures { Height, Speckle, Width, column_of }
import ./plain/growing { grown }

fn expect_as_grown(picture: Bitmap, distance: Distance) {
  grown = grown(picture, distance)
  expect near_ink(picture, distance) == grown
  for column in 0..picture.columns() {
    (left, here, right) =
      (column_of(picture, column - 1), column_of(picture, column), column_of(picture, column + 1))
    view = Beside { left, here, right }
    for top in 0..picture.height by tile_rows {
      inside = tiles.rectangle(bitmap.column_mask(picture.width, column), 0, picture.height - top)
      near = view.near(top, distance)
      expect tiles.both(near, inside) == tiles.at(grown, 64 * column, top)
      expect view.may_be_near(top, distance) or near == tiles.white
    }
  }
}

test "a tile's near pixels are those of the whole picture grown" (
  ink: Speckle,
  width: Width,
  height: Height,
  distance: Distance,
) {
  expect_as_grown(ink.picture(width, height), distance)
}

test "a dot reaches the tiles around it, at every distance" {
  dot = each((64, 64), (127, 95), (100, 80))
  picture = Bitmap.by_pixels(192, 160, (x, y) => (x, y) == dot)
  for distance in 0..=tiles.margin { expect_as_grown(picture, distance) }
}
