import ../bitmap { Bitmap }

// Turns a picture clockwise by any number of right angles.
pub fn turned(picture: Bitmap, quarters: Int) -> Bitmap {
  (width, height) = (picture.width, picture.height)
  match quarters.floor_mod(4) {
    0 => picture
    1 => Bitmap.by_pixels(height, width, (x, y) => picture.is_ink(y, height - 1 - x))
    2 => Bitmap.by_pixels(width, height, (x, y) => picture.is_ink(width - 1 - x, height - 1 - y))
    else => Bitmap.by_pixels(height, width, (x, y) => picture.is_ink(width - 1 - y, x))
  }
}
