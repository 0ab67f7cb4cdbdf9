import ./pictures { Height, Speckle, Width, drawn, has_ink_near }

fn rebuilt(scan: Bitmap, print: Bitmap, tolerance: Tolerance) -> Bitmap {
  print.xor(find(scan, print, Bitmap.by_pixels(scan.width, scan.height, (_, _) => true), tolerance))
}

fn line() -> Bitmap {
  drawn(["........", "........", "........", "########", "########", "........", "........"])
}

fn rough_line() -> Bitmap {
  drawn(["........", "......#.", ".##...#.", "###.####", "######.#", "...##...", "........"])
}

test "a rough edge is discarded" { expect rebuilt(rough_line(), line(), 2) == line() }

test "a rough edge is kept inside an answer box" {
  right_half = Bitmap.by_pixels(8, 7, (x, _) => x >= 4)
  expect line().xor(find(rough_line(), line(), right_half, 2))
    == drawn(["........", "........", ".##.....", "###.####", "########", "...#....", "........"])
}

test "a stroke that crosses a line has no gaps" {
  scan = drawn(["...#....", "...#....", "...#....", "########", "########", "....#...", "....#..."])
  expect rebuilt(scan, line(), 2) == scan
}

test "print that was erased stays erased" {
  scan = drawn(["........", "........", "........", "##......", "##......", "........", "........"])
  expect rebuilt(scan, line(), 2) == scan
}

test "the allowed distance is the last that's discarded" {
  tolerance = each(0, 1, 2, 32)
  print = Bitmap.by_pixels(100, 1, (x, _) => x == 50)
  speck_at = each(tolerance, tolerance + 1)
  scan = Bitmap.by_pixels(100, 1, (x, _) => x == 50 or x == 50 + speck_at)
  expect rebuilt(scan, print, tolerance) == if speck_at > tolerance { scan } else { print }
}

type Small = Int where 0 <= it <= 3

test "only a difference outside the boxes that hugs both pictures' ink is ever lost" (
  printed: Speckle,
  changed: Speckle,
  unboxed: Speckle,
  width: Width,
  height: Height,
  tolerance: Small,
) {
  print = printed.picture(width, height)
  scan = print.xor(changed.picture(width, height))
  outside_boxes = unboxed.picture(width, height)
  page = print.xor(find(scan, print, outside_boxes, tolerance))
  for y in 0..height {
    for x in 0..width.pixels {
      if page.is_ink(x, y) == scan.is_ink(x, y) { continue }
      expect page.is_ink(x, y) == print.is_ink(x, y) and outside_boxes.is_ink(x, y)
      expect has_ink_near(print, x, y, tolerance) and has_ink_near(scan, x, y, tolerance)
    }
  }
}
