import ./pictures { Height, Speckle, Width, column_of, drawn, has_ink_near }
import ./bitmap { Bitmap }
import ./plain/marks as plain

fn with_beside(picture: Bitmap, column: Int, use: fn(Beside)) {
  (left, here, right) =
    (column_of(picture, column - 1), column_of(picture, column), column_of(picture, column + 1))
  use(Beside { left, here, right })
}

fn find_all(scan: Bitmap, print: Bitmap, outside_boxes: Bitmap, tolerance: Tolerance) -> Bitmap {
  var found = Column.white(scan.height)
  clear = Bitmap.by_columns(scan.width, scan.height, (column, edit words) => {
    with_beside(
      scan,
      column,
      scanned => with_beside(
        print,
        column,
        printed => find_clear(scanned, printed, tolerance, edit found),
      ),
    )
    words.copy_from(found.rows())
  })

  Bitmap.by_columns(scan.width, scan.height, (column, edit words) => {
    with_beside(
      clear,
      column,
      beside => find(
        column_of(scan, column),
        column_of(print, column),
        beside,
        tolerance,
        top => tiles.at(outside_boxes, 64 * column, top),
        edit found,
      ),
    )
    words.copy_from(found.rows())
  })
}

fn rebuilt(scan: Bitmap, print: Bitmap, tolerance: Tolerance) -> Bitmap {
  print.xor(
    find_all(scan, print, Bitmap.by_pixels(scan.width, scan.height, (_, _) => true), tolerance)
  )
}

fn line() -> Bitmap {
  drawn(["........", "........", "........", "########", "########", "........", "........"])
}

fn rough_line() -> Bitmap {
  drawn(["........", "......#.", ".##...#.", "###.####", "######.#", "...##...", "........"])
}

test "a rough edge is discarded" { expect rebuilt(rough_line(), line(), 2) == line() }

test "a rough edge is kept inside an answer box" {
  right_half = Bitmap.by_pixels(8, 7, (x, _) => x >= 4)
  expect line().xor(find_all(rough_line(), line(), right_half, 2))
    == drawn(["........", "........", ".##.....", "###.####", "########", "...#....", "........"])
}

test "a stroke that crosses a line has no gaps" {
  scan = drawn(["...#....", "...#....", "...#....", "########", "########", "....#...", "....#..."])
  expect rebuilt(scan, line(), 2) == scan
}

test "print that was erased stays erased" {
  scan = drawn(["........", "........", "........", "##......", "##......", "........", "........"])
  expect rebuilt(scan, line(), each(2, 8, 32)) == scan
}

test "the allowed distance is the last that's discarded" {
  tolerance = each(0, 1, 2, 32)
  print = Bitmap.by_pixels(100, 1, (x, _) => x == 50)
  speck_at = each(tolerance, tolerance + 1)
  scan = Bitmap.by_pixels(100, 1, (x, _) => x == 50 or x == 50 + speck_at)
  expect rebuilt(scan, print, tolerance) == if speck_at > tolerance { scan } else { print }
}

type Small = Int where 0 <= it <= 3

test "only a difference outside the boxes that hugs both pictures' ink is ever lost" (
  printed: Speckle,
  changed: Speckle,
  unboxed: Speckle,
  width: Width,
  height: Height,
  tolerance: Small,
) {
  print = printed.picture(width, height)
  scan = print.xor(changed.picture(width, height))
  outside_boxes = unboxed.picture(width, height)
  page = print.xor(find_all(scan, print, outside_boxes, tolerance))
  for y in 0..height {
    for x in 0..width.pixels {
      if page.is_ink(x, y) == scan.is_ink(x, y) { continue }
      expect page.is_ink(x, y) == print.is_ink(x, y) and outside_boxes.is_ink(x, y)
      expect has_ink_near(print, x, y, tolerance) and has_ink_near(scan, x, y, min(tolerance, 2))
    }
  }
}

test "the marks are the plain version's" (
  printed: Speckle,
  changed: Speckle,
  unboxed: Speckle,
  width: Width,
  height: Height,
  tolerance: Tolerance,
) {
  print = printed.picture(width, height)
  scan = print.xor(changed.picture(width, height))
  outside_boxes = unboxed.picture(width, height)
  expect find_all(scan, print, outside_boxes, tolerance)
    == plain.find(scan, print, outside_boxes, tolerance)
}
