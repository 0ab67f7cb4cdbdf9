fn scan_of_dot(scanner: Scanner) -> Bitmap {
  var rng = random.new(1)
  scanner.scan(21, 21, edit rng, (x, y) => (x, y) == (15, 10))
}

fn dot_at(x: Int, y: Int) -> Bitmap {
  Bitmap.by_pixels(21, 21, (at_x, at_y) => (at_x, at_y) == (x, y))
}

test "it shifts, and skews clockwise about the middle" {
  expect scan_of_dot(Scanner {}) == dot_at(15, 10)
  expect scan_of_dot(Scanner { shift_x: 2.0, shift_y: -3.0 }) == dot_at(17, 7)
  expect scan_of_dot(Scanner { degrees: 90.0 }) == dot_at(10, 15)
}

test "it resizes about the middle, and shifts in the scan's pixels" {
  expect scan_of_dot(Scanner { percent: 80.0 }) == dot_at(14, 10)
  expect scan_of_dot(Scanner { percent: 80.0, shift_x: 5.0 }) == dot_at(19, 10)
}
