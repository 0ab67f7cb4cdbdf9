import random
import ./pictures { Height, Speckle, Width }
import ./plain/skew as plain
import ./samples/scanner { Scanner }
import ./plain/growing { grown }

// Ten columns of words, so the first and the last are 576 pixels apart.
fn scanned_grid(degrees: F64) -> Bitmap {
  var rng = random.new(1)
  Scanner { degrees, roughness: 0.6 }.scan(640, 200, edit rng, (x, y) => x % 90 < 3 or y % 37 < 3)
}

test "the fall is found to within a row" {
  degrees = each(-2.3, -1.0, -0.2, 0.0, 0.5, 2.0)
  expect (F64(measure(scanned_grid(degrees))) - 576.0 * degrees.to_radians().tan()).abs() <= 1.0
}

test "a straightened scan has level and upright lines" {
  scan = scanned_grid(each(-2.0, 2.0))
  straight = grown(placement.place(scan, straighten(scan, measure(scan)), 640, 200), 1)
  for x in 20..620 { expect straight.is_ink(x, 75) }
  for y in 20..180 { expect straight.is_ink(361, y) }
}

test "a page with no edges has no skew" {
  is_black = each(false, true)
  expect measure(Bitmap.by_pixels(640, 50, (_, _) => is_black)) == 0
}

test "any picture has a slight skew" (ink: Speckle, width: Width, height: Height) {
  expect measure(ink.picture(width, height)).abs() <= width.pixels / 24
}

// These reach past a block of rows, and have every number of columns that's left over from threes.
type Wide = Int where 1 <= it <= 1500
type Tall = Int where 1 <= it <= 300

test "the fall is the plain version's" (ink: Speckle, width: Wide, height: Tall) {
  var rng = random.new(ink.seed)
  scan = Bitmap.by_pixels(width, height, (_, _) => rng.chance(ink.density.chance))
  expect measure(scan) == plain.measure(scan)
}

test "the fall is the plain version's on a page that's too flat for its lines" {
  height = each(1, 2, 3, 4, 9)
  scan = Bitmap.by_pixels(20_000, height, (x, y) => (x / 700 + y) % 5 < 2)
  expect measure(scan) == plain.measure(scan)
}
