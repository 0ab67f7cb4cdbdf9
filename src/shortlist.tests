import ./pictures { Height, Speckle, Width }
import ./plain/shortlist as plain
import ./samples/canvas { Paper }
import ./samples/forms

test "halving agrees with looking at four pixels" (ink: Speckle, width: Width, height: Height) {
  big = ink.picture(width, height)
  expect halve(big) == Bitmap.by_pixels((width.pixels + 1) / 2, (height + 1) / 2, (x, y) => {
    [(0, 0), (0, 1), (1, 0), (1, 1)].any(((dx, dy)) => big.is_ink(2 * x + dx, 2 * y + dy))
  })
}

type Near = Int where -70 <= it <= 70

test "comparing agrees with counting pixels" (
  a: Speckle,
  b: Speckle,
  width: Width,
  height: Height,
  x: Near,
  y: Near,
) {
  (scan, blank) = (a.picture(width, height), b.picture(:over_a_word, 30))
  grid = compare(Level(scan), Level(blank), 0, Square { x, y, radius: 1 }, 0, 2)
  for guess in grid {
    both = Bitmap.by_pixels(scan.width, scan.height, (at_x, at_y) => {
      scan.is_ink(at_x, at_y) and blank.is_ink(at_x + guess.x, at_y + guess.y)
    })

    expect guess.differences == scan.ink() + blank.ink() - 2 * both.ink()
  }
}

fn unmoved(scan: Bitmap) -> Thumbnails {
  Thumbnails.of_scan(scan, List.filled(placement.strips_for(scan.height), placement.shift_by(0, 0)))
}

fn blank(number: Int) -> Bitmap {
  forms.draw(Paper { width: 330, height: 520, scale: 1 }, number, 2026).sheet.picture()
}

test "the right blank comes first with its offset, on a scan of a slightly different size" {
  blanks = [blank(1), blank(2), blank(3)]
  thumbnails = blanks.map(picture => Frozen.of(Thumbnails.of_blank(picture)))

  // Each of these scans but the first starts its search at another level than the blanks would.
  for index, (width, height, x, y) in [
    (330, 520, 21, -30),
    (330, 500, -13, 9),
    (360, 512, -25, 0),
  ] {
    scan = Bitmap.by_pixels(width, height, (at_x, at_y) => blanks[index].is_ink(at_x + x, at_y + y))
    found = make(unmoved(scan), thumbnails)
    expect found.cell == 1
    expect found.guesses.map(guess => (guess.blank, guess.x, guess.y)) == [(index, x, y)]
  }
}

test "a blank of quite another size isn't considered" {
  expect make(unmoved(Bitmap.white(100, 100)), [Frozen.of(Thumbnails.of_blank(blank(1)))]).guesses
    .is_empty()
}

fn expect_plain_shortlist(scan: Bitmap, blanks: [Bitmap]) {
  found = make(unmoved(scan), blanks.map(each => Frozen.of(Thumbnails.of_blank(each))))
  wanted = plain.make(plain.Thumbnails(scan), blanks.map(each => Frozen.of(plain.Thumbnails(each))))
  expect found.cell == wanted.cell
  expect found.guesses.map(guess => (guess.blank, guess.x, guess.y, guess.differences))
    == wanted.guesses.map(guess => (guess.blank, guess.x, guess.y, guess.differences))
}

type Extra = Int where -70 <= it <= 70

test "a form's shortlist is the plain version's" (number: u8, x: Near, y: Near, extra: Extra) {
  shown = blank(number % 5)
  scan =
    Bitmap.by_pixels(330, 520 + extra, (at_x, at_y) => shown.is_ink(at_x + x / 2, at_y + y / 2))
  expect_plain_shortlist(scan, [blank(1), blank(2), blank(3), blank(1)])
}

test "odd pictures' shortlists are the plain version's" (
  scan: Speckle,
  blanks: (Speckle, Speckle, Speckle),
  width: Width,
  height: Height,
) {
  expect_plain_shortlist(
    scan.picture(width, height),
    [blanks.0, blanks.1, blanks.2, scan].map(each => each.picture(width, min(height + 1, 70))),
  )
}

test "the shortlist is the plain version's at every scale, and on both sides of where it changes" {
  side = 256 << each(0..9)
  (scan_side, blank_side) = each((side + 1, side), (side, side + 1), (side - side / 8, side))
  blank = Bitmap.by_pixels(min(blank_side, 65_535), 9, (x, y) => x * x % 1009 < y)
  scan = Bitmap.by_pixels(min(scan_side, 65_535), 9, (x, y) => blank.is_ink(x + 5, y))
  expect_plain_shortlist(scan, [blank])
}
