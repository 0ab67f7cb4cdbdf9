import ./pictures { Height, Speckle, Width }
import ./samples/canvas { Paper }
import ./samples/forms

test "halving agrees with looking at four pixels" (ink: Speckle, width: Width, height: Height) {
  big = ink.picture(width, height)
  expect halve(big) == Bitmap.by_pixels((width.pixels + 1) / 2, (height + 1) / 2, (x, y) => {
    [(0, 0), (0, 1), (1, 0), (1, 1)].any(((dx, dy)) => big.is_ink(2 * x + dx, 2 * y + dy))
  })
}

type Near = Int where -70 <= it <= 70

test "comparing agrees with counting pixels" (
  a: Speckle,
  b: Speckle,
  width: Width,
  height: Height,
  x: Near,
  y: Near,
) {
  (scan, blank) = (a.picture(width, height), b.picture(:over_a_word, 30))
  grid = compare(
    Level { picture: scan, ink: scan.ink() },
    Level { picture: blank, ink: blank.ink() },
    0,
    x,
    y,
    1,
  )
  for guess in grid {
    both = Bitmap.by_pixels(scan.width, scan.height, (at_x, at_y) => {
      scan.is_ink(at_x, at_y) and blank.is_ink(at_x + guess.x, at_y + guess.y)
    })

    expect guess.differences == scan.ink() + blank.ink() - 2 * both.ink()
  }
}

fn blank(number: Int) -> Bitmap {
  forms.draw(Paper { width: 330, height: 520, scale: 1 }, number, 2026).sheet.picture()
}

test "the right blank comes first with its offset, on a scan of a slightly different size" {
  blanks = [blank(1), blank(2), blank(3)]
  thumbnails = blanks.map(picture => Frozen.of(Thumbnails(picture)))

  // Each of these scans but the first starts its search at another level than the blanks would.
  for index, (width, height, x, y) in [
    (330, 520, 21, -30),
    (330, 500, -13, 9),
    (360, 512, -25, 0),
  ] {
    scan = Bitmap.by_pixels(width, height, (at_x, at_y) => blanks[index].is_ink(at_x + x, at_y + y))
    found = make(Thumbnails(scan), thumbnails)
    expect found.cell == 1
    expect found.guesses.map(guess => (guess.blank, guess.x, guess.y)) == [(index, x, y)]
  }
}

test "a blank of quite another size isn't considered" {
  expect make(Thumbnails(Bitmap.white(100, 100)), [Frozen.of(Thumbnails(blank(1)))]).guesses
    .is_empty()
}
