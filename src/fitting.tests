import random
import ./pictures { Height, Speckle, Width }
import ./plain/fitting as plain
import ./samples/canvas { Paper }
import ./samples/forms
import ./samples/scanner { Scanner }
import ./skew
import ./plain/growing { grown }

fn sheet() -> Bitmap {
  forms.draw(Paper { width: 330, height: 400, scale: 2 }, 2, 2026).sheet.picture()
}

fn unmoved(picture: Bitmap) -> List<Strip> {
  skew.strips_with_fall(0, picture.width, picture.height)
}

test "a perfect placement is left alone" {
  blank = sheet()
  expect fit(blank, blank, unmoved(blank), 1) == unmoved(blank)
}

test "strips follow a page that's shifted, skewed and stretched" {
  blank = sheet()
  var rng = random.new(1)
  machine = Scanner { degrees: 0.2, shift_x: 5.0, shift_y: -3.0, stretch: 0.008, roughness: 0.6 }
  scan = machine.scan(blank.width, blank.height, edit rng, (x, y) => blank.is_ink(x, y))
  print = placement.place(blank, fit(scan, blank, unmoved(blank), 2), scan.width, scan.height)
  for (ink, near) in [(scan, grown(print, 2)), (print, grown(scan, 2))] {
    expect ink.masked(i => ~near.words[i]).ink() == 0
  }
}

test "strips catch up after the paper slips" {
  blank = sheet()
  scan = Bitmap.by_pixels(blank.width, blank.height, (x, y) => {
    if y < 320 { blank.is_ink(x, y) } else { blank.is_ink(x + 6, y - 5) }
  })

  expect placement.place(blank, fit(scan, blank, unmoved(blank), 2), scan.width, scan.height)
    == scan
}

test "print that was erased doesn't move its strips" {
  blank = sheet()
  scan = Bitmap.by_pixels(
    blank.width,
    blank.height,
    (x, y) => blank.is_ink(x, y) and not (300 <= y < 500),
  )
  expect fit(scan, blank, unmoved(blank), 2) == unmoved(blank)
}

test "strips above the first print take its correction" {
  blank = Bitmap.by_pixels(200, 128, (x, y) => y >= 70 and (x % 23 < 3 or y % 19 < 3))
  scan = Bitmap.by_pixels(200, 128, (x, y) => blank.is_ink(x + 2, y + 1))
  expect fit(scan, blank, unmoved(blank), 1)[..3] == [shift_by(2, 1); 3]
}

type Near = Int where -6 <= it <= 6
type Cell = Int where 1 <= it <= 8

test "strips are fitted as the plain version fits them" (
  printed: Speckle,
  written: Speckle,
  width: Width,
  height: Height,
  ends: (Near, Near, Near, Near),
  cell: Cell,
) {
  blank = grown(printed.picture(width, height), 1)
  moved = Strip { left: Offset { x: ends.0, y: ends.1 }, right: Offset { x: ends.2, y: ends.3 } }
  strips = List.filled(placement.strips_for(height), moved)
  scan = placement.place(blank, strips, width.pixels, height).xor(written.picture(width, height))
  expect fit(scan, blank, unmoved(blank), cell) == plain.fit(scan, blank, unmoved(blank), cell)
}

test "a tilted page, and another form, are fitted as the plain version fits them" {
  var rng = random.new(1)
  machine = Scanner { degrees: 0.5, shift_x: 3.0, stretch: 0.004, roughness: 0.6 }
  shown = forms.draw(Paper { width: 330, height: 400, scale: 2 }, each(2, 3), 2026).sheet
  scan = machine.scan(660, 790, edit rng, (x, y) => shown.is_ink(x, y))
  expect fit(scan, sheet(), unmoved(scan), 4) == plain.fit(scan, sheet(), unmoved(scan), 4)
}
