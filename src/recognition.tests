import random
import ./choosing
import ./pictures { Height, Pitch, Screen, Speckle, Width, is_in }
import ./post { all_forms, editions, filled_scan, form_of, paper, scanner_for }
import ./samples/filling
import ./samples/office { Edition }
import ./samples/scanner { Scanner }
import ./plain/recognition as plain
import ./plain/growing { grown }

fn best_name(scan: Bitmap, forms: [Form]) -> Text? {
  best = try choosing.find(scan, forms).matches.first()
  forms[best.form].blank.name
}

test "each form is recognized, down to its edition" {
  forms = all_forms()
  for seed, edition in editions {
    expect best_name(filled_scan(edition, scanner_for(seed), seed), forms) == edition.name()
  }
}

test "a stamp on the year doesn't make it look like the other edition" {
  seed = each(0, 168, 630, 882)
  var rng = random.new(seed)
  machine = scanner.random_scanner(edit rng, 720)
  form = editions[0].draw(paper)
  ink = filling.fill_in(form, edit rng)
  scan = machine.scan(600, 720, edit rng, (x, y) => ink.is_ink(x, y) or form.sheet.is_ink(x, y))
  expect best_name(scan, all_forms()) == "p1-2026"
}

test "a page is recognized at two degrees, and a thirty-second of its height off" {
  sign = each(-1.0, 1.0)
  machine = Scanner {
    degrees: 2.0 * sign,
    shift_x: 22.0 * sign,
    shift_y: -22.0 * sign,
    roughness: 0.6,
  }

  expect best_name(filled_scan(editions[1], machine, 1), all_forms()) == "p2-2026"
}

test "a letter and an unknown form match nothing" {
  forms = all_forms()
  expect best_name(office.post(paper, [], 1).1, forms) is none
  expect best_name(filled_scan(Edition { number: 9, year: 2026 }, scanner_for(1), 1), forms) is none
}

test "an upside-down page is recognized" {
  scan = filled_scan(editions[0], Scanner { degrees: 180.0 }, 1)
  expect choosing.identify(scan, all_forms()) == choosing.Identity { name: "p1-2026", turn: :half }
}

test "a white page and a black page match nothing, not even an empty blank" {
  is_black = each(false, true)
  forms = [form_of(editions[0]), Form(Blank("empty", Bitmap.white(600, 720)), [])]
  expect best_name(Bitmap.by_pixels(600, 720, (_, _) => is_black), forms) is none
}

fn expect_no_match(screen: Screen, has_margins: Bool) {
  scan = Bitmap.by_pixels(600, 720, (x, y) => {
    screen.is_ink(x, y) and (not has_margins or is_in(x, y, 50, 50, 500, 620))
  })

  ruled = Bitmap.by_pixels(600, 720, (x, y) => is_in(x, y, 60, 60, 480, 600) and y % 60 == 0)
  expect best_name(scan, [form_of(editions[0]), Form(Blank("ruled", ruled), [])]) is none
}

test "a dithered picture matches nothing, whatever its pattern" (
  across: Pitch,
  down: Pitch,
  stagger: Pitch,
  is_lined: Bool,
  has_margins: Bool,
) {
  // Light patterns are the ones that leave the paper around the print clean.
  dot_width = if is_lined { 8 } else { 1 }
  expect_no_match(Screen { across, down, dot_width, dot_height: 1, stagger }, has_margins)
}

test "rows of dots don't pass for ruled lines" {
  expect_no_match(Screen { across: 4, down: 5, dot_width: 1, dot_height: 1, stagger: 1 }, true)
}

test "a blank is counted against a scan as whole pictures would count it" (
  printed: Speckle,
  written: Speckle,
  width: Width,
  height: Height,
) {
  (blank, scan) = (printed.picture(width, height), written.picture(width, height))
  strips = List.filled(placement.strips_for(height), placement.shift_by(1, -2))
  print = placement.place(blank, strips, width.pixels, height)
  rim = grown(print, 3).xor(grown(print, 2))
  expect count(scan, blank, strips) == Counts {
    differences: scan.xor(print).ink(),
    printed: print.ink(),
    found: bitmap.shared_ink(print.words, grown(scan, 2).words),
    landed: bitmap.shared_ink(print.words, scan.words),
    around: rim.ink(),
    smudged: bitmap.shared_ink(rim.words, scan.words),
    open: plain.open_paper(print).ink(),
    busy: bitmap.shared_ink(plain.open_paper(print).words, grown(scan, 2).words),
    is_any_strip_astray: plain.is_any_strip_astray(scan, print),
  }
}
