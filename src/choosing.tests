import ./answer_boxes { AnswerBox }
import ./blank { Blank }
import ./codec
import ./pbm
import ./pictures { boxes_on, is_around, is_in, is_sheet }
import ./plain/growing { grown }
import ./post {
  all_forms, editions, filled_scan, form_of, loaded_form, scan_of, scanner_for, truly_placed,
}
import ./samples/scanner { Scanner }
import ./stored

test "a turned page is stored as it would be upright" (seed: u16, turn: Turn) {
  forms = all_forms()
  blanks = forms.map(form => form.blank)
  scan = filled_scan(editions[seed % 4], scanner_for(seed), seed)
  (upright, fed) = (codec.encode(scan, forms, 2), codec.encode(turned(scan, turn), forms, 2))
  name = upright.underlay?.name else panic("it wasn't recognized")
  expect identify(turned(scan, turn), forms) == Identity { name, turn }
  expect stored.format(fed).size == stored.format(upright).size

  page = codec.decode(upright, blanks)
  expect codec.decode_upright(fed, blanks) == page
  expect pbm.parse(codec.decode(fed, blanks)) == turned(pbm.parse(page), turn)
}

test "a form is found at any size, in any turn" (seed: u16, turn: Turn, size: PrintSize) {
  edition = editions[seed % 3]
  scan = filled_scan(edition, Scanner { ..scanner_for(seed), percent: F64(size) / 100.0 }, seed)
  found = identify(turned(scan, turn), all_forms()) else panic("it wasn't recognized")
  expect found.name.starts_with("p{edition.number}-") and found.turn == turn

  // Half a percent is about a pixel at each side of so small a form.
  expect (found.size - size).abs() < 50
}

test "the limits on skew and shift apply on top of the size" {
  (sign, size) = (each(-1.0, 1.0), each(90, 105))
  machine = Scanner {
    degrees: 2.0 * sign,
    shift_x: 22.0 * sign,
    shift_y: -22.0 * sign,
    roughness: 0.6,
    percent: F64(size),
  }

  found = identify(turned(filled_scan(editions[1], machine, 1), :quarter), all_forms())
  expect found.map(form => "{form}") == "p2-2026, turned 90, printed at {size}%"
}

test "the report leaves out no turn, and a size that rounds to 100%" {
  expect "{Identity { name: "p1", turn: :half, size: 9449 }}" == "p1, turned 180, printed at 94%"
  expect "{Identity { name: "p1", turn: :upright, size: 10_050 }}" == "p1, printed at 101%"
  expect "{Identity { name: "p1", turn: :upright, size: 9950 }}" == "p1"
}

test "a mirror image isn't a turn" {
  scan = filled_scan(editions[each(0..3)], scanner_for(1), 1)
  mirrored = Bitmap.by_pixels(600, 720, (x, y) => scan.is_ink(599 - x, y))
  expect identify(turned(mirrored, each(Turn.all)), all_forms()) is none
}

test "the fewest differences win, and a tie goes to the smallest turn" {
  sheet = Bitmap.by_pixels(96, 128, is_sheet)
  tab = Bitmap.by_pixels(96, 128, (x, y) => is_sheet(x, y) or is_in(x, y, 12, 50, 10, 6))
  forms = [Form(Blank("sheet", sheet), []), Form(Blank("tab", tab), [])]
  turn = each(Turn.all)
  expect identify(turned(tab, turn), forms) == Identity { name: "tab", turn }
  expect identify(turned(sheet, turn), forms)
    == Identity { name: "sheet", turn: Turn.all[Int(turn) % 2] }
}

test "a form that fits both ways up keeps its box both ways up" {
  form = Form(Blank("sheet", Bitmap.by_pixels(96, 128, is_sheet)), [
    AnswerBox { left: 12, top: 16, width: 72, height: 26 },
  ])

  // There's a speck inside each frame, and one on the rule.
  kept = Bitmap.by_pixels(96, 128, (x, y) => is_sheet(x, y) or x == 40 and y is 16 | 86)
  scan = Bitmap.by_pixels(96, 128, (x, y) => kept.is_ink(x, y) or (x, y) == (40, 62))
  turn = each(Turn.all)
  expect codec.round_trip(turned(scan, turn), [form], 2, [form.blank]).page == turned(kept, turn)
}

test "a tie goes to true size before it goes to the smallest turn" {
  large = all_forms()[1]
  small = turned(resizing.resized(large.blank.print.unpack(), 9500), :half)
  found = find(turned(small, :half), [large, Form(Blank("small", small), [])]).matches
  expect found.map(each => (each.form, each.turn.degrees, each.size, each.counts.differences))
    == [(1, 180, 10_000, 0), (0, 0, 9500, 0)]
}

// Checks what's lost against where the scanner really put the boxes and the print.
fn expect_only_noise_lost(form: Form, scan: Bitmap, machine: Scanner, turn: Turn) {
  print = form.blank.print.unpack()
  loaded = loaded_form(form.blank.name, print, form.kept_areas)
  trip = codec.round_trip(turned(scan, turn), [loaded], 2, [form.blank])
  expect trip.underlay is not none

  lost = turned(trip.page, turn.back()).xor(scan)
  expect lost.both(truly_placed(boxes_on(print, form.kept_areas), machine)).ink() == 0

  // Strips move by whole pixels, so the lined-up print can be a pixel off each way.
  expect lost.without(grown(truly_placed(print, machine), 4)).ink() == 0
}

test "a turned and resized page loses nothing in a box or away from the print" (
  seed: u16,
  turn: Turn,
  size: PrintSize,
) {
  set_time_limit(120s)
  (edition, machine) =
    (editions[seed % 3], Scanner { ..scanner_for(seed), percent: F64(size) / 100.0 })
  expect_only_noise_lost(form_of(edition), filled_scan(edition, machine, seed), machine, turn)
}

// It looks the same both ways up, and nearly the same a line higher or lower.
fn is_ruled(x: Int, y: Int) -> Bool {
  is_in(x, y, 60, 65, 480, 590) and ((y - 65) % 21 < 2 or x < 62 or x >= 538)
}

test "a ruled form's box isn't taken to be a line away" (seed: u16, turn: Turn, size: PrintSize?) {
  set_time_limit(120s)
  print = Bitmap.by_pixels(600, 720, is_ruled)
  form = Form(Blank("ruled", print), [AnswerBox { left: 62, top: 130, width: 200, height: 82 }])
  machine = Scanner { ..scanner_for(seed), percent: F64(size else true_size) / 100.0 }
  expect_only_noise_lost(form, scan_of(print, machine), machine, turn)
}

test "a page number says which way up a ruled form is, whatever the noise" {
  print = Bitmap.by_pixels(600, 720, (x, y) => is_ruled(x, y) or is_in(x, y, 100, 52, 6, 6))
  (seed, turn) = (each(0..8), each(Turn.upright, :three_quarters))
  scan = turned(scan_of(print, scanner_for(seed)), turn)
  expect identify(scan, [Form(Blank("ruled", print), [])])?.turn == turn
}

test "noise doesn't turn a form that's the same both ways up" {
  print = Bitmap.by_pixels(600, 720, is_ruled)
  expect identify(scan_of(print, scanner_for(each(0..8))), [Form(Blank("ruled", print), [])])?.turn
    == :upright
}

test "lines that only become shading when they're printed smaller are kept exactly" {
  print = Bitmap.by_pixels(600, 720, (x, y) => {
    is_in(x, y, 100, 100, 400, 200) and y % 10 == 0 or is_around(x, y, 60, 400, 300, 250)
  })

  form = loaded_form("panel", print, [], 4)
  expect form.kept_areas == []

  small = scan_of(print, Scanner { percent: 90.0 })
  scan = Bitmap.by_pixels(
    600,
    720,
    (x, y) => small.is_ink(x, y) or x == 300 and y < 300 and small.is_ink(x, y - 1),
  )
  trip = codec.round_trip(scan, [form], 4, [form.blank])
  expect trip.underlay is not none and trip.page == scan
}
