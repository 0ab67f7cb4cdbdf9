// Editions of a form whose print lies in different places on their sheets.
import ./answer_boxes { AnswerBox }
import ./bitmap { Bitmap }
import ./codec
import ./pbm
import ./pictures { boxes_on, inked, moved }
import ./post { loaded_form, paper, scan_of, scanner_for, truly_placed }
import ./recognition { Form }
import ./resizing { PrintSize, true_size }
import ./samples/canvas
import ./samples/office { Edition }
import ./samples/scanner { Scanner }
import ./turning { Turn, turned }

// Loads a form once it's been moved on its sheet.
fn form_at(name: Str, print: Bitmap, boxes: [AnswerBox], right: Int, down: Int) -> Form {
  listed = boxes.map(box => AnswerBox { ..box, left: box.left + right, top: box.top + down })
  loaded_form(name, moved(print, right, down), listed)
}

fn expect_exact_over(name: Str, scan: Bitmap, forms: [Form]) {
  trip = codec.round_trip(scan, forms, 2, forms.map(form => form.blank))
  expect trip.underlay?.name == name
  expect trip.page.xor(scan).ink() == 0
}

fn sample(year: Int, scale: canvas.Scale) -> (Bitmap, List<AnswerBox>) {
  drawn = Edition { number: 1, year }.draw(canvas.a4(scale))
  (drawn.sheet.picture(), drawn.boxes())
}

test "a page keeps its year, when its edition's print is a pixel lower than the other's" {
  set_time_limit(120s)
  (earlier, later) = (sample(2026, 1), sample(2028, 1))
  forms = [form_at("2026", earlier.0, earlier.1, 0, 0), form_at("2028", later.0, later.1, 0, 1)]
  for down in -16..=16 { expect_exact_over("2028", moved(later.0, 0, down), forms) }
}

test "a stroke comes back from a box that only its own edition has" {
  set_time_limit(120s)
  (earlier, later) = (sample(2026, 3), sample(2028, 3))
  boxes = earlier.1 + [AnswerBox { left: 1500, top: 120, width: 600, height: 105 }]
  forms = [form_at("2026", earlier.0, boxes, 0, 0), form_at("2028", later.0, later.1, 0, 1)]
  sheet = inked(earlier.0, 1600, 223, 40, 2)
  for down in 0..4 {
    for turn in [Turn.upright, :half] {
      expect_exact_over("2026", turned(moved(sheet, 0, down), turn), forms)
    }
  }
}

// It has a 6 at the top, and a rule to sign on at the foot.
const small_edition: [u8] = embed "cases/edition.pbm"

test "a small page keeps its digit and its signature" {
  six = pbm.parse(small_edition)
  eight = inked(six, 204, 9, 1, 2)
  box = AnswerBox { left: 150, top: 294, width: 80, height: 10 }
  forms = [form_at("new", eight, [], 0, 1), form_at("old", six, [box], 0, 0)]
  signed = inked(moved(six, 0, 1), 160, 304, 30, 1)
  expect_exact_over("new", eight, forms)
  expect_exact_over("old", moved(six, 0, 1), forms)
  expect_exact_over("old", turned(signed, each(Turn.upright, :half)), forms)
}

test "an edition that lies a few pixels off doesn't make a page much larger" {
  (seed, (right, down)) = (each(0..4), each((0, 1), (2, 2), (-7, 12)))
  (earlier, later) = (post.form_of(post.editions[0]), post.form_of(post.editions[3]))
  apart = form_at("apart", later.blank.print.unpack(), later.kept_areas, right, down)
  scan = post.filled_scan(post.editions[0], scanner_for(seed), seed)
  alone = codec.encode(scan, [earlier], 2).coded_marks.size
  expect 10 * codec.encode(scan, [earlier, apart], 2).coded_marks.size <= 11 * alone
}

// The sheet has this much room around the print, which is three times the shift that's allowed.
const room = 80

type Apart = Int where -room <= it <= room

data Place { right: Apart, down: Apart }

fn with_room(year: Int) -> Bitmap {
  print = Edition { number: 1, year }.draw(paper).sheet
  Bitmap.by_pixels(600 + 2 * room, 720 + 2 * room, (x, y) => print.is_ink(x - room, y - room))
}

// Only the page's own edition has this box.
const own_box = AnswerBox { left: room + 300, top: room + 120, width: 100, height: 30 }

// Scans the own edition's print, with strokes that hug it inside that box, and checks what comes
// back against where the scanner really put things.
fn expect_own_words_and_box(
  own: Bitmap,
  other: Bitmap,
  forms: [Form],
  machine: Scanner,
  turn: Turn,
) {
  boxed = boxes_on(own, [own_box])
  strokes = moved(own, 0, -1).without(own).both(boxed)
  expect strokes.ink() > 0

  scan = scan_of(own.xor(strokes), machine)
  trip = codec.round_trip(turned(scan, turn), forms, 2, forms.map(form => form.blank))
  lost = turned(trip.page, turn.back()).xor(scan)
  expect lost.both(truly_placed(boxed, machine)).ink() == 0
  expect trip.underlay?.name == "own" or lost.both(truly_placed(own.xor(other), machine)).ink() == 0
}

test "wherever two editions' print lies, a page keeps its own words and its own box" (
  is_later: Bool,
  own_place: Place,
  other_place: Place,
  seed: u16?,
  turn: Turn,
  size: PrintSize?,
) {
  set_time_limit(120s)
  (own, other) = (with_room(2026 + 2 * Int(is_later)), with_room(2028 - 2 * Int(is_later)))
  forms = [
    form_at("other", other, [], other_place.right, other_place.down),
    form_at("own", own, [own_box], own_place.right, own_place.down),
  ]

  machine = if seed is some(n) { scanner_for(n) } else { Scanner {} }
  expect_own_words_and_box(
    own,
    other,
    forms,
    Scanner { ..machine, percent: F64(size else true_size) / 100.0 },
    turn,
  )
}

type Tenths = Int where -8 <= it <= 8

test "a page keeps its own words, when each blank was scanned by itself and is skewed" (
  is_later: Bool,
  skews: (Tenths, Tenths),
  seed: u16,
) {
  set_time_limit(120s)
  (own, other) = (with_room(2026 + 2 * Int(is_later)), with_room(2028 - 2 * Int(is_later)))
  forms = [("own", own, skews.0), ("other", other, skews.1)].map(((name, print, skew)) => {
    loaded_form(name, scan_of(print, Scanner { degrees: F64(skew) / 10.0, roughness: 0.3 }), [])
  })

  machine = scanner_for(seed)
  scan = scan_of(own, machine)
  trip = codec.round_trip(scan, forms, 2, forms.map(form => form.blank))
  words = truly_placed(own.xor(other), machine)
  expect trip.underlay?.name == "own" or trip.page.xor(scan).both(words).ink() == 0
}
