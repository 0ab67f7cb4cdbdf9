import codec as encodings
import random
import sha256
import ./answer_boxes { AnswerBox }
import ./pbm
import ./pictures { Height, Speckle, Width, boxes_on, has_ink_near, is_in, moved }
import ./plain/codec as plain
import ./plain/recognition as plain_recognition
import ./post { all_forms, editions, filled_scan, form_of, paper, scanner_for, truly_placed }
import ./resizing { true_size }
import ./samples/filling
import ./samples/office
import ./samples/scanner { Scanner }
import ./turning { Turn }
import ./plain/growing { grown }

fn rebuilt(scan: Bitmap, forms: [Form], tolerance: Tolerance) -> Bitmap {
  round_trip(scan, forms, tolerance, forms.map(form => form.blank)).page
}

fn written_on(print: Bitmap, ink: Bitmap) -> Bitmap {
  Bitmap.by_pixels(print.width, print.height, (x, y) => print.is_ink(x, y) or ink.is_ink(x, y))
}

test "answer boxes come back exactly, and so does everything that's away from the print" (
  seed: u16,
) {
  edition = editions[seed % 4]
  machine = scanner_for(seed)
  scan = filled_scan(edition, machine, seed)
  forms = all_forms()
  form = forms[seed % 4]
  underlay = encode(scan, forms, 2).underlay else panic("it wasn't recognized")
  expect underlay.name.starts_with("p{edition.number}-")
  chosen = forms.first_where(each => each.blank.name == underlay.name) else panic("it's a form")

  page = rebuilt(scan, forms, 2)
  (true_blank, chosen_blank) = (form.blank.print.unpack(), chosen.blank.print.unpack())
  print = placement.place(chosen_blank, underlay.strips, 600, 720)

  // Noise or a stamp can hide which edition it is, but then the year has to come back as scanned.
  misprinted = truly_placed(true_blank.xor(chosen_blank), machine)
  true_print = truly_placed(true_blank, machine)
  boxes = truly_placed(boxes_on(true_blank, form.kept_areas), machine)
  for y in 0..720 {
    for x in 0..600 {
      if page.is_ink(x, y) == scan.is_ink(x, y) { continue }
      expect not boxes.is_ink(x, y) and not has_ink_near(misprinted, x, y, 1)
      expect has_ink_near(print, x, y, 2) and has_ink_near(scan, x, y, 2)

      // Strips move by whole pixels, so the lined-up print can be a pixel off each way.
      expect has_ink_near(true_print, x, y, 4)
    }
  }
}

test "with no tolerance, a recognized page comes back exactly" {
  scan = filled_scan(editions[1], scanner_for(1), 1)
  expect encode(scan, all_forms(), 0).underlay is not none
  expect rebuilt(scan, all_forms(), 0) == scan
}

test "a page that matches no blank comes back exactly, and needs no blanks" {
  letter = office.post(paper, [], 1).1
  page = encode(letter, all_forms(), 2)
  expect page.underlay is none
  expect decode(page, []) == pbm.format(letter)
}

// Ink is near everything on such a page, so it can pass for any form.
test "a dithered picture comes back exactly, even if it's stored over a form" {
  var rng = random.new(each(0..3))
  chance = each(0.16, 0.2, 0.24)
  scan = Bitmap.by_pixels(600, 720, (_, _) => rng.chance(chance))
  expect rebuilt(scan, all_forms(), 2) == scan
}

test "an evenly dithered gray page doesn't come back with a form's print on it" {
  scan = Bitmap.by_pixels(600, 720, (x, y) => x % 3 == 0 and y % 3 == 0)
  expect rebuilt(scan, all_forms(), each(2, 8)).xor(scan).ink() == 0
}

test "odd pictures and odd blanks keep their boxes" (
  printed: Speckle,
  written: Speckle,
  width: Width,
  height: Height,
) {
  print = printed.picture(width, height)
  scan = written_on(print, written.picture(width, height))
  everywhere = AnswerBox { left: 0, top: 0, width: width.pixels, height }
  expect rebuilt(scan, [Form(Blank("odd", print), [everywhere])], 2) == scan
}

test "a box at the blank's very edge is kept, even if a strip is a pixel off" {
  print = Speckle { density: :half, seed: 16 }.picture(:over_a_word, 57)
  scan = written_on(print, Speckle { density: :half, seed: 0 }.picture(:over_a_word, 57))
  everywhere = AnswerBox { left: 0, top: 0, width: 65, height: 57 }
  expect rebuilt(scan, [Form(Blank("odd", print), [everywhere])], 2) == scan
}

test "of two forms that look alike, the boxes of both are kept" {
  with_boxes = form_of(editions[0])
  without = Form(with_boxes.blank, [])
  scan = filled_scan(editions[0], scanner_for(1), 1)
  expect rebuilt(scan, [without, with_boxes], 2) == rebuilt(scan, [with_boxes], 2)
  expect rebuilt(scan, [without], 2) != rebuilt(scan, [with_boxes], 2)
}

test "the year comes back as it was scanned, even when noise makes the other edition closer" {
  forms = all_forms()
  machine = scanner_for(119)
  scan = filled_scan(editions[3], machine, 119)
  expect encode(scan, forms, 2).underlay?.name == "p1-2026"

  years = forms[0].blank.print.unpack().xor(forms[3].blank.print.unpack())
  digit = grown(truly_placed(years, machine), 2)
  expect rebuilt(scan, forms, 2).xor(scan).masked(i => digit.words[i]).ink() == 0
}

test "a blank that differs by one pixel is refused, and one that's only renamed isn't" {
  form = form_of(editions[0])
  print = form.blank.print.unpack()
  page = encode(filled_scan(editions[0], scanner_for(1), 1), [form], 2)
  changed = Blank(
    "p1-2026",
    Bitmap.by_pixels(600, 720, (x, y) => print.is_ink(x, y) or (x, y) == (599, 719)),
  )
  expect decode(page, [changed]) fails EditionMissing { name: "p1-2026", has_namesake: true }
  expect decode(page, []) fails EditionMissing { name: "p1-2026", has_namesake: false }
  expect decode(page, [changed, Blank("old", print)]) == decode(page, [form.blank])
}

test "a page with a turn is rebuilt turned, unless it's wanted upright" {
  (form, turn) = (form_of(editions[0]), each(turning.Turn.all))
  scan = filled_scan(editions[0], scanner_for(1), 1)
  var page = encode(scan, [form], 0)
  if edit page.underlay is some(underlay) { underlay.turn = turn }
  expect decode(page, [form.blank]) == pbm.format(turned(scan, turn))
  expect decode_upright(page, [form.blank]) == pbm.format(scan)
  expect decode(page, []) fails EditionMissing { .. }
}

test "a page with a size is rebuilt over its blank at that size" {
  form = form_of(editions[0])
  print = form.blank.print.unpack()
  var page = encode(print, [form], 0)
  if edit page.underlay is some(underlay) { underlay.size = 9425 }
  expect decode(page, [form.blank]) == pbm.format(resized(print, 9425))
}

test "marks of the wrong length are refused" {
  page = encode(Bitmap.white(9, 9), [], 2)
  expect decode(
    Stored { ..page, coded_marks: page.coded_marks + [0] },
    [],
  ) fails stored.Unreadable.damaged
}

test "handwriting and stamps are kept, even where they cross the print" {
  seed = each(0..4)
  scan = filled_scan(editions[seed], scanner_for(seed), seed)
  var rng = random.new(seed)
  ink = filling.fill_in(editions[seed].draw(paper), edit rng)
  written = truly_placed(ink.picture(), scanner_for(seed)).masked(i => scan.words[i])
  page = rebuilt(scan, all_forms(), 2)
  expect written.masked(i => ~page.words[i]).ink() * 200 < written.ink()
}

test "a black border and correction fluid are kept, and don't hide the form" {
  clean = filled_scan(editions[1], scanner_for(1), 1)
  scan = Bitmap.by_pixels(
    600,
    720,
    (x, y) => x < 12 or y < 15 or clean.is_ink(x, y) and not is_painted_over(x, y),
  )
  expect encode(scan, all_forms(), 2).underlay?.name == "p2-2026"

  page = rebuilt(scan, all_forms(), 2)
  expect Bitmap.by_pixels(600, 720, (x, y) => is_painted_over(x, y) and clean.is_ink(x, y)).ink()
    > 500
  for y in 0..720 {
    for x in 0..600 {
      if x < 12 or y < 15 or is_painted_over(x, y) { expect page.is_ink(x, y) == scan.is_ink(x, y) }
    }
  }
}

fn is_painted_over(x: Int, y: Int) -> Bool { is_in(x, y, 70, 60, 100, 65) }

const version1_blank: [u8] = embed "version1/blank.pbm"
const version1_page: [u8] = embed "version1/page.marks"

// If this fails, a change has made the pages that people have already stored unreadable. Don't
// make the sample again. Give the new format a new version, and go on reading this one.
test "a page that the first version stored is still rebuilt" {
  page = decode(stored.parse(version1_page), [Blank("blank", pbm.parse(version1_blank))])
  expect encodings.hex(sha256.sha256(page))
    == "899e9c514e9cb76492e9805f0436df35592006f4dd9fb6ae5cd442241879957b"
}

fn expect_plain_file(scan: Bitmap, forms: [Form], tolerance: Tolerance) {
  plain_forms = forms.map(form => plain_recognition.Form(form.blank, form.kept_areas))
  proposed = choosing.find(scan, forms).matches
    .filter(each => each.size != true_size)
    .map(each => plain_recognition.Resized {
      form: each.form,
      turn: each.turn,
      size: each.size,
      strips: each.strips,
    })

  expect encode(scan, forms, tolerance) == plain.encode(scan, plain_forms, proposed, tolerance)
}

test "a form is stored as the plain version stores it" (seed: u16, tolerance: Tolerance) {
  expect_plain_file(
    filled_scan(editions[seed % 4], scanner_for(seed), seed),
    all_forms(),
    tolerance,
  )
}

test "a turned and resized form is stored as the plain version stores it" {
  (turn, percent) = each(
    (turning.Turn.quarter, 100.0),
    (turning.Turn.half, 91.5),
    (turning.Turn.three_quarters, 104.0),
  )
  scan = filled_scan(editions[0], Scanner { ..scanner_for(2), percent }, 2)
  expect_plain_file(turned(scan, turn), all_forms(), each(2, 4))
}

test "a letter and a close call between editions are stored as the plain version stores them" {
  expect_plain_file(office.post(paper, [], 1).1, all_forms(), 2)
  expect_plain_file(filled_scan(editions[3], scanner_for(119), 119), all_forms(), 2)
}

type Apart = Int where -12 <= it <= 12

test "editions that lie apart are stored as the plain version stores them" (
  seed: u16,
  is_noisy: Bool,
  right: Apart,
  down: Apart,
) {
  set_time_limit(120s)
  later = moved(form_of(editions[3]).blank.print.unpack(), right, down)
  machine = if is_noisy { scanner_for(seed) } else { Scanner {} }
  forms = [form_of(editions[0]), Form(Blank("later", later), [])]
  expect_plain_file(filled_scan(editions[seed % 2 * 3], machine, seed), forms, 2)
}

test "odd pictures and odd blanks are stored as the plain version stores them" (
  printed: Speckle,
  changed: Speckle,
  width: Width,
  height: Height,
  tolerance: Tolerance,
) {
  print = printed.picture(width, height)
  reprint = print.xor(Speckle { density: :specks, seed: changed.seed }.picture(width, height))
  corner = AnswerBox {
    left: 0,
    top: 0,
    width: width.pixels.ceil_div(3),
    height: height.ceil_div(3),
  }

  forms = [Form(Blank("odd", print), [corner]), Form(Blank("reprint", reprint), [])]
  expect_plain_file(print.xor(changed.picture(width, height)), forms, tolerance)
}
