// What's lost from a worn scanner's pages, measured against where the boxes and the print really
// are.
import random
import ./answer_boxes { AnswerBox }
import ./bitmap { Bitmap }
import ./blank { Blank }
import ./codec
import ./marks { Tolerance }
import ./pictures { has_ink_near, is_in, is_in_any }
import ./plain/resizing as plain
import ./post { editions, form_of, loaded_form, paper }
import ./recognition { Form }
import ./resizing { PrintSize, true_size }
import ./samples/filling
import ./turning { Turn, turned }
import ./worn_scanner { Slip, Tone, WornScanner }

data Outcome { is_recognized: Bool, lost: Int }

data Feeding { turn: Turn = :upright, size: PrintSize = true_size }

// Fills in, scans, stores and rebuilds a form, and checks every pixel that has changed.
// The paper slips once, by up to `most_slip` pixels each way.
fn checked_round_trip(
  tone: Tone,
  most_slip: Int,
  seed: Int,
  tolerance: Tolerance,
  fed: Feeding = Feeding {},
) -> Outcome {
  var rng = random.new(seed)
  machine = WornScanner {
    tone,
    slope: rng.between(-25, 25),
    shift_x: rng.between(-8, 8),
    shift_y: rng.between(-8, 8),
    slip: Slip {
      row: rng.between(100, 650),
      x: rng.between(-most_slip, most_slip),
      y: rng.between(-most_slip, most_slip),
    },
  }

  form = form_of(editions[seed % 3])
  print = form.blank.print.unpack()
  ink = filling.fill_in(editions[seed % 3].draw(paper), edit rng)
  sheet = Bitmap.by_pixels(600, 720, (x, y) => ink.is_ink(x, y) or print.is_ink(x, y))
  check_losses(form, sheet, machine, seed, tolerance, fed)
}

fn check_losses(
  form: Form,
  sheet: Bitmap,
  machine: WornScanner,
  seed: Int,
  tolerance: Tolerance,
  fed: Feeding = Feeding {},
) -> Outcome {
  print = form.blank.print.unpack()
  scan = machine.scan(plain.resized(sheet, fed.size), seed)
  true_print = machine.place(plain.resized(print, fed.size))
  boxes = form.kept_areas.map(box => plain.resized_box(box, print, fed.size))
  loaded = loaded_form(form.blank.name, print, form.kept_areas, tolerance)
  trip = codec.round_trip(turned(scan, fed.turn), [loaded], tolerance, [form.blank])
  changes = turned(trip.page, fed.turn.back()).xor(scan)
  for y in 0..720 {
    for x in 0..600 {
      if not changes.is_ink(x, y) { continue }
      (paper_x, paper_y) = machine.on_paper(x, y)
      expect not is_in_any(paper_x, paper_y, boxes)

      // Strips move by whole pixels, so the lined-up print can be a pixel off each way. Dark print
      // reaches a pixel further than the blank's does.
      expect has_ink_near(true_print, x, y, tolerance + 2 + Int(machine.tone is :dark))
      expect has_ink_near(scan, x, y, min(tolerance, 2))
    }
  }

  Outcome { is_recognized: trip.underlay is not none, lost: changes.ink() }
}

test "dark or faint print loses nothing in a box or away from the print" (
  tone: Tone,
  seed: u16,
  tolerance: Tolerance,
) {
  set_time_limit(120s)
  _ = checked_round_trip(tone, 0, seed, tolerance)
}

test "dark or faint print is still recognized, and its noise is discarded" {
  (tone, seed) = (each(Tone.dark, :thin, :patchy), each(0..4))
  outcome = checked_round_trip(tone, 0, seed, 2)
  expect outcome.is_recognized

  // On this one page, five strips end up 3 pixels from their thin lines, so nothing is discarded.
  expect if tone is :thin and seed == 2 { outcome.lost == 0 } else { outcome.lost > 1000 }
}

test "print that's two pixels thicker on each side is stored whole" {
  expect checked_round_trip(:very_dark, 0, 0, 2) == Outcome { is_recognized: false, lost: 0 }
}

type SlipSize = Int where 1 <= it <= 16

test "a page that slips loses nothing in a box or away from the print" (
  tone: Tone,
  most_slip: SlipSize,
  seed: u16,
  tolerance: Tolerance,
) {
  set_time_limit(120s)
  _ = checked_round_trip(tone, most_slip, seed, tolerance)
}

test "a turned or resized page that slips loses nothing in a box or away from the print" (
  tone: Tone,
  most_slip: SlipSize,
  seed: u16,
  tolerance: Tolerance,
  fed: Feeding,
) {
  set_time_limit(120s)
  _ = checked_round_trip(tone, most_slip, seed, tolerance, fed)
}

// Each page in the next tests once lost pixels in a box, or far from the print.
test "a page whose strips don't follow a slip comes back exactly" {
  (tone, most_slip, seed, tolerance) = each(
    (Tone.dark, 12, 22, 2),
    (Tone.thin, 8, 19, 8),
    (Tone.patchy, 5, 9, 4),
    (Tone.true_to_life, 12, 52, 32),
  )
  expect checked_round_trip(tone, most_slip, seed, tolerance)
    == Outcome { is_recognized: true, lost: 0 }
}

test "a page whose strips follow a slip keeps its boxes, and loses its noise elsewhere" {
  (most_slip, seed) = each((3, 20), (4, 118), (5, 11), (14, 261), (14, 311))
  outcome = checked_round_trip(:dark, most_slip, seed, each(8, 32))
  expect outcome.is_recognized and outcome.lost > 1000
}

test "a wide tolerance doesn't hide that part of a strip is out of place" {
  (tone, most_slip, seed) = each(
    (Tone.dark, 3, 1071),
    (Tone.dark, 4, 53),
    (Tone.dark, 4, 883),
    (Tone.dark, 14, 1094),
    (Tone.dark, 14, 1222),
    (Tone.dark, 14, 106),
    (Tone.true_to_life, 14, 106),
  )
  outcome = checked_round_trip(tone, most_slip, seed, each(5, 32))
  expect outcome.is_recognized and outcome.lost > 0
}

// Between its heading and its foot, a ledger has only upright lines, and its boxes have no frames.
// So it looks the same there however far the paper has slipped down.
fn ledger() -> Form {
  print = Bitmap.by_pixels(600, 720, (x, y) => {
    is_in(x, y, 40, 40, 522, 640) and ((x - 40) % 130 < 2 or y / 2 is 20 | 30 | 330 | 339)
  })

  boxes = List.filled_by(8, i => AnswerBox { left: 42, top: 100 + 70 * i, width: 128, height: 30 })
  Form(Blank("ledger", print), boxes)
}

test "a slip between a ledger's heading and its foot loses nothing in a box" {
  form = ledger()
  machine = WornScanner { tone: :dark, slip: Slip { row: 600, y: 6 } }
  outcome = check_losses(form, form.blank.print.unpack(), machine, 0, 2)
  expect outcome.is_recognized and outcome.lost > 1000
}

test "a ledger that slips, and then only fits upside down, comes back exactly" {
  form = ledger()
  machine = WornScanner { tone: :dark, slope: 2, slip: Slip { row: 100, y: 5 } }
  expect check_losses(form, form.blank.print.unpack(), machine, 0, 1, Feeding { size: 9000 })
    == Outcome { is_recognized: true, lost: 0 }
}

// Its ruled lines run from edge to edge and through the boxes, so they can't show a slip sideways.
fn ruled_sheet() -> Form {
  print = Bitmap.by_pixels(600, 720, (x, y) => {
    if 100 <= y < 620 { y % 40 < 2 } else { is_in(x, y, 40, 40, 522, 640) and x % 47 < 2 }
  })

  boxes =
    List.filled_by(12, i => AnswerBox { left: 200, top: 110 + 40 * i, width: 150, height: 20 })
  Form(Blank("ruled", print), boxes)
}

test "a slip that the strips follow a pixel or two at a time loses nothing in a box" {
  form = ruled_sheet()
  machine = WornScanner { tone: :dark, slope: -11, slip: Slip { row: 100, x: 4 } }
  outcome = check_losses(form, form.blank.print.unpack(), machine, 0, 2)
  expect outcome.is_recognized and outcome.lost > 1000
}

type SlipRow = Int where 100 <= it <= 620
type Shift = Int where -16 <= it <= 16
type Slope = Int where -25 <= it <= 25

test "a slip that only shows far away loses nothing in a box" (
  is_sideways: Bool,
  tone: Tone,
  slope: Slope,
  row: SlipRow,
  pixels: Shift,
  tolerance: Tolerance,
  fed: Feeding,
) {
  set_time_limit(120s)
  (form, slip) = if is_sideways {
    (ruled_sheet(), Slip { row, x: pixels })
  } else {
    (ledger(), Slip { row, y: pixels })
  }

  machine = WornScanner { tone, slope, slip }
  for way in [Feeding {}, fed] {
    _ = check_losses(form, form.blank.print.unpack(), machine, row, tolerance, way)
  }
}
