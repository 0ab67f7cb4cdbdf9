// Evenly ruled forms, which look much the same a column or a row away.
import ./answer_boxes { AnswerBox }
import ./bitmap { Bitmap }
import ./blank { Blank }
import ./choosing { Identity, identify }
import ./codec
import ./pbm
import ./pictures { boxes_on, inked, is_around, is_in, moved }
import ./post { loaded_form, scan_of, truly_placed }
import ./recognition { Form }
import ./resizing { resized }
import ./samples/canvas
import ./samples/office { Edition }
import ./samples/scanner { Scanner }
import ./turning { Turn, turned }

fn expect_exact(scan: Bitmap, form: Form) {
  trip = codec.round_trip(scan, [form], 2, [form.blank])
  expect trip.underlay is not none and trip.page.xor(scan).ink() == 0
}

test "a stroke in one cell of an A4 grid comes back, when the scan is a few pixels across" {
  print = Bitmap.by_pixels(2480, 3508, (x, y) => {
    is_in(x, y, 240, 400, 1863, 1903)
      and ((x - 240) % 60 < 3 or y is 400..=402 | 520..=522 | 900..=902 | 2300..=2302)
  })

  form = loaded_form("ruled", print, [AnswerBox { left: 1203, top: 523, width: 57, height: 377 }])
  sheet = inked(print, 1203, 690, 2, 40)
  for right in -16..=16 { expect_exact(moved(sheet, right, 0), form) }
}

test "a tally in one cell of a small grid comes back" {
  print = Bitmap.by_pixels(320, 448, (x, y) => {
    is_in(x, y, 30, 50, 257, 300) and ((x - 30) % 15 < 2 or y / 2 is 25 | 40 | 75 | 174)
  })

  form = loaded_form("ruled", print, [AnswerBox { left: 152, top: 82, width: 13, height: 68 }])
  expect_exact(moved(inked(print, 152, 105, 2, 20), each(3, -5), 0), form)
}

// Returns an A4 blank at 300 dpi, under the heading of a sample form.
fn under_heading(is_ink: fn(Int, Int) -> Bool) -> Bitmap {
  sample = Edition { number: 1, year: 2026 }.draw(canvas.a4(3)).sheet
  Bitmap.by_pixels(2480, 3508, (x, y) => if y < 260 { sample.is_ink(x, y) } else { is_ink(x, y) })
}

test "an A4 table is recognized, when the scan is a few pixels up or down" {
  print = under_heading((x, y) => {
    is_in(x, y, 240, 400, 2003, 2778) and ((x - 240) % 500 < 3 or (y - 400) % 75 < 3)
  })

  form = loaded_form("ruled", print, [AnswerBox { left: 743, top: 403, width: 497, height: 2772 }])
  for down in -12..=12 {
    expect identify(moved(print, 0, down), [form]) == Identity { name: "ruled", turn: :upright }
  }
}

// Returns an A4 form that has just a heading and these long upright lines.
fn columns_at(lefts: [Int]) -> Bitmap {
  is_line = List.filled_by(2480, x => lefts.any(left => 0 <= x - left < 3))
  under_heading((x, y) => 400 <= y < 3200 and is_line[x])
}

test "a form of six lines is recognized at 93%, when the scan is a few pixels across" {
  print = columns_at([220, 500, 1400, 1700, 1950, 2260])
  form = loaded_form("ruled", print, [AnswerBox { left: 503, top: 403, width: 897, height: 2794 }])
  for right in [0, 5, -11] {
    found = identify(moved(resized(print, 9300), right, 0), [form])
    expect found.map(identity => "{identity}") == "ruled, printed at 93%"
  }
}

type Percent = Int where 90 <= it <= 105
type Left = Int where 200 <= it <= 2280
type Place = Int where 0 <= it < 4

// Tries the form at every fourth place within a cell of the smallest thumbnail.
fn expect_columns_found(lefts: [Int], percent: Percent, first: Place) {
  print = columns_at([220, 2260] + lefts)
  (form, sheet) = (Form(Blank("ruled", print), []), resized(print, 100 * percent))
  for right in first..16 by 4 {
    found = identify(moved(sheet, right, 0), [form])
    expect found.map(identity => resizing.percent(identity.size)) == percent
  }
}

test "a form of a few long lines is recognized at any size, wherever they fall on the cells" (
  lefts: (Left, Left, Left, Left),
  percent: Percent,
  first: Place,
) {
  set_time_limit(120s)
  expect_columns_found([lefts.0, lefts.1, lefts.2, lefts.3], percent, first)
}

const misleading_lines: List<(List<Int>, Percent)> = [
  ([246, 254, 688, 2136], 91),
  ([200, 500, 828, 1523], 96),
  ([704, 2200], 98),
  ([200, 206, 2243], 90),
  ([2247], 99),
]

test "lines that look best at another size are still recognized at their own" {
  set_time_limit(120s)
  (lefts, percent) = each(misleading_lines)
  expect_columns_found(lefts, percent, each(0..4))
}

const small_heading: [u8] = embed "cases/heading.pbm"

test "a small table is recognized upright, as it is when it's turned" {
  heading = pbm.parse(small_heading)
  print = Bitmap.by_pixels(320, 448, (x, y) => {
    heading.is_ink(x, y)
      or is_in(x, y, 30, 60, 258, 347) and ((x - 30) % 64 < 2 or (y - 60) % 23 < 2)
  })

  form = loaded_form("ruled", print, [AnswerBox { left: 32, top: 62, width: 62, height: 343 }])
  (down, turn) = (each(0, 7, 11), each(Turn.upright, :half))
  expect identify(turned(moved(print, 0, down), turn), [form]) == Identity { name: "ruled", turn }
}

// A sheet is just long enough for its thumbnails to be smaller than it is.
const sheet_width = 420
const sheet_height = 1100

type Pattern = lines | frames | staggered_frames
type Pitch = Int where 12 <= it <= 90

// A pattern that repeats every `across` and `down` pixels, within margins or from edge to edge.
data Ruling { pattern: Pattern, across: Pitch, down: Pitch, has_margins: Bool, has_heading: Bool }

fn Ruling.margin(self) -> Int {
  if @has_margins { 60 } else { 0 }
}

// One cell near the middle is an answer box.
fn Ruling.box(self) -> AnswerBox {
  gap = if @pattern is :lines { 0 } else { 6 }
  AnswerBox {
    left: @margin() + 150 / @across * @across + 2,
    top: @margin() + 250 / @down * 2 * @down + 2,
    width: @across - 2 - gap,
    height: @down - 2 - gap,
  }
}

fn Ruling.print(self) -> Bitmap {
  (margin, box) = (@margin(), @box())
  (width, height) = (sheet_width - 2 * margin, sheet_height - 2 * margin)
  Bitmap.by_pixels(sheet_width, sheet_height, (x, y) => {
    if @has_heading and is_in(x, y, 70, 40, 200, 12) { return x * x % 23 < 9 or y % 5 == 0 }
    (left, top) = (x - margin, y - margin)
    if not is_in(left, top, 0, 0, width / @across * @across + 2, height / @down * @down + 2) {
      return false
    }

    stagger = if @pattern is :staggered_frames { top / @down % 2 * @across / 2 } else { 0 }
    is_around((left + stagger) % @across, top % @down, 2, 2, box.width, box.height)
  })
}

type Shift = Int where -sheet_height / 32 <= it <= sheet_height / 32

type Tenths = Int where -15 <= it <= 15

test "however evenly a form is ruled, its box comes back at any allowed shift" (
  ruling: Ruling,
  right: Shift,
  down: Shift,
  skew: Tenths?,
  turn: Turn,
) {
  set_time_limit(120s)
  (print, box) = (ruling.print(), ruling.box())

  // These strokes hug the rules, so they'd be noise anywhere but in the box.
  sheet = inked(inked(print, box.left, box.top, 1, box.height), box.left, box.top, box.width, 1)
  machine = Scanner {
    degrees: F64(skew else 0) / 10.0,
    shift_x: F64(right),
    shift_y: F64(down),
    roughness: if skew is none { 0.0 } else { 0.6 },
  }

  scan = scan_of(sheet, machine)
  form = loaded_form("ruled", print, [box])
  page = turned(codec.round_trip(turned(scan, turn), [form], 2, [form.blank]).page, turn.back())
  expect page.xor(scan).both(truly_placed(boxes_on(print, [box]), machine)).ink() == 0
}

test "a clean ruled form with margins is found just where it lies, at any allowed shift" (
  ruling: Ruling,
  right: Shift,
  down: Shift,
  turn: Turn,
) {
  set_time_limit(120s)
  framed = Ruling { ..ruling, has_margins: true }
  scan = turned(moved(framed.print(), right, down), turn)
  found = choosing.find(scan, [loaded_form("ruled", framed.print(), [framed.box()])])
  expect found.matches.first()?.counts.differences == 0
  expect not found.unsettled.has(found.matches[0].turn)
}
