// Editions of a form whose print lies in different places on their sheets.
import ./answer_boxes { AnswerBox }
import ./bitmap { Bitmap }
import ./blank { Blank }
import ./codec
import ./kept_areas
import ./pbm
import ./pictures { inked, moved }
import ./recognition { Form }
import ./samples/canvas
import ./samples/office { Edition }
import ./turning { Turn, turned }

// Loads a form as the commands do, once it's been moved on its sheet.
fn form_at(name: Str, print: Bitmap, boxes: [AnswerBox], right: Int, down: Int) -> Form {
  placed = moved(print, right, down)
  listed = boxes.map(box => AnswerBox { ..box, left: box.left + right, top: box.top + down })
  Form(Blank(name, placed), kept_areas.find(placed, listed, 2))
}

fn expect_exact_over(name: Str, scan: Bitmap, forms: [Form]) {
  trip = codec.round_trip(scan, forms, 2, forms.map(form => form.blank))
  expect trip.underlay?.name == name
  expect trip.page.xor(scan).ink() == 0
}

fn sample(year: Int, scale: canvas.Scale) -> (Bitmap, List<AnswerBox>) {
  drawn = Edition { number: 1, year }.draw(canvas.a4(scale))
  (drawn.sheet.picture(), drawn.boxes())
}

test "a page keeps its year, when its edition's print is a pixel lower than the other's" {
  set_time_limit(120s)
  (earlier, later) = (sample(2026, 1), sample(2028, 1))
  forms = [form_at("2026", earlier.0, earlier.1, 0, 0), form_at("2028", later.0, later.1, 0, 1)]
  for down in -16..=16 { expect_exact_over("2028", moved(later.0, 0, down), forms) }
}

test "a stroke comes back from a box that only its own edition has" {
  set_time_limit(120s)
  (earlier, later) = (sample(2026, 3), sample(2028, 3))
  boxes = earlier.1 + [AnswerBox { left: 1500, top: 120, width: 600, height: 105 }]
  forms = [form_at("2026", earlier.0, boxes, 0, 0), form_at("2028", later.0, later.1, 0, 1)]
  sheet = inked(earlier.0, 1600, 223, 40, 2)
  for down in 0..4 {
    for turn in [Turn.upright, :half] {
      expect_exact_over("2026", turned(moved(sheet, 0, down), turn), forms)
    }
  }
}

// It has a 6 at the top, and a rule to sign on at the foot.
const small_edition: [u8] = embed "cases/edition.pbm"

test "a small page keeps its digit and its signature" {
  six = pbm.parse(small_edition)
  eight = inked(six, 204, 9, 1, 2)
  box = AnswerBox { left: 150, top: 294, width: 80, height: 10 }
  forms = [form_at("new", eight, [], 0, 1), form_at("old", six, [box], 0, 0)]
  signed = inked(moved(six, 0, 1), 160, 304, 30, 1)
  expect_exact_over("new", eight, forms)
  expect_exact_over("old", moved(six, 0, 1), forms)
  expect_exact_over("old", turned(signed, each(Turn.upright, :half)), forms)
}
