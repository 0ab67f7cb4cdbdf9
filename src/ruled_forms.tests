// Evenly ruled forms, which look much the same a column or a row away.
import ./answer_boxes { AnswerBox }
import ./bitmap { Bitmap }
import ./blank { Blank }
import ./codec
import ./kept_areas
import ./pictures { inked, is_in, moved }
import ./recognition { Form }

// Loads a form as the commands do.
fn form_with(print: Bitmap, box: AnswerBox) -> Form {
  Form(Blank("ruled", print), kept_areas.find(print, [box], 2))
}

fn expect_exact(scan: Bitmap, form: Form) {
  trip = codec.round_trip(scan, [form], 2, [form.blank])
  expect trip.underlay is not none and trip.page.xor(scan).ink() == 0
}

test "a stroke in one cell of an A4 grid comes back, when the scan is a few pixels across" {
  print = Bitmap.by_pixels(2480, 3508, (x, y) => {
    is_in(x, y, 240, 400, 1863, 1903)
      and ((x - 240) % 60 < 3 or y is 400..=402 | 520..=522 | 900..=902 | 2300..=2302)
  })

  form = form_with(print, AnswerBox { left: 1203, top: 523, width: 57, height: 377 })
  sheet = inked(print, 1203, 690, 2, 40)
  for right in -16..=16 { expect_exact(moved(sheet, right, 0), form) }
}

test "a tally in one cell of a small grid comes back" {
  print = Bitmap.by_pixels(320, 448, (x, y) => {
    is_in(x, y, 30, 50, 257, 300) and ((x - 30) % 15 < 2 or y / 2 is 25 | 40 | 75 | 174)
  })

  form = form_with(print, AnswerBox { left: 152, top: 82, width: 13, height: 68 })
  expect_exact(moved(inked(print, 152, 105, 2, 20), each(3, -5), 0), form)
}
