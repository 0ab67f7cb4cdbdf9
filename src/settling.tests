import ./pictures { is_in }
import ./plain/settling as plain
import ./placement { shift_by }

// The sheet is long enough for its thumbnails' cells to be 4 pixels wide.
fn graph_paper(pitch: Int, margin: Int) -> Bitmap {
  (width, height) =
    ((600 - 2 * margin) / pitch * pitch + 1, (2100 - 2 * margin) / pitch * pitch + 1)
  Bitmap.by_pixels(600, 2100, (x, y) => {
    is_in(x, y, margin, margin, width, height)
      and ((x - margin) % pitch == 0 or (y - margin) % pitch == 0)
  })
}

// Lays a blank on itself, with each strip this many pixels across.
fn is_settled_at(print: Bitmap, across: fn(Int) -> Int) -> Bool {
  forms = [Form(Blank("graph", print), [])]
  view = View(print, :upright)
  strips = List.filled_by(placement.strips_for(print.height), i => shift_by(across(i), 0))
  laid = Match { ..view.at_true_size(forms)[0], strips, counts: count(print, print, strips) }
  is_settled = view.settles([laid])
  expect is_settled == plain.is_settled(print, print, strips)
  is_settled
}

test "a grid is settled where it lies, and not a column away, however fine it is" {
  pitch = each(8, 12, 17, 40)
  print = graph_paper(pitch, 100)
  expect is_settled_at(print, _ => 0)
  expect not is_settled_at(print, _ => pitch)
  expect not is_settled_at(print, _ => -pitch)
}

test "a grid that runs off the sheet is never settled" {
  expect not is_settled_at(graph_paper(each(12, 40), 0), _ => 0)
}

test "strips that skip a column and back aren't settled" {
  print = graph_paper(8, 100)
  expect not is_settled_at(print, strip => if 20 <= strip < 22 { 8 } else { 0 })
}
