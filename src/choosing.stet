// Looks at a scan in every turn and size, and chooses among all that fits.
import ./bitmap { Bitmap }
import ./recognition { Form, Match, View }
import ./resizing { PrintSize, percent, true_size }
import ./turning { Turn, turned }

// What the report says of a form.
pub data Identity { name: Text, turn: Turn, size: PrintSize = true_size }

pub Identity is Shown {
  fn text(self) -> Text {
    var text = copy @name
    if @turn is not :upright { text.add(", turned {@turn.degrees}") }
    if percent(@size) != 100 { text.add(", printed at {percent(@size)}%") }
    text
  }
}

pub fn identify(scan: Bitmap, forms: [Form]) -> Identity? {
  best = try matches(scan, forms).first()
  Identity { name: forms[best.form].blank.name, turn: best.turn, size: best.size }
}

// Returns the forms and turns that fit well enough, with the best one first.
pub fn matches(scan: Bitmap, forms: [Form]) -> List<Match> {
  claim every each in result { each.is_of(forms) }

  var found = at_any_size(View(scan, :upright), forms)
  for turn in Turn.all[1..] {
    (width, height) = turn.sides(scan.width, scan.height)
    if not forms.any(form => form.thumbnails.is_about(width, height)) { continue }

    // The scan is turned and not the blanks, so that it's stored just as it would be upright.
    upright = turned(scan, turn.back())
    found.append(at_any_size(View(upright, turn), forms))
  }

  found.sort_by(each => (each.differences, each.size != true_size, Int(each.turn)))
  found
}

// Each form that fits is given once, at the size that has the fewest differences.
fn at_any_size(view: View, forms: [Form]) -> List<Match> {
  claim every each in result { each.is_of(forms) }

  var found = view.at_true_size(forms)
  is_sure = found.all(each => each.is_surely_true_size(forms))
  wanted = List.filled_by(forms.size, i => i).filter(i => {
    forms[i].thumbnails.is_about(view.scan.width, view.scan.height)
      and not (is_sure and found.any(each => each.form == i))
  })

  resized = view.at_other_sizes(forms, wanted)
  found.retain(each => not resized.any(other => each.imitates(other, forms)))
  found.append(resized)
  found.sort_by(each => each.differences)
  var seen = Set<Int>()
  found.retain(each => seen.add(each.form))
  found
}
