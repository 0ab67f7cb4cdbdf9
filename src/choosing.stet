// Looks at a scan in every turn, and chooses among all that fits.
import ./bitmap { Bitmap }
import ./recognition { Form, Match, View }
import ./turning { Turn, turned }

// What the report says of a form.
pub data Identity { name: Text, turn: Turn }

pub Identity is Shown {
  fn text(self) -> Text {
    var text = copy @name
    if @turn is not :upright { text.add(", turned {@turn.degrees}") }
    text
  }
}

pub fn identify(scan: Bitmap, forms: [Form]) -> Identity? {
  best = try matches(scan, forms).first()
  Identity { name: forms[best.form].blank.name, turn: best.turn }
}

// Returns the forms and turns that fit well enough, with the best one first.
pub fn matches(scan: Bitmap, forms: [Form]) -> List<Match> {
  claim every each in result { each.is_of(forms) }

  var found = View(scan, :upright).at_true_size(forms)
  for turn in Turn.all[1..] {
    (width, height) = turn.sides(scan.width, scan.height)
    if not forms.any(form => form.thumbnails.is_about(width, height)) { continue }

    // The scan is turned and not the blanks, so that it's stored just as it would be upright.
    upright = turned(scan, turn.back())
    found.append(View(upright, turn).at_true_size(forms))
  }

  found.sort_by(each => (each.differences, Int(each.turn)))
  found
}
