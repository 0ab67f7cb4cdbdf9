// Turns a scan into a stored page, and a stored page back into a picture.
import ./answer_boxes
import ./bitmap { Bitmap }
import ./blank { Blank }
import ./mark_coding
import ./marks { Tolerance }
import ./placement
import ./recognition { Form, Match }
import ./stored { Stored, Underlay }

pub fn encode(scan: Bitmap, forms: [Form], tolerance: Tolerance) -> Stored {
  (width, height) = (scan.width, scan.height)
  matches = recognition.matches(scan, forms)
  best = matches.first() else {
    coded_marks = mark_coding.encode(scan, Bitmap.white(width, height))
    return Stored { width, height, underlay: none, coded_marks }
  }

  found = marks.find(scan, best.print, discardable(scan, matches, forms), tolerance)
  chosen = forms[best.form].blank
  underlay = Underlay { edition: chosen.edition, name: chosen.name, strips: best.strips }
  Stored { width, height, underlay, coded_marks: mark_coding.encode(found, best.print) }
}

// How far around a pixel that two blanks disagree on the scan is kept.
const dispute_margin = 4

// Returns where noise may be discarded. Two editions can look so alike that the wrong one is
// picked, and that mustn't lose an answer or change a word. So this leaves out the boxes of every
// form that fits, and wherever a close runner-up's print isn't the winner's.
fn discardable(scan: Bitmap, matches: [Match], forms: [Form]) -> Bitmap {
  var all =
    Bitmap.by_columns(scan.width, scan.height, (_, edit words) => words.fill(u64.max_value()))
  for each in matches {
    form = forms[each.form]
    outside = answer_boxes.outside(form.boxes, form.blank.print.width, form.blank.print.height)
    placed = placement.place(outside, each.strips, scan.width, scan.height)
    all = all.masked(i => placed.words[i])
  }

  for rival in matches[1..] {
    if not rival.is_close_behind(matches[0]) { continue }
    all = all.without(rival.print.xor(matches[0].print).grown(dispute_margin))
  }

  all
}

// The page's own edition isn't among the blanks. `has_namesake` is whether another has its name.
pub data EditionMissing { name: Text, has_namesake: Bool }

EditionMissing is Shown {
  fn text(self) -> Text {
    if @has_namesake {
      "it was stored with a different edition of the blank {@name}"
    } else {
      "it needs the blank {@name}, which isn't among the blanks"
    }
  }
}

pub fn decode(page: Stored, blanks: [Blank]) -> Bitmap {
  claim never panics
  claim if page.underlay is some(underlay) and succeeds {
    blanks.any(each => each.edition == underlay.edition)
  }

  // Whatever other blanks there are, only the page's own edition is laid under it.
  claim before placement.place(laid, _, _, _) {
    page.underlay is some(underlay)
      and blanks.any(each => each.edition == underlay.edition and each.print == laid)
  }

  print = if page.underlay is some(underlay) {
    placement.place(blank_for(underlay, blanks).print, underlay.strips, page.width, page.height)
  } else {
    Bitmap.white(page.width, page.height)
  }

  print.xor(mark_coding.decode(page.coded_marks, print) else fail stored.Unreadable.damaged)
}

fn blank_for(underlay: Underlay, blanks: [Blank]) -> read Blank {
  claim succeeds == blanks.any(each => each.edition == underlay.edition)

  blanks.first_where(each => each.edition == underlay.edition) else fail EditionMissing {
    name: underlay.name,
    has_namesake: blanks.any(each => each.name == underlay.name),
  }
}
