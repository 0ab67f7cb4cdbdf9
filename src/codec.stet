// Turns a scan into a stored page, and a stored page back into a picture.
import ./bitmap { Bitmap }
import ./blank { Blank }
import ./discarding { Discardable }
import ./mark_coding
import ./mark_contexts { Layers }
import ./marks { Tolerance }
import ./nearness { beside }
import ./placement { Strip }
import ./range_coder { Encoder }
import ./recognition { Form, Match }
import ./stored { Stored, Underlay }
import ./tiles { Ring }

pub fn encode(scan: Bitmap, forms: [Form], tolerance: Tolerance) -> Stored {
  (width, height) = (scan.width, scan.height)
  matches = recognition.matches(scan, forms)
  best = matches.first() else return Stored {
    width,
    height,
    underlay: none,
    coded_marks: mark_coding.encode_whole(scan),
  }

  chosen = forms[best.form].blank
  underlay = Underlay { edition: chosen.edition, name: chosen.name, strips: best.strips }

  // If the strips have lost track of the paper, the boxes may not be where they put them.
  allowed = if best.is_any_strip_astray { 0 } else { tolerance }
  Stored { width, height, underlay, coded_marks: encode_marks(scan, matches, allowed) }
}

// Finds and codes the marks over the best match, a column at a time. A column's marks depend on the
// clear differences of the next one, and those on the scan and the print one further on.
fn encode_marks(scan: Bitmap, matches: [Match], tolerance: Tolerance) -> List<u8> {
  (width, height, best) = (scan.width, scan.height, matches[0])
  var ink = Ring(height, 3), print = Ring(height, 4), clear = Ring(height, 3)
  var found = Ring(height, 2)
  var discardable = Discardable(matches, width, height, tolerance), encoder = Encoder.new()
  for column in -2..scan.columns() {
    ink.load(scan, column + 2)
    recognition.lay_column(best.blank, best.strips, width, column + 2, edit print.rows(column + 2))
    if column < -1 { continue }

    clear.put(column + 1, (edit next) => {
      marks.find_clear(beside(ink, column + 1), beside(print, column + 1), tolerance, edit next)
    })

    if column < 0 { continue }

    discardable.next_column()
    found.put(column, (edit next) => {
      marks.find(
        ink.at(column),
        print.at(column),
        beside(clear, column),
        tolerance,
        top => discardable.tile(top),
        edit next,
      )
    })

    mark_coding.add_column(edit encoder, Layers {
      marks_left: found.at(column - 1),
      marks: found.at(column),
      print_left: print.at(column - 1),
      print: print.at(column),
    })
  }

  encoder.finish()
}

// The page's own edition isn't among the blanks. `has_namesake` is whether another has its name.
pub data EditionMissing { name: Text, has_namesake: Bool }

EditionMissing is Shown {
  fn text(self) -> Text {
    if @has_namesake {
      "it was stored with a different edition of the blank {@name}"
    } else {
      "it needs the blank {@name}, which isn't among the blanks"
    }
  }
}

// Returns the page as a PBM file.
pub fn decode(page: Stored, blanks: [Blank]) -> List<u8> {
  claim never panics
  claim if page.underlay is some(underlay) and succeeds {
    blanks.any(each => each.edition == underlay.edition)
  }

  // Whatever other blanks there are, only the page's own edition is laid under it.
  claim before placement.place_column(laid, _, _, _, _) {
    page.underlay is some(underlay)
      and blanks.any(each => each.edition == underlay.edition and each.print.unpack() == laid)
  }

  underlay = page.underlay else return rebuild(page, none, [])
  rebuild(page, blank_for(underlay, blanks).print.unpack(), underlay.strips)
}

fn rebuild(page: Stored, print: Bitmap?, strips: [Strip]) -> List<u8> {
  require print is none or strips.size == placement.strips_for(page.height)

  mark_coding.decode(page.coded_marks, page.width, page.height, print, strips)
    else fail stored.Unreadable.damaged
}

fn blank_for(underlay: Underlay, blanks: [Blank]) -> read Blank {
  claim succeeds == blanks.any(each => each.edition == underlay.edition)

  blanks.first_where(each => each.edition == underlay.edition) else fail EditionMissing {
    name: underlay.name,
    has_namesake: blanks.any(each => each.name == underlay.name),
  }
}
