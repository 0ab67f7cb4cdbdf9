// The plain version of encoding, which the tests compare the program with. It makes a whole picture
// at each step, and takes no shortcuts. To change what the program stores, change this folder
// first.
import ../answer_boxes { AnswerBox }
import ../bitmap { Bitmap, Side }
import ./fitting
import ./mark_coding
import ./marks { Tolerance }
import ../placement { Strip }
import ./recognition { Form, Match, Resized }
import ./resizing { resized, resized_box }
import ./settling
import ../shading
import ../stored { Stored, Underlay }
import ../turning as turns { Turn }
import ./turning { turned }
import ./growing { grown }

pub fn encode(fed: Bitmap, forms: [Form], proposed: [Resized], tolerance: Tolerance) -> Stored {
  matches = recognition.matches(fed, forms, proposed)
  best = matches.first() else {
    coded_marks = mark_coding.encode(fed, Bitmap.white(fed.width, fed.height))
    return Stored { width: fed.width, height: fed.height, underlay: none, coded_marks }
  }

  scan = turned(fed, -Int(best.turn))
  (width, height) = (scan.width, scan.height)
  is_in_doubt = recognition.is_any_strip_astray(scan, best.print)
    or not matches.all(each => is_settled(fed, each, matches, forms))
    or may_be_wrong_way_up(fed, matches, forms[best.form])
  allowed = if is_in_doubt { 0 } else { tolerance }
  found = marks.find(scan, best.print, discardable(scan, matches, forms, allowed), allowed)
  chosen = forms[best.form].blank
  underlay = Underlay {
    edition: chosen.edition,
    name: chosen.name,
    strips: best.strips,
    turn: best.turn,
    size: best.size,
  }

  Stored { width, height, underlay, coded_marks: mark_coding.encode(found, best.print) }
}

// A match that has the very strips of the best one in its turn goes by that one.
fn is_settled(fed: Bitmap, laid: Match, matches: [Match], forms: [Form]) -> Bool {
  leader = matches.first_where(each => each.turn == laid.turn) else laid
  judged = if leader.strips == laid.strips { leader } else { laid }
  blank = resized(forms[judged.form].print, judged.size)
  settling.is_settled(turned(fed, -Int(laid.turn)), blank, judged.strips)
}

// Whether the strips of some other turn seem to have lost track of the paper.
fn may_be_wrong_way_up(fed: Bitmap, matches: [Match], form: Form) -> Bool {
  best = matches[0]
  may_have_slipped = List
    .filled_by(best.strips.size - 1, i => may_be_slip(best.strips[i], best.strips[i + 1]))
    .has(true)
  is_unusual = best.turn is not :upright or best.size != 10_000 or may_have_slipped
  for turn in Turn.all.filter(turn => turn != best.turn) {
    rivals = matches.filter(each => each.turn == turn)
    for rival in rivals {
      if recognition.is_any_strip_astray(turned(fed, -Int(turn)), rival.print)
          and (drift(rival) - drift(best)).abs() > 4 {
        return true
      }
    }

    if is_unusual and not rivals.any(each => each.form == best.form) {
      itself = turned(form.print, Int(best.turn) - Int(turn))
      if recognition.matches_in(itself, turn, [form]).size > 0 { return true }
    }
  }

  false
}

fn drift(laid: Match) -> Int {
  drops = laid.strips.map(strip => strip.left.y + strip.right.y)
  ((drops.max() else 0) - (drops.min() else 0)) / 2
}

// How far around a pixel that two blanks disagree on the scan is kept.
const dispute_margin = 4

// Returns where noise may be discarded. Two editions can look so alike that the wrong one is
// picked, and that mustn't lose an answer or change a word. So this leaves out the boxes of every
// form that fits, and wherever its print isn't the winner's, unless it's in another turn and far
// behind. It also leaves out the two strips at each slip.
fn discardable(scan: Bitmap, matches: [Match], forms: [Form], tolerance: Tolerance) -> Bitmap {
  var all =
    Bitmap.by_columns(scan.width, scan.height, (_, edit words) => words.fill(u64.max_value()))
  best = matches[0]
  for index, each in matches {
    (form, quarters) = (forms[each.form], Int(each.turn) - Int(best.turn))
    var boxes = form.kept_areas.map(box => resized_box(box, form.print, each.size))
    if each.size != 10_000 {
      boxes.append(shading.areas(resized(form.print, each.size), tolerance))
    }

    outside =
      outside_boxes(boxes, max(tolerance + 1, 3), form.blank.print.width, form.blank.print.height)
    var placed = placement.place(outside, each.strips, each.print.width, each.print.height)
    if index == 0 or quarters != 0 { placed = without_slips(placed, each.strips) }
    all = all.both(turned(placed, quarters))
    if quarters != 0 and not each.is_close_behind(best) { continue }

    // In another turn, the same print can lie 2 pixels away.
    (print, slack) = (turned(each.print, quarters), if quarters == 0 { 0 } else { 2 })
    all = all.without(grown(print.without(grown(best.print, slack)), dispute_margin))
    all = all.without(grown(best.print.without(grown(print, slack)), dispute_margin))
  }

  all
}

fn without_slips(take all: Bitmap, strips: [Strip]) -> Bitmap {
  for i in 1..strips.size {
    if not may_be_slip(strips[i - 1], strips[i]) { continue }
    all = all.masked(at => if i - 1 <= at % all.height / 32 <= i { 0 } else { u64.max_value() })
  }

  all
}

fn may_be_slip(above: Strip, below: Strip) -> Bool { fitting.differ_by_over(above, below, 2) }

// Returns a picture that's all ink, but for the boxes and their margins. It's this way round so
// that whatever is off the blank's edge gets the same care as a box, which may end at that edge.
fn outside_boxes(boxes: [AnswerBox], margin: Int, width: Side, height: Side) -> Bitmap {
  Bitmap.by_columns(width, height, (column, edit words) => {
    words.fill(u64.max_value())
    for box in boxes {
      first = max(box.left - margin - column * 64, 0)
      end = min(box.left + box.width + margin - column * 64, 64)
      if first >= end { continue }
      pixels = (u64.max_value() >> first) & (u64.max_value() <<% (64 - end))
      for y in max(box.top - margin, 0)..min(box.top + box.height + margin, height) {
        words[y] &= ~pixels
      }
    }
  })
}
