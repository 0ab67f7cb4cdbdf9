// Works out which blank a scan shows, and how it lies.
import ../answer_boxes { AnswerBox }
import ../bitmap { Bitmap }
import ../blank { Blank }
import ./fitting
import ../placement { Strip }
import ./resizing { resized }
import ./shortlist { Thumbnails }
import ./skew
import ../turning as turns { Turn }
import ./turning { turned }
import ./growing { grown }

// A blank, with what's needed to recognize and store its scans.
pub type Form {
  pub readonly blank: Blank,
  pub readonly print: Bitmap,
  pub readonly kept_areas: List<AnswerBox>,
  thumbnails: Frozen<Thumbnails>,
  ink: Int,
  fall: Int,
}

pub fn Form.new(take blank: Blank, take kept_areas: List<AnswerBox>) -> Form {
  print = blank.print.unpack()
  (ink, fall) = (print.ink(), skew.measure(print))
  thumbnails = Frozen.of(Thumbnails(skew.straighten(print, fall)))
  Form { blank, print, kept_areas, thumbnails, ink, fall }
}

// The blank may be a skewed scan itself. These strips give straight print that skew.
fn Form.tilt(self, scan: Bitmap) -> List<Strip> {
  skew.strips_with_fall(
    @fall * (scan.columns() - 1) / max(@print.columns() - 1, 1),
    scan.width,
    scan.height,
  )
}

// A form laid on the scan, once its turn is undone. `print` is its blank as the strips place it.
pub data Match {
  form: Int,
  turn: Turn,
  size: Int,
  strips: List<Strip>,
  print: Bitmap,
  differences: Int,
}

// Whether the scanner's noise could have decided between the two.
pub fn Match.is_close_behind(self, best: Match) -> Bool {
  @differences - best.differences <= best.differences / 32
}

fn lay(
  scan: Bitmap,
  turn: Turn,
  forms: [Form],
  form: Int,
  take strips: List<Strip>,
  size: Int = 10_000,
) -> Match {
  print = placement.place(resized(forms[form].print, size), strips, scan.width, scan.height)
  differences = scan.ink() + print.ink() - 2 * bitmap.shared_ink(scan.words, print.words)
  Match { form, turn, size, strips, print, differences }
}

// The shortlist is in order, so after this many forms that don't fit, the rest won't either.
const max_misses = 3

// A form at another size. The search for sizes has no plain version, so these come from the
// program.
pub data Resized { form: Int, turn: Turn, size: Int, strips: List<Strip> }

// Returns the forms that fit well enough, with the best one first.
pub fn matches(scan: Bitmap, forms: [Form], proposed: [Resized]) -> List<Match> {
  var found = Turn.all.flat_map(turn => matches_in(turned(scan, -Int(turn)), turn, forms))
  for each in proposed {
    upright = turned(scan, -Int(each.turn))
    laid = lay(upright, each.turn, forms, each.form, each.strips, each.size)
    if not fits(upright, laid.print, resized(forms[each.form].print, each.size).ink()) { continue }
    found.retain(other => (other.form, other.turn) != (each.form, each.turn))
    found.push(laid)
  }

  found = Turn.all.flat_map(turn => {
    with_editions(turned(scan, -Int(turn)), forms, found.filter(each => each.turn == turn))
  })

  found.sort_by(each => (each.differences, each.size != 10_000, each.turn.degrees))
  var seen = Set<Int>()
  for i in 0..found.size {
    if seen.add(found[i].turn.degrees)
        and i > 0
        and wins_close_call(scan, forms, found[i], found[0]) {
      found.swap(0, i)
    }
  }

  found
}

// Adds the forms that have the print of a turn's best match, wherever that lies, if they fit. At
// another size, they're among those that the program proposed.
fn with_editions(scan: Bitmap, forms: [Form], take found: List<Match>) -> List<Match> {
  found.sort_by(each => each.differences)
  best = copy (found.first() else return [])
  shift = fitting.usual_offset(best.strips)
  tilt = forms[best.form].tilt(scan)
  bends = List.filled_by(tilt.size, i => {
    fitting.minus(fitting.plus(best.strips[i], tilt[i]), placement.shift_by(shift.x, shift.y))
  })

  unbending = bends.map(strip => fitting.minus(placement.shift_by(0, 0), strip))
  flat = Thumbnails(placement.place(scan, unbending, scan.width, scan.height))
  var guesses = List<shortlist.Guess>(), misses = 0
  for index, form in forms {
    if best.size != 10_000 or found.any(each => each.form == index) { continue }
    leader = forms[best.form].thumbnails
    if shortlist.edition(flat, form.thumbnails, index, leader, shift.x, shift.y) is some(guess) {
      guesses.push(guess)
    }
  }

  skewed = skew.strips_with_fall(skew.measure(scan), scan.width, scan.height)
  for guess in guesses.sorted_by(guess => guess.differences) {
    if (fitted(scan, best.turn, forms, guess.blank, bends, guess.x, guess.y)
          else fitted(scan, best.turn, forms, guess.blank, skewed, guess.x, guess.y))
        is some(laid) {
      found.push(laid)
    } else {
      misses += 1
      if misses == max_misses { break }
    }
  }

  rank(scan, forms, edit found)
  found
}

// Lays a form from these strips, once they're shifted, and returns it if it fits.
fn fitted(
  scan: Bitmap,
  turn: Turn,
  forms: [Form],
  index: Int,
  bends: [Strip],
  x: Int,
  y: Int,
) -> Match? {
  tilt = forms[index].tilt(scan)
  rough = List.filled_by(tilt.size, i => {
    fitting.plus(fitting.minus(bends[i], tilt[i]), placement.shift_by(x, y))
  })

  strips = fitting.fit(scan, forms[index].print, rough, shortlist.thumbnail(scan).1)
  laid = lay(scan, turn, forms, index, strips)
  if fits(scan, laid.print, forms[index].ink) { laid } else { none }
}

// Between two turns, only the print that's over 2 pixels from the other's is counted.
fn wins_close_call(scan: Bitmap, forms: [Form], rival: Match, best: Match) -> Bool {
  if 4 * rival.differences > 5 * best.differences { return false }
  blank = forms[best.form].print
  if rival.form == best.form and turned(blank, Int(rival.turn)) == turned(blank, Int(best.turn)) {
    return rival.turn.degrees < best.turn.degrees
  }

  (a, b) = (turned(best.print, Int(best.turn)), turned(rival.print, Int(rival.turn)))
  apart = a.without(grown(b, 2)).xor(b.without(grown(a, 2)))
  scan.xor(b).both(apart).ink() + 16 <= scan.xor(a).both(apart).ink()
}

pub fn matches_in(scan: Bitmap, turn: Turn, forms: [Form]) -> List<Match> {
  fall = skew.measure(scan)
  skewed = skew.strips_with_fall(fall, scan.width, scan.height)
  thumbnails = Thumbnails(skew.straighten(scan, fall))
  candidates = shortlist.make(thumbnails, forms.map(form => form.thumbnails))
  var found = List<Match>(), misses = 0
  for guess in candidates.guesses {
    if misses > 0 and not guess.is_plausible(thumbnails, forms[guess.blank].thumbnails) { break }

    aligned = guess.realigned(thumbnails, forms[guess.blank].thumbnails)
    (x, y) = (aligned.x * candidates.cell, aligned.y * candidates.cell)
    if fitted(scan, turn, forms, guess.blank, skewed, x, y) is some(laid) {
      found.push(laid)
    } else {
      misses += 1
      if misses == max_misses { break }
    }
  }

  rank(scan, forms, edit found)
  found
}

// Two editions may differ by one digit, which is less than a lucky strip is worth. So each of the
// others also gets to try the leader's strips, moved to where its own print lies.
fn rank(scan: Bitmap, forms: [Form], edit found: List<Match>) {
  found.sort_by(each => each.differences)
  for i in 1..found.size {
    (own, leading) = (found[i].strips, found[0].strips)
    apart = fitting.usual_offset(List.filled_by(own.size, k => fitting.minus(own[k], leading[k])))
    strips = leading.map(strip => fitting.plus(strip, placement.shift_by(apart.x, apart.y)))
    rival = lay(scan, found[i].turn, forms, found[i].form, strips, found[i].size)
    if rival.differences < found[i].differences { found[i] = rival }
  }

  found.sort_by(each => each.differences)
}

// How far print may be from ink and still count as found. It's not the tolerance, so that asking
// for exact pages doesn't stop them from being recognized.
const slack = 2

// Nine tenths of the print has to be on the scan. Three quarters of the paper just around it has
// to be clean too, or a dark photograph would fit every form. A dithered one has ink near
// everything, so print also has to land on ink twice as often as open paper is near some.
fn fits(scan: Bitmap, print: Bitmap, blank_ink: Int) -> Bool {
  found = bitmap.shared_ink(print.words, grown(scan, slack).words)
  near_print = grown(print, slack)
  around = grown(near_print, 1).xor(near_print)
  open = open_paper(print)
  landed = bitmap.shared_ink(print.words, scan.words)
  busy = bitmap.shared_ink(open.words, grown(scan, slack).words)
  blank_ink > 0
    and 10 * found >= 9 * blank_ink
    and 4 * bitmap.shared_ink(around.words, scan.words) <= around.ink()
    and landed * open.ink() >= 2 * busy * blank_ink
}

// Returns the paper that's more than a pixel beyond the slack, in the tiles that have print.
pub fn open_paper(print: Bitmap) -> Bitmap {
  printed_tiles = Bitmap.by_columns(print.width, print.height, (column, edit words) => {
    for top in 0..print.height by 32 {
      bottom = min(top + 32, print.height)
      if print.column(column)[top..bottom].any(word => word != 0) {
        words[top..bottom].fill(u64.max_value())
      }
    }
  })

  printed_tiles.without(grown(print, slack + 1))
}

pub fn is_any_strip_astray(scan: Bitmap, print: Bitmap) -> Bool {
  missing = print.without(grown(scan, slack))
  for strip in 0..placement.strips_for(scan.height) {
    if ink_in(missing, strip) > max(ink_in(print, strip) / 10, 16) { return true }
  }

  false
}

pub fn ink_in(picture: Bitmap, strip: Int) -> Int {
  picture.masked(i => if i % picture.height / 32 == strip { u64.max_value() } else { 0 }).ink()
}
