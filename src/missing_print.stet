// Judges a blank by how much of its print is away from the scan's ink, on the largest thumbnails.
// The rest of the module counts the cells that differ, and overlay.stet says how that can mislead.
part of shortlist

// A form can't fit if more of its print than this is missing.
fn most_missing(ink: Int) -> Int { ink / 10 }

// How the print falls on the cells can make this much more of it seem missing.
fn rounding_noise(ink: Int) -> Int { ink / 400 }

// The most that can be missing somewhere that's clearly better than this, and where a form can fit.
fn most_to_beat(missing: Int, ink: Int) -> Int {
  min(missing - rounding_noise(ink) - 1, most_missing(ink))
}

// A scan's largest thumbnail, with a blank's over it at one size. Its offsets are in cells.
type Pairing { ink: read Level, print: Level, overlay: Overlay }

fn Pairing.new(scan: read Thumbnails, blank: Thumbnails, size: PrintSize) -> Pairing {
  ink = scan.at(scan.first_level)
  print = blank.at(scan.first_level).stretched(size, size)
  overlay = Overlay(print.picture, ink.picture, 1)
  Pairing { ink, print, overlay }
}

// Returns where a blank is looked for on this scan, in cells of the largest level.
fn Thumbnails.searched_offsets(self, blank: Thumbnails) -> Area {
  spare = Spare { x: blank.width - @width, y: blank.height - @height }
  allowed_shift.for_missing_print(spare, start_level(@width, @height), @first_level)
}

// A ruled form that's off by a whole line can look best, if its lines happen to fall squarely on
// the cells there. This moves a guess from the shortlist to wherever clearly less of its print is
// away from ink, and little enough for the form to fit.
pub fn Guess.realigned(self, scan: Thumbnails, blank: Thumbnails, size: PrintSize) -> Guess {
  Pairing { ink, print, overlay } = Pairing(scan, blank, size)
  near = Area { middle: @offset(), across: 1, down: 1 }
  missing = overlay.missing(overlay.best_in(near, overlay.ink) else near.middle)
  area = scan.searched_offsets(blank)
  best = overlay.best_in(area, most_to_beat(missing, overlay.ink)) else return self
  best_near(best, ink, print, @blank)
}

// `missing` is how many cells of the print are away from ink.
pub data Sighting { estimate: Estimate, missing: Int }

// Returns where a blank lies on a scan, if it can fit there. That's no further from `middle`, which
// is in pixels, than a blank may be shifted.
pub fn locate(
  scan: Thumbnails,
  blank: Thumbnails,
  index: Int,
  size: PrintSize,
  middle: Offset,
) -> Sighting? {
  Pairing { ink, print, overlay } = Pairing(scan, blank, size)
  area = Area {
    ..scan.searched_offsets(blank),
    middle: Offset { x: middle.x >> scan.first_level, y: middle.y >> scan.first_level },
  }

  at = try overlay.best_in(area, most_missing(overlay.ink))
  estimate = best_near(at, ink, print, index).in_pixels(scan.cell(), size)
  Sighting { estimate, missing: overlay.missing(at) }
}

// How many of the first guesses are measured again.
const most_remeasured = 8

// At this size and offset, this many cells of a blank's print are away from ink.
type Measurement { size: PrintSize, at: Offset, missing: Int }

// A form of a few long lines can look best at the wrong size, if they happen to fall squarely on
// the cells there. So the first guesses of the leading blank are also judged by how much of the
// print is away from ink. Returns one that's clearly better at that than what was `found`, and
// could fit.
fn remeasured(
  scan: Thumbnails,
  blanks: [Frozen<Thumbnails>],
  first: [SizedGuess],
  found: [SizedGuess],
) -> SizedGuess? {
  rough = first.sorted_by(sized => sized.guess.differences)
  index = try rough.first()?.guess.blank
  blank = blanks[index]

  // The limits go by the print at true size, so that every size has the same ones.
  print = blank.at(scan.first_level)
  most = if found.first_where(sized => sized.guess.blank == index) is some(own) {
    most_to_beat(Pairing(scan, blank, own.size).overlay.missing(own.guess.offset()), print.ink)
  } else {
    most_missing(print.ink)
  }

  if most < 0 { return none }
  cells = 1 << (start_level(scan.width, scan.height) - scan.first_level)
  var tried = List<Measurement>()
  for sized in rough.filter(sized => sized.guess.blank == index).first_items(most_remeasured) {
    near = Area { middle: sums.scaled(sized.guess.offset(), cells), across: cells, down: cells }
    for quarters in -2..2 {
      size = PrintSize.of(sized.size + quarters * one_percent / 4) else continue
      overlay = Pairing(scan, blank, size).overlay
      at = overlay.best_in(near, most) else continue
      tried.push(Measurement { size, at, missing: overlay.missing(at) })
    }
  }

  // Several sizes are within a cell of right, and the middle one is nearest.
  least = try tried.map(each => each.missing).min()
  tried.retain(each => each.missing <= least + rounding_noise(print.ink))
  Measurement { size, at, .. } = tried.sorted_by(each => each.size)[tried.size / 2]
  guess = best_near(at, scan.at(scan.first_level), print.stretched(size, size), index)
  SizedGuess { guess, size }
}

// Whether a blank has four fifths of another's print, if its own lies this many pixels further on.
// They're compared as they would be on the scan.
pub fn has_print(
  scan: Thumbnails,
  blank: Thumbnails,
  other: Thumbnails,
  size: PrintSize,
  apart: Offset,
) -> Bool {
  level = scan.first_level
  (own, theirs) = (blank.at(level).stretched(size, size), other.at(level).stretched(size, size))
  overlay = Overlay(theirs.picture, own.picture, 2)
  5 * overlay.missing(Offset { x: -apart.x >> level, y: -apart.y >> level }) <= overlay.ink
}
