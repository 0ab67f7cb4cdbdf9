// Checks that a scan shows which column and row of a form is which.
//
// An evenly ruled form fits whole columns or rows away too, but for its ends. Those may be off the
// scan, or written over, or too little of the print to go by.
part of recognition

// A thumbnail can tell two offsets apart if they differ by this many cells.
const far = 4

// Whether the scan settles all of these matches. The best one comes first, and another that has its
// very strips goes by that one.
pub fn View.settles(self, found: [Match]) -> Bool {
  for i, laid in found {
    if i > 0 and laid.strips == found[0].strips { continue }
    if @fits_far_off(laid) or @fits_better_nearby(laid) or @may_skip_a_rule(laid) { return false }
  }

  true
}

// Whether some other allowed offset leaves at most a five-hundredth more of the print missing.
fn View.fits_far_off(self, laid: Match) -> Bool {
  (width, height) = (@scan.width, @scan.height)
  ink = shortlist.thumbnail(width, height, (column, edit words) => {
    words.copy_from(@scan.column(column))
  })

  print = shortlist.thumbnail(width, height, (column, edit words) => {
    placement.place_column(laid.blank, laid.strips, width, column, edit words)
  })

  spare = Spare { x: laid.blank.width - width, y: laid.blank.height - height }
  shift = sums.usual_offset(laid.strips)
  allowed = allowed_shift.for_settling(spare, width, height, @thumbnails.first_level, shift)
  overlay = Overlay(print, ink, 1).within_scan()
  overlay.fits_elsewhere(allowed, far, overlay.missing(still) + overlay.ink / 500)
}

// Rules can be too close together for a thumbnail to tell apart. This is whether so near an offset
// leaves less of the print missing, by a two-thousandth of it.
fn View.fits_better_nearby(self, laid: Match) -> Bool {
  Counts { printed, found, .. } = laid.counts
  most = printed - found - printed / 2000 - 1
  if most < 0 { return false }

  print = placement.place(laid.blank, laid.strips, @scan.width, @scan.height)
  reach = far * @thumbnails.cell()
  near = Area { middle: still, across: reach, down: reach }
  Overlay(print, @scan, slack).within_scan().fits_elsewhere(near, 2 * slack, most)
}

// Print within the slack on either side of a rule still counts as on it, so a strip has to lie
// further than this from the one above to be on another.
const max_step_on_one_rule = 2 * slack

// The strips can also skip from one close rule to the next, as if the paper had slipped. This is
// whether the run of strips on one side of such a step fits about as well without it.
fn View.may_skip_a_rule(self, laid: Match) -> Bool {
  strips = laid.strips
  steps = List
    .filled_by(strips.size, i => i)
    .filter(i => i > 0 and sums.distance(strips[i], strips[i - 1]) > max_step_on_one_rule)
  if steps.is_empty() { return false }

  ends = [0] + steps + [strips.size]
  near = nearness.near_ink(@scan, slack)
  for k, i in steps {
    down = sums.strip_minus(strips[i], strips[i - 1])
    up = sums.strip_minus(strips[i - 1], strips[i])
    for (first, end, change) in [(ends[k], i, down), (i, ends[k + 2], up)] {
      var printed = 0, lost = 0
      for at in first..end {
        (own, own_missing) = strip_print(laid.blank, strips[at], at, near)
        (_, missing) = strip_print(laid.blank, sums.strip_plus(strips[at], change), at, near)
        (printed, lost) = (printed + own, lost + missing - own_missing)
      }

      if 50 * lost < printed { return true }
    }
  }

  false
}

// Returns how much print a strip lays down in this place, and how much of it isn't on `near`.
fn strip_print(blank: Bitmap, strip: Strip, place: Int, near: Bitmap) -> (Int, Int) {
  top = place * tile_rows
  var printed = Tally.new(), found = Tally.new()
  for column in 0..near.columns() {
    (x, y) = strip.source(column, top, near.columns())
    on_scan = tiles.rectangle(bitmap.column_mask(near.width, column), 0, near.height - top)
    print = tiles.both(tiles.at(blank, x, y), on_scan)
    printed.add(print)
    found.add_shared(print, tiles.at(near, 64 * column, top))
  }

  (printed.total(), printed.total() - found.total())
}
