// A ruled form can fit both ways up. Each match lies on the scan with its own turn undone, so what
// one says of another's pixels is worked out as a whole picture, and turned.
import ./bitmap { Bitmap, Side }
import ./discarding { Discardable }
import ./marks { Tolerance }
import ./nearness { near_ink }
import ./placement
import ./probes { Target }
import ./recognition { Form, Match, View, slack }
import ./resizing { true_size }
import ./tiles { tile_rows }
import ./turning { Turn, turned }

// Fewer pixels than this can be specks.
const least_evidence = 16

// Strips that run another way up have other luck, which can be worth more than a page number is.
// So in a close call, the pixels are only counted where the two prints aren't the same.
pub fn beats(rival: Match, best: Match, scan: Bitmap, forms: [Form]) -> Bool {
  if rival.differences - best.differences > best.differences / 4 { return false }

  // With the very same print it's a tie, but for that luck.
  blank = forms[best.form].blank.print.unpack()
  if best.form == rival.form and turned(blank, rival.turn.minus(best.turn)) == blank {
    return Int(rival.turn) < Int(best.turn)
  }

  upright = turned(scan, best.turn.back())
  dispute = disputed(best, rival, upright.width, upright.height)
  print = placement.place(best.blank, best.strips, upright.width, upright.height)
  for_rival = upright.xor(print).both(dispute).ink()
  for_rival - (dispute.ink() - for_rival) >= least_evidence
}

// Whether the right turn may be another one, whose strips lost track of the paper. Nothing then
// says where its boxes are.
pub fn may_be_wrong_way_up(form: Form, matches: [Match]) -> Bool {
  best = matches[0]

  // It may have missed a slip that the best match followed.
  if matches.any(each => {
    each.turn != best.turn
      and each.is_any_strip_astray
      and (each.drift() - best.drift()).abs() > 2 * slack
  }) {
    return true
  }

  // Or it may not have fitted at all, though the form looks the same that way up.
  if best.turn is :upright and best.size == true_size and not discarding.has_jump(best.strips) {
    return false
  }

  Turn.all[1..].any(turn => {
    not matches.any(each => each.form == best.form and each.turn.minus(best.turn) == turn)
      and fits_itself(form, turn)
  })
}

fn fits_itself(form: Form, turn: Turn) -> Bool {
  (width, height) = turn.sides(form.blank.print.width, form.blank.print.height)
  if not form.thumbnails.is_about(width, height) { return false }
  if not Target(form.thumbnails, :upright).may_show(form.probes, turn, true_size) { return false }

  print = turned(form.blank.print.unpack(), turn.back())
  View(print, turn).at_true_size([form]).size > 0
}

// Returns where the matches in other turns let noise be discarded, or none if there aren't any. The
// best match comes first, and the picture is in its turn, in which the scan has this size.
pub fn leeway(matches: [Match], width: Side, height: Side, tolerance: Tolerance) -> Bitmap? {
  best = matches[0]
  var all: Bitmap? = none
  for i, rival in matches {
    if rival.turn == best.turn { continue }
    turn = rival.turn.minus(best.turn)
    (its_width, its_height) = turn.sides(width, height)
    var allowed = turned(discardable(matches[i..i + 1], its_width, its_height, tolerance), turn)
    if rival.is_close_behind(best) {
      allowed =
        allowed.without(near_ink(disputed(best, rival, width, height), discarding.dispute_margin))
    }

    all = if all is some(so_far) { so_far.both(allowed) } else { allowed }
  }

  all
}

fn discardable(matches: [Match], width: Side, height: Side, tolerance: Tolerance) -> Bitmap {
  var allowed = Discardable(matches, width, height, tolerance)
  Bitmap.by_columns(width, height, (_, edit words) => {
    allowed.next_column()
    for top in 0..height by tile_rows {
      tile = allowed.tile(top)
      for k in 0..min(tile_rows, height - top) { words[top + k] = tile[k] }
    }
  })
}

// Returns the print that only one of the two has, in the first one's turn. Their strips run
// different ways, so print that both have is often a pixel or two apart.
fn disputed(best: Match, rival: Match, width: Side, height: Side) -> Bitmap {
  turn = rival.turn.minus(best.turn)
  (its_width, its_height) = turn.sides(width, height)
  print = placement.place(best.blank, best.strips, width, height)
  other = turned(placement.place(rival.blank, rival.strips, its_width, its_height), turn)
  print.without(near_ink(other, slack)).xor(other.without(near_ink(print, slack)))
}
