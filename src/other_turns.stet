// A ruled form can fit both ways up. Each match lies on the scan with its own turn undone, so what
// one says of another's pixels is worked out as a whole picture, and turned.
import ./bitmap { Bitmap, Side }
import ./discarding { Discardable, Stencil, is_unboxed, promised_margin }
import ./grid { has_pixel }
import ./marks { Tolerance }
import ./nearness { near_ink }
import ./placement
import ./recognition { Form, Match, slack }
import ./tiles { tile_rows }
import ./turning { turned }

// Fewer pixels than this can be specks.
const least_evidence = 16

// Strips that run another way up have other luck, which can be worth more than a page number is.
// So in a close call, the pixels are only counted where the two prints aren't the same.
pub fn beats(rival: Match, best: Match, scan: Bitmap, forms: [Form]) -> Bool {
  if rival.counts.differences - best.counts.differences > best.counts.differences / 4 {
    return false
  }

  // With the very same print it's a tie, but for that luck.
  blank = forms[best.form].blank.print.unpack()
  if best.form == rival.form and turned(blank, rival.turn.minus(best.turn)) == blank {
    return Int(rival.turn) < Int(best.turn)
  }

  upright = turned(scan, best.turn.back())
  dispute = disputed(best, rival, upright.width, upright.height)
  print = placement.place(best.blank, best.strips, upright.width, upright.height)
  for_rival = upright.xor(print).both(dispute).ink()
  for_rival - (dispute.ink() - for_rival) >= least_evidence
}

// Returns where the matches in other turns let noise be discarded, or none if there aren't any. The
// best match comes first, and the picture is in its turn, in which the scan has this size.
pub fn leeway(stencils: [Stencil], width: Side, height: Side, tolerance: Tolerance) -> Bitmap? {
  claim every i in 0..stencils.size {
    if stencils[i].laid.turn != stencils[0].laid.turn {
      result is some(allowed) and avoids_boxes(allowed, stencils, i, width, height, tolerance)
    }
  }

  var all: Bitmap? = none
  for done, rival in stencils {
    if rival.laid.turn == stencils[0].laid.turn { continue }
    own = leeway_of(stencils, done, width, height, tolerance)
    all = if all is some(so_far) { so_far.both(own) } else { own }
  }

  all
}

// Whether all of the picture's ink is outside the boxes of one match, where its own strips put
// them.
spec fn avoids_boxes(
  picture: Bitmap,
  stencils: [Stencil],
  i: Int,
  width: Side,
  height: Side,
  tolerance: Int,
) -> Bool {
  rival = stencils.get(i)?.laid else return false
  turn = rival.turn.minus(stencils[0].laid.turn)
  (its_width, its_height) = turn.sides(width, height)
  every x in 0..width {
    every y in 0..height {
      from = turn.origin(its_width, its_height, x, y)
      if picture.is_ink(x, y) {
        is_unboxed(stencils[i..i + 1], promised_margin(tolerance), its_width, from.0, from.1)
      }
    }
  }
}

fn leeway_of(
  stencils: [Stencil],
  i: Int,
  width: Side,
  height: Side,
  tolerance: Tolerance,
) -> Bitmap {
  claim avoids_boxes(result, stencils, i, width, height, tolerance)

  (best, rival) = (stencils[0].laid, stencils[i].laid)
  turn = rival.turn.minus(best.turn)
  (its_width, its_height) = turn.sides(width, height)
  allowed = turned(discardable(stencils[i..i + 1], its_width, its_height, tolerance), turn)
  if not rival.is_close_behind(best) { return allowed }
  allowed.without(near_ink(disputed(best, rival, width, height), discarding.dispute_margin))
}

fn discardable(stencils: [Stencil], width: Side, height: Side, tolerance: Tolerance) -> Bitmap {
  claim result.width == width and result.height == height
  claim every x in 0..width {
    every y in 0..height {
      if result.is_ink(x, y) {
        is_unboxed(stencils, promised_margin(tolerance), width, x, y)
      }
    }
  }

  var allowed = Discardable(stencils, none, width, height, tolerance)
  var words = bitmap.white_words(width, height)
  spec margin = promised_margin(tolerance)
  for column in 0..bitmap.columns_for(width) {
    invariant allowed.width == width and allowed.column == column - 1
    invariant every at in 0..column {
      every y in 0..height {
        is_unboxed_word(words[at * height + y], stencils, margin, width, at, y)
      }
    }

    allowed.next_column()
    fill_column(allowed, edit words[column * height..(column + 1) * height])
  }

  spec all = words
  picture = Bitmap.of_words(width, height, words)
  prove every x in 0..width {
    every y in 0..height {
      if picture.is_ink(x, y) { is_unboxed(stencils, margin, width, x, y) }
    }
  } by {
    prove is_unboxed_word(all[x / 64 * height + y], stencils, margin, width, x / 64, y)
    bitmap.words_have_pixels(width, height, all, x, y)
  }

  picture
}

spec fn is_unboxed_word(
  word: u64,
  stencils: [Stencil],
  margin: Int,
  width: Side,
  column: Int,
  y: Int,
) -> Bool {
  opaque

  every i in 0..64 {
    if has_pixel(word, i) { is_unboxed(stencils, margin, width, 64 * column + i, y) }
  }
}

simd fn fill_column(allowed: Discardable, edit words: [u64]) {
  require allowed.column >= 0
  claim every y in 0..words.size {
    is_unboxed_word(words[y], allowed.stencils, allowed.margin, allowed.width, allowed.column, y)
  }

  for top in 0..words.size by tile_rows {
    (tile, count) = (allowed.tile(top), min(tile_rows, words.size - top))
    words[top..top + count].copy_from(tile[..count])
  }
}

// Returns the print that only one of the two has, in the first one's turn. Their strips run
// different ways, so print that both have is often a pixel or two apart.
fn disputed(best: Match, rival: Match, width: Side, height: Side) -> Bitmap {
  turn = rival.turn.minus(best.turn)
  (its_width, its_height) = turn.sides(width, height)
  print = placement.place(best.blank, best.strips, width, height)
  other = turned(placement.place(rival.blank, rival.strips, its_width, its_height), turn)
  print.without(near_ink(other, slack)).xor(other.without(near_ink(print, slack)))
}
