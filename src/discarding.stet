// Works out where noise may be discarded, a column at a time.
//
// Two editions can look so alike that the wrong one is picked, and that mustn't lose an answer or
// change a word. So this leaves out the boxes of every form that fits, and wherever such a
// form's print isn't the winner's. It also leaves out the strips in which the paper may have
// slipped, since part of such a strip is out of place.
import ./answer_boxes { AnswerBox, Margin }
import ./bitmap { Bitmap, Coordinate, Side }
import ./grid { has_pixel }
import ./marks { Tolerance }
import ./nearness
import ./placement { Strip, strip_rows }
import ./recognition { Form, Match }
import ./resizing { true_size }
import ./shading
import ./sums
import ./tiles { Ring, Tile }

// How far around a pixel that two blanks disagree on the scan is kept.
pub const dispute_margin = 4

// Strips move by whole pixels, so a placed box can be a little off the one on the paper. And a
// strip can be off by the whole tolerance before that shows as a mark, so a wide one widens the
// margin.
const least_margin = 3

// The margin as the claims have it. It doesn't use `least_margin`, so that a slip there fails a
// proof.
pub spec fn promised_margin(tolerance: Int) -> Int { max(tolerance + 1, 3) }

// Skew, stretch and rounding seldom move a strip by more pixels than this from the one above it.
// A larger step may be a slip. settling.stet has a wider limit, for a step onto another rule.
const max_step_without_slip = 2

// A match, and the areas of its blank that are kept exactly.
pub data Stencil { laid: Match, kept_areas: List<AnswerBox> }

// Whether it has the form's print at its size, and keeps at least the form's areas.
pub spec fn Stencil.is_of(self, form: Form) -> Bool {
  @laid.blank == resizing.resized(form.blank.print.original, @laid.size)
    and every area in form.kept_areas_at(@laid.size) { @kept_areas.has(area) }
}

pub fn Stencil.new(take laid: Match, forms: [Form], tolerance: Tolerance) -> Stencil {
  proved require laid.is_of(forms)
  claim result.laid == laid and result.is_of(forms[laid.form])

  var kept_areas = forms[laid.form].kept_areas_at(laid.size)

  // Dots that are printed smaller lie closer together, so they can become shading.
  if laid.size != true_size { kept_areas.append(shading.areas(laid.blank, tolerance)) }
  Stencil { laid, kept_areas }
}

type Place = Int where -1 <= it < 1024

// The stencils are all in one turn. If there are others, `leeway` is where those let noise be
// discarded. `disputed` has the pixels where any of the runners-up differs from the winner, and
// `slipped` says which strips are on either side of what may be a slip.
pub type Discardable {
  pub readonly stencils: [Stencil],
  pub readonly leeway: read Bitmap?,
  pub readonly margin: Margin,
  pub readonly width: Side,
  pub readonly column: Place,
  disputed: Ring?,
  slipped: List<Bool>,
  sheets: List<Sheet>,
}
  claim @column < 0
    or @sheets.size == @stencils.size
      and every i in 0..@sheets.size { @sheets[i].is_of(@stencils[i], @margin, @width, @column) }

// Whether a pixel of the scan lies on the blank of every stencil, and outside all that they keep.
pub spec fn is_unboxed(stencils: [Stencil], margin: Int, width: Side, x: Int, y: Int) -> Bool {
  every each in stencils {
    (blank_x, blank_y) = placement.under(each.laid.strips, width, x, y)
    answer_boxes.is_outside(
      each.kept_areas, margin, each.laid.blank.width, each.laid.blank.height, blank_x, blank_y,
    )
  }
}

pub spec fn has_leeway(leeway: Bitmap?, x: Int, y: Int) -> Bool {
  if leeway is some(allowed) { allowed.is_ink(x, y) } else { true }
}

// One stencil's blank, as it lies under the column: where each tile is on it, and the areas that
// those may meet.
type Sheet {
  width: Side,
  height: Side,
  corners: List<(Coordinate, Coordinate)>,
  kept_areas: List<AnswerBox>,
}

spec fn Sheet.is_of(self, each: Stencil, margin: Margin, width: Side, column: Int) -> Bool {
  @width == each.laid.blank.width
    and @height == each.laid.blank.height
    and every i, corner in @corners {
      corner == placement.corner(each.laid.strips, width, column, i)
        and every x in corner.0..corner.0 + 64 {
          every y: Int {
            answer_boxes.is_boxed(@kept_areas, margin, x, y)
              == answer_boxes.is_boxed(each.kept_areas, margin, x, y)
          }
        }
    }
}

fn Sheet.new(each: Stencil, margin: Margin, width: Side, column: Int) -> Sheet {
  claim result.is_of(each, margin, width, column)

  columns = bitmap.columns_for(width)
  corners = List.filled_by(
    each.laid.strips.size,
    i => each.laid.strips[i].source(column, i * strip_rows, columns),
  )
  var least = corners[0].0, most = corners[0].0
  for done, (x, _) in corners {
    invariant every i in 0..done { least <= corners[i].0 <= most }

    (least, most) = (min(least, x), max(most, x))
  }

  kept_areas = answer_boxes.within_reach(each.kept_areas, margin, least, most)
  Sheet { width: each.laid.blank.width, height: each.laid.blank.height, corners, kept_areas }
}

// The best match comes first. It starts just left of the page.
pub fn Discardable.new(
  stencils: [Stencil],
  leeway: read Bitmap?,
  width: Side,
  height: Side,
  tolerance: Tolerance,
) -> Discardable {
  claim identical(result.stencils, stencils) and result.width == width and result.column == -1
  claim result.margin == promised_margin(tolerance) and result.leeway == leeway

  strips = stencils[0].laid.strips
  var discardable = Discardable {
    stencils,
    leeway,
    margin: max(tolerance + 1, least_margin),
    width,
    column: -1,
    disputed: if stencils.size > 1 { Ring(height, 3) } else { none },
    slipped: List.filled_by(strips.size, i => may_be_slip(strips, i) or may_be_slip(strips, i + 1)),
    sheets: [],
  }

  discardable.load_dispute(0)
  discardable
}

pub fn may_have_slipped(strips: [Strip]) -> Bool {
  for i in 1..strips.size {
    if may_be_slip(strips, i) { return true }
  }

  false
}

fn may_be_slip(strips: [Strip], i: Int) -> Bool {
  0 < i < strips.size and sums.distance(strips[i], strips[i - 1]) > max_step_without_slip
}

pub fn Discardable.next_column(edit self) {
  claim identical(@stencils, old @stencils) and @width == old @width and @column == old @column + 1
  claim @margin == old @margin and @leeway == old @leeway

  @load_dispute(@column + 2)
  @sheets = @stencils.map(each => Sheet(each, @margin, @width, @column + 1))
  @column += 1
}

fn Discardable.load_dispute(edit self, column: Int) {
  claim identical(self, Discardable { ..old self, disputed: @disputed })

  edit disputed = @disputed else return
  best = @stencils[0].laid
  var print = List.filled(disputed.height, u64(0)), other = List.filled(disputed.height, u64(0))
  recognition.lay_column(best.blank, best.strips, @width, column, edit print)
  var rows = List.filled(disputed.height, u64(0))
  for rival in @stencils[1..] {
    recognition.lay_column(rival.laid.blank, rival.laid.strips, @width, column, edit other)
    for y in 0..rows.size { rows[y] |= print[y] ^ other[y] }
  }

  disputed.rows(column).copy_from(rows)
}

// Returns where noise may be discarded in the column's tile at this row. Off the page, that's
// nowhere.
pub inline fn Discardable.tile(self, top: Int) -> Tile {
  claim if @column >= 0 and top >= 0 and top % strip_rows == 0 {
    every k in 0..strip_rows {
      every i in 0..64 {
        if has_pixel(result[k], i) {
          is_unboxed(@stencils, @margin, @width, 64 * @column + i, top + k)
            and has_leeway(@leeway, 64 * @column + i, top + k)
        }
      }
    }
  }

  if @slipped.get(top / strip_rows) == true { return tiles.white }
  var tile = [u64.max_value(); strip_rows]
  if @leeway is some(leeway) {
    if not (0 <= top <= bitmap.max_side) { return tiles.white }
    tile = pixels_of(leeway, 64 * @column, top)
  }

  for done, sheet in @sheets {
    invariant if @column >= 0 and top >= 0 and top % strip_rows == 0 {
      every k in 0..strip_rows {
        every i in 0..64 {
          if has_pixel(tile[k], i) {
            is_unboxed(@stencils[..done], @margin, @width, 64 * @column + i, top + k)
              and has_leeway(@leeway, 64 * @column + i, top + k)
          }
        }
      }
    }

    (x, y) = sheet.corners.get(top / strip_rows) else return tiles.white
    tile = tiles.both(
      tile,
      answer_boxes.outside(sheet.kept_areas, @margin, sheet.width, sheet.height, x, y),
    )
  }

  disputed = @disputed else return tile
  if not (0 <= top < disputed.height) { return tiles.white }
  tiles.without(tile, nearness.beside(disputed, @column).near(top, dispute_margin))
}

inline fn pixels_of(picture: Bitmap, x: Coordinate, y: Coordinate) -> Tile {
  claim every k in 0..strip_rows {
    every i in 0..64 { has_pixel(result[k], i) == picture.is_ink(x + i, y + k) }
  } by {
    bitmap.window_has_pixels(picture, x, y + k, i)
  }

  tiles.at(picture, x, y)
}
