// Works out where noise may be discarded, a column at a time.
//
// Two editions can look so alike that the wrong one is picked, and that mustn't lose an answer or
// change a word. So this leaves out the boxes of every form that fits, and wherever a close
// runner-up's print isn't the winner's.
import ./answer_boxes { AnswerBox }
import ./bitmap { Coordinate, Side }
import ./nearness
import ./placement { strip_rows }
import ./recognition { Match }
import ./tiles { Ring, Tile }

// How far around a pixel that two blanks disagree on the scan is kept.
const dispute_margin = 4

type Place = Int where -1 <= it < 1024

// `disputed` has the pixels where any of the close runners-up differs from the winner.
pub type Discardable {
  matches: [Match],
  width: Side,
  column: Place,
  disputed: Ring?,
  sheets: List<Sheet>,
}

// One match's blank, as it lies under the column: where each tile is on it, and the boxes that
// those may meet.
type Sheet {
  width: Side,
  height: Side,
  corners: List<(Coordinate, Coordinate)>,
  boxes: List<AnswerBox>,
}

// The best match comes first. It starts just left of the page.
pub fn Discardable.new(matches: [Match], width: Side, height: Side) -> Discardable {
  is_close = matches[1..].any(rival => rival.is_close_behind(matches[0]))
  var discardable = Discardable {
    matches,
    width,
    column: -1,
    disputed: if is_close { Ring(height, 3) } else { none },
    sheets: [],
  }

  discardable.load_dispute(0)
  discardable
}

pub fn Discardable.next_column(edit self) {
  @column += 1
  @load_dispute(@column + 1)
  columns = bitmap.columns_for(@width)
  @sheets = @matches.map(each => {
    corners =
      List.filled_by(each.strips.size, i => each.strips[i].source(@column, i * strip_rows, columns))
    var least = corners[0].0, most = corners[0].0
    for (x, _) in corners { (least, most) = (min(least, x), max(most, x)) }
    boxes = answer_boxes.within_reach(each.boxes, least, most)
    Sheet { width: each.blank.width, height: each.blank.height, corners, boxes }
  })
}

fn Discardable.load_dispute(edit self, column: Int) {
  edit disputed = @disputed else return
  best = @matches[0]
  var print = List.filled(disputed.height, u64(0)), other = List.filled(disputed.height, u64(0))
  recognition.lay_column(best.blank, best.strips, @width, column, edit print)
  var rows = List.filled(disputed.height, u64(0))
  for rival in @matches[1..] {
    if not rival.is_close_behind(best) { continue }
    recognition.lay_column(rival.blank, rival.strips, @width, column, edit other)
    for y in 0..rows.size { rows[y] |= print[y] ^ other[y] }
  }

  disputed.rows(column).copy_from(rows)
}

// Returns where noise may be discarded in the column's tile at this row. Off the page, that's
// nowhere.
pub inline fn Discardable.tile(self, top: Int) -> Tile {
  var tile = [u64.max_value(); strip_rows]
  for sheet in @sheets {
    (x, y) = sheet.corners.get(top / strip_rows) else return tiles.white
    tile = tiles.both(tile, answer_boxes.outside(sheet.boxes, sheet.width, sheet.height, x, y))
  }

  disputed = @disputed else return tile
  if not (0 <= top < disputed.height) { return tiles.white }
  tiles.without(tile, nearness.beside(disputed, @column).near(top, dispute_margin))
}
